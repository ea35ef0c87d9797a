// The Woodbury identity, for a diagonal M and a thin product U * V:
//
//     inv(M + U * V) = inv(M) - inv(M) * U * inv(I + V * inv(M) * U) * V * inv(M)
//
// If M has an inverse, the small sum has one just when the large sum does.
import ./analysis
import ./expression { Expression, identity_of }
import ./inference { has_inverse }
import ./operands { Declared }
import ./pieces { Piece, pieces_of, product_of, shape_of_run }
import ./terms { Term, terms_of }

// The ways to write the inverse of a sum, at each narrowest place in its thin term. They have
// a value whenever that inverse does, so long as the operands in `invertible` have inverses.
pub fn inverses_of(sum: Expression, invertible: Set<Text>, declared: Declared) -> List<Expression> {
  if sum is :transpose(inner) {
    return inverses_of(inner, invertible, declared).map(inverse => Expression.transpose(inverse))
  }

  [first, second] = terms_of(sum) else return []
  for (diagonal, thin) in [(first, second), (second, first)] {
    pieces = pieces_of(thin.expression, declared)
    cuts = narrowest_cuts(pieces)
    if not cuts.is_empty() and can_invert(diagonal.expression, pieces, invertible, declared) {
      return cuts.flat_map(cut => inverses_at(cut, diagonal, pieces, thin.is_negative))
    }
  }

  []
}

// Without this, `inverses_of` finds nothing. It's much quicker.
pub fn has_thin_term(sum: Expression, declared: Declared) -> Bool {
  if sum is :transpose(inner) { return has_thin_term(inner, declared) }
  terms = terms_of(sum)
  terms.size == 2
    and terms.any(term => not narrowest_cuts(pieces_of(term.expression, declared)).is_empty())
}

// The places before which a square product is narrowest, if it's narrower there than at its ends.
fn narrowest_cuts(pieces: [Piece]) -> List<Size> {
  size = shape_of_run(pieces).rows
  var cuts = List<Size>(), width = size, least = size
  for at, piece in pieces {
    if width < least { cuts.clear() }
    least = min(least, width)
    if width == least and width < size { cuts.push(at) }
    if not piece.is_scalar() { width = piece.shape.columns }
  }

  cuts
}

// Whether the term is diagonal, and has an inverse if its sum with the thin product does.
fn can_invert(term: Expression, thin: [Piece], invertible: Set<Text>, declared: Declared) -> Bool {
  // It can only be refused for being too deep.
  (_, chain) = analysis.analyze(term, declared) catch _ { return false }
  if not chain.facts().is_diagonal() { return false }

  // A zero scalar would leave just the thin product, which is singular. A diagonal factor that's
  // also at one end of that product is a factor of the whole sum.
  matrices = thin.filter(piece => not piece.is_scalar())
  ends = [matrices[0], matrices[matrices.size - 1]].filter_map(operand_in)
  commutes = chain.factors.all(factor => factor.facts.is_diagonal())
  chain.factors.all(factor => {
    factor.is_scalar()
      or has_inverse(factor)
      or (factor.base is :operand(used)
        and (invertible.has(used.name) or (commutes and ends.has(used.name))))
  })
}

pub fn operand_in(piece: Piece) -> Text? {
  match piece.expression {
    :operand(name) | :transpose(:operand(name)) => name
    else => none
  }
}

// At most one of the two terms is negative, and the identity takes that as a -1. But a difference
// can also do without one, in ways that subtract different things and so have different counts.
fn inverses_at(
  cut: Size,
  diagonal: Term,
  thin: [Piece],
  is_thin_negative: Bool,
) -> List<Expression> {
  (u, v) = (product_of(thin[..cut]), product_of(thin[cut..]))
  identity = identity_of(shape_of_run(thin[..cut]).columns)
  bare = Parts { inverse: :inverse(diagonal.expression), u, v }
  signed = Parts {
    inverse: :inverse((copy diagonal).signed()),
    u: Term { expression: u, is_negative: is_thin_negative }.signed(),
    v,
  }

  usual = minus(signed.inverse, signed.correction(plus(identity, signed.core())))
  if diagonal.is_negative {
    return [minus(bare.correction(minus(bare.core(), identity)), bare.inverse), usual]
  }

  if not is_thin_negative { return [usual] }
  [
    plus(bare.inverse, bare.correction(minus(identity, bare.core()))),
    minus(bare.inverse, bare.correction(minus(bare.core(), identity))),
    usual,
  ]
}

// `inverse` is inv(M).
data Parts { inverse: Expression, u: Expression, v: Expression }

fn Parts.core(self) -> Expression { times(times(@v, @inverse), @u) }

fn Parts.correction(self, take small: Expression) -> Expression {
  times(times(times(times(@inverse, @u), :inverse(small)), @v), @inverse)
}

fn plus(take a: Expression, take b: Expression) -> Expression { :binary(:add, a, b) }

fn minus(take a: Expression, take b: Expression) -> Expression { :binary(:subtract, a, b) }

fn times(take a: Expression, take b: Expression) -> Expression { :binary(:multiply, a, b) }
