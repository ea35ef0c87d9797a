// A formula as a flat product of factors, with each transpose and inverse moved as far in as it
// can go. A chain has no grouping, so what's inferred from it holds however it's grouped.
//
// Only these laws change the order of factors: (A * B)' = B' * A', and for square A and B,
// inv(A * B) = inv(B) * inv(A).
import ./cancel { cancel }
import ./expression { Digits, Dimension, Numeral, Operator }
import ./facts { Facts, Shape }
import ./inference
import ./laws { is_transpose_of, keeps_order, transposes }
import ./reciprocals { cancel_reciprocals }
import ./scalars { open_scalar_products }
import ./shapes { shape_of_binary }

// Leaving out the scalars, each factor has as many columns as the next has rows. If there's nothing
// but scalars, they multiply the identity of this shape.
pub data Chain { shape: Shape, factors: List<Factor> }

pub data Factor {
  base: Base,
  facts: Facts,
  is_inverted: Bool = false,
  // The formula has no value unless this factor has an inverse, so a plan may invert it.
  is_invertible: Bool = false,
}

pub type Base =
  | operand(Use)
  | number(Numeral)
  | identity(Dimension)
  | sum(Operator, Chain, Chain)
  // A product that stays whole. It's either inverted, as X' * X may be, or used as a scalar, as
  // x' * y may be. Until its chain is finished, it may hold nothing but scalars.
  | product(Chain)

pub data Use { name: Text, is_transposed: Bool }

pub fn Chain.identity(size: Dimension) -> Chain {
  Chain { shape: Shape { rows: size, columns: size }, factors: [] }
}

pub fn Chain.operand(name: Str, facts: Facts) -> Chain {
  if facts.is_identity() { return Chain { shape: facts.shape, factors: [] } }
  Chain.of(Factor { base: :operand(Use { name, is_transposed: false }), facts })
}

pub fn Chain.number(numeral: Numeral) -> Chain {
  facts = inference.of_number(numeral)
  if facts.is_identity() { return Chain.identity(1) }
  Chain.of(Factor { base: :number(numeral), facts })
}

fn Chain.of(take factor: Factor) -> Chain { Chain { shape: factor.facts.shape, factors: [factor] } }

pub fn Chain.facts(self) -> Facts { inference.of_product(@factors, @shape) }

// The shapes have to fit.
pub fn Chain.combined(operator: Operator, take left: Chain, take right: Chain) -> Chain {
  claim if shape_of_binary(operator, left.shape, right.shape) is some(shape) {
    result.shape == shape
  }

  claim match operator {
    :add | :subtract =>
      result.factors is [sum] and sum.base is :sum(kept, _, _) and kept == operator
    :multiply => keeps_order(result.factors, left.factors + right.factors)
    :solve_left => keeps_order(result.factors, left.inverted().factors + right.factors)
    :solve_right => keeps_order(result.factors, left.factors + right.inverted().factors)
  }

  match operator {
    :add | :subtract => {
      (first, second) = (left.finished(), right.finished())
      facts = inference.of_sum(operator, first, second)
      Chain.of(Factor { base: :sum(operator, first, second), facts })
    }
    :multiply => left.times(right)
    :solve_left => left.inverted().times(right)
    :solve_right => left.times(right.inverted())
  }
}

fn Chain.times(take self, take other: Chain) -> Chain {
  spec left = old @factors
  spec right = old other.factors

  claim keeps_order(result.factors, left + right)

  (shape, first, second) = if @shape.columns == other.shape.rows {
    (Shape { rows: @shape.rows, columns: other.shape.columns }, @factors, other.factors)
  } else if @shape.is_scalar() {
    (other.shape, @into_scalars(), other.factors)
  } else {
    (@shape, @factors, other.into_scalars())
  }

  seam = first.size
  var product = Chain { shape, factors: first + second }
  spec joined = product.factors
  prove keeps_order(joined, left + right) by {
    laws.joining_keeps_order([], left, right, right)
    laws.joining_keeps_order(left, left, [], right)
  }

  cancel(edit product.factors, seam)
  proof laws.order_is_kept_twice(product.factors, joined, left + right)
  product
}

// For a chain that no more factors will join.
pub fn Chain.finished(take self) -> Chain {
  var chain = self
  cancel_reciprocals(edit chain.factors)
  open_scalar_products(edit chain.factors)
  chain
}

// Turns a 1×1 chain into factors that can stand next to a matrix of any shape.
fn Chain.into_scalars(take self) -> List<Factor> {
  require @shape.is_scalar()

  if @factors.all(factor => factor.is_scalar()) { @factors } else { [@into_factor()] }
}

fn Chain.into_factor(take self) -> Factor {
  facts = @facts()
  Factor { base: :product(self), facts }
}

pub fn Factor.scalar_product(take factors: List<Factor>) -> Factor {
  Chain { shape: Shape { rows: 1, columns: 1 }, factors }.into_factor()
}

// For a product whose factors have been changed.
pub fn Factor.infer_again(edit self) {
  :product(inner) = @base else return
  facts = inner.facts()
  @facts = if @is_inverted { facts.inverted() } else { facts }
}

// allow(may-not-terminate): it descends into nested chains, which are no deeper than the formula.
pub fn Chain.transposed(take self) -> Chain {
  claim result.shape == Shape { rows: @shape.columns, columns: @shape.rows }
  claim is_transpose_of(result, self)

  shape = Shape { rows: @shape.columns, columns: @shape.rows }
  var factors = List<Factor>()
  for at, factor in take @factors {
    invariant factors.size == at and every i in 0..at { transposes(factors[i], (old @factors)[i]) }

    factors.push(factor.transposed())
  }

  factors.reverse()
  Chain { shape, factors }
}

pub fn Chain.inverted(take self) -> Chain {
  spec inverses = (old @factors).reversed().map(factor => factor.inverse())
  spec splits = (old @factors).all(it => it.facts.shape.is_square() and not it.is_whole_matrix())

  require @shape.is_square()

  claim result.shape == @shape
  claim if splits { keeps_order(result.factors, inverses) }
  claim if @factors.any(factor => not factor.facts.shape.is_square()) {
    result.factors is [whole] and whole.base is :product(_)
  }

  if @stays_whole() { return Chain.of(@into_factor().inverse()) }

  var inverse = Chain.identity(@shape.rows), factors = take @factors
  while factors.pop() is some(factor) {
    invariant if splits {
      keeps_order(inverse.factors, inverses[..inverses.size - factors.size])
    }

    spec earlier = inverse.factors
    spec done = inverses.size - factors.size
    next = factor.inverted()
    spec added = next.factors
    inverse = inverse.times(next)
    proof if splits {
      prove inverses[..done] == inverses[..done - 1] + added
      laws.joining_keeps_order(earlier, inverses[..done - 1], added, added)
      laws.order_is_kept_twice(inverse.factors, earlier + added, inverses[..done])
    }
  }

  Chain { shape: @shape, factors: take inverse.factors }
}

// Whether the inverse is kept over the whole product. Factors that aren't square have no inverses
// of their own. Nor is inv(A * inv(X' * X) * B) split, since X' and X would then be loose factors,
// and the search couldn't find its way back to the formula as it was written.
fn Chain.stays_whole(self) -> Bool {
  if @factors.any(factor => not factor.facts.shape.is_square()) { return true }
  @factors.count(factor => not factor.is_scalar()) > 1
    and @factors.any(factor => factor.is_whole_matrix())
}

// In a chain, such a factor is always inverted.
pub fn Factor.is_whole_matrix(self) -> Bool { @base is :product(_) and not @is_scalar() }

pub fn Factor.is_scalar(self) -> Bool { @facts.shape.is_scalar() }

pub fn Factor.is_row(self) -> Bool { @facts.shape.rows == 1 and not @is_scalar() }

pub fn Factor.is_column(self) -> Bool { @facts.shape.columns == 1 and not @is_scalar() }

pub fn Factor.transposed(take self) -> Factor {
  claim transposes(result, self)

  if @facts.is_symmetric { return self }

  Factor { base, facts, is_inverted, is_invertible } = take self
  flipped: Base = match take base {
    :operand(used) => :operand(Use { ..used, is_transposed: not used.is_transposed })
    :number(numeral) => :number(numeral)
    :identity(size) => :identity(size)
    :sum(operator, left, right) => :sum(operator, left.transposed(), right.transposed())
    :product(inner) => :product(inner.transposed())
  }

  Factor { base: flipped, facts: facts.transposed(), is_inverted, is_invertible }
}

fn Factor.inverted(take self) -> Chain {
  if not @is_whole_matrix() { return Chain.of(@inverse()) }
  :product(inner) = take @base else panic("a whole matrix is a product")
  inner
}

// The inverse as one factor.
pub fn Factor.inverse(take self) -> Factor {
  claim if @facts.is_orthogonal {
    transposes(result, Factor { ..self, is_invertible: true })
  } else {
    result.base == @base and result.is_inverted != @is_inverted
  }

  if @facts.is_orthogonal { return Factor { ..@transposed(), is_invertible: true } }

  Factor { base, facts, is_inverted, .. } = take self
  Factor { base, facts: facts.inverted(), is_inverted: not is_inverted, is_invertible: true }
}

pub fn Factor.inverse_if(take self, is_wanted: Bool) -> Factor {
  if is_wanted { @inverse() } else { self }
}

// How two values are compared: as they stand, or one with the other's transpose.
pub type Comparison = same | mirrored

// True means that they're equal for all values of the operands. False only means that they aren't
// written alike.
pub fn Chain.matches(self, other: Chain, comparison: Comparison) -> Bool {
  rows = if comparison == :same { other.shape.rows } else { other.shape.columns }
  @shape.rows == rows and factors_match(@factors, other.factors, comparison)
}

pub fn factors_match(a: [Factor], b: [Factor], comparison: Comparison) -> Bool {
  if a.size != b.size { return false }
  for at, factor in a {
    partner = b[if comparison == :same { at } else { b.size - 1 - at }]
    if not factor.matches(partner, comparison) { return false }
  }

  true
}

pub fn Factor.matches(self, other: Factor, comparison: Comparison) -> Bool {
  @is_inverted == other.is_inverted and @base_matches(other, comparison)
}

pub fn Factor.base_matches(self, other: Factor, asked: Comparison) -> Bool {
  comparison = if @facts.is_symmetric { Comparison.same } else { asked }
  match @base {
    :operand(a) => other.base is :operand(b)
      and a.name == b.name
      and (a.is_transposed == b.is_transposed) == (comparison == :same)
    :identity(a) => other.base is :identity(b) and a == b
    :number(a) => other.base is :number(b) and Digits.of(a) == Digits.of(b)
    :sum(operator, left, right) => other.base is :sum(other_operator, other_left, other_right)
      and operator == other_operator
      and left.matches(other_left, comparison)
      and right.matches(other_right, comparison)
    :product(a) => other.base is :product(b) and a.matches(b, comparison)
  }
}
