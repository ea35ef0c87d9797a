// Finds the sums that a formula inverts, and says which of them the Woodbury identity may split.
import ./analysis
import ./expression { Expression }
import ./limits { large_sum }
import ./operands { Declared }
import ./pieces { Piece, pieces_of, shape_of_run }
import ./spelling { spelled }
import ./terms { signs_in, size_of }
import ./woodbury { has_thin_term, inverses_of, operand_in }

pub type InvertedSums {
  pub readonly declared: read Declared,
  // The formula's inverted sums that have a thin term.
  thin: List<Expression>,
  // The operands that have inverses if the formula has a value.
  invertible: Set<Text>,
  // If there's a set, only the sums with these spellings may be split.
  only: Set<Text>? = none,
}

pub fn InvertedSums.new(formula: Expression, declared: Declared) -> InvertedSums {
  inverted: List<Piece> = if signs_in(formula) == 0 {
    []
  } else {
    inverted_pieces(formula, declared)
  }

  InvertedSums {
    declared,
    thin: inverted.map(piece => piece.expression).filter(it => has_thin_term(it, declared)),
    invertible: Set.of(inverted.filter_map(operand_in)),
  }
}

// How many have a thin term. Those are the only ones that might be split.
pub fn InvertedSums.count(self) -> Size { @thin.size }

// For the formula's plan, in which only the formula's own sums may be split. Rearranging may have
// made others.
pub fn InvertedSums.for_plan(self) -> InvertedSums {
  own = @thin.filter(sum => size_of(sum) <= large_sum)
  InvertedSums { ..self, only: Set.of(own.flat_map(sum => spellings_of(sum, @declared))) }
}

// The ways to write the inverse of a sum, if it may be split.
pub fn InvertedSums.ways(self, sum: Expression) -> List<Expression> {
  ways = inverses_of(sum, @invertible, @declared)
  if ways.is_empty() { return [] }
  if @only is some(own) and not spellings_of(sum, @declared).any(it => own.has(it)) { return [] }
  ways
}

// A product's pieces, with inv(A * (B + C)) as inv(B + C) and inv(A) if that shows a sum that can
// be split.
pub fn InvertedSums.exposed_in(self, product: Expression) -> List<Piece> {
  pieces_of(product, @declared).flat_map(piece => @opened(piece))
}

fn InvertedSums.opened(self, piece: Piece) -> List<Piece> {
  :inverse(inner) = piece.expression else return [piece]
  factors = pieces_of(inner, @declared)
  opens = factors.size > 1
    and factors.all(it => it.shape.is_square())
    and factors.any(it => not inverses_of(it.expression, @invertible, @declared).is_empty())
  if not opens { return [piece] }
  factors.reversed().map(it => Piece { ..it, expression: :inverse(it.expression) })
}

// The pieces that have inverses if the formula has a value. A product has no more rank than any of
// its factors, so if it's inverted, that goes for each factor of its own shape.
fn inverted_pieces(
  formula: Expression,
  declared: Declared,
  is_inverted: Bool = false,
) -> List<Piece> {
  inside: List<Piece> = match formula {
    :operand(_) | :number(_) | :identity(_) => []
    :transpose(inner) => inverted_pieces(inner, declared)
    :inverse(inner) => inverted_pieces(inner, declared, true)
    :binary(operator, left, right) => inverted_pieces(left, declared, operator == :solve_left)
      + inverted_pieces(right, declared, operator == :solve_right)
  }

  if not is_inverted { return inside }
  pieces = pieces_of(formula, declared)
  shape = shape_of_run(pieces)
  inside + pieces.filter(piece => piece.shape == shape)
}

// Those of a sum and of its transpose, which don't depend on how its products are grouped.
fn spellings_of(sum: Expression, declared: Declared) -> List<Text> {
  // It can only be refused for being too deep.
  (_, chain) = analysis.analyze(sum, declared) catch _ { return [] }
  [spelled(copy chain), spelled(chain.transposed())]
}
