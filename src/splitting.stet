// Finds the inverted sums in a formula, and chooses which to split by the Woodbury identity.
import ./expression { Expression, max_formula_depth }
import ./pieces { Piece, pieces_of, product_of, shape_of_run }
import ./pricing { Priced, Pricer, fits }
import ./operands { Declared }
import ./spot_check { can_check }
import ./terms { Term, grouped_like, is_sum, levels_of, signs_in, size_of, terms_of }
import ./woodbury { has_thin_term, inverses_of, operand_in }

// README.md gives these limits, under "Where the search stops". Without the last two, a formula's
// size could double with each sum that's nested in another.
const max_choices = 16
const max_nesting = 2
const large_sum = 64

// A formula with some of its sums split, and its plan without any more rearranging.
pub data Split { formula: Expression, plan: Priced }

// The ways to split the formula's sums, starting with the one that looks cheapest.
pub fn splits_of(formula: Expression, declared: Declared) -> List<Split> {
  inverted = inverted_pieces(formula, declared)
  if not inverted.any(piece => has_thin_term(piece.expression, declared)) { return [] }

  var splitter = Splitter {
    pricer: Pricer(declared),
    invertible: Set.of(inverted.filter_map(operand_in)),
  }

  var splits = List<Split>()
  for form in splitter.forms(formula) {
    if not can_check(form, formula, declared) { continue }
    plan = splitter.pricer.planned(form) else continue
    splits.push(Split { formula: form, plan })
  }

  splits.sorted_by(split => split.plan.cost)
}

// The pieces that have inverses if the formula has a value. A product has no more rank than any of
// its factors, so if it's inverted, that goes for each factor of its own shape.
fn inverted_pieces(
  formula: Expression,
  declared: Declared,
  is_inverted: Bool = false,
) -> List<Piece> {
  inside: List<Piece> = match formula {
    :operand(_) | :number(_) | :identity(_) => []
    :transpose(inner) => inverted_pieces(inner, declared)
    :inverse(inner) => inverted_pieces(inner, declared, true)
    :binary(operator, left, right) => inverted_pieces(left, declared, operator == :solve_left)
      + inverted_pieces(right, declared, operator == :solve_right)
  }

  if not is_inverted { return inside }
  pieces = pieces_of(formula, declared)
  shape = shape_of_run(pieces)
  inside + pieces.filter(piece => piece.shape == shape)
}

type Splitter {
  pricer: Pricer,
  invertible: Set<Text>,
  // Its digits say what becomes of each sum in turn. 0 keeps it, and 1 is its first cut.
  choice: Int = 0,
}

fn Splitter.forms(edit self, formula: Expression) -> List<Expression> {
  var forms = List<Expression>()
  for choice in 1..max_choices {
    @choice = choice
    form = @in_part(formula, Place { room: max_formula_depth, nesting: 0 })
    if @choice > 0 { break }
    forms.push(form)
  }

  forms
}

// `room` is how deep a part may be, and `nesting` is how many inverted sums it's in.
data Place { room: Int, nesting: Int }

fn Place.below(self, levels: Int) -> Place { Place { ..self, room: @room - levels } }

// allow(may-not-terminate): each call is for a term or a factor of the part.
fn Splitter.in_part(edit self, part: Expression, place: Place) -> Expression {
  if signs_in(part) == 0 { return part }
  if not is_sum(part) { return @in_product(part, place) }

  levels = levels_of(part)
  var terms = List<Term?>()
  for at, Term { expression, is_negative } in terms_of(part) {
    terms.push(Term { expression: @in_part(expression, place.below(levels[at])), is_negative })
  }

  grouped_like(part, terms).signed()
}

// A product in which nothing is split stays as it's written.
fn Splitter.in_product(edit self, product: Expression, place: Place) -> Expression {
  written = pieces_of(product, @pricer.declared).flat_map(piece => opened(piece, @pricer.declared))
  var pieces = copy written
  for at in reverse 0..pieces.size {
    pieces[at].expression = @in_piece(written[at].expression, place.below(pieces.size - max(at, 1)))
    if @chosen(@ways_for(pieces[at], place)) is some(inverse) { pieces[at].expression = inverse }
  }

  if pieces == written { return product }
  changed = product_of(pieces)
  if fits(changed, place.room) { changed } else { product }
}

fn Splitter.in_piece(edit self, piece: Expression, place: Place) -> Expression {
  :inverse(inner) = piece else return @in_part(piece, place)
  nesting = if is_sum(inner) { place.nesting + 1 } else { place.nesting }
  :inverse(@in_part(inner, Place { room: place.room - 1, nesting }))
}

// Turns inv(A * (B + C)) into inv(B + C) and inv(A), which shows the sum that's inverted.
fn opened(piece: Piece, declared: Declared) -> List<Piece> {
  :inverse(inner) = piece.expression else return [piece]
  factors = pieces_of(inner, declared)
  if factors.all(it => it.shape.is_square())
      and factors.any(it => has_thin_term(it.expression, declared)) {
    return factors.reversed().map(it => Piece { ..it, expression: :inverse(it.expression) })
  }

  [piece]
}

fn Splitter.ways_for(self, piece: Piece, place: Place) -> List<Expression> {
  :inverse(sum) = piece.expression else return []
  if place.nesting >= max_nesting and size_of(sum) > large_sum { return [] }
  inverses_of(sum, @invertible, @pricer.declared)
}

fn Splitter.chosen(edit self, ways: [Expression]) -> Expression? {
  digit = @choice % (ways.size + 1)
  @choice /= ways.size + 1
  if digit == 0 { none } else { ways[digit - 1] }
}
