// Finds the inverted sums in a formula, and chooses which to split by the Woodbury identity.
import ./analysis
import ./distributing { Neighbours }
import ./expression { Expression, max_formula_depth }
import ./limits { is_too_deep_to_split, large_sum, max_choices, max_ways, neighbourhood }
import ./pieces { Piece, piece_of, pieces_of, product_of, shape_of_run }
import ./planning { Plan }
import ./pricing { Priced, Pricer, fits }
import ./operands { Declared }
import ./spelling { spelled }
import ./spot_check { can_check }
import ./terms { changed_terms, grouped_like, is_sum, signs_in, size_of, terms_of }
import ./woodbury { has_thin_term, inverses_of, operand_in }

// A formula with some of its sums split, and its plan without any more rearranging.
pub data Split { formula: Expression, plan: Priced }

// The ways to split the formula's sums, starting with the one that looks cheapest. They're also
// split in its plan, where two solves may have become one.
pub fn splits_of(plan: Plan, declared: Declared) -> List<Split> {
  formula = plan.before.expression
  var splitter = Splitter(formula, declared)
  var forms = splitter.forms(formula)
  splitter.keep_to_own_sums()
  forms.append(splitter.forms(plan.after.expression))

  var splits = List<Split>()
  for form in forms {
    if not can_check(form, formula, declared) { continue }
    usual = splitter.pricer.planned(form) else continue
    if not splits.any(split => split.plan == usual) {
      splits.push(Split { formula: form, plan: usual })
    }
  }

  splits.sorted_by(split => split.plan.cost)
}

// Those of a sum and of its transpose, which don't depend on how its products are grouped.
fn spellings_of(sum: Expression, declared: Declared) -> List<Text> {
  // It can only be refused for being too deep.
  (_, chain) = analysis.analyze(sum, declared) catch _ { return [] }
  [spelled(copy chain), spelled(chain.transposed())]
}

// The pieces that have inverses if the formula has a value. A product has no more rank than any of
// its factors, so if it's inverted, that goes for each factor of its own shape.
fn inverted_pieces(
  formula: Expression,
  declared: Declared,
  is_inverted: Bool = false,
) -> List<Piece> {
  inside: List<Piece> = match formula {
    :operand(_) | :number(_) | :identity(_) => []
    :transpose(inner) => inverted_pieces(inner, declared)
    :inverse(inner) => inverted_pieces(inner, declared, true)
    :binary(operator, left, right) => inverted_pieces(left, declared, operator == :solve_left)
      + inverted_pieces(right, declared, operator == :solve_right)
  }

  if not is_inverted { return inside }
  pieces = pieces_of(formula, declared)
  shape = shape_of_run(pieces)
  inside + pieces.filter(piece => piece.shape == shape)
}

pub type Splitter {
  pub pricer: Pricer,
  // The formula's inverted sums that have a thin term.
  pub readonly sums: List<Expression>,
  invertible: Set<Text>,
  // In a plan, the spellings of the formula's own sums. Rearranging may have made others.
  only: Set<Text>? = none,
  choice: Choice = :by_price,
  // How many ways there are for each sum that the last split came to.
  met: List<Size> = [],
}

pub fn Splitter.new(formula: Expression, declared: Declared) -> Splitter {
  inverted = inverted_pieces(formula, declared)
  Splitter {
    pricer: Pricer(declared),
    sums: inverted.map(piece => piece.expression).filter(it => has_thin_term(it, declared)),
    invertible: Set.of(inverted.filter_map(operand_in)),
  }
}

pub fn Splitter.has_sums(self) -> Bool { not @sums.is_empty() }

// For going on from the formula to its plan.
pub fn Splitter.keep_to_own_sums(edit self) {
  small_sums = @sums.filter(sum => size_of(sum) <= large_sum)
  @only = Set.of(small_sums.flat_map(sum => spellings_of(sum, @pricer.declared)))
}

type Choice =
  // Its digits say what becomes of each sum in turn. 0 keeps it, and 1 is its first way.
  | numbered(Int)
  // Each sum is priced among its neighbours.
  | by_price
  // Two sums may only pay together, as in inv(W) * inv(W).
  | every_sum
  // Just these are split.
  | picked(List<Pick>)

// A sum and one of its ways, each counted from 0.
data Pick { sum: Size, way: Size }

// Every choice of sums and of ways to split them, unless there are too many.
fn Splitter.forms(edit self, formula: Expression) -> List<Expression> {
  var forms = List<Expression>()
  if @numbered(formula, max_choices + 1) is none {
    for number in 1..=max_choices { forms.push(@numbered(formula, number) else break) }
  } else {
    forms = [@split(formula, :by_price), @split(formula, :every_sum)]
  }

  forms.filter(form => form != formula)
}

// Digits are left over if there aren't this many choices.
fn Splitter.numbered(edit self, formula: Expression, number: Int) -> Expression? {
  form = @split(formula, :numbered(number))
  if @choice == :numbered(0) { form } else { none }
}

// Every choice of two sums, and of ways to split them.
pub fn Splitter.pairs(edit self, formula: Expression) -> List<Expression> {
  var forms = List<Expression>()
  for first in @picks_after([], formula) {
    for second in @picks_after([first], formula) {
      forms.push(@split(formula, :picked([first, second])))
    }
  }

  forms
}

// Splitting one sum can change those that are met after it, as in inv(inv(R + U * V')).
fn Splitter.picks_after(edit self, picks: [Pick], formula: Expression) -> List<Pick> {
  _ = @split(formula, :picked(picks))
  var found = List<Pick>()
  for sum, ways in @met {
    if picks.all(pick => pick.sum < sum) {
      found.append(List.filled_by(ways, way => Pick { sum, way }))
    }
  }

  found
}

// A term's plan with the sums split that pay, or with all of them if that counts less.
pub fn Splitter.likeliest(edit self, term: Expression, room: Int) -> Priced? {
  if not @has_sums() { return none }
  [@split(term, :by_price, room), @split(term, :every_sum, room)]
    .filter(form => form != term)
    .filter_map(form => @pricer.planned(form))
    .min_by(plan => plan.cost)
}

// A product's pieces with the sums split that pay, and all the ways that there are to split each.
pub fn Splitter.by_piece(edit self, product: Expression) -> (List<Piece>, List<List<Expression>>) {
  @choice = :by_price
  @in_pieces(@opened_pieces(product), Place { room: max_formula_depth, nesting: 0 })
}

fn Splitter.split(
  edit self,
  formula: Expression,
  choice: Choice,
  room: Int = max_formula_depth,
) -> Expression {
  (@choice, @met) = (choice, [])
  @in_part(formula, Place { room, nesting: 0 })
}

// `room` is how deep a part may be, and `nesting` is how many inverted sums with a thin term it's
// in.
data Place { room: Int, nesting: Int }

fn Place.below(self, levels: Int) -> Place { Place { ..self, room: @room - levels } }

// allow(may-not-terminate): each call is for a term or a factor of the part.
fn Splitter.in_part(edit self, part: Expression, place: Place) -> Expression {
  if signs_in(part) == 0 { return part }
  if not is_sum(part) { return @in_product(part, place) }

  terms = changed_terms(part, place.room, (term, room) => @in_part(term, Place { ..place, room }))
  grouped_like(part, terms).signed()
}

// A product in which nothing is split stays as it's written.
fn Splitter.in_product(edit self, product: Expression, place: Place) -> Expression {
  written = @opened_pieces(product)
  (pieces, _) = @in_pieces(written, place)
  if pieces == written { return product }
  changed = product_of(pieces)
  if fits(changed, place.room) { changed } else { product }
}

fn Splitter.in_pieces(
  edit self,
  take pieces: List<Piece>,
  place: Place,
) -> (List<Piece>, List<List<Expression>>) {
  var ways = List.filled(pieces.size, List<Expression>())
  for at in reverse 0..pieces.size {
    pieces[at].expression = @in_piece(pieces[at].expression, place.below(pieces.size - max(at, 1)))
    ways[at] = @ways(pieces[at].expression, place)
    if @chosen(pieces, at, ways[at]) is some(inverse) { pieces[at].expression = inverse }
  }

  (pieces, ways)
}

fn Splitter.in_piece(edit self, piece: Expression, place: Place) -> Expression {
  :inverse(inner) = piece else return @in_part(piece, place)
  nesting = if has_thin_term(inner, @pricer.declared) { place.nesting + 1 } else { place.nesting }
  :inverse(@in_part(inner, Place { room: place.room - 1, nesting }))
}

fn Splitter.opened_pieces(self, product: Expression) -> List<Piece> {
  pieces_of(product, @pricer.declared).flat_map(piece => @opened(piece))
}

// Turns inv(A * (B + C)) into inv(B + C) and inv(A), if that shows a sum that can be split.
fn Splitter.opened(self, piece: Piece) -> List<Piece> {
  :inverse(inner) = piece.expression else return [piece]
  factors = pieces_of(inner, @pricer.declared)
  opens = factors.size > 1
    and factors.all(it => it.shape.is_square())
    and factors.any(it => not inverses_of(it.expression, @invertible, @pricer.declared).is_empty())
  if not opens { return [piece] }
  factors.reversed().map(it => Piece { ..it, expression: :inverse(it.expression) })
}

// The ways to split a piece, if it's an inverted sum that may be split.
fn Splitter.ways(self, piece: Expression, place: Place) -> List<Expression> {
  :inverse(sum) = piece else return []
  if is_too_deep_to_split(sum, place.nesting) { return [] }
  ways = inverses_of(sum, @invertible, @pricer.declared)
  if ways.is_empty() { return [] }
  if @only is some(own) and not spellings_of(sum, @pricer.declared).any(it => own.has(it)) {
    return []
  }

  ways
}

// What the piece at this place becomes, if it's to be split in one of these ways.
fn Splitter.chosen(edit self, pieces: [Piece], at: Size, all: [Expression]) -> Expression? {
  if all.is_empty() { return none }
  @met.push(all.size)
  ways = all.first_items(max_ways)
  match @choice {
    :numbered(digits) => {
      @choice = :numbered(digits / (ways.size + 1))
      digit = digits % (ways.size + 1)
      if digit == 0 { none } else { ways[digit - 1] }
    }
    :by_price => cheaper_way(pieces, at, ways, edit @pricer)
    :every_sum => ways[0]
    :picked(picks) => all[(try picks.first_where(pick => pick.sum == @met.size - 1)).way]
  }
}

// The neighbours are given nearest first.
fn nearest(neighbours: [Piece]) -> List<Piece> {
  var found = List<Piece>(), size = 0
  for piece in neighbours {
    size += size_of(piece.expression)
    if size > neighbourhood { break }
    found.push(piece)
  }

  found
}

// The way that counts least among a piece's nearest neighbours, if that's less than the piece does.
// It may only pay once it's multiplied out over those on one side.
fn cheaper_way(pieces: [Piece], at: Size, ways: [Expression], edit pricer: Pricer) -> Expression? {
  (left, right) = (nearest(pieces[..at].reversed()).reversed(), nearest(pieces[at + 1..]))
  var best = try pricer.planned(between(left, pieces[at].expression, right, pricer.declared))
  var found: Expression? = none
  for way in ways {
    if pricer.offer(edit best, between(left, way, right, pricer.declared), max_formula_depth) {
      found = way
    }

    if pricer.is_spent() { break }
  }

  if found is not none { return found }
  (before, after) = (Neighbours { left, right: [] }, Neighbours { left: [], right })
  for way in ways {
    products = [
      between(left, after.distributed(way, pricer.declared), [], pricer.declared),
      between([], before.distributed(way, pricer.declared), right, pricer.declared),
    ]

    for product in products {
      if pricer.offer(edit best, product, max_formula_depth) { found = way }
    }

    if pricer.is_spent() { break }
  }

  found
}

fn between(left: [Piece], middle: Expression, right: [Piece], declared: Declared) -> Expression {
  product_of(left + [piece_of(middle, declared)] + right)
}
