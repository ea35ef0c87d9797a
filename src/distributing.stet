// Multiplies one sum out over chosen neighbours, and does nothing more to its terms.
import ./expression { Expression }
import ./limits { longest_reach }
import ./operands { Declared }
import ./pieces { Piece, joined, pieces_of, product_of }
import ./terms { Term, grouped_like, is_sum, terms_of }

pub data Neighbours { left: List<Piece>, right: List<Piece> }

pub fn Neighbours.times(self, term: Term, declared: Declared) -> Term {
  pieces = joined(joined(@left, pieces_of(term.expression, declared)), @right)
  Term { expression: product_of(pieces), is_negative: term.is_negative }
}

pub fn Neighbours.distributed(self, sum: Expression, declared: Declared) -> Expression {
  grouped_like(sum, terms_of(sum).map(term => some(@times(term, declared)))).signed()
}

// Each sum multiplied out over each run of its neighbours, and over each variation on that.
pub fn multiplied_once(product: Expression, declared: Declared) -> List<Expression> {
  pieces = pieces_of(product, declared)
  var found = List<Expression>()
  for sum, piece in pieces {
    if not is_sum(piece.expression) { continue }
    runs = runs_around(pieces, sum, longest_reach)
    for chosen in Set.of(runs.flat_map(run => variations(pieces, sum, run))) {
      if chosen.size > 1 { found.push(multiplied_over(pieces, sum, chosen, declared)) }
    }
  }

  found
}

// The places of each unbroken run that has the sum, and up to `reach` pieces on either side.
pub fn runs_around(pieces: [Piece], sum: Size, reach: Size) -> List<List<Int>> {
  var runs = List<List<Int>>()
  for start in max(0, sum - reach)..=sum {
    for end in sum + 1..=min(pieces.size, sum + 1 + reach) {
      runs.push(List.filled_by(end - start, at => start + at))
    }
  }

  runs
}

// Scalars commute. So this is the run, and the run without its scalars, without one of them, and
// with one from further off.
pub fn variations(pieces: [Piece], sum: Size, run: [Int]) -> List<List<Int>> {
  places = List.filled_by(pieces.size, at => at)
  scalars = places.filter(at => at != sum and pieces[at].is_scalar())
  [run.list(), run.filter(at => not scalars.has(at))].list()
    + scalars.map(scalar => places.filter(at => run.has(at) != (at == scalar)))
}

pub fn multiplied_over(
  pieces: [Piece],
  sum: Size,
  chosen: [Int],
  declared: Declared,
) -> Expression {
  var inside = Neighbours { left: [], right: [] }, outside = Neighbours { left: [], right: [] }
  for at, piece in pieces {
    edit sides = if chosen.has(at) { inside } else { outside }
    if at < sum { sides.left.push(piece) }
    if at > sum { sides.right.push(piece) }
  }

  expression = inside.distributed(pieces[sum].expression, declared)
  outside.times(Term { expression }, declared).expression
}
