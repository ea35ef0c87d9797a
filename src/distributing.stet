// Multiplies one sum out over chosen neighbours, and does nothing more to its terms.
import ./expression { Expression }
import ./operands { Declared }
import ./pieces { Piece, joined, pieces_of, product_of }
import ./terms { Term, grouped_like, is_sum, terms_of }

pub data Neighbours { left: List<Piece>, right: List<Piece> }

pub fn Neighbours.times(self, term: Term, declared: Declared) -> Term {
  pieces = joined(joined(@left, pieces_of(term.expression, declared)), @right)
  Term { expression: product_of(pieces), is_negative: term.is_negative }
}

pub fn Neighbours.distributed(self, sum: Expression, declared: Declared) -> Expression {
  grouped_like(sum, terms_of(sum).map(term => some(@times(term, declared)))).signed()
}

// Each choice of neighbours is priced with the whole formula, so there mustn't be too many.
const longest_run = 6

// Each sum multiplied out over each run of its neighbours. Scalars commute, so that's also done
// without the run's scalars, without one of them, and with one from further off.
pub fn multiplied_once(product: Expression, declared: Declared) -> List<Expression> {
  pieces = pieces_of(product, declared)
  places = List.filled_by(pieces.size, at => at)
  scalars = places.filter(at => pieces[at].is_scalar())
  var found = List<Expression>()
  for sum in places.filter(at => is_sum(pieces[at].expression)) {
    var choices = Set<List<Int>>()
    for start in max(0, sum - longest_run)..=sum {
      for end in sum + 1..=min(pieces.size, sum + 1 + longest_run) {
        run = places[start..end]
        choices.add(run.list())
        choices.add(run.filter(at => at == sum or not scalars.has(at)))
        for scalar in scalars.filter(at => at != sum) {
          choices.add(places.filter(at => (start <= at < end) != (at == scalar)))
        }
      }
    }

    for chosen in choices {
      if chosen.size > 1 { found.push(multiplied_over(pieces, sum, chosen, declared)) }
    }
  }

  found
}

fn multiplied_over(pieces: [Piece], sum: Size, chosen: [Int], declared: Declared) -> Expression {
  var inside = Neighbours { left: [], right: [] }, outside = Neighbours { left: [], right: [] }
  for at, piece in pieces {
    edit sides = if chosen.has(at) { inside } else { outside }
    if at < sum { sides.left.push(piece) }
    if at > sum { sides.right.push(piece) }
  }

  expression = inside.distributed(pieces[sum].expression, declared)
  outside.times(Term { expression }, declared).expression
}
