// Finds a compact term's plain gains, which come from multiplying out one sum over its neighbours.
import ./choices { cheaper_way }
import ./cost { Count }
import ./distributing { multiplied_over, runs_around, variations }
import ./expression { Expression }
import ./inverted_sums { InvertedSums }
import ./operands { Declared }
import ./pieces { Piece, pieces_of, product_of }
import ./pricing { Pricer }
import ./splitting { split_pieces }
import ./terms { Term, grouped_like, is_sum, signs_in, terms_of }

// For each sum at any depth, split or not, the part with that sum multiplied out in the best way.
// allow(may-not-terminate): each call is for a term or a factor of the part.
pub fn plain_forms(
  part: Expression,
  inverted: InvertedSums,
  edit pricer: Pricer,
) -> List<Expression> {
  if signs_in(part) == 0 { return [] }
  if is_sum(part) { return in_terms(part, inverted, edit pricer) }

  pieces = pieces_of(part, pricer.declared)
  var found = among(pieces, pieces.map(_ => List<Expression>()), edit pricer)

  // While one sum is multiplied out, each of the others is split if that pays among its neighbours.
  (split, ways) = split_pieces(part, inverted, site => cheaper_way(site, edit pricer))
  if split != pieces or ways.any(it => not it.is_empty()) {
    found.append(among(split, ways, edit pricer))
  }

  for at, piece in pieces {
    forms = if piece.expression is :inverse(inner) {
      plain_forms(inner, inverted, edit pricer).map(it => Expression.inverse(it))
    } else {
      plain_forms(piece.expression, inverted, edit pricer)
    }

    for form in take forms { found.push(product_of(replaced(pieces, at, form))) }
  }

  found
}

fn in_terms(sum: Expression, inverted: InvertedSums, edit pricer: Pricer) -> List<Expression> {
  terms = terms_of(sum)
  var found = List<Expression>()
  for at, term in terms {
    for expression in plain_forms(term.expression, inverted, edit pricer) {
      var slots = terms.map(it => some(it))
      slots[at] = Term { expression, is_negative: term.is_negative }
      found.push(grouped_like(sum, slots).signed())
    }
  }

  found
}

// For each piece, the best way to multiply it out, if it's a sum or has `ways` to be split into
// one. The run matters most. So that's chosen first, then where its scalars go, and then the way.
fn among(pieces: [Piece], ways: [List<Expression>], edit pricer: Pricer) -> List<Expression> {
  var found = List<Expression>()
  for at, piece in pieces {
    sums = Set.of(
      ([piece.expression].list() + ways[at]).filter_map(it => as_sum(it, pricer.declared))
    ).keys()
    first = sums.first() else continue
    run = cheapest(pieces, at, [first], likeliest_runs(pieces, at), edit pricer)?.run else continue
    moved = (variations(pieces, at, run) + variations(pieces, at, [at])).filter(it => it.size > 1)
    chosen = cheapest(pieces, at, [first], Set.of(moved).keys(), edit pricer)?.run else continue
    if cheapest(pieces, at, sums, [chosen], edit pricer) is some(best) { found.push(best.form) }
  }

  found
}

// A run that stops near the sum, or near an end of the product, comes before one that doesn't.
fn likeliest_runs(pieces: [Piece], at: Size) -> List<List<Int>> {
  runs_around(pieces, at, pieces.size).filter(run => run.size > 1).sorted_by(run => {
    (first, last) = (run[0], run[run.size - 1])
    min(first, at - first) + min(last - at, pieces.size - 1 - last)
  })
}

// A transposed sum is the sum of its terms' transposes.
fn as_sum(piece: Expression, declared: Declared) -> Expression? {
  [Piece { expression, .. }] = pieces_of(piece, declared) else return none
  if is_sum(expression) { expression } else { none }
}

data Tried { run: List<Int>, form: Expression, cost: Count }

// Multiplies out each of `sums` at this place over each run. Once the pricer is spent, only the
// first is tried.
fn cheapest(
  pieces: [Piece],
  at: Size,
  sums: [Expression],
  runs: [List<Int>],
  edit pricer: Pricer,
) -> Tried? {
  var best: Tried? = none
  for sum in sums {
    with_sum = replaced(pieces, at, sum)
    for run in runs {
      if best is not none and pricer.is_spent() { return best }
      form = multiplied_over(with_sum, at, run, pricer.declared)
      cost = pricer.planned(form)?.cost else continue
      if not (best is some(it) and it.cost <= cost) { best = Tried { run, form, cost } }
    }
  }

  best
}

fn replaced(pieces: [Piece], at: Size, take expression: Expression) -> List<Piece> {
  var changed = pieces.list()
  changed[at].expression = expression
  changed
}
