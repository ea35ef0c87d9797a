// Searches every way to multiply out the sums of a formula.
//
// However that's done, a product ends up cut into runs, each of which is one piece or has been
// multiplied out into one sum. That sum's terms are products again. So each run is searched once,
// and only keeps the ways that no other beats. The time is polynomial in a product's length, but
// exponential in its number of sums.
import ./analysis
import ./expression { Expression }
import ./pieces { Piece, joined, pieces_of, shape_of_run }
import ./pricing { Priced, Pricer }
import ./terms { Term, in_a_row, is_sum, signs_in, terms_of }

// The ways to write the formula, among which is the cheapest.
pub fn multiplied_out(formula: Expression, edit pricer: Pricer) -> List<Expression> {
  var multiplier = Multiplier {}
  multiplier.forms(pieces_of(formula, pricer.declared), :any, edit pricer)
}

// The same, among the ways that leave no sum as a factor. There are far fewer.
pub fn fully_multiplied_out(formula: Expression, edit pricer: Pricer) -> List<Expression> {
  var multiplier = Multiplier { is_full: true }
  multiplier.ways(pieces_of(formula, pricer.declared), :any, edit pricer).plans
    .map(plan => plan.expression)
}

type Multiplier { is_full: Bool = false, known: Map<(List<Piece>, Kind), Ways> = Map() }

// Which products are wanted. An inverse only splits over square factors, so inside one, X' * X +
// X' * Y may be worth more than the cheaper X' * (X + Y).
type Kind = any | splitting

fn Kind.admits(self, formula: Expression, pricer: Pricer) -> Bool {
  if self == :any { return true }
  (_, chain) = analysis.analyze(formula, pricer.declared) catch _ { return false }
  chain.factors.all(factor => factor.facts.shape.is_square() and not factor.is_whole_matrix())
}

// The unbeaten plans of a run, and those of them that have it all multiplied out.
data Ways { plans: List<Priced>, sums: List<Expression> }

// These aren't compared with each other, since what's around them may regroup or cancel them.
// allow(may-not-terminate): each call is for a shorter run, or for a part of a piece.
fn Multiplier.forms(edit self, run: [Piece], kind: Kind, edit pricer: Pricer) -> List<Expression> {
  (@products(run, kind, edit pricer) + @as_one_piece(run, kind, edit pricer)).filter(
    form => kind.admits(form, pricer)
  )
}

// The ways to write a run as a product of two or more pieces.
fn Multiplier.products(
  edit self,
  run: [Piece],
  kind: Kind,
  edit pricer: Pricer,
) -> List<Expression> {
  // up_to[n] has the ways to write the first n pieces.
  var up_to: List<List<Expression>> = [[]]
  for end in 1..=run.size {
    var found = if end < run.size { @as_one_piece(run[..end], kind, edit pricer) } else { [] }
    for start in 1..end {
      for last in @as_one_piece(run[start..end], kind, edit pricer) {
        for first in up_to[start] { found.push(:binary(:multiply, first, last)) }
      }
    }

    up_to.push(found)
  }

  up_to.remove(run.size)
}

fn Multiplier.as_one_piece(
  edit self,
  run: [Piece],
  kind: Kind,
  edit pricer: Pricer,
) -> List<Expression> {
  [Piece { expression, .. }] = run else {
    is_wanted = run.any(has_halves) and (kind == :any or shape_of_run(run).is_square())
    return if is_wanted { @ways(run, kind, edit pricer).sums } else { [] }
  }

  if signs_in(expression) == 0 { return [expression] }
  if expression is :inverse(inner) { return @inverses(inner, edit pricer) }
  if not is_sum(expression) {
    return @forms(pieces_of(expression, pricer.declared), :any, edit pricer)
  }

  // As it stands, the sum may mirror another or cancel with it.
  var sums = @ways(run, :any, edit pricer).sums
  if pricer.planned(expression) is some(kept) { sums.push_unique(kept.expression) }
  sums
}

fn Multiplier.inverses(edit self, inner: Expression, edit pricer: Pricer) -> List<Expression> {
  run = pieces_of(inner, pricer.declared)
  var forms = Set.of(@forms(run, :any, edit pricer))
  if run.any(has_halves) and not Kind.splitting.admits(inner, pricer) {
    forms.extend(@forms(run, :splitting, edit pricer))
  }

  forms.map(form => Expression.inverse(form))
}

fn Multiplier.ways(edit self, run: [Piece], kind: Kind, edit pricer: Pricer) -> Ways {
  if @known.get((run.list(), kind)) is some(ways) { return ways }

  if pricer.is_spent() { return Ways { plans: [], sums: [] } }

  is_in_a_piece = run is [only] and not is_sum(only.expression)
  forms = if is_in_a_piece {
    @forms(run, kind, edit pricer)
  } else if @is_full and run.any(piece => is_sum(piece.expression)) {
    []
  } else {
    @products(run, kind, edit pricer)
  }

  products =
    forms.filter(form => kind.admits(form, pricer)).filter_map(form => pricer.planned(form))
  var found = copy products
  for halves in halves_of(run, pricer) {
    firsts = @ways(halves.first, :any, edit pricer).plans
    found.append(@followed_by(firsts, halves.is_difference, halves.second, edit pricer))
  }

  plans = @unbeaten(found)
  sums = plans.filter(plan => not products.has(plan)).map(plan => plan.expression)
  ways = Ways { plans, sums }
  @known[(run.list(), kind)] = ways
  ways
}

// Adds a term to each of `firsts`, or subtracts it. If the term is multiplied out, its own terms
// may follow without parentheses. That counts less in A + s * D - s * B, for a diagonal D.
fn Multiplier.followed_by(
  edit self,
  firsts: [Priced],
  is_negative: Bool,
  term: [Piece],
  edit pricer: Pricer,
) -> List<Priced> {
  var found = List<Priced>()
  for second in @ways(term, :any, edit pricer).plans {
    for first in firsts {
      sum = Term { expression: first.expression }.plus(Term {
        expression: second.expression,
        is_negative,
      })

      if pricer.counted(sum.expression) is some(priced) { found.push(priced) }
    }
  }

  if term.size > 1 {
    for halves in halves_of(term, pricer) {
      longer = @followed_by(firsts, is_negative, halves.first, edit pricer)
      is_subtracted = is_negative != halves.is_difference
      found.append(@followed_by(longer, is_subtracted, halves.second, edit pricer))
    }
  }

  @unbeaten(found)
}

// Ties are kept, since one of them may be the mirror image of another term or factor. But the terms
// of a full sum can be added in too many orders for that.
fn Multiplier.unbeaten(self, plans: [Priced]) -> List<Priced> {
  var kept = List<Priced>()
  for plan in plans {
    is_beaten = plans.any(other => other.cost < plan.cost and other.has_savings_of(plan))
    is_tied = @is_full and kept.any(other => other.cost == plan.cost and other.facts == plan.facts)
    if not is_beaten and not is_tied { kept.push_unique(plan) }
  }

  kept
}

// A run as the sum or the difference of two others.
data Halves { first: List<Piece>, is_difference: Bool, second: List<Piece> }

// A 1×1 product is one piece, and has halves if a sum in it does.
fn has_halves(piece: Piece) -> Bool {
  piece.expression is :binary(_, _, _) and signs_in(piece.expression) > 0
}

// The ways to multiply one of a run's sums out over all the rest of it.
// allow(may-not-terminate): it descends into a 1×1 product, which is a part of the run.
fn halves_of(run: [Piece], pricer: Pricer) -> List<Halves> {
  var found = List<Halves>()
  for at, piece in run {
    if not has_halves(piece) { continue }
    own = if is_sum(piece.expression) {
      cuts_of(piece.expression, run.size > 1, pricer)
    } else {
      halves_of(pieces_of(piece.expression, pricer.declared), pricer)
    }

    for Halves { first, is_difference, second } in own {
      halves = Halves {
        first: joined(joined(run[..at], first), run[at + 1..]),
        is_difference,
        second: joined(joined(run[..at], second), run[at + 1..]),
      }

      found.push_unique(halves)
      if has_minus_one(run) { found.push_unique(with_sign_turned(halves)) }
    }
  }

  found
}

// A sum that isn't multiplied by anything keeps its parentheses.
fn cuts_of(sum: Expression, is_multiplied: Bool, pricer: Pricer) -> List<Halves> {
  :binary(operator, left, right) = sum else panic("a sum has two sides")
  var cuts = [(left, Term { expression: right, is_negative: operator == :subtract })].list()
  if is_multiplied {
    terms = terms_of(sum)
    for at in 1..terms.size {
      cuts.push((in_a_row(terms[..at]).signed(), in_a_row(terms[at..])))
    }
  }

  cuts.map(((first, second)) => Halves {
    first: pieces_of(first, pricer.declared),
    is_difference: second.is_negative,
    second: pieces_of(second.expression, pricer.declared),
  })
}

fn has_minus_one(run: [Piece]) -> Bool { run.any(is_minus_one) }

fn is_minus_one(piece: Piece) -> Bool { piece.expression == :number("-1") }

// By hand, -(A - B) is -A + B, which has no second -1.
fn with_sign_turned(take halves: Halves) -> Halves {
  if halves.second.find_where(is_minus_one) is some(at) {
    _ = halves.second.remove(at)
    halves.is_difference = not halves.is_difference
  }

  halves
}
