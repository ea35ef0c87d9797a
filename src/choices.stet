// Chooses which of a formula's inverted sums to split, and in which ways.
import ./distributing { Neighbours }
import ./expression { Expression, max_formula_depth }
import ./inverted_sums { InvertedSums }
import ./limits { max_choices, max_ways, neighbourhood }
import ./operands { Declared }
import ./pieces { Piece, piece_of, product_of }
import ./planning { Plan }
import ./pricing { Priced, Pricer }
import ./splitting { Site, split }
import ./spot_check { can_check }
import ./terms { size_of }

// A formula with some of its sums split, and its plan so far.
pub data Split { formula: Expression, plan: Priced }

// The ways to split the formula's sums, starting with the one that looks cheapest. They're also
// split in its plan, where two solves may have become one.
pub fn splits_of(plan: Plan, sums: InvertedSums) -> List<Split> {
  formula = plan.before.expression
  var pricer = Pricer(sums.declared)
  var forms = choices_of(formula, sums, edit pricer)
  forms.append(choices_of(plan.after.expression, sums.for_plan(), edit pricer))

  var splits = List<Split>()
  for form in forms {
    if not can_check(form, formula, sums.declared) { continue }
    usual = pricer.planned(form) else continue
    if not splits.any(earlier => earlier.plan == usual) {
      splits.push(Split { formula: form, plan: usual })
    }
  }

  splits.sorted_by(it => it.plan.cost)
}

// Every choice of sums and of ways to split them, or the likeliest if there are too many.
fn choices_of(formula: Expression, sums: InvertedSums, edit pricer: Pricer) -> List<Expression> {
  if nth_choice(formula, sums, max_choices + 1) is not none {
    return likeliest_choices(formula, sums, max_formula_depth, edit pricer)
  }

  var forms = List<Expression>()
  for number in 1..=max_choices { forms.push(nth_choice(formula, sums, number) else break) }
  forms.filter(form => form != formula)
}

// The number has a digit for each sum in turn, where 0 keeps the sum and 1 is its first way. If
// digits are left over, there aren't this many choices.
fn nth_choice(formula: Expression, sums: InvertedSums, number: Size) -> Expression? {
  var digits = number
  form = split(formula, sums, site => {
    base = min(site.ways.size, max_ways) + 1
    digit = digits % base
    digits /= base
    if digit == 0 { none } else { site.ways[digit - 1] }
  })

  if digits == 0 { form } else { none }
}

// One has the sums split that each pay among their neighbours. The other has all of them split,
// since two sums may only pay together, as in inv(W) * inv(W).
pub fn likeliest_choices(
  formula: Expression,
  sums: InvertedSums,
  room: Int,
  edit pricer: Pricer,
) -> List<Expression> {
  if sums.count() == 0 { return [] }
  by_price = split(formula, sums, site => cheaper_way(site, edit pricer), room)
  every_sum = split(formula, sums, site => site.ways[0], room)
  [by_price, every_sum].filter(form => form != formula)
}

// Every choice of two sums, and of ways to split them.
pub fn pairs_of(formula: Expression, sums: InvertedSums) -> List<Expression> {
  var forms = List<Expression>()
  for first in picked(formula, sums, []).next {
    for second in picked(formula, sums, [first]).next {
      forms.push(picked(formula, sums, [first, second]).form)
    }
  }

  forms
}

// A sum and one of its ways, each counted from 0.
data Pick { sum: Size, way: Size }

// `next` has the picks that could follow. They depend on what has been split, since that can change
// the sums that come after it, as in inv(inv(R + U * V')).
data Picked { form: Expression, next: List<Pick> }

fn picked(formula: Expression, sums: InvertedSums, picks: [Pick]) -> Picked {
  var next = List<Pick>(), sums_met = 0
  form = split(formula, sums, site => {
    sum = sums_met
    sums_met += 1
    if picks.all(pick => pick.sum < sum) {
      next.append(List.filled_by(site.ways.size, way => Pick { sum, way }))
    }

    site.ways[(try picks.first_where(pick => pick.sum == sum)).way]
  })

  Picked { form, next }
}

// The way that counts least among a sum's nearest neighbours, if that's less than keeping it whole.
// It may only pay once it's multiplied out over those on one side.
pub fn cheaper_way(site: Site, edit pricer: Pricer) -> Expression? {
  (pieces, at, ways) = (site.pieces, site.at, site.ways.first_items(max_ways))
  (left, right) = (nearest(pieces[..at].reversed()).reversed(), nearest(pieces[at + 1..]))
  var best = try pricer.planned(between(left, pieces[at].expression, right, pricer.declared))
  var found: Expression? = none
  for way in ways {
    if pricer.offer(edit best, between(left, way, right, pricer.declared), max_formula_depth) {
      found = way
    }

    if pricer.is_spent() { break }
  }

  if found is not none { return found }
  (before, after) = (Neighbours { left, right: [] }, Neighbours { left: [], right })
  for way in ways {
    products = [
      between(left, after.distributed(way, pricer.declared), [], pricer.declared),
      between([], before.distributed(way, pricer.declared), right, pricer.declared),
    ]

    for product in products {
      if pricer.offer(edit best, product, max_formula_depth) { found = way }
    }

    if pricer.is_spent() { break }
  }

  found
}

fn between(left: [Piece], middle: Expression, right: [Piece], declared: Declared) -> Expression {
  product_of(left + [piece_of(middle, declared)] + right)
}

// The neighbours are given nearest first.
fn nearest(neighbours: [Piece]) -> List<Piece> {
  var found = List<Piece>(), size = 0
  for piece in neighbours {
    size += size_of(piece.expression)
    if size > neighbourhood { break }
    found.push(piece)
  }

  found
}
