// Looks for a formula that counts less than a plan does, by rearranging its sums.
//
// A formula with few signs has every rearrangement tried. After that, and for any other formula,
// passes go over the plan from its innermost parts outward, and keep each change that pays.
import ./common_factors { groups_of, like_terms }
import ./exhaustive { every_form, every_gathering }
import ./expression { Expression, max_formula_depth }
import ./gathering { gathered }
import ./operands { Declared }
import ./pieces { shape_of }
import ./planning { Plan }
import ./pricing { Priced, Pricer, max_work }
import ./splitting { splits_of }
import ./sweeping { sweep }
import ./terms { Term, grouped_like, is_sum, levels_of, signs_in, size_of, terms_of }

// README.md gives these limits, under "Where the search stops".
const few_signs = 3
const small_part = 24
const max_passes = 8
const longest_factor = 4
const max_nesting = 4
const large_part = 64
const max_splitting_work = 4 * max_work

// Proposes a plan that has the formula's value, and counts less than `plan.after`.
pub fn rearranged(plan: Plan, declared: Declared) -> Expression? {
  if signs_in(plan.before.expression) == 0 { return none }

  var pricer = Pricer(declared)
  best = searched(plan.before.expression, Priced.of(plan.after), edit pricer)
  if best.cost < plan.after.cost { best.expression } else { none }
}

// Does the same by gathering terms that differ only in their scalars, in the formula and in its
// plan. This has a turn of its own, so that its small gains never stand in the way of others.
pub fn with_scalars_gathered(plan: Plan, declared: Declared) -> Expression? {
  formula = plan.before.expression
  if signs_in(formula) == 0 { return none }

  var pricer = Pricer(declared), best = Priced.of(plan.after)
  for start in [formula, plan.after.expression] { gather_scalars(start, edit best, edit pricer) }
  if best.cost < plan.after.cost { best.expression } else { none }
}

fn gather_scalars(start: Expression, edit best: Priced, edit pricer: Pricer) {
  if signs_in(start) <= few_signs {
    for form in every_gathering(start, pricer.declared) {
      _ = pricer.offer(edit best, form, max_formula_depth)
    }
  }

  top = Place { room: max_formula_depth, nesting: 0, pass: :scalars }
  next = improved(start, top, edit pricer)
  if next != start { _ = pricer.offer(edit best, next, max_formula_depth) }
}

// Does the same by the Woodbury identity. Each formula that it gives has a search of its own.
pub fn with_sums_split(plan: Plan, declared: Declared) -> Expression? {
  splits = splits_of(plan, declared)
  var best = Priced.of(plan.after), work = 0
  for split in splits {
    if work > max_splitting_work { break }
    var pricer = Pricer(declared)
    found = searched(split.formula, split.plan, edit pricer)
    if found.cost < best.cost { best = found }
    work += pricer.work
  }

  var starts = splits.map(split => split.formula).filter(it => signs_in(it) <= few_signs)
  if best.cost < plan.after.cost { starts.push(best.expression) }
  var pricer = Pricer(declared)
  for start in starts { gather_scalars(start, edit best, edit pricer) }
  if best.cost < plan.after.cost { best.expression } else { none }
}

// `usual` is the formula's plan without any rearranging.
fn searched(formula: Expression, take usual: Priced, edit pricer: Pricer) -> Priced {
  var best = usual
  if signs_in(formula) <= few_signs {
    _ = offer_every_form(edit best, formula, max_formula_depth, edit pricer)
  }

  for pass in 0..max_passes {
    top = Place {
      room: max_formula_depth,
      nesting: 0,
      pass: if pass == 0 { :first } else { :later },
    }

    next = improved(best.expression, top, edit pricer)
    if not pricer.offer(edit best, next, max_formula_depth) { break }
  }

  best
}

fn offer_every_form(
  edit best: Priced,
  formula: Expression,
  room: Int,
  edit pricer: Pricer,
) -> Bool {
  earlier = best.cost
  for form in every_form(formula, edit pricer) { _ = pricer.offer(edit best, form, room) }
  best.cost < earlier
}

// `room` is how deep a part may be, and `nesting` is how many sums and products it's in.
data Place { room: Int, nesting: Int, pass: Pass }

type Pass =
  // It may not stop early, so that no term's gain depends on the terms before it.
  | first
  | later
  // It only gathers terms that differ in their scalars.
  | scalars

fn Place.below(self, levels: Int) -> Place { Place { ..self, room: @room - levels } }

// One pass over a part of a plan.
// allow(may-not-terminate): each call is for a term or a factor of the part.
fn improved(part: Expression, place: Place, edit pricer: Pricer) -> Expression {
  (signs, size) = (signs_in(part), size_of(part))
  if signs == 0 or (place.pass == :later and pricer.work > max_work) { return part }

  // Pricing every level of a deep formula would take time in the square of its size.
  inside = Place { ..place, nesting: place.nesting + 1 }
  is_deep = place.nesting >= max_nesting and size > large_part
  if is_deep or place.pass == :scalars {
    if not is_sum(part) { return with_factors_improved(part, inside, edit pricer) }
    sum = grouped_like(part, improved_terms(part, inside, edit pricer)).signed()
    if is_deep { return sum }
    return gathered(sum, like_terms(terms_of(sum), pricer.declared), place.room, edit pricer)
  }

  var best = pricer.counted(part) else return part
  is_small = signs <= few_signs and size <= small_part and pricer.work <= max_work
  if is_small and offer_every_form(edit best, part, place.room, edit pricer) {
    return best.expression
  }

  if is_sum(part) {
    terms = improved_terms(part, inside, edit pricer)
    for choice in take [with_savings_kept(terms, part, edit pricer), terms] {
      _ = pricer.offer(edit best, grouped_like(part, choice).signed(), place.room)
    }

    groups = groups_of(terms_of(best.expression), longest_factor, pricer.declared)
    shorter = gathered(best.expression, groups, place.room, edit pricer)
    _ = pricer.offer(edit best, shorter, place.room)
  } else {
    product = with_factors_improved(part, inside, edit pricer)
    _ = pricer.offer(edit best, product, place.room)
    sweep(edit best, place.room, edit pricer)
  }

  best.expression
}

fn improved_terms(sum: Expression, place: Place, edit pricer: Pricer) -> List<Term?> {
  levels = levels_of(sum)
  var terms = List<Term?>()
  for at, Term { expression, is_negative } in terms_of(sum) {
    better = improved(expression, place.below(levels[at]), edit pricer)
    terms.push(Term { expression: better, is_negative })
  }

  terms
}

// Puts back each term of `sum` that has lost a property. Without its symmetry, say, a term can add
// more to the counts of the additions after it than it saves.
fn with_savings_kept(take terms: List<Term?>, sum: Expression, edit pricer: Pricer) -> List<Term?> {
  for at, earlier in terms_of(sum) {
    has_lost = terms[at] is some(term)
      and term != earlier
      and pricer.counted(term.expression) is some(after)
      and pricer.counted(earlier.expression) is some(before)
      and not after.has_savings_of(before)
    if has_lost { terms[at] = earlier }
  }

  terms
}

// Keeps the product's grouping, so that each factor's room is known.
fn with_factors_improved(product: Expression, place: Place, edit pricer: Pricer) -> Expression {
  below = place.below(1)
  match product {
    :operand(_) | :number(_) | :identity(_) => product
    :transpose(inner) => :transpose(improved_side(inner, false, below, edit pricer))
    :inverse(inner) => :inverse(improved_side(inner, true, below, edit pricer))
    :binary(operator, left, right) => :binary(
      operator,
      improved_side(left, operator == :solve_left, below, edit pricer),
      improved_side(right, operator == :solve_right, below, edit pricer),
    )
  }
}

// A side that's more of the same product isn't rearranged by itself.
fn improved_side(
  side: Expression,
  is_inverted: Bool,
  place: Place,
  edit pricer: Pricer,
) -> Expression {
  if is_inverted or is_sum(side) or shape_of(side, pricer.declared).is_scalar() {
    return improved(side, place, edit pricer)
  }

  with_factors_improved(side, place, edit pricer)
}
