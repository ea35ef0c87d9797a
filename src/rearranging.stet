// Looks for a formula that counts less than a plan does, by rearranging its sums.
//
// A formula with few signs has every rearrangement tried. After that, and for any other formula,
// passes go over the plan and keep each change that pays. Short products are also searched one by
// one.
import ./budgets
import ./choices { splits_of }
import ./exhaustive { every_gathering, offer_every_form }
import ./expression { Expression, max_formula_depth }
import ./inverted_sums { InvertedSums }
import ./limits { few_signs, is_long_sum, is_compact }
import ./operands { Declared }
import ./pairs { offer_pairs }
import ./passes { Pass, Place, make_passes }
import ./planning { Plan }
import ./pricing { Priced, Pricer }
import ./termwise { offer_termwise }
import ./terms { signs_in }

// Proposes a plan that has the formula's value, and counts less than `plan.after`.
pub fn rearranged(plan: Plan, declared: Declared) -> Expression? {
  formula = plan.before.expression
  if signs_in(formula) == 0 { return none }

  var pricer = pricer_for(formula, declared)
  var best = searched(formula, Priced.of(plan.after), edit pricer)

  // If a sum may be split, `with_sums_split` goes through the terms, whether it splits them or not.
  if signs_in(formula) > few_signs {
    sums = InvertedSums(formula, declared)
    if sums.count() == 0 { _ = offer_termwise(edit best, formula, sums) }
  }

  if best.cost < plan.after.cost { best.expression } else { none }
}

fn pricer_for(formula: Expression, declared: Declared) -> Pricer {
  if not is_long_sum(formula) { return Pricer(declared) }
  Pricer(declared, :exact_at_first, budgets.for_long_sum(formula))
}

// Does the same by gathering terms that differ only in their scalars, in the formula and in its
// plan. This has a turn of its own, so that its small gains never stand in the way of others.
pub fn with_scalars_gathered(plan: Plan, declared: Declared) -> Expression? {
  formula = plan.before.expression
  if signs_in(formula) == 0 { return none }

  var pricer = pricer_for(formula, declared), best = Priced.of(plan.after)
  for start in [formula, plan.after.expression] { gather_scalars(start, edit best, edit pricer) }
  if best.cost < plan.after.cost { best.expression } else { none }
}

fn gather_scalars(start: Expression, edit best: Priced, edit pricer: Pricer) {
  if signs_in(start) <= few_signs {
    for form in every_gathering(start, pricer.declared) {
      _ = pricer.offer(edit best, form, max_formula_depth)
    }
  }

  next = Pass.like_terms.over(start, Place {}, edit pricer)
  if next != start { _ = pricer.offer(edit best, next, max_formula_depth) }
}

// Does the same by the Woodbury identity. Each formula that it gives has a search of its own.
pub fn with_sums_split(plan: Plan, declared: Declared) -> Expression? {
  formula = plan.before.expression
  if signs_in(formula) == 0 { return none }
  sums = InvertedSums(formula, declared)
  if sums.count() == 0 { return none }

  var best = Priced.of(plan.after)
  termwise = offer_termwise(edit best, formula, sums)

  // A long sum whose terms took much work can't afford to be searched as a whole too.
  var work = if is_long_sum(formula) { termwise } else { 0 }
  splits = if not budgets.all_splits.covers(work) { [] } else { splits_of(plan, sums) }
  for split in splits {
    if not budgets.all_splits.covers(work) { break }
    var pricer = pricer_for(formula, declared)
    found = searched(split.formula, split.plan, edit pricer)
    if found.cost < best.cost { best = found }
    work += pricer.work
  }

  if signs_in(formula) <= few_signs and is_compact(formula) {
    offer_pairs(edit best, formula, sums)
  }

  var starts = splits.map(split => split.formula).filter(it => signs_in(it) <= few_signs)
  if best.cost < plan.after.cost { starts.push(best.expression) }
  var pricer = pricer_for(formula, declared)
  for start in starts { gather_scalars(start, edit best, edit pricer) }
  if best.cost < plan.after.cost { best.expression } else { none }
}

// `usual` is the formula's plan without any rearranging.
fn searched(formula: Expression, take usual: Priced, edit pricer: Pricer) -> Priced {
  var best = usual
  if signs_in(formula) <= few_signs {
    _ = offer_every_form(edit best, formula, max_formula_depth, edit pricer)
  }

  make_passes(edit best, :first, edit pricer)
  best
}
