// Looks for a formula that counts less than a plan does, by rearranging its sums.
//
// A formula with few signs has every rearrangement tried. After that, and for any other formula,
// passes go over the plan from its innermost parts outward, and keep each change that pays.
import ./exhaustive { every_gathering }
import ./expression { Expression, max_formula_depth }
import ./operands { Declared }
import ./passes { Place, few_signs, improved, make_passes, offer_every_form }
import ./planning { Plan }
import ./pricing { Priced, Pricer, max_work }
import ./splitting { splits_of }
import ./terms { signs_in }

// README.md gives this limit, under "Where the search stops".
const max_splitting_work = 4 * max_work

// Proposes a plan that has the formula's value, and counts less than `plan.after`.
pub fn rearranged(plan: Plan, declared: Declared) -> Expression? {
  if signs_in(plan.before.expression) == 0 { return none }

  var pricer = Pricer(declared)
  best = searched(plan.before.expression, Priced.of(plan.after), edit pricer)
  if best.cost < plan.after.cost { best.expression } else { none }
}

// Does the same by gathering terms that differ only in their scalars, in the formula and in its
// plan. This has a turn of its own, so that its small gains never stand in the way of others.
pub fn with_scalars_gathered(plan: Plan, declared: Declared) -> Expression? {
  formula = plan.before.expression
  if signs_in(formula) == 0 { return none }

  var pricer = Pricer(declared), best = Priced.of(plan.after)
  for start in [formula, plan.after.expression] { gather_scalars(start, edit best, edit pricer) }
  if best.cost < plan.after.cost { best.expression } else { none }
}

fn gather_scalars(start: Expression, edit best: Priced, edit pricer: Pricer) {
  if signs_in(start) <= few_signs {
    for form in every_gathering(start, pricer.declared) {
      _ = pricer.offer(edit best, form, max_formula_depth)
    }
  }

  next = improved(start, Place { pass: :scalars }, edit pricer)
  if next != start { _ = pricer.offer(edit best, next, max_formula_depth) }
}

// Does the same by the Woodbury identity. Each formula that it gives has a search of its own.
pub fn with_sums_split(plan: Plan, declared: Declared) -> Expression? {
  splits = splits_of(plan, declared)
  var best = Priced.of(plan.after), work = 0
  for split in splits {
    if work > max_splitting_work { break }
    var pricer = Pricer(declared)
    found = searched(split.formula, split.plan, edit pricer)
    if found.cost < best.cost { best = found }
    work += pricer.work
  }

  var starts = splits.map(split => split.formula).filter(it => signs_in(it) <= few_signs)
  if best.cost < plan.after.cost { starts.push(best.expression) }
  var pricer = Pricer(declared)
  for start in starts { gather_scalars(start, edit best, edit pricer) }
  if best.cost < plan.after.cost { best.expression } else { none }
}

// `usual` is the formula's plan without any rearranging.
fn searched(formula: Expression, take usual: Priced, edit pricer: Pricer) -> Priced {
  var best = usual
  if signs_in(formula) <= few_signs {
    _ = offer_every_form(edit best, formula, max_formula_depth, edit pricer)
  }

  make_passes(edit best, :first, edit pricer)
  best
}
