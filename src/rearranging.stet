// Looks for a formula that counts less than a plan does, by rearranging its sums.
import ./expression { Expression }
import ./multiplying { multiplied_out }
import ./operands { Declared }
import ./planning { Plan }
import ./pricing { Pricer }
import ./terms { signs_in }

// A formula with no more + and - signs than this has every rearrangement tried.
const few_signs = 3

// Proposes a plan that has the formula's value, and counts less than `plan.after`.
pub fn rearranged(plan: Plan, declared: Declared) -> Expression? {
  if not 1 <= signs_in(plan.before.expression) <= few_signs { return none }

  var pricer = Pricer(declared)
  forms = multiplied_out(plan.before.expression, edit pricer)
  best = try forms.filter_map(form => pricer.planned(form)).min_by(it => it.cost)
  if best.cost < plan.after.cost { best.expression } else { none }
}
