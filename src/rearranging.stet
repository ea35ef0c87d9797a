// Looks for a formula that counts less than a plan does, by running the stages in stages.stet.
import ./budgets
import ./choices { Split, splits_of }
import ./exhaustive { every_gathering, offer_every_form }
import ./expression { Expression, max_formula_depth }
import ./inverted_sums { InvertedSums }
import ./limits { has_few_signs, is_long_sum }
import ./operands { Declared }
import ./pairs { offer_pairs }
import ./passes { Pass, Place, make_passes }
import ./planning { Plan }
import ./pricing { Priced, Pricer }
import ./stages { Round, stages_of }
import ./termwise { offer_termwise }
import ./terms { signs_in }

// Proposes a plan that has the formula's value, and counts less than `plan.after`. `sums` are the
// formula's.
pub fn propose(round: Round, plan: Plan, sums: InvertedSums) -> Expression? {
  (formula, declared) = (plan.before.expression, sums.declared)
  if signs_in(formula) == 0 { return none }

  var best = Priced.of(plan.after), work_on_terms = 0, splits = List<Split>()
  for stage in stages_of(round, plan, sums) {
    match stage {
      :whole_formula => {
        var pricer = pricer_for(formula, declared)
        offer_rearranged(edit best, formula, edit pricer)
      }
      :terms(effort) => work_on_terms = offer_termwise(edit best, plan, sums, effort)
      :like_terms => offer_gathered(
        edit best,
        [copy formula, copy plan.after.expression],
        pricer_for(formula, declared),
      )
      :each_split => splits = offer_splits(edit best, plan, sums, work_on_terms)
      :pairs => offer_pairs(edit best, formula, sums)
      :like_terms_in_splits => {
        var starts = splits.map(split => split.formula).filter(has_few_signs)
        if best.cost < plan.after.cost { starts.push(best.expression) }
        offer_gathered(edit best, starts, pricer_for(formula, declared))
      }
    }
  }

  if best.cost < plan.after.cost { best.expression } else { none }
}

// For a stage that goes over the whole formula.
fn pricer_for(formula: Expression, declared: Declared) -> Pricer {
  if not is_long_sum(formula) { return Pricer(declared) }
  Pricer(declared, :exact_at_first, budgets.for_long_sum(formula))
}

// `best` starts as the formula's plan without any rearranging.
fn offer_rearranged(edit best: Priced, formula: Expression, edit pricer: Pricer) {
  if has_few_signs(formula) {
    _ = offer_every_form(edit best, formula, max_formula_depth, edit pricer)
  }

  make_passes(edit best, :first, edit pricer)
}

fn offer_gathered(edit best: Priced, starts: [Expression], take pricer: Pricer) {
  for start in starts {
    if has_few_signs(start) {
      for form in every_gathering(start, pricer.declared) {
        _ = pricer.offer(edit best, form, max_formula_depth)
      }
    }

    next = Pass.like_terms.over(start, Place {}, edit pricer)
    if next != start { _ = pricer.offer(edit best, next, max_formula_depth) }
  }
}

// Returns the splits that were listed, whether or not there was work left to search them.
fn offer_splits(
  edit best: Priced,
  plan: Plan,
  sums: InvertedSums,
  work_on_terms: Int,
) -> List<Split> {
  formula = plan.before.expression

  // A long sum whose terms took much work can't afford to be searched as a whole too.
  var work = if is_long_sum(formula) { work_on_terms } else { 0 }
  if not budgets.all_splits.covers(work) { return [] }

  splits = splits_of(plan, sums)
  for split in splits {
    var found = copy split.plan, pricer = pricer_for(formula, sums.declared)
    offer_rearranged(edit found, split.formula, edit pricer)
    if found.cost < best.cost { best = found }
    work += pricer.work
    if not budgets.all_splits.covers(work) { break }
  }

  splits
}
