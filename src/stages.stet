// Says which stages of the search across sums a formula gets, and in what order.
import ./expression { Expression }
import ./inverted_sums { InvertedSums }
import ./limits {
  has_compact_term, has_few_signs, holds_long_sum, is_compact, is_long_sum, is_much_smaller,
}
import ./planning { Plan }

// `plan_expression` goes through these in order, and keeps what one proposes if it counts less. The
// last two each start from the plan that the first left.
pub type Round =
  // Multiplies sums out, and takes common factors out.
  | rearranging
  // Gathers terms that differ only in their scalars. It's a round of its own, so that its small
  // gains never stand in the way of others.
  | gathering
  // Uses the Woodbury identity. No other round does, which is how that's proved to change a plan
  // only for a lower count.
  | splitting

pub type Stage =
  // Tries every rearrangement if there are few signs, and then makes passes over the best plan.
  | whole_formula
  // Searches the terms one by one, and splits their sums where that pays.
  | terms(Effort)
  // Gathers like terms in the formula and in its plan.
  | like_terms
  // Lists the choices of what to split, and searches each as a whole formula.
  | each_split
  // Splits every two sums at once, and multiplies them out in full.
  | pairs
  // Gathers like terms in the splits that have few signs, and in the best plan if it's new.
  | like_terms_in_splits

// What the terms get when they're searched one by one.
pub type Effort =
  | plain_gains
  // Each gets its plain gains and a pass, and then their common factors are taken out.
  | full
  // The formula's terms get their plain gains, and the plan's terms get the full effort.
  | full_in_plan

// The formula has at least one sign.
pub fn stages_of(round: Round, plan: Plan, sums: InvertedSums) -> List<Stage> {
  formula = plan.before.expression
  var stages = List<Stage>()
  match round {
    :rearranging => {
      stages.push(:whole_formula)
      if round_for_terms(formula, sums) == round { stages.push(:terms(:full)) }
    }
    :gathering => stages.push(:like_terms)
    :splitting if sums.count() == 0 => {}
    :splitting => {
      if round_for_terms(formula, sums) == round {
        stages.push(:terms(effort_in_splitting(plan, sums)))
      }

      stages.push(:each_split)
      if has_few_signs(formula) and is_compact(formula) { stages.push(:pairs) }
      stages.push(:like_terms_in_splits)
    }
  }

  stages
}

// There's only time to go through the terms once. With few signs and nothing to split there's no
// need to, since every rearrangement is tried.
fn round_for_terms(formula: Expression, sums: InvertedSums) -> Round? {
  if sums.count() == 0 and has_few_signs(formula) { return none }
  if not has_compact_term(formula) and not holds_long_sum(formula) { return none }
  if sums.count() == 0 { :rearranging } else { :splitting }
}

fn effort_in_splitting(plan: Plan, sums: InvertedSums) -> Effort {
  formula = plan.before.expression

  // The search of each split makes passes enough.
  if has_few_signs(formula) and sums.count() == 1 { return :plain_gains }

  // If many solves have become one, the sums are better split in the plan.
  if is_long_sum(formula) and is_much_smaller(plan.after.expression, formula) {
    return :full_in_plan
  }

  :full
}
