// Plans each product of a formula, and leaves its sums where they are.
import ./analysis { Analysis, describes }
import ./expression { Expression }
import ./grouping
import ./operands { Declared }
import ./problem { Problem }
import ./regrouping
import ./shapes
import ./spot_check { agrees }

// The formula as it was written, and as it should be worked out.
pub data Plan { before: Analysis, after: Analysis }

pub fn within_sums(formula: Expression, declared: Declared) -> Plan fails Problem {
  (before, chain) = analysis.analyze(formula, declared)
  rewritten = checked(grouping.cheapest(chain), before, declared)
  regrouped = checked(regrouping.regrouped(formula, declared), before, declared) catch :too_deep {
    // Its depth may come from factors that the rewriting has cancelled.
    if rewritten.cost <= before.cost { return Plan { before, after: rewritten } }
    fail :too_deep
  }

  best = if rewritten.cost <= regrouped.cost { rewritten } else { regrouped }
  Plan { before, after: if best.cost <= before.cost { best } else { before } }
}

// A search only proposes. Its formula is checked and counted just as the caller's was.
pub fn checked(proposal: Expression, before: Analysis, declared: Declared) -> Analysis
    fails Problem {
  claim if fails { fails :too_deep and shapes.is_too_deep(proposal) }

  (after, _) = analysis.analyze(proposal, declared) catch refusal {
    if refusal is :too_deep { fail refusal }
    panic("the rewritten formula was refused: {refusal}")
  }

  if after.shape != before.shape { panic("rewriting changed the formula's shape") }
  if not agrees(proposal, before.expression, declared) {
    panic("rewriting changed the formula's value")
  }

  after
}

pub spec fn is_plan_for(found: Plan, formula: Expression, declared: Declared) -> Bool {
  Plan { before, after } = found
  describes(before, formula, declared)
    and describes(after, after.expression, declared)
    and after.shape == before.shape
    and after.cost <= before.cost
}

pub spec fn is_best_proposal(after: Analysis, formula: Expression, declared: Declared) -> Bool {
  (_, chain) = analysis.analyze(formula, declared) catch _ { return false }
  rewritten = grouping.cheapest(chain) catch _ { return false }
  is_no_dearer(after, rewritten, declared)
    and is_no_dearer(after, regrouping.regrouped(formula, declared), declared)
}

// A proposal that's too deep has no count.
spec fn is_no_dearer(after: Analysis, proposal: Expression, declared: Declared) -> Bool {
  (other, _) = analysis.analyze(proposal, declared) catch _ { return shapes.is_too_deep(proposal) }
  after.cost <= other.cost
}
