// Plans a formula that's written with the operands in formulas.stet, or with a test's `own`.
import matrixplan { Operand, Plan, plan }
import ./formulas { operands_for }

pub fn plan_of(formula: Str, own: [Operand] = [], across_sums: Bool = true) -> Plan {
  plan(formula, operands_for(formula, own), across_sums)
}

pub fn planned(formula: Str) -> Text { "{plan_of(formula).after.expression}" }

pub fn count(formula: Str) -> Int { Int(plan_of(formula).after.cost) }

pub fn planned_and_counted(
  formula: Str,
  own: [Operand] = [],
  across_sums: Bool = true,
) -> (Text, Int) {
  after = plan_of(formula, own, across_sums).after
  ("{after.expression}", Int(after.cost))
}

// The counts with `across_sums`, and without.
pub fn counts(formula: Str, own: [Operand] = []) -> (Int, Int) {
  usual = plan_of(formula, own, across_sums: false)
  (Int(plan_of(formula, own).after.cost), Int(usual.after.cost))
}

// Whether `across_sums` changes nothing.
pub fn keeps_its_plan(formula: Str) -> Bool {
  plan_of(formula) == plan_of(formula, across_sums: false)
}
