// Checks a plan across sums against the usual plan, and against the formula's exact value.
import matrixplan { Expression, Operand, Plan, analyze, plan_expression }
import /src/exact { Matrix, evaluate }

pub fn expect_sound(formula: Expression, used: [Operand], values: Map<Text, Matrix>) {
  usual = plan_expression(formula, used)
  Plan { before, after } = plan_expression(formula, used, across_sums: true)
  expect before == usual.before
  expect after.cost < usual.after.cost or after == usual.after
  expect analyze(after.expression, used) == after

  value = evaluate(formula, values) catch _ { return }
  expect evaluate(after.expression, values) == value
  expect after.properties.all(property => value.has(property))
}
