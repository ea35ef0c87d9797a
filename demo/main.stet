// Plans a few formulas from textbooks, and shows what a shape mismatch looks like.
import matrixplan { Operand }

fn show(title: Str, formula: Str, operands: [Operand]) {
  Console.print("{title}: {formula}")
  plan = matrixplan.plan(formula, operands) catch problem {
    Console.print("  {problem}")
    return
  }

  for step in plan.after.steps {
    Console.print("  {"{step}".pad_end(16)} {"{step.shape}".pad_end(10)} {step.cost}")
  }

  Console.print(
    "  {plan.after.expression} takes {plan.after.cost} operations, not {plan.before.cost}"
  )
}

fn main() {
  regression = [Operand("X", 1000, 50), Operand("y", 1000, 1), Operand("λ", 1, 1)]
  show("Ridge regression", "inv(X' * X + λ * I(50)) * X' * y", regression)

  show("Kalman update", "x + P * H' * inv(H * P * H' + R) * (z - H * x)", [
    Operand("P", 400, 400, [:positive_definite]),
    Operand("R", 60, 60, [:diagonal, :positive_definite]),
    Operand("H", 60, 400),
    Operand("x", 400, 1),
    Operand("z", 60, 1),
  ])

  show("A missing transpose", "inv(X' * X) * X * y", regression)
}
