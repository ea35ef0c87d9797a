import ./exact { evaluate }
import ./operands { Operand, declare }
import ./parser { parse }
import ./passes { make_passes }
import ./samples { Sample, sample }

// One that has done so much work that it only estimates.
fn hurried(operands: [Operand]) -> Pricer {
  Pricer { ..Pricer(declare(operands), :exact_at_first), work: 1_000_000 }
}

test "an estimate is a plan with the formula's exact value" (seed: Int) {
  Sample { formula, operands, values } = sample(seed)
  value = evaluate(formula, values) catch _ { return }

  // The sum is large enough to be given a name.
  var sum = copy formula, total = copy value
  for _ in 0..largest_unnamed {
    sum = :binary(:add, sum, formula)
    total = total.plus(value)
  }

  var pricer = hurried(operands)
  plan = pricer.planned(:binary(:multiply, :transpose(sum), formula)) else panic("it isn't deep")
  expect pricer.named.size > 0
  expect evaluate(plan.expression, values) == total.transposed().times(value)
}

const matrices: List<Operand> = [
  Operand("A", 100, 100),
  Operand("D", 100, 100, [:diagonal]),
  Operand("U", 100, 3),
  Operand("v", 100, 1),
]

test "an estimate counts each copy of a named sum, and knows its properties" {
  sum = "({each("D", "A", "U*U'*A")}{" + D*D".repeat(largest_unnamed)})"
  formula =
    parse(each("#*A*#*v", "inv(#)*U + #'*U", "(#*v + v)'*A", "inv(#)*#*A").replace("#", sum))
  var pricer = hurried(matrices), exact = Pricer(declare(matrices))
  expect pricer.planned(formula)?.cost == exact.planned(formula)?.cost
}

test "a search stops soon after its budget is spent" {
  formula = parse("(A + D)*A*A*A*(D + U*U')*A*A*A*(A - D)*A*A*A*v")
  var pricer = Pricer(declare(matrices), :exact_at_first, Budget { end: 500 })
  var best = pricer.planned(formula) else panic("it isn't deep")
  make_passes(edit best, :first, edit pricer)
  expect 500 < pricer.work < 2000
}
