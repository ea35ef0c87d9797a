// Plans sums of 200 short products that are hard to search, each within ten seconds.
import matrixplan { Operand }

const time_limit = 10s

// A term, in which # stands for its number, and the most that the sum may count.
const terms: List<(Text, Int)> = [
  (
    "inv(s*R# - t*u#*u#')*inv(s*R# - t*v#*v#')*inv(s*R# - t*u#*v#')*inv(s*R# - t*v#*u#')*v#",
    50_000_000,
  ),
  (
    "inv(s*R# + U#*K*U#')*inv(t*R# + V#*K*V#')*inv(s*R + U#*K*U#')*inv(t*R + V#*K*V#')*v#",
    600_000_000,
  ),
]

fn operands() -> List<Operand> {
  var all: List<Operand> = [
    Operand("s", 1, 1),
    Operand("t", 1, 1),
    Operand("K", 10, 10, [:positive_definite]),
    Operand("R", 1000, 1000, [:diagonal, :positive_definite]),
  ]

  for at in 0..200 {
    all.push(Operand("R{at}", 1000, 1000, [:diagonal, :positive_definite]))
    for name in ["U", "V"] { all.push(Operand("{name}{at}", 1000, 10)) }
    for name in ["u", "v"] { all.push(Operand("{name}{at}", 1000, 1)) }
  }

  all
}

fn main() -> u8 {
  for (term, most) in terms {
    formula = List.filled_by(200, at => term.replace("#", "{at}")).join(" + ")
    start = Clock.monotonic()
    plan = matrixplan.plan(formula, operands(), across_sums: true)
    took = Clock.monotonic() - start
    Console.print("200 of {term} count {plan.after.cost}, and took {took}")
    if took > time_limit or plan.after.cost > most { return 1 }
  }

  0
}
