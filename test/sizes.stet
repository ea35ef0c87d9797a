// Plans products of 30 sums and sums of 200 short products across sums, each within ten seconds.
import matrixplan { Operand }

const time_limit = 10s

// Each # stands for the term's or factor's number, and each ? for that number's last digit.
const factors: List<Text> = [
  "(A# + B#)",
  "(A + B)",
  "(I(1000) - 2 * v# * v#' / (v#' * v#))",
  "(I(1000) - 2 * v * v' / (v' * v))",
  "(D# + U# * U?' - s * v# * v' + A# * B)",
  "inv(R# + U# * U?')",
  "inv(s * I(1000) - v * v')",
  "inv(U# * C * C * U#' + R / s)",
  "inv(R + W * W')",
]

const terms: List<Text> = [
  "A# * B#",
  "A * B# * v?",
  `s * A? \ B# * U? * U' * v`,
  "(I(1000) - s * v# * v') * A * (I(1000) - s * v * v#')",
  "(A# + B#) * (D# + U# * U') * (A - B#) * v#",
  "inv(R + U * U') * v#",
  "v#' * inv(U# * C * U#' + s * R#) * v#",
  "inv(R# + W * W') * A#",
  "inv(R# + U# * U') * (A# + B) * inv(s * I(1000) - v * v#') * v#",
  "inv(R# + U# * U') * inv(U# * C * U' - R) * inv(s * I(1000) - v * v#') * v#",
]

fn repeated(pattern: Str, count: Size, separator: Str) -> Text {
  List
    .filled_by(count, at => pattern.replace("#", "{at}").replace("?", "{at % 10}"))
    .join(separator)
}

fn operands() -> List<Operand> {
  var all: List<Operand> = [Operand("s", 1, 1), Operand("C", 10, 10), Operand("W", 1000, 700)]
  for at in 0..=200 {
    suffix = if at < 200 { "{at}" } else { "" }
    all.push(Operand("A{suffix}", 1000, 1000))
    all.push(Operand("B{suffix}", 1000, 1000))
    all.push(Operand("D{suffix}", 1000, 1000, [:diagonal]))
    all.push(Operand("R{suffix}", 1000, 1000, [:diagonal, :positive_definite]))
    all.push(Operand("U{suffix}", 1000, 10))
    all.push(Operand("v{suffix}", 1000, 1))
  }

  all
}

fn main() -> u8 {
  products = factors.map(factor => repeated(factor, 30, " * "))
  formulas = products
    + products.map(product => "{product} * v")
    + terms.map(term => repeated(term, 200, " + "))

  for formula in formulas {
    start = Clock.monotonic()
    plan = matrixplan.plan(formula, operands(), across_sums: true)
    took = Clock.monotonic() - start
    Console.print("{formula.first_bytes(50)}... counts {plan.after.cost}, and took {took}")
    if took > time_limit { return 1 }
  }

  0
}
