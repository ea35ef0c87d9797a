// Plans products of 30 sums and sums of 200 short products across sums, each within ten seconds.
import /tests/support/formulas { numbered }
import /tests/support/timing { Trial }

// Each # stands for the term's or factor's number, and each ? for that number's last digit.
const factors: List<Text> = [
  "(A# + B#)",
  "(A + B)",
  "(I(1000) - 2 * v# * v#' / (v#' * v#))",
  "(I(1000) - 2 * v * v' / (v' * v))",
  "(D# + U# * U?' - s * v# * v' + A# * B)",
  "inv(R# + U# * U?')",
  "inv(s * I(1000) - v * v')",
  "inv(U# * M * M * U#' + R / s)",
  "inv(R + W * W')",
]

const terms: List<Text> = [
  "A# * B#",
  "A * B# * v?",
  `s * A? \ B# * U? * U' * v`,
  "(I(1000) - s * v# * v') * A * (I(1000) - s * v * v#')",
  "(A# + B#) * (D# + U# * U') * (A - B#) * v#",
  "inv(R + U * U') * v#",
  "v#' * inv(U# * M * U#' + s * R#) * v#",
  "inv(R# + W * W') * A#",
  "inv(R# + U# * U') * (A# + B) * inv(s * I(1000) - v * v#') * v#",
  "inv(R# + U# * U') * inv(U# * M * U' - R) * inv(s * I(1000) - v * v#') * v#",
]

fn product_of_30(factor: Str, end: Str) -> Trial {
  Trial { title: "A product of 30 of {factor}{end}", formula: numbered(factor, 30, " * ") + end }
}

fn main() -> u8 {
  products = ["", " * v"].flat_map(end => factors.map(factor => product_of_30(factor, end)))
  timing.run(products + terms.map(term => Trial.sum_of_200(term)))
}
