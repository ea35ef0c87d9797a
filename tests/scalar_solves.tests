// A scalar that's divided by a matrix, as a caller sees it.
import matrixplan { Operand, Plan, plan }

const operands: List<Operand> = [
  Operand("A", 1000, 1000),
  Operand("D", 1000, 1000, [:diagonal]),
  Operand("L", 1000, 1000, [:lower_triangular]),
  Operand("U", 1000, 10),
  Operand("v", 1000, 1),
  Operand("s", 1, 1),
]

// The count as written, the plan and its count.
fn planned(formula: Str) -> (Int, Text, Int) {
  Plan { before, after } = plan(formula, operands, across_sums: each(false, true))
  (Int(before.cost), "{after.expression}", Int(after.cost))
}

test planned {
  "s / A"       => (1_999_001_000, "s * inv(A)", 1_999_001_000)
  "1 / D"       => (2000, "inv(D)", 1000)
  "s / L"       => (334_334_000, "(s * I(1000)) / L", 333_834_500)
  `(A \ s) * v` => (2_001_000_000, `A \ (s * v)`, 668_166_500)
}

fn refusal(formula: Str) -> Text {
  "{plan(formula, operands, across_sums: each(false, true)).after.expression}" catch e { "{e}" }
}

test refusal {
  "s / U" => "shape mismatch in s / U: U has 1,000 rows, but U has 10 columns"
  `U \ s` => `shape mismatch in U \ s: U has 1,000 rows, but U has 10 columns`
  "v / A" => "shape mismatch in v / A: v has 1 column, but A has 1,000 columns"
  "A + 1" => "shape mismatch in A + 1: A has 1,000 rows, but 1 has 1 row"
}
