// A scalar that's divided by a matrix, as a caller sees it.
import matrixplan { Expression, Operand, Plan, analyze, plan_expression }
import random
import /src/samples { values_for }
import ./support/plans { plan_of }
import ./support/random_formulas { formula_with, operands }
import ./support/soundness { expect_sound }

// The count as written, the plan and its count.
fn before_and_after(formula: Str) -> (Int, Text, Int) {
  Plan { before, after } = plan_of(formula, across_sums: each(false, true))
  (Int(before.cost), "{after.expression}", Int(after.cost))
}

test before_and_after {
  "s / A"       => (1_999_001_000, "s * inv(A)", 1_999_001_000)
  "1 / D"       => (2000, "inv(D)", 1000)
  "s / L"       => (334_334_000, "(s * I(1000)) / L", 333_834_500)
  `(A \ s) * v` => (2_001_000_000, `A \ (s * v)`, 668_166_500)
}

fn refusal(formula: Str) -> Text {
  "{plan_of(formula, across_sums: each(false, true)).after.expression}" catch e { "{e}" }
}

test refusal {
  "s / U" => "shape mismatch in s / U: U has 1,000 rows, but U has 10 columns"
  `U \ s` => `shape mismatch in U \ s: U has 1,000 rows, but U has 10 columns`
  "v / A" => "shape mismatch in v / A: v has 1 column, but A has 1,000 columns"
  "A + 1" => "shape mismatch in A + 1: A has 1,000 rows, but 1 has 1 row"
}

// Each solve, beside the product that it stands for.
fn solves(matrix: Expression, known: Expression) -> [(Expression, Expression); 2] {
  [
    (:binary(:solve_left, matrix, known), :binary(:multiply, :inverse(matrix), known)),
    (:binary(:solve_right, known, matrix), :binary(:multiply, known, :inverse(matrix))),
  ]
}

test "a solve of any two shapes is accepted just as its product with an inverse is" {
  used = ["A", "B"].map(name => Operand(name, each(1..=3), each(1..=3)))
  for (solve, product) in solves(:operand("A"), :operand("B")) {
    wanted = analyze(product, used) catch _ {
      expect analyze(solve, used) fails :mismatch(_)
      continue
    }

    expect analyze(solve, used).shape == wanted.shape
  }
}

fn drawn(edit rng: random.Rng, size: Int) -> Expression {
  loop {
    formula = formula_with(rng.below(1 << 40), rng.below(2))
    shape = analyze(formula, operands).shape
    if shape.rows == size and shape.columns == size { return formula }
  }
}

test "anything 1×1 over a square matrix is counted and planned as that product is" (seed: Int) {
  set_time_limit(120s)
  var rng = random.new(seed)
  values = values_for(edit rng, operands)
  (matrix, scalar) = (drawn(edit rng, 44), drawn(edit rng, 1))
  (solve, product) = solves(matrix, scalar)[rng.below(2)]
  for across_sums in [false, true] {
    found = plan_expression(solve, operands, across_sums)
    wanted = plan_expression(product, operands, across_sums)
    expect found.before.cost == wanted.before.cost
    expect found.before.properties == wanted.before.properties
    expect found.after.cost <= wanted.after.cost
  }

  expect_sound(solve, operands, values)
}
