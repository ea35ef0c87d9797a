import random
import ./exact { evaluate }
import ./operands { Operand, declare }
import ./parser { parse }
import ./samples { Sample, sample, values_for }

fn analyzed(text: Str) -> Analysis {
  declared = declare([
    Operand("A", 4, 4),
    Operand("X", 9, 4),
    Operand("Y", 9, 4),
    Operand("D", 4, 4, [:diagonal]),
    Operand("E", 4, 4, [:diagonal]),
    Operand("L", 4, 4, [:lower_triangular]),
    Operand("S", 4, 4, [:symmetric]),
    Operand("P", 4, 4, [:positive_definite]),
    Operand("Q", 4, 4, [:orthogonal]),
  ])

  analyze(parse(text), declared).0
}

fn inferred(text: Str) -> Text { analyzed(text).properties.map(p => copy p.name).join(" ") }

test "a formula is followed as it's written" {
  analysis = analyzed("(inv(X' * X) * Y')'")
  expect analysis.steps.map(step => "{step}") == ["$1 = X' * X", "$2 = inv($1)", "$3 = $2 * Y'"]
  expect analysis.steps.map(step => step.cost) == [10 * 17, 64, 36 * 7]
  expect "{analysis.answer} {analysis.shape} {analysis.cost}" == "$3' 9×4 486"
}

test "zeros are followed through each operation" {
  expect inferred("inv(L) * D * (L - E)") == "lower_triangular"
  expect inferred("2 * L' / D") == "upper_triangular"
  expect inferred("D * inv(E) - D") == "diagonal lower_triangular upper_triangular symmetric"
  expect inferred(each("L + L' * 2", "L' * inv(L)", "D * A")) == ""
}

test "symmetry is found however a product is grouped" {
  expect inferred(each("(X * S) * X'", "X * (S * X')", "X * D * E * X'", "-X' * X")) == "symmetric"
  expect inferred(each("A + A'", "X' * Y + Y' * X", "P - P", "(A + L) * S * (A' + L')"))
    == "symmetric"
  expect inferred(each("S * P", "X' * Y", "A - A'", "X * A * X'", "A * S * A")) == ""
  expect inferred("(A + L) * (A - L)'") == ""
}

test "mirror images need the same scalars, but not in the same places" {
  expect inferred("0.5 * A + 0.5 * A'") == "symmetric"
  expect inferred(each("0.5 * A + A'", "2 * A + A' / 2", "inv(2 * X' * Y) + inv(Y' * X)")) == ""
  expect inferred("inv(-X' * Y) * inv(-Y' * X)").ends_with("positive_definite")
  expect not inferred("inv(-X' * Y) * inv(Y' * X)").contains("positive")
}

test "definiteness and orthogonality" {
  expect inferred(each("X' * X", "A * P * A'", "S * S", "0 * P"))
    == "symmetric positive_semidefinite"
  expect inferred(each("inv(X' * X)", "X' * X + 0.1 * I(4)", "Q' * P * Q", "inv(L * L')"))
    == "symmetric positive_semidefinite positive_definite"
  expect inferred("-Q * Q") == "orthogonal"
  expect inferred(each("2 * Q", "Q + Q")) == ""
}

test "a product is inferred again when a scalar cancels from inside it" {
  expect inferred("-inv(-X' * X) + P") == "symmetric positive_semidefinite positive_definite"
}

test "the steps give the formula's value, and all that's said of each is true" (seed: Int) {
  for offset in 0..10 {
    Sample { formula, operands, values } = sample(seed *% 10 +% offset)
    value = evaluate(formula, values) catch _ { continue }
    analysis = analyze(formula, declare(operands)).0
    var known = copy values
    for step in analysis.steps {
      found = evaluate(step.operation, known)
      expect (step.shape.rows % 10, step.shape.columns % 10) == (found.rows, found.columns)
      expect step.properties.filter(property => not found.has(property)).is_empty()
      known[step.name] = found
    }

    expect evaluate(analysis.answer, known) == value
    expect analysis.properties.all(property => value.has(property))
  }
}

// Inference has few rules, so this tries each on every pair of properties, with a scalar too.
test "all that's inferred from two operands is true, whatever their properties" {
  var rng = random.new(0)
  (first, second) = (each(Property.all), each(Property.all))
  operands = [
    Operand("A", 4, 4, [first]),
    Operand("B", 4, 4, [second]),
    Operand("C", 4, 4, [first, second]),
    Operand("s", 1, 1, [second]),
  ]

  formulas: List<Text> = [
    "C",
    "inv(C)'",
    "A + B",
    "A - B",
    "A * B",
    `A \ B'`,
    "A / s",
    "-A",
    "0 * A",
    "A' * B * A",
    "A * B * A",
    `A \ B * A`,
    "inv(A' * B * A)",
    "A * B + B' * A'",
    "A * B + A' * B'",
    "A - A'",
  ]

  for _ in 0..3 {
    values = values_for(edit rng, operands)
    for text in formulas {
      value = evaluate(parse(text), values) catch exact.Singular(_) { continue }
      reported = analyze(parse(text), declare(operands)).0.properties
      expect reported.filter(it => not value.has(it)).map(it => "{text} isn't {it}") == []
    }
  }
}
