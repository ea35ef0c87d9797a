import ./exact { evaluate }
import ./operands { Operand, declare }
import ./parser { parse }
import ./samples { Sample, sample }
import ./shapes

fn regrouped_text(text: Str) -> Text {
  declared = declare([
    Operand("A", 9, 9),
    Operand("B", 9, 9),
    Operand("Q", 9, 9, [:orthogonal]),
    Operand("v", 9, 1),
  ])
  formula = parse(text)
  _ = shapes.check(formula, declared)
  "{regrouped(formula, declared)}"
}

test "every product is regrouped, and no inverse cancels" {
  expect regrouped_text("A * B * v + inv(A) * v") == `A * (B * v) + A \ v`
  expect regrouped_text("(A * B * v)' * I(9)") == "(A * (B * v))'"
  expect regrouped_text("inv(Q) * Q * v") == `Q \ (Q * v)`
  expect regrouped_text("inv(A / Q * B / Q * A / Q * B)") == `((B * (Q' * (A * (Q' * B)))) \ Q) / A`
  expect regrouped_text("inv(A * B) * v") == `B \ (A \ v)`
  expect regrouped_text("(v' * (A * B) * v) * A") == "(((v' * A) * B) * v) * A"
}

test "an inverse isn't split over transposed products" {
  expect regrouped_text(`((v * v')' * (v * v')') \ (v * v')'`) == `((v * v') * (v * v')) \ (v * v')`
  expect regrouped_text(`((A * B)' * (B * A)') \ v`) == `((A * B)' * (B * A)') \ v`
}

test "a regrouped formula has the same exact value" (seed: Int) {
  for offset in 0..10 {
    Sample { formula, operands, values } = sample(seed *% 10 +% offset)
    value = evaluate(formula, values) catch _ { continue }
    expect evaluate(regrouped(formula, declare(operands)), values) == value
  }
}
