import ./exact { evaluate }
import ./operands { Operand, declare }
import ./parser { parse }
import ./samples { Sample, sample }
import ./shapes

fn listed(formula: Str) -> Text {
  declared = declare([Operand("A", 9, 9), Operand("u", 9, 1), Operand("s", 1, 1)])
  tree = parse(formula)
  _ = shapes.check(tree, declared)
  pieces_of(tree, declared).map(piece => "{piece.expression}").join("; ")
}

test listed {
  `A \ (A * u) / s`             => "inv(A); A; u; inv(s)"
  "(s * inv(A * A) * (u - u))'" => "u' - u'; inv((A * A)'); s"
  "u * (u' * u) * u'"           => "u; u'; u; u'"
  "s * u' * u * (s + s) * A"    => "s; u' * u; s + s; A"
  "u' * (A + A) * u * s * A"    => "((u' * (A + A)) * u) * s; A"
  "A * (u' * s * u * u' * u)"   => "A; (u' * s) * u; u' * u"
}

test "a formula's pieces multiply to its shape and its value" (seed: Int) {
  Sample { formula, operands, values } = sample(seed)
  declared = declare(operands)
  pieces = pieces_of(formula, declared)
  expect pieces.all(piece => piece.shape == shapes.check(piece.expression, declared))
  expect shape_of_run(pieces) == shapes.check(formula, declared)

  value = evaluate(formula, values) catch _ { return }
  expect evaluate(product_of(pieces), values) == value
  expect evaluate(simplified(formula, declared), values) == value
  expect evaluate(product_of(opened_pieces_of(formula, declared)), values) == value
  expect evaluate(product_of(with_scalars_closed(pieces)), values) == value
}
