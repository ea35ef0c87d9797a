import random
import ./exact { evaluate, fraction }
import ./operands { Operand, declare }
import ./parser { parse }
import ./samples { values_for }
import ./shapes

const matrices: List<Operand> = [
  Operand("A", 4, 4),
  Operand("D", 4, 4, [:diagonal]),
  Operand("P", 4, 4, [:diagonal, :positive_semidefinite]),
  Operand("Q", 4, 4, [:diagonal, :orthogonal]),
  Operand("R", 4, 4, [:diagonal, :positive_definite]),
  Operand("S", 4, 4, [:positive_definite]),
  Operand("U", 4, 2),
  Operand("V", 2, 4),
  Operand("W", 4, 5),
  Operand("C", 2, 2),
  Operand("u", 4, 1),
  Operand("z", 2, 1),
  Operand("s", 1, 1),
]

fn inverses(sum: Str, invertible: [Text] = []) -> List<Expression> {
  (tree, declared) = (parse(sum), declare(matrices))
  _ = shapes.check(:inverse(tree), declared)
  inverses_of(tree, Set.of(invertible), declared)
}

test "the identity is written for a sum in either order" {
  expect inverses(each("R + U*V", "U*V + R"))
    == [parse("inv(R) - inv(R)*U*inv(I(2) + V*inv(R)*U)*V*inv(R)")]
}

test "a difference is written with a -1, and without" {
  expect inverses("R - u*u'") == [
    parse("inv(R) + inv(R)*u*inv(1 - u'*inv(R)*u)*u'*inv(R)"),
    parse("inv(R) - inv(R)*u*inv(u'*inv(R)*u - 1)*u'*inv(R)"),
    parse("inv(R) - inv(R)*(-u)*inv(1 + u'*inv(R)*(-u))*u'*inv(R)"),
  ]

  expect inverses("U*V - R") == [
    parse("inv(R)*U*inv(V*inv(R)*U - I(2))*V*inv(R) - inv(R)"),
    parse("inv(-R) - inv(-R)*U*inv(I(2) + V*inv(-R)*U)*V*inv(-R)"),
  ]
}

fn cuts(product: Str) -> List<Size> {
  (tree, declared) = (parse(product), declare(matrices))
  _ = shapes.check(:inverse(tree), declared)
  narrowest_cuts(pieces_of(tree, declared))
}

test cuts {
  "U * C * V"             => [1, 2]
  "s * A * U * s * V * s" => [3, 4]
  "U * z * z' * V"        => [2]
  "W * W' * U * V"        => [3]
  "A * A"                 => []
  "W * W'"                => []
  "(u' * u) * A"          => []
}

test "only a diagonal matrix and a thin product have ways to be split" {
  expect inverses(each("R + S", "S + U*V", "R + R + U*V", "R + (U*V - u*u')", "U*V + u*u'")) == []
}

test "a diagonal matrix that might be singular isn't inverted" {
  expect inverses(each("D + U*V", "P + U*V", "R*D - U*V", "2*(R - R*R) + U*V", "D + A*D*U*V")) == []
  expect inverses("D + U*V", ["D"]).size == 1
}

// A third of the entries are zero, so many of these sums and their terms are singular.
test "each way has the inverse's exact value, whenever there is one" (seed: Int) {
  var rng = random.new(seed)
  var values = values_for(edit rng, matrices)
  for free in matrices.filter(it => it.properties == [] or it.properties == [:diagonal]) {
    for edit cell in values[free.name].cells {
      if rng.chance(0.3) { cell = fraction(0) }
    }
  }

  diagonals = ["R", "I(4)", "s*I(4)", "Q/s", "-R*Q", "inv(D)", "(u'*A*u)*R", "2*(P + R)"]
  products = ["U*V", "s*U*C*V", "u*s*u'", "A*U*z*(V*u)'*V", "(U*V)'/s", "u*u'*u*u'"]
  (m, thin) = if rng.chance(0.2) {
    ("s*D*R", ["D*U*V", "u*u'*D'*s"][rng.below(2)])
  } else {
    (diagonals[rng.below(diagonals.size)], products[rng.below(products.size)])
  }

  sum = ["{m} + {thin}", "{thin} + {m}", "{m} - {thin}", "{thin} - {m}"][rng.below(4)]
  found = inverses(sum)
  expect not found.is_empty()
  value = evaluate(:inverse(parse(sum)), values) catch _ { return }
  for inverse in found { expect evaluate(inverse, values) == value }
}
