import ./exact { evaluate }
import ./operands { Operand, declare }
import ./parser { parse }
import ./samples { Sample, mutated, sample }
import ./shapes

fn are_equal(plan: Text, formula: Text) -> Bool {
  declared = declare([
    Operand("A", 50, 50),
    Operand("B", 50, 50),
    Operand("D", 50, 50, [:diagonal]),
    Operand("E", 50, 50, [:diagonal, :orthogonal]),
    Operand("H", 50, 50, [:symmetric, :orthogonal]),
    Operand("I", 50, 50, [:identity]),
    Operand("L", 50, 50, [:lower_triangular]),
    Operand("P", 50, 50, [:positive_definite]),
    Operand("Q", 50, 50, [:orthogonal]),
    Operand("R", 50, 50, [:orthogonal]),
    Operand("S", 50, 50, [:symmetric]),
    Operand("u", 50, 1),
    Operand("v", 50, 1),
    Operand("s", 1, 1),
  ])

  agrees(parse(plan), parse(formula), declared)
}

test "formulas that a law makes equal agree" {
  expect are_equal("B' * A'", "(A * B)'")
  expect are_equal(`B \ (A \ v)`, "inv(A * B) * v")
  expect are_equal("Q' * H * E", "inv(E * H * Q)")
  expect are_equal("S + P - D * E", "(S + P - D * E)'")
  expect are_equal("(u' * v) * A / s", `s \ I * A * (v' * u)`)
  expect are_equal("-0.50 * A * 2", "-A")
}

test "formulas that no law makes equal don't" {
  (a, b) = (each("A", "D", "H", "L", "Q", "S"), each("B", "P", "R"))
  expect not are_equal("{a} * {b}", "{b} * {a}")
  expect not are_equal(each("A'", "inv(A)", "s * A", "-A", "A * E", "1.0000000001 * A"), "A")
  expect not are_equal("L'", "L") and not are_equal("Q'", "Q")
  expect not are_equal("u * v'", "v * u'")
}

test "a plan may have a value where its formula has none, but not the reverse" {
  expect are_equal("A", "inv(u * v') * u * v' * A")
  expect not are_equal("inv(u * v') * u * v' * A", "A")
}

test "a formula that's singular at size 3 is checked at size 2" {
  expect are_equal("inv(A - A')'", "-inv(A - A')")
  expect not are_equal("inv(A - A')'", "inv(A - A')")
}

// This is rare in a formula that has a value. It happens to inv(1 + q), where q is 1 or -1.
fn is_unchecked(formula: Expression, declared: Declared) -> Bool {
  [3, 2].all(size => {
    var stand_ins = StandIns { size }
    stand_ins.evaluate(formula, declared) is none
  })
}

test "a small change is caught if it changes the exact value" (seed: Int) {
  var rng = random.new(seed)
  for offset in 0..5 {
    Sample { formula, operands, values } = sample(seed *% 5 +% offset)
    (declared, changed) = (declare(operands), mutated(edit rng, formula))
    shape = shapes.check(changed, declared) catch :mismatch(_) { continue }
    if shape != shapes.check(formula, declared) { continue }

    // An orthogonal scalar is 1 or -1, and the check only tries -1.
    var tried = copy values
    for name, facts in declared {
      if facts.shape.is_scalar() and facts.is_orthogonal and not facts.is_identity() {
        tried[name] = exact.identity(1).negated()
      }
    }

    differs = (evaluate(changed, tried) != evaluate(formula, tried)) catch _ { continue }
    if differs {
      expect agrees(changed, formula, declared) == is_unchecked(formula, declared)
    }
  }
}
