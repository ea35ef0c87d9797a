// Sums that are nearly alike must not be spelled alike, or they would cancel.
import random
import ./analysis { analyze }
import ./exact { Matrix, evaluate }
import ./operands { Operand, declare }
import ./parser { parse }
import ./samples { values_for }

// These names run together, share a checksum, or are words that a spelling has.
const pool: List<Operand> = [
  Operand("A", 4, 4),
  Operand("B", 4, 4),
  Operand("AB", 4, 4),
  Operand("BA", 4, 4),
  Operand("S", 4, 4, [:symmetric]),
  Operand("X", 5, 4),
  Operand("u", 4, 1),
  Operand("v", 4, 1),
  Operand("s", 1, 1),
  Operand("ss", 1, 1),
  Operand("I", 1, 1),
  Operand("inv", 1, 1),
]

const families: List<Text> = [
  "A*B + S; B*A + S; AB + S; BA + S; A'*B + S; B'*A' + S; A'*B' + S; A + B*S; A*B - S; S - A*B",
  "A + A'; A' + A; A - A'; A' - A; s*A + A'; A + s*A'; s*A + A'*s; (A - A')*B + S; (A' - A)*B + S",
  "A - B - S; A - (B - S); A*(B + S) + S; A*B + S + S; inv(A + B) + S; inv(A) + B + S; A + B + S",
  "s*s*A + B; ss*A + B; s*A*s + B; s*A + s*B; s*A + B; A/s + B; s*A/ss + B; ss*A/s + B",
  "2*22*A + B; 22*A*2 + B; 1.2*34*A + B; 1.23*4*A + B; 2*A + B; -2*A + B; A/2 + B",
  "inv*s*A + B; inv(s)*inv*A + B; I*4*I(4) + B; I*I(4) + B; (I + 4)*I(4) + B",
  "(u'*A*v)*B + S; (v'*A*u)*B + S; (v'*A'*u)*B + S; (u'*B*v)*A + S; B/(u'*A*v) + S",
  "u*v'*u*v' + A; u*u'*v*v' + A; v*u'*u*v' + A; (u'*v)*u*v' + A; (u'*v)*v*u' + A",
  "inv(s*X'*X) + A; inv(X'*X/s) + A; s*inv(X'*X) + A; inv(X'*X*B) + A; inv(B*X'*X) + A",
  "s*inv(B'*X'*X) + A'; inv(X'*X*B/s) + A; inv(B*inv(s*X'*X)) + A; inv(s*B*inv(X'*X)) + A",
]

test "sums are spelled alike only if they're equal, as they stand or mirrored" {
  var rng = random.new(1)
  values = values_for(edit rng, pool)
  var sums = List<(Text, Factor, Matrix)>()
  for text in families.join(";").split(';') {
    formula = parse(text)
    sums.push((text, analyze(formula, declare(pool)).1.factors[0], evaluate(formula, values)))
  }

  var wrong = List<Text>(), missed = List<Text>()
  for (a, first, x) in sums {
    for (b, second, y) in sums {
      for comparison in Comparison.all {
        are_equal = x == if comparison == :same { y } else { y.transposed() }
        if comparison == :mirrored {
          expect are_transposes([first], [second]) == are_alike(first, second, comparison)
        }

        if are_alike(first, second, comparison) == are_equal { continue }
        pair = "{a.trim()}, {comparison}, {b.trim()}"
        if are_equal { missed.push(pair) } else { wrong.push(pair) }
      }
    }
  }

  expect wrong == []

  // These are equal only if terms change places, which they never do.
  expect missed == ["s*A + A', mirrored, A + s*A'", "A + s*A', mirrored, s*A + A'"]
}
