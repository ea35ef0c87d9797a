// Terms that differ only in their scalars, as a caller sees them.
import matrixplan { Expression }
import random
import /src/samples { values_for }
import ./support/by_hand { Term, added, cheaper_by_hand, factors }
import ./support/plans { count, planned_and_counted }
import ./support/random_formulas { Maker, leaf, operands, times }
import ./support/soundness { expect_sound }

test planned_and_counted {
  "s*D + t*D"             => ("(s + t) * D", 1001)
  "s*D + t*D + D"         => ("(s + t + 1) * D", 1002)
  "s*I(1000) + t*I(1000)" => ("(s + t) * I(1000)", 1001)
  "A - s*A"               => ("(1 - s) * A", 1_000_001)
  "s*A + B + t*A"         => ("(s + t) * A + B", 2_000_001)
  "s*A*B + t*A*B"         => ("((s + t) * A) * B", 2_000_000_001)
  "A*B + s*A"             => ("A * (B + s * I(1000))", 1_999_002_000)
  "A + D + B + D*s + D"   => ("A + (1 + s + 1) * D + B", 1_002_002)
  "2*D + 3*D"             => ("(2 + 3) * D", 1001)
  "s/A + t/A"             => ("(s + t) * inv(A)", 1_999_001_001)
}

test "like terms are gathered in a long sum, and inside a product" {
  expect planned_and_counted("s*D + R + t*D - 2*R + D/s + 3*R")
    == ("(s + t + inv(s)) * D + (1 - 2 + 3) * R", 3005)
  expect count("inv(s*D + t*D + 2*D + 3*D + D)") == 2004
  expect count(["s", "t", "2", "3", "4"].map(it => "{it}*A*B*A*B*A").join(" + "))
    == count("s*A*B*A*B*A") + 4
}

test "like terms are gathered beside a sum that's split" {
  expect count("inv(R + U*U')*(s*A + t*A)") == count("inv(R + U*U')*A") + 1_000_001
}

// A sum of two to four terms, most of which are one product with scalars at random places.
fn sum_of_like_terms(seed: Int) -> Expression {
  var maker = Maker { rng: random.new(seed), products_left: 3 }
  (rows, columns) = (maker.size(), maker.size())
  common = factors(maker.formula(rows, columns, 0))
  var all = List<Term>()
  for _ in 0..maker.rng.between(2, 4) {
    var term = Term { is_negative: maker.rng.chance(0.3), factors: common }
    if maker.rng.chance(0.25) { term.factors = [maker.formula(rows, columns, 0)] }
    for _ in 0..maker.rng.below(3) {
      term.factors.insert(maker.rng.between(0, term.factors.size), leaf(edit maker.rng, 1, 1))
    }

    all.push(term)
  }

  sum = added(all)
  if maker.rng.chance(0.7) { sum } else { times(leaf(edit maker.rng, 44, rows), sum) }
}

test "nothing counts less by hand for terms that differ only in their scalars" (seed: Int) {
  set_time_limit(120s)
  expect cheaper_by_hand(sum_of_like_terms(seed), 1, seed) == []
}

test "a plan of terms that differ only in their scalars has the formula's exact value" (seed: Int) {
  set_time_limit(120s)
  var rng = random.new(seed)
  expect_sound(sum_of_like_terms(seed), operands, values_for(edit rng, operands))
}
