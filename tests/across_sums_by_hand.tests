// Rearranges formulas as one would by hand, and expects no count below the plan's.
import matrixplan { parse }
import ./support/by_hand { cheaper_by_hand }
import ./support/random_formulas { formula_with }

test "with up to three signs, nothing counts less by hand" (seed: Int) {
  set_time_limit(120s)
  expect cheaper_by_hand(formula_with(seed, 1 + seed.floor_mod(3)), 60, seed) == []
}

test "a sum in a 1×1 product is multiplied out over a scalar at that product's end" {
  formula = parse(`v' * (A - (u*2*u') \ A) * u * 2 * M`)
  expect cheaper_by_hand(formula, 60, 0) == []
}

// Cancelling both inverses is dearer than cancelling neither, and multiplying out spares just one.
test "a sum is multiplied out at a loss if that keeps a factor from cancelling" {
  side = `(Q * ((V*U') \ (V * (U' * L * Q'))))`
  expect cheaper_by_hand(parse("{side}' * (B - A) * {side}"), 100, 0) == []
}
