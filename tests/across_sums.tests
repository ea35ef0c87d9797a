// Planning across sums, as a caller sees it.
import matrixplan { Operand, parse, plan, plan_expression }
import random
import /src/samples { Sample, sample, values_for }
import ./support/formulas { numbered, operands }
import ./support/plans { count, counts, keeps_its_plan, plan_of, planned }
import ./support/random_formulas { formula_with }
import ./support/soundness { expect_sound }

const residuals = "(I(10000) - X*inv(X'*X)*X')*y"
const bfgs = "(I(1000) - s*u*v')*S*(I(1000) - s*v*u') + s*u*u'"

test "least-squares residuals are multiplied out" {
  expect planned(residuals) == `y - X * ((X' * X) \ (X' * y))`
  expect counts(residuals) == (412_746_000, 21_404_656_400)
}

test "a Householder reflection is multiplied out" {
  expect counts("(I(1000) - 2*v*v'/(v'*v))*A") == (4_002_999, 2_000_004_999)
}

test "a sum may be multiplied out on one side only" {
  expect planned("A*(D + U*V')*v") == "A * (D * v + U * (V' * v))"
  expect counts("A*(D + U*V')*v") == (2_039_990, 22_999_000)
}

test "an inverse cancels once a sum is multiplied out" {
  expect planned("inv(A)*(A + U*V')*v") == `v + A \ (U * (V' * v))`
  expect counts("inv(A)*(A + U*V')*v") == (668_205_490, 690_164_500)
  expect planned("inv(A)*(A + B + C)") == `I(1000) + A \ (B + C)`
}

test "the BFGS update is multiplied out twice" {
  // Multiplying out alone gives 11,505,499, and then two terms end in the same u'.
  expect counts(bfgs) == (10_004_999, 3_004_503_500)
}

test "a formula keeps its plan if nothing counts less" {
  expect keeps_its_plan(each("(A + B)*C", "A*B + C*A", "inv(D + U*V')*v", "A - A", "(1 + 2)*A"))
  expect count("(A + B)*C") == 2_000_000_000
  expect count("A*B + C*A") == 3_999_000_000
  expect planned("inv(D + U*V')*v") == `(D + U * V') \ v`
  expect count("inv(D + U*V')*v") == 687_166_500
}

test "a sum keeps its parentheses if nothing in it is rearranged" {
  expect keeps_its_plan(each("S + (P + A)", "A + S + P", "A + (D - B)", "A + -B"))
}

test "sums are multiplied out under a transpose, inside an inverse and in a 1×1 product" {
  expect planned("((D + U*V')*v)'") == "v' * D + (v' * V) * U'"
  expect planned("(D + U*V')'*v") == "D * v + V * (U' * v)"
  expect planned("inv(U'*(D + u*v')*V)") == "inv(U' * (D * V + u * (v' * V)))"
  expect planned("(u'*(D + U*V')*v) * A") == "(u' * (D * v + U * (V' * v))) * A"
}

test "a sum is multiplied out at a loss if that lets an inverse split and cancel" {
  expect planned("inv(A*U*(V' + U')) * A") == "inv(U * (V' + U'))"
}

test "a sum is multiplied out past a scalar, or over one from further off" {
  expect planned("(D + U*V')*s*v") == "(D * v + U * (V' * v)) * s"
  expect planned("s*A*(D + D*D)") == "A * (s * (D + D * D))"
}

test "one sum is multiplied out while another stays" {
  expect planned("(A + B)*(D + U*V')*C") == "(A + B) * (D * C + U * (V' * C))"
}

test "what's multiplied out joins the sum around it, if that counts less" {
  expect planned("A + s*(D - B)") == "A + s * D - s * B"
  expect planned("-(D - B)") == "-1 * D + B"
}

test "two solves become one, though another term stands between them" {
  expect planned("inv(A)*u + w - inv(A)*v") == `A \ (u - v) + w`
  expect counts("inv(A)*u + w - inv(A)*v") == (668_167_500, 1_336_333_000)
}

test "a term with no matrix left leaves an identity of the right size" {
  expect planned("A*B + s*A") == "A * (B + s * I(1000))"
  expect counts("A*B + s*A") == (1_999_002_000, 2_001_000_000)
  expect planned("U*(V'*V) - U") == "U * (V' * V - I(10))"
  expect planned("U' + V'*V*U'") == "(I(10) + V' * V) * U'"
  expect planned("u*s + u") == "u * (s + 1)"
  expect planned("u + u - u") == "u * (1 + 1 - 1)"
}

test "each term keeps its sign when a factor is taken out" {
  expect planned("w - A*u - A*v") == "w - A * (u + v)"
  expect planned("w - A*u + A*v") == "w - A * (u - v)"
  expect planned("w - (A*u - (w - A*v))") == "w - A * (u + v) + w"
  expect planned("A*C - B*C") == "(A - B) * C"
}

test "a factor is only taken out of the terms where that pays" {
  expect planned("A*v + U*V'*v + D*v") == "(A + D) * v + U * (V' * v)"
}

test "a scalar is taken out from anywhere in its term" {
  expect planned("s*A + B*s") == "s * (A + B)"
  expect planned("2*A - B*2.0") == "2 * (A - B)"
  expect planned("A/(u'*v) + B/(v'*u)") == `(u' * v) \ (A + B)`
}

test "a scalar never hides a common factor" {
  expect planned("s*A*u + A*v*t") == "A * (s * u + v * t)"
  expect planned("(u'*v)*A*u + A*v") == "A * ((u' * v) * u + v)"
  expect planned("(u'*v)*u'*A + u'*A*D") == "(u' * A) * ((u' * v) * I(1000) + D)"
  expect planned("inv(X'*X/s)*X'*y + inv(X'*X)*X'*y*t") == `((X' * X) \ (X' * y)) * (s + t)`
}

test "a common factor is found however it's written" {
  expect planned("S'*u + S*v") == "S * (u + v)"
  expect planned("inv(Q)*u + Q'*v") == "Q' * (u + v)"
  expect planned(`inv(A*B)*u + B \ v`) == `B \ (A \ u + v)`
  expect planned("(u'*A')' + B*inv(B)*A*v") == "A * (u + v)"
}

test "factors that differ aren't taken out" {
  expect keeps_its_plan(each("A*u + A'*v", "A*u + inv(A)*v", "s*A + B/s", "A*B*C + C*B*A"))
}

test "factors are taken out again and again" {
  expect planned("A*B*C + A*S*C") == "(A * (B + S)) * C"
  expect planned("A*u + A*v + B*u + B*v") == "(A + B) * (u + v)"
  expect planned("(A*U*V' + A*D)*v") == "A * (U * (V' * v) + D * v)"
}

test "a gain isn't lost because other terms are added" {
  size = each(4, 300)
  others = numbered("y#", size)
  sum = "{residuals} + {others}"
  expect count(sum) == count(residuals) + size * 10000
  expect count("{others} - {residuals}") == count(sum)
  expect count("X' * ({sum})") < count(sum) + 4_000_000
  expect count("{bfgs} + A + B + C") == count(bfgs) + 3_000_000
}

test "a long sum is multiplied out only as far as that pays" {
  others = numbered("H#", 300)
  formula = "(I(10000) - X*inv(X'*X)*X' + {others})*y"
  expect planned(formula) == `y - X * ((X' * X) \ (X' * y)) + (` + others + ") * y"
  expect planned("inv(A)*(B + A + C)") == `A \ (B + C) + I(1000)`
}

test "a sum is multiplied out over a long sum" {
  others = numbered("y#", 100)
  formula = "(I(10000) - X*inv(X'*X)*X')*(y + {others})"
  expect count(formula) == count(residuals) + 2 * 100 * 10000
}

test "a product of 30 sums is multiplied out from whichever end has the vector" {
  set_time_limit(120s)
  product = numbered("(I(1000) - v#*v#')", 30, "*")
  (formula, most) =
    each(("{product}*u", 75_000_000), ("u'*{product}", 75_000_000), ("{product}*A", 9_000_000_000))

  (found, usual) = counts(formula)
  expect found < most < usual
}

// The 60 terms use up the work that's allowed for a thorough search.
test "a gain isn't lost after terms that are hard to search" {
  set_time_limit(120s)
  hard = numbered("Y#*(A + B)*(D + U*V')*(A - C)*(B*v)", 60)
  expect count("{hard} + {residuals}") <= count(hard) + count(residuals) + 10000
}

test "several common factors are taken out of a long sum" {
  expect planned("inv(A)*u + B*w + w - inv(A)*v + U*V'*w - u + C*w + inv(A)*w*s")
    == `A \ (u - v + w * s) + (B + C) * w + w + U * (V' * w) - u`
  expect planned("A*u + A*v + A*w + B*u + B*v + B*w") == "(A + B) * (u + v + w)"
  expect planned("w - (u - A*u + (v - A*v)) - (v + u)") == "w - (u - A * (u + v) + v) - (v + u)"
}

test "two solves become one at the depth limit" {
  set_time_limit(120s)
  others = numbered(" + w#", 1997, "")
  expect planned(`A \ u - A \ v` + others) == `A \ (u - v)` + others
}

// Multiplying the first term out saves little, and each addition after it would lose its symmetry.
test "a gain isn't lost because another term's would make the whole sum dearer" {
  small = [Operand("S", 10, 10, [:symmetric]), Operand("u", 10, 1), Operand("v", 10, 1)]
  first = "(I(10) + u * v') * (I(10) + v * u')"
  alone = plan_of(first, small)
  expect alone.before.properties.has(:symmetric) and alone.after.properties == []

  others = numbered("S#", 200)
  after = plan_of("{first} + {others} + u * v' * (S + u * v')", small).after
  expect "{after.expression}" == "{first} + {others} + u * (v' * S + (v' * u) * v')"
}

test "a rearrangement that would nest too deeply is passed over, and others aren't" {
  set_time_limit(120s)
  (kept, deeper) = ("(D + U * V') * (A * (B * v))", "D * (A * (B * v)) + U * (V' * (A * (B * v)))")
  others = numbered(" + w#", 1994, "")
  expect planned(kept + others) == deeper + others
  expect planned("{kept}{others} + (D + V * U') * u") == "{kept}{others} + (D * u + V * (U' * u))"
}

test "refusals are the same with the option" {
  formula = each("(A + X)*v", "(D + U*V')*y", "A*u + A*y", "(A + Z)*v", "(A + B)*")
  usual = plan(formula, operands) catch refusal {
    expect plan(formula, operands, across_sums: true) fails found and found == refusal
    return
  }

  panic("{usual.after.expression} wasn't refused")
}

test "a plan across sums has the formula's exact value, and never counts more" (seed: Int) {
  set_time_limit(120s)
  for offset in 0..5 {
    Sample { formula, operands: used, values } = sample(seed *% 5 +% offset)
    expect_sound(formula, used, values)
  }
}

test "a plan of many sums whose terms share operands has the formula's exact value" (seed: Int) {
  set_time_limit(120s)
  var rng = random.new(seed)
  values = values_for(edit rng, random_formulas.operands)
  expect_sound(formula_with(seed, 1 + seed.floor_mod(8)), random_formulas.operands, values)
}

test "a formula gets the same plan as text or as a tree, and however its operands are listed" {
  formula = "{bfgs} + A*B - s*A*C + (D + U*V')*C + u*v'*B"
  found = plan(formula, operands, across_sums: true)
  expect plan_expression(parse(formula), operands.reversed(), across_sums: true) == found
}
