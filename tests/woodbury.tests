// The Woodbury identity, as a caller sees it.
import matrixplan { Operand, Plan, plan }
import ./support/formulas { numbered }
import ./support/plans { count, counts, keeps_its_plan, planned }

test "a diagonal matrix plus a thin product is solved with by its small sum" {
  expect planned("inv(R + U*V')*v") == `R \ (v - U * ((I(10) + (V' / R) * U) \ (V' * (R \ v))))`
  expect counts("inv(R + U*V')*v") == (252_705, 687_166_500)
}

test "a width of 1 counts" {
  expect planned(`(I(1000) - u*v') \ w`) == `w + u * ((1 - v' * u) \ (v' * w))`
  expect counts(`(I(1000) - u*v') \ w`) == (6_000, 670_165_500)
}

test "ridge regression with more columns than rows" {
  wide = [Operand("X", 50, 1000), Operand("y", 50, 1)]
  expect counts("inv(X'*X + lam*I(1000))*X'*y", wide) == (2_944_700, 385_482_000)
}

test "a product of three is cut at a narrowest place" {
  expect counts("v'*inv(U*M*U' + R)*v") == (166_839, 687_358_499)
}

test "an inverse that isn't solved with is split too" {
  expect planned("inv(R + U*U')") == `inv(R) - ((R \ U) / (I(10) + (U' / R) * U)) * (U' / R)`
  expect counts("inv(R + U*U')") == (10_341_330, 1_009_510_500)
}

test "an inverted sum isn't split unless it's a diagonal matrix and a thin product" {
  expect planned("inv(R + S)*v") == `(R + S) \ v`
  expect count("inv(R + S)*v") == 335_832_500
  expect planned("inv(S + U*V')*v") == `(S + U * V') \ v`
  expect count("inv(S + U*V')*v") == 688_165_500
  expect keeps_its_plan(each("inv(R + R + U*V')*v", "inv(R + U*V' + u*v')*v", "inv(R + A*A)*v"))
}

test "parentheses don't make two terms of three, but a product does" {
  expect count("inv(1*(R + 2*I(1000)) + U*V')*v") == 258_705
  three_terms = each("inv(R + 2*I(1000) + U*V')*v", "inv(R + (2*I(1000) + U*V'))*v")
  expect keeps_its_plan(three_terms)
  expect count(three_terms) == 687_168_500
}

test "a sum is split when a scalar is divided by it" {
  expect count(each("s / (R + U*U')", "s * inv(R + U*U')")) == 10_344_330
}

test "a sum stays whole if splitting it doesn't count less" {
  expect keeps_its_plan(each("inv(R + W*W')", "inv(R + U*V')*(R + U*V')*v"))
  expect count("inv(R + W*W')*v") < count(`(R + W*W' + D) \ v`) - 100_000_000
}

test "a diagonal matrix that might be singular isn't inverted" {
  expect keeps_its_plan(each("inv(D + U*V')*v", "inv(s*D*R - u*v')", "inv(D + U*V')*(D*v)"))
}

test "a diagonal matrix is inverted if the formula has no value otherwise" {
  formula = each(
    "inv(s*I(1000) + U*V')*v",
    "inv(U*V' - 2*R)*v",
    "inv(inv(D) + U*V')*v",
    `inv(D + U*V')*v + D \ u`,
    "inv(D + D*U*V')*v",
  )

  expect count(formula) < 300_000
}

test "a sum is split wherever it's inverted" {
  formula = each(
    "v'/(R + U*V')",
    "(R + U*V')^-T*v",
    "inv((R + U*V')')*v",
    "inv(s*(R + U*V')*D)*v",
    "inv(U'*inv(R + U*V')*v*v'*U + M)",
    "w - (u'*inv(R + U*V')*v)*w",
    "inv(R + U*inv(I(10) + U'*u*v'*U)*V')*v",
  )

  expect count(formula) < 1_000_000
}

// The stand-ins that check a plan are worked out modulo 1,000,000,007, and none of them is thin.
test "a diagonal matrix that's zero at the stand-ins doesn't end the call" {
  expect keeps_its_plan("inv({each("0", "(s - s)", "(1000000006 + 1)")}*R + U*V')*v")
  expect count("inv(1.000000007*R + U*V')*v") == count("inv(1.5*R + U*V')*v")
}

test "a gain isn't lost because other terms are added" {
  size = each(4, 300)
  others = numbered("w#", size)
  expect count("inv(R + U*V')*v + {others}") == 252_705 + 1000 * size
  expect count("inv(R + U*V')*(v + {others})") <= 252_705 + 2000 * size
}

test "each of many sums is decided for itself" {
  set_time_limit(120s)
  term = "inv(R# + U*V')*v + inv(R# + W*W')*u + inv(R# - W*W')*A*D*S*S*D*A*S*D*A*w"
  expect count("w + {numbered(term, 5)}") <= 5 * (count(term.replace("#", "")) + 1000)

  wide = numbered(" + inv(R# + W*W')", 5, "")
  expect planned("inv(R + U*U'){wide}").ends_with(wide.replace("*", " * "))
  expect count("inv(R + U*U'){wide}") < count("S{wide}") + 20_000_000
}

test "every sum in a long product is split" {
  set_time_limit(120s)
  product = numbered("inv(R + U#*V')", 30, "*")
  expect count("{product}*v") < 30 * 23_000_000
}

// Each split copies the sums inside it, and that's nearly free beside the largest one's solve.
test "sums that are nested in each other don't make a huge plan" {
  set_time_limit(120s)
  var formula = "1", more = List<Operand>()
  for at in 1..=20 {
    more.push(Operand("z{at}", 3.pow(at), 1))
    formula = "z{at}'*inv(I({3.pow(at)}) + z{at}*({formula})*z{at}')*z{at}"
  }

  Plan { before, after } = plan(formula, more, across_sums: true)
  expect after.steps.size < 30 * before.steps.size

  // The outer two are split, and each sum's solve counts 27 times the one inside it.
  expect after.cost < before.cost / 500
}

test "a split that would nest too deeply is passed over, and others aren't" {
  set_time_limit(120s)
  others = numbered(" + w#", 1994, "")
  kept = `(R + V * U') \ u`
  expect planned("{kept}{others} + inv(R + U*V')*v").starts_with(kept + others)
  expect count("{kept}{others} + inv(R + U*V')*v") == 687_166_500 + 252_705 + 1995 * 1000
}

test "a difference has its sign where that counts least" {
  expect planned("inv(R - U*V')*v") == `R \ (v - U * (((V' / R) * U - I(10)) \ (V' * (R \ v))))`
  expect count("inv(U*V' - R)*v") == 252_705
  expect count("inv(R - U*V')") < count("inv(R + U*V')")
}

test "a sum is split once its solves have become one" {
  expect count("inv(R + W*W')*u + inv(R + W*W')*v") <= count("inv(R + W*W')*(u + v)")
  expect count("u'/(R + U*V')' - v'/(R + U*V')'") <= count("(u - v)'/(R + U*V')'")
}

test "a sum is split once its neighbours have been rearranged" {
  expect count("(U*U'*D + inv(R + U*M*U')*(A + inv(S)))*U")
    <= count(`U*(U'*D*U) + inv(R + U*M*U')*(A*U + S \ U)`)
}

test "a sum that only gets two terms by being rearranged isn't split" {
  expect planned("inv(R + U*V' + U*U')*v") == `(R + U * (V' + U')) \ v`
  expect planned("inv(R + U*V' + U*U')*v + inv(R + U*V')*v").starts_with(`(R + U * (V' + U')) \ v`)
}

test "sums that only pay together are split, even if there are too many choices to try" {
  inverse = "inv(R - U*M*V')"
  expect count("{inverse}' * {inverse} - {inverse}") < 200_000_000
}

// Twenty terms are too many to try every choice of what to split.
test "solves that have become one are split once, however long their sum is" {
  (solves, sum) = ("inv(R + U*V')*A*inv(R + U*U')", numbered("w#", 20))
  expect count(numbered("{solves}*w#", 20)) <= count("{solves}*({sum})")
}

test "a diagonal matrix that's zero at the stand-ins doesn't cost the other terms their gains" {
  terms = numbered("inv(R + U*V')*w#*s + A*w#", 5)
  zero = "inv((s - s)*R + V*V')*v"
  expect count("{zero} + {terms}") <= count(zero) + count("w + {terms}")
}

test "two sums in one short product are both split and multiplied out" {
  expect count("inv(R + U*U')*D*inv(R + U*U')") == 32_127_835
  formula = "A*inv(I(1000) + U*U')*(inv(R + U*U') - D)"
  expect count(each(formula, "({formula})'")) == 82_044_835
}

// Each count is that of splitting both sums by hand, and multiplying everything out.
test "two sums are split though neither pays until both are multiplied out" {
  expect count("S*inv(s*R + u*u')*inv(s*R + u*u')") <= 13_041_001
  expect count("inv(I(1000) + u*u')*inv(u*v' + R)*s*A*(I(1000) - u*v')") <= 29_049_002
}

// Splitting the inner sum of the last factor makes a new one to split.
test "two sums are split beside an inverse of an inverse" {
  expect count("inv(R - U*M*U')*v*v'*inv(R + U*V')*inv(inv(R - W*W'))*v") < 10_000_000
}
