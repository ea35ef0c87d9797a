// Rules that hold both with `across_sums` and without, as a caller sees them.
import matrixplan { Operand }
import ./support/plans { plan_of, planned_and_counted }

fn either_way(formula: Str) -> (Text, Int) {
  planned_and_counted(formula, [Operand("X", 2000, 1000)], across_sums: each(false, true))
}

test "the inverse of a 1×1 product stays whole" {
  expect either_way("inv((u'*v)/s)") == ("inv((u' * v) / s)", 2001)
  expect either_way("s/(u'*v)") == ("s / (u' * v)", 2000)
}

test "parentheses decide between two cancellations that overlap" {
  expect either_way("inv(X'*X*A)*X'*X*A/A*v") == (`A \ v`, 668_165_500)
  expect either_way("inv(X'*X*A)*X'*X*(A/A)*v")
    == (`((X' * X) * A) \ (X' * (X * v))`, 4_676_662_000)
}

test "scalars and diagonal matrices aren't moved to save work" {
  expect either_way("s*A*t") == ("(s * A) * t", 2_000_000)
  expect either_way("-A*D") == ("(-1 * A) * D", 2_000_000)
}

test "a sum doesn't cancel with one that has its terms in another order" {
  expect either_way("inv(A + B)*(B + A)*v") == (`(A + B) \ ((B + A) * v)`, 672_164_500)
}

test "a plan that's only a transpose has no steps, and counts nothing" {
  after = plan_of("(A*B*inv(B))'", across_sums: each(false, true)).after
  expect (after.steps, after.cost) == ([], 0)
  expect ("{after.expression}", "{after.answer}") == ("A'", "A'")
}

test "a bad declaration is refused though the formula doesn't use it" {
  expect plan_of("A", [Operand("Z", 0, 3)], across_sums: each(false, true)) fails refusal
    and "{refusal}" == "the dimensions of Z must be from 1 to 4294967296"
}
