import /tests/support/formulas { numbered, operands_for }
import /tests/support/plans { plan_of }
import ./operands { declare }

// `plan` is what the formula has become by then, if that matters.
fn stages(round: Round, formula: Str, plan: Str? = none) -> List<Stage> {
  before = plan_of(formula, across_sums: false).before
  after = plan_of(plan else formula, across_sums: false).after
  declared = declare(operands_for(formula))
  stages_of(round, Plan { before, after }, InvertedSums(before.expression, declared))
}

test "with few signs and nothing to split, a formula is only searched as a whole" {
  expect stages(:rearranging, "(A + B)*v + u") == [:whole_formula]
  expect stages(:gathering, "(A + B)*v + u") == [:like_terms]
  expect stages(:splitting, "(A + B)*v + u") == []
}

test "the terms of a long sum are searched in just one round" {
  (unsplit, splittable) = (numbered("(A# + B)*v", 5), numbered("inv(R# + U*V')*v", 5))
  expect stages(:rearranging, unsplit) == [:whole_formula, :terms(:full)]
  expect stages(:splitting, unsplit) == []
  expect stages(:rearranging, splittable) == [:whole_formula]
  expect stages(:splitting, splittable) == [:terms(:full), :each_split, :like_terms_in_splits]
}

test "a long product has no search by terms, unless it holds a long sum" {
  product = numbered("(A# + B)", 13, "*")
  expect stages(:rearranging, product) == [:whole_formula]
  expect stages(:rearranging, "{product}*({numbered("v#", 5)})") == [:whole_formula, :terms(:full)]
}

test "a short product's terms only get passes if it has several sums to split" {
  rest: List<Stage> = [:each_split, :pairs, :like_terms_in_splits]
  expect stages(:splitting, "inv(R + U*V')*v") == [Stage.terms(:plain_gains)] + rest
  expect stages(:splitting, "inv(R + U*V')*D*inv(R + U*U')") == [Stage.terms(:full)] + rest
}

test "the plan's terms are searched if many solves have become one" {
  (formula, plan) = (numbered("inv(R + U*V')*v#", 5), "inv(R + U*V')*({numbered("v#", 5)})")
  expect stages(:splitting, formula, plan)[0] == :terms(:full_in_plan)
}
