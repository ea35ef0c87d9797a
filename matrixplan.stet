// Checks the shapes in a matrix formula, and rewrites it to need less arithmetic.

pub module

import scan
import ./src/analysis { describes }
import ./src/expression
import ./src/facts
import ./src/inverted_sums { InvertedSums }
import ./src/operands as declarations { Declared, declare }
import ./src/parser
import ./src/planning { checked, is_best_proposal, is_plan_for }
import ./src/problem
import ./src/rearranging { propose }
import ./src/shapes
import ./src/spot_check { agrees }

pub type Operand = declarations.Operand
pub type Property = facts.Property
pub type Shape = facts.Shape

pub type Expression = expression.Expression
pub type Operator = expression.Operator
pub type Numeral = expression.Numeral
pub type Dimension = expression.Dimension

pub type Plan = planning.Plan
pub type Analysis = analysis.Analysis
pub type Step = analysis.Step

pub type Problem = problem.Problem
pub type Mismatch = problem.Mismatch
pub type Extent = problem.Extent
pub type Axis = problem.Axis

// Plans a formula such as "inv(X' * X) * X' * y". With `across_sums`, the plan may multiply sums
// out, take common factors out and use the Woodbury identity, which can change rounding a good
// deal.
pub fn plan(formula: Str, operands: [Operand], across_sums: Bool = false) -> Plan fails Problem {
  claim if succeeds { is_plan_for(result, parse(formula), declare(operands)) }
  claim if fails refusal and parse(formula) returns tree {
    is_justified(refusal, tree, operands)
      or (refusal is :too_deep and (checked failed _ or shapes.check_depth failed _))
  }

  plan_expression(parse(formula), operands, across_sums)
}

// Plans a formula that's already a tree.
pub fn plan_expression(formula: Expression, operands: [Operand], across_sums: Bool = false) -> Plan
    fails Problem {
  claim if succeeds { is_plan_for(result, formula, declare(operands)) }
  claim if succeeds {
    result.after == result.before or agrees(result.after.expression, formula, declare(operands))
  }

  claim if succeeds { is_best_proposal(result.after, formula, declare(operands)) }

  // The option changes nothing but `after`, and that only for a lower count.
  claim if succeeds {
    usual_plan(formula, operands) returns without
      and result.before == without.before
      and (result.after == without.after
        or (across_sums and result.after.cost < without.after.cost))
  }

  // The same goes for the Woodbury identity.
  claim if succeeds and across_sums {
    unsplit_plan(formula, operands) returns without
      and (result == without or result.after.cost < without.after.cost)
  }

  claim if fails refusal {
    usual_plan(formula, operands) fails without and without == refusal
  }

  // The last case is a plan, or a product in one, that's nested more deeply than its formula.
  claim if fails refusal {
    is_justified(refusal, formula, operands)
      or (refusal is :too_deep and (checked failed _ or shapes.check_depth failed _))
  }

  declared = declare(operands)
  usual = planning.within_sums(formula, declared)
  if not across_sums { return usual }

  // src/stages.stet says what each round does for which formulas.
  sums = InvertedSums(formula, declared)
  searched = cheaper_of(usual, propose(:rearranging, usual, sums), declared)
  unsplit = cheaper_of(searched, propose(:gathering, searched, sums), declared)
  cheaper_of(unsplit, propose(:splitting, searched, sums), declared)
}

fn cheaper_of(take kept: Plan, proposal: Expression?, declared: Declared) -> Plan {
  formula = proposal else return kept
  after = checked(formula, kept.before, declared) catch _ { return kept }
  if after.cost < kept.after.cost { Plan { before: take kept.before, after } } else { kept }
}

// Checks and counts a formula just as it's written.
pub fn analyze(formula: Expression, operands: [Operand]) -> Analysis fails Problem {
  claim if succeeds { describes(result, formula, declare(operands)) }
  claim if succeeds { not shapes.is_too_deep(formula) }
  claim if fails refusal { is_justified(refusal, formula, operands) }

  analysis.analyze(formula, declare(operands)).0
}

pub fn parse(formula: Str) -> Expression fails Problem {
  parser.parse(formula) catch failure {
    match failure {
      scan.ParseError(error) => fail :syntax(error)
      TooDeep(_) => fail :too_deep
    }
  }
}

// The plan without the option.
spec fn usual_plan(formula: Expression, operands: [Operand]) -> Plan fails Problem {
  planning.within_sums(formula, declare(operands))
}

// The plan with the option, but without the Woodbury identity.
spec fn unsplit_plan(formula: Expression, operands: [Operand]) -> Plan fails Problem {
  (usual, declared) = (usual_plan(formula, operands), declare(operands))
  sums = InvertedSums(formula, declared)
  searched = with_proposal(usual, propose(:rearranging, usual, sums), declared)
  with_proposal(searched, propose(:gathering, searched, sums), declared)
}

spec fn with_proposal(kept: Plan, proposal: Expression?, declared: Declared) -> Plan {
  formula = proposal else return kept
  after = checked(formula, kept.before, declared) catch _ { return kept }
  if after.cost < kept.after.cost { Plan { before: kept.before, after } } else { kept }
}

spec fn is_justified(refusal: Problem, formula: Expression, operands: [Operand]) -> Bool {
  declared = declare(operands) catch bad_declaration { return refusal == bad_declaration }
  match refusal {
    :too_deep => shapes.is_too_deep(formula)
    :unknown_operand(name) => shapes.is_missing(name, formula, declared)
    :mismatch(found) => shapes.is_to_blame(found, formula, declared)
    else => false
  }
}
