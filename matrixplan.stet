// Checks the shapes in a matrix formula, and rewrites it to need less arithmetic.

pub module

import scan
import ./src/analysis { describes }
import ./src/expression
import ./src/facts
import ./src/grouping
import ./src/operands as declarations { Declared, declare }
import ./src/parser
import ./src/problem
import ./src/regrouping
import ./src/shapes
import ./src/spot_check { agrees }

pub type Operand = declarations.Operand
pub type Property = facts.Property
pub type Shape = facts.Shape

pub type Expression = expression.Expression
pub type Operator = expression.Operator
pub type Numeral = expression.Numeral
pub type Dimension = expression.Dimension

pub type Analysis = analysis.Analysis
pub type Step = analysis.Step

pub type Problem = problem.Problem
pub type Mismatch = problem.Mismatch
pub type Extent = problem.Extent
pub type Axis = problem.Axis

// The formula as it was written, and as it should be worked out.
pub data Plan { before: Analysis, after: Analysis }

// Plans a formula such as "inv(X' * X) * X' * y".
pub fn plan(formula: Str, operands: [Operand]) -> Plan fails Problem {
  claim if succeeds { is_plan_for(result, parse(formula), declare(operands)) }
  claim if fails refusal and parse(formula) returns tree {
    is_justified(refusal, tree, operands)
      or (refusal is :too_deep and (checked failed _ or shapes.check_depth failed _))
  }

  plan_expression(parse(formula), operands)
}

// Plans a formula that's already a tree.
pub fn plan_expression(formula: Expression, operands: [Operand]) -> Plan fails Problem {
  claim if succeeds { is_plan_for(result, formula, declare(operands)) }
  claim if succeeds {
    result.after == result.before or agrees(result.after.expression, formula, declare(operands))
  }

  claim if succeeds { is_best_proposal(result.after, formula, declare(operands)) }

  // The last case is a plan, or a product in one, that's nested more deeply than its formula.
  claim if fails refusal {
    is_justified(refusal, formula, operands)
      or (refusal is :too_deep and (checked failed _ or shapes.check_depth failed _))
  }

  declared = declare(operands)
  (before, chain) = analysis.analyze(formula, declared)
  rewritten = checked(grouping.cheapest(chain), before, declared)
  regrouped = checked(regrouping.regrouped(formula, declared), before, declared) catch :too_deep {
    // Its depth may come from factors that the rewriting has cancelled.
    if rewritten.cost <= before.cost { return Plan { before, after: rewritten } }
    fail :too_deep
  }

  best = if rewritten.cost <= regrouped.cost { rewritten } else { regrouped }
  Plan { before, after: if best.cost <= before.cost { best } else { before } }
}

// A search only proposes. Its formula is checked and counted just as the caller's was.
fn checked(proposal: Expression, before: Analysis, declared: Declared) -> Analysis fails Problem {
  claim if fails { fails :too_deep and shapes.is_too_deep(proposal) }

  (after, _) = analysis.analyze(proposal, declared) catch refusal {
    if refusal is :too_deep { fail refusal }
    panic("the rewritten formula was refused: {refusal}")
  }

  if after.shape != before.shape { panic("rewriting changed the formula's shape") }
  if not agrees(proposal, before.expression, declared) {
    panic("rewriting changed the formula's value")
  }

  after
}

// Checks and counts a formula just as it's written.
pub fn analyze(formula: Expression, operands: [Operand]) -> Analysis fails Problem {
  claim if succeeds { describes(result, formula, declare(operands)) }
  claim if succeeds { not shapes.is_too_deep(formula) }
  claim if fails refusal { is_justified(refusal, formula, operands) }

  analysis.analyze(formula, declare(operands)).0
}

pub fn parse(formula: Str) -> Expression fails Problem {
  parser.parse(formula) catch failure {
    match failure {
      scan.ParseError(error) => fail :syntax(error)
      TooDeep(_) => fail :too_deep
    }
  }
}

spec fn is_plan_for(found: Plan, formula: Expression, declared: Declared) -> Bool {
  Plan { before, after } = found
  describes(before, formula, declared)
    and describes(after, after.expression, declared)
    and after.shape == before.shape
    and after.cost <= before.cost
}

spec fn is_best_proposal(after: Analysis, formula: Expression, declared: Declared) -> Bool {
  (_, chain) = analysis.analyze(formula, declared) catch _ { return false }
  rewritten = grouping.cheapest(chain) catch _ { return false }
  is_no_dearer(after, rewritten, declared)
    and is_no_dearer(after, regrouping.regrouped(formula, declared), declared)
}

// A proposal that's too deep has no count.
spec fn is_no_dearer(after: Analysis, proposal: Expression, declared: Declared) -> Bool {
  (other, _) = analysis.analyze(proposal, declared) catch _ { return shapes.is_too_deep(proposal) }
  after.cost <= other.cost
}

spec fn is_justified(refusal: Problem, formula: Expression, operands: [Operand]) -> Bool {
  declared = declare(operands) catch bad_declaration { return refusal == bad_declaration }
  match refusal {
    :too_deep => shapes.is_too_deep(formula)
    :unknown_operand(name) => shapes.is_missing(name, formula, declared)
    :mismatch(found) => shapes.is_to_blame(found, formula, declared)
    else => false
  }
}
