// Checks the shapes in a matrix formula, and rewrites it to need less arithmetic.

pub module

import scan
import ./src/analysis
import ./src/expression
import ./src/facts
import ./src/grouping
import ./src/operands as declarations { Declared }
import ./src/parser
import ./src/problem
import ./src/regrouping
import ./src/shapes

pub type Operand = declarations.Operand
pub type Property = facts.Property
pub type Shape = facts.Shape

pub type Expression = expression.Expression
pub type Operator = expression.Operator
pub type Numeral = expression.Numeral
pub type Dimension = expression.Dimension

pub type Analysis = analysis.Analysis
pub type Step = analysis.Step

pub type Problem = problem.Problem
pub type Mismatch = problem.Mismatch
pub type Extent = problem.Extent
pub type Axis = problem.Axis

// The formula as it was written, and as it should be worked out.
pub data Plan { before: Analysis, after: Analysis }

// Plans a formula such as "inv(X' * X) * X' * y".
pub fn plan(formula: Str, operands: [Operand]) -> Plan fails Problem {
  claim if succeeds { result.after.cost <= result.before.cost }
  claim if succeeds { result.after.shape == result.before.shape }

  plan_expression(parse(formula), operands)
}

// Plans a formula that's already a tree.
pub fn plan_expression(formula: Expression, operands: [Operand]) -> Plan fails Problem {
  spec known = declarations.declare(operands)

  claim if succeeds { result.before.expression == formula }
  claim if succeeds { result.after.cost <= result.before.cost }
  claim if succeeds { result.after.shape == result.before.shape }
  claim if succeeds { shapes.shape_of(formula, known) == result.before.shape }
  claim if succeeds {
    shapes.shape_of(result.after.expression, known) == result.before.shape
  }

  declared = declarations.declare(operands)
  (before, chain) = analysis.analyze(formula, declared)
  rewritten = checked(grouping.cheapest(chain), before, declared)
  if rewritten.cost <= before.cost { return Plan { before, after: rewritten } }

  regrouped = checked(regrouping.regrouped(formula, declared), before, declared)
  Plan { before, after: if regrouped.cost < before.cost { regrouped } else { before } }
}

// A search only proposes. Its formula is checked and counted just as the caller's was.
fn checked(proposal: Expression, before: Analysis, declared: Declared) -> Analysis fails Problem {
  (after, _) = analysis.analyze(proposal, declared) catch refusal {
    if refusal is :too_deep { fail refusal }
    panic("the rewritten formula was refused: {refusal}")
  }

  if after.shape != before.shape { panic("rewriting changed the formula's shape") }
  after
}

// Checks and counts a formula just as it's written.
pub fn analyze(formula: Expression, operands: [Operand]) -> Analysis fails Problem {
  analysis.analyze(formula, declarations.declare(operands)).0
}

pub fn parse(formula: Str) -> Expression fails Problem {
  parser.parse(formula) catch failure {
    match failure {
      scan.ParseError(error) => fail :syntax(error)
      TooDeep(_) => fail :too_deep
    }
  }
}
