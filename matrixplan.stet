// Checks the shapes in a matrix formula, and rewrites it to need less arithmetic.

pub module

import scan
import ./src/expression
import ./src/parser

pub type Expression = expression.Expression
pub type Operator = expression.Operator
pub type Numeral = expression.Numeral
pub type Dimension = expression.Dimension

// Reads a formula such as "inv(X' * X) * X' * y".
pub fn parse(formula: Str) -> Expression fails scan.ParseError | TooDeep { parser.parse(formula) }
