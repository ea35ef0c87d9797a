// Reads a formula from text.
import scan { Scanner }
import ./expression {
  Dimension, Expression, Operator, is_numeral, max_dimension, max_formula_depth,
}

const digits = ascii_set("0123456789")
const numeral_bytes = ascii_set("0123456789.")

// A long run of operators makes a deep tree without any parentheses, so depth is counted as the
// tree is built. A deeper one could overflow the stack when it's printed.
data Tree { expression: Expression, depth: Int = 1 }

fn Tree.over(take expression: Expression, deepest_part: Int) -> Tree {
  if deepest_part >= max_formula_depth { fail TooDeep {} }
  Tree { expression, depth: deepest_part + 1 }
}

fn Tree.transposed(take self) -> Tree { Tree.over(:transpose(take @expression), @depth) }

fn Tree.inverted(take self) -> Tree { Tree.over(:inverse(take @expression), @depth) }

fn Tree.joined(take self, operator: Operator, take right: Tree) -> Tree {
  Tree.over(:binary(operator, take @expression, take right.expression), max(@depth, right.depth))
}

pub fn parse(text: Str) -> Expression {
  var input = scan.new(text)
  formula = parse_sum(edit input)
  if input.skip_to_token() is not none { fail input.error("expected an operator, such as *") }
  formula.expression
}

pub fn is_name(text: Str) -> Bool {
  var input = scan.new(text)
  not eat_name(edit input).is_empty() and input.is_at_end()
}

fn parse_sum(edit input: Scanner) -> Tree {
  var sum = parse_product(edit input)
  while eat_operator(edit input, [:add, :subtract]) is some(operator) {
    sum = sum.joined(operator, parse_product(edit input))
  }

  sum
}

fn parse_product(edit input: Scanner) -> Tree {
  var product = parse_factor(edit input)
  while eat_operator(edit input, [:multiply, :solve_left, :solve_right]) is some(operator) {
    product = product.joined(operator, parse_factor(edit input))
  }

  product
}

// allow(deep-input): a printed plan nests once for each factor, and has to be read back.
fn parse_factor(edit input: Scanner) -> Tree {
  max_depth max_formula_depth + 1  // The sign of a number takes one more.

  if input.eat_token("-") { return negated(parse_factor(edit input)) }

  var factor = parse_atom(edit input)
  loop {
    if input.eat_token("'") {
      factor = factor.transposed()
    } else if not input.eat_token("^") {
      return factor
    } else if input.eat_token("T") {
      factor = factor.transposed()
    } else if input.eat_token("-T") {
      factor = factor.inverted().transposed()
    } else if input.eat_token("-1") {
      factor = factor.inverted()
    } else {
      fail input.error("expected T, -1 or -T after ^")
    }
  }
}

fn negated(take factor: Tree) -> Tree {
  if factor.expression is :number(numeral) and not numeral.starts_with("-") {
    return Tree { expression: :number("-{numeral}") }
  }

  Tree { expression: :number("-1") }.joined(:multiply, factor)
}

fn parse_atom(edit input: Scanner) -> Tree {
  if input.eat_token("(") { return parse_to_close(edit input) }

  start = input.offset()
  numeral = input.eat_while(numeral_bytes)
  if is_numeral(numeral) { return Tree { expression: :number(numeral) } }
  if not numeral.is_empty() {
    fail input.error_at(start, "expected a number, such as 2 or 0.5")
  }

  // Only the parenthesis makes these two special, so an operand can be named I.
  name = eat_name(edit input)
  if name == "inv" and input.eat_token("(") { return parse_to_close(edit input).inverted() }
  if name == "I" and input.eat_token("(") {
    return Tree { expression: :identity(parse_size(edit input)) }
  }

  if name.is_empty() { fail input.error("expected an operand") }
  Tree { expression: :operand(name) }
}

fn parse_to_close(edit input: Scanner) -> Tree {
  inner = parse_sum(edit input)
  input.expect_token(")")
  inner
}

fn parse_size(edit input: Scanner) -> Dimension {
  start = input.offset()
  if input.eat_word(digits).to_int() is some(number) and Dimension.of(number) is some(size) {
    input.expect_token(")")
    return size
  }

  fail input.error_at(start, "expected a size from 1 to {max_dimension}")
}

fn eat_operator(edit input: Scanner, choices: [Operator]) -> Operator? {
  for operator in choices {
    if input.eat_token(operator.symbol) { return operator }
  }

  none
}

// Any character outside ASCII may be in a name, so that λ and Σ can be.
fn eat_name(edit input: Scanner) -> Str {
  if input.peek() is some(first) and first.is_digit() { return "" }
  input.eat_chars_while(c => c is 'a'..='z' | 'A'..='Z' | '0'..='9' | '_' or Int(c) > 127)
}
