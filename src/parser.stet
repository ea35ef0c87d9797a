// Reads a formula from text.
import scan { Scanner }
import ./expression { Dimension, Expression, Operator, is_numeral, max_dimension }

const digits = ascii_set("0123456789")
const numeral_bytes = ascii_set("0123456789.")

pub fn parse(text: Str) -> Expression {
  var input = scan.new(text)
  formula = parse_sum(edit input)
  if input.skip_to_token() is not none { fail input.error("expected an operator, such as *") }
  formula
}

pub fn is_name(text: Str) -> Bool {
  var input = scan.new(text)
  not eat_name(edit input).is_empty() and input.is_at_end()
}

fn parse_sum(edit input: Scanner) -> Expression {
  var sum = parse_product(edit input)
  while eat_operator(edit input, [:add, :subtract]) is some(operator) {
    sum = :binary(operator, sum, parse_product(edit input))
  }

  sum
}

fn parse_product(edit input: Scanner) -> Expression {
  var product = parse_factor(edit input)
  while eat_operator(edit input, [:multiply, :solve_left, :solve_right]) is some(operator) {
    product = :binary(operator, product, parse_factor(edit input))
  }

  product
}

// allow(deep-input): a printed plan nests once for each factor, and has to be read back.
fn parse_factor(edit input: Scanner) -> Expression {
  max_depth 2000

  if input.eat_token("-") { return negated(parse_factor(edit input)) }

  var factor = parse_atom(edit input)
  loop {
    if input.eat_token("'") {
      factor = :transpose(factor)
    } else if not input.eat_token("^") {
      return factor
    } else if input.eat_token("T") {
      factor = :transpose(factor)
    } else if input.eat_token("-T") {
      factor = :transpose(:inverse(factor))
    } else if input.eat_token("-1") {
      factor = :inverse(factor)
    } else {
      fail input.error("expected T, -1 or -T after ^")
    }
  }
}

fn negated(take factor: Expression) -> Expression {
  if factor is :number(numeral) and not numeral.starts_with("-") { return :number("-{numeral}") }
  :binary(:multiply, :number("-1"), factor)
}

fn parse_atom(edit input: Scanner) -> Expression {
  if input.eat_token("(") { return parse_to_close(edit input) }

  start = input.offset()
  numeral = input.eat_while(numeral_bytes)
  if is_numeral(numeral) { return :number(numeral) }
  if not numeral.is_empty() {
    fail input.error_at(start, "expected a number, such as 2 or 0.5")
  }

  // Only the parenthesis makes these two special, so an operand can be named I.
  name = eat_name(edit input)
  if name == "inv" and input.eat_token("(") { return :inverse(parse_to_close(edit input)) }
  if name == "I" and input.eat_token("(") { return :identity(parse_size(edit input)) }
  if name.is_empty() { fail input.error("expected an operand") }
  :operand(name)
}

fn parse_to_close(edit input: Scanner) -> Expression {
  inner = parse_sum(edit input)
  input.expect_token(")")
  inner
}

fn parse_size(edit input: Scanner) -> Dimension {
  start = input.offset()
  if input.eat_word(digits).to_int() is some(number) and Dimension.of(number) is some(size) {
    input.expect_token(")")
    return size
  }

  fail input.error_at(start, "expected a size from 1 to {max_dimension}")
}

fn eat_operator(edit input: Scanner, choices: [Operator]) -> Operator? {
  for operator in choices {
    if input.eat_token(operator.symbol) { return operator }
  }

  none
}

// Any character outside ASCII may be in a name, so that λ and Σ can be.
fn eat_name(edit input: Scanner) -> Str {
  if input.peek() is some(first) and first.is_digit() { return "" }
  input.eat_chars_while(c => c is 'a'..='z' | 'A'..='Z' | '0'..='9' | '_' or Int(c) > 127)
}
