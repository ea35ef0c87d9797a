fn reprinted(text: Str) -> Text { "{parse(text)}" }

test "products bind tighter than sums, and both group from the left" {
  expect reprinted("A*B*C") == "(A * B) * C"
  expect reprinted(`A\B/C*D`) == `((A \ B) / C) * D`
  expect parse("A - B + C*D") == parse("(A - B) + (C * D)")
  expect reprinted("A - (B + C)") == "A - (B + C)"
  expect reprinted(" ( A+B ) *\n C ") == "(A + B) * C"
}

test "transposes and inverses can be written as in a textbook" {
  expect reprinted("A^T * B^-1 * C^-T") == "(A' * inv(B)) * inv(C)'"
  expect reprinted("inv(X'*X)''") == "inv(X' * X)''"
}

test "numbers, signs and identities" {
  expect parse("-0.50") == :number("-0.50")
  expect reprinted("-A' + λ*I(3)") == "-1 * A' + λ * I(3)"
  expect parse("A / -B") == parse("A / (-1 * B)")
  expect parse("I * inv") == :binary(:multiply, :operand("I"), :operand("inv"))
}

test "a mistake is reported with its place" {
  expect parse("A B") fails scan.ParseError {
    message: "expected an operator, such as *",
    column: 3,
    ..,
  }

  expect parse("A * ") fails scan.ParseError { message: "expected an operand", column: 5, .. }
  text = each(
    "",
    "(A",
    "A)",
    "A^2",
    "A^-12",
    "A^Tx",
    "1.",
    "1.2.3",
    "2A",
    "I(0)",
    "I(4294967297)",
    "f(A)",
  )
  expect parse(text) fails scan.ParseError { .. }
}

test "nesting is refused only past the limit" {
  expect parse("(".repeat(1999) + "A" + ")".repeat(1999)) == :operand("A")
  expect parse("(".repeat(100_000)) fails TooDeep {}
}

test "a long run of operators is as deep as its tree" {
  longest = parse("-9" + `\9`.repeat(1999))
  expect parse("{longest}") == longest
  expect parse("9" + each(`\9`, "+9", "'").repeat(each(2000, 1_000_000))) fails TooDeep {}
}

// Generated names are seldom valid, so they're replaced.
fn with_valid_names(formula: Expression) -> Expression {
  match formula {
    :operand(name) => :operand(if is_name(name) { name } else { "I" })
    :number(_) | :identity(_) => formula
    :transpose(inner) => :transpose(with_valid_names(inner))
    :inverse(inner) => :inverse(with_valid_names(inner))
    :binary(operator, a, b) => :binary(operator, with_valid_names(a), with_valid_names(b))
  }
}

test "what's printed reads back as the same tree" (generated: Expression) {
  formula = with_valid_names(generated)
  expect parse("{formula}") == formula
}

test "any text is read or refused, without a panic" (text: Text) {
  formula = parse(text) catch _ { return }
  expect parse("{formula}") == formula
}
