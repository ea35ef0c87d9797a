import ./parser { parse }

test "a sum's terms keep their signs, however it's grouped" {
  terms = terms_of(parse("A - (B - (C + D) * E) - F'"))
  expect terms.map(term => "{term.signed()}") == ["A", "-1 * B", "(C + D) * E", "-1 * F'"]
  expect "{in_a_row(terms).signed()}" == "A - B + (C + D) * E - F'"
  expect "{in_a_row(terms[1..]).signed()}" == "-1 * B + (C + D) * E - F'"
}

test "a changed term keeps its sign, and is told how much room it has" {
  sum = parse("A - (B - C * D)")
  terms = changed_terms(sum, 10, (_, room) => :identity(room))
  expect "{grouped_like(sum, terms).signed()}" == "I(9) - (I(8) - I(8))"
}

fn without(sum: Str, name: Str) -> Text {
  formula = parse(sum)
  var terms = List<Term?>()
  for term in terms_of(formula) {
    terms.push(if term.expression == :operand(name) { none } else { term })
  }

  "{grouped_like(formula, terms).signed()}"
}

test without {
  "A - (B - C + D)", "Z" => "A - (B - C + D)"
  "A - (B - C + D)", "A" => "-1 * B + C - D"
  "A - (B - C + D)", "B" => "A + (C - D)"
  "A - (B - C + D)", "D" => "A - (B - C)"
}

expect signs_in(parse("-A * inv(B - C)' + -2 * D")) == 2
