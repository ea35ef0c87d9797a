// Reads a sum as a list of terms with signs, and puts such a list together again.
import ./expression { Expression, Operator }

pub data Term { expression: Expression, is_negative: Bool = false }

pub fn is_sum(formula: Expression) -> Bool {
  formula is :binary(operator, _, _) and operator.is_sum
}

// The number of + and - signs between terms, at any depth.
pub fn signs_in(formula: Expression) -> Int {
  match formula {
    :operand(_) | :number(_) | :identity(_) => 0
    :transpose(inner) | :inverse(inner) => signs_in(inner)
    :binary(operator, left, right) => signs_in(left)
      + signs_in(right)
      + if operator.is_sum { 1 } else { 0 }
  }
}

// The number of operands, numbers and identities.
pub fn size_of(formula: Expression) -> Int {
  match formula {
    :operand(_) | :number(_) | :identity(_) => 1
    :transpose(inner) | :inverse(inner) => size_of(inner)
    :binary(_, left, right) => size_of(left) + size_of(right)
  }
}

// Parentheses are opened, so A - (B - C) has the terms A, -B and C.
pub fn terms_of(sum: Expression, is_negative: Bool = false) -> List<Term> {
  if sum is :binary(operator, left, right) and operator.is_sum {
    var terms = terms_of(left, is_negative)
    terms.append(terms_of(right, is_negative != (operator == :subtract)))
    return terms
  }

  [Term { expression: sum, is_negative }]
}

// Changes each term and keeps its sign, for `grouped_like` to add them up again. `change` is told
// how deep its term may be, if the sum is to be at most `room` deep.
pub fn changed_terms(
  sum: Expression,
  room: Int,
  change: fn(Expression, Int) -> Expression,
) -> List<Term?> {
  levels = levels_of(sum)
  var terms = List<Term?>()
  for at, Term { expression, is_negative } in terms_of(sum) {
    terms.push(Term { expression: change(expression, room - levels[at]), is_negative })
  }

  terms
}

// How many operations stand above each of the terms.
fn levels_of(sum: Expression, above: Int = 0) -> List<Int> {
  if sum is :binary(operator, left, right) and operator.is_sum {
    return levels_of(left, above + 1) + levels_of(right, above + 1)
  }

  [above]
}

// The first term's sign goes outside, so -A and B give -(A - B).
pub fn Term.plus(take self, take other: Term) -> Term {
  operator: Operator = if @is_negative == other.is_negative { :add } else { :subtract }
  expression: Expression = :binary(operator, take @expression, take other.expression)
  Term { expression, is_negative: @is_negative }
}

pub fn Term.negated(take self) -> Term { Term { ..self, is_negative: not @is_negative } }

// The value with its sign, so -(A - B) is -1 * A + B.
pub fn Term.signed(take self) -> Expression {
  if @is_negative { negative_of(take @expression) } else { take @expression }
}

fn negative_of(take formula: Expression) -> Expression {
  match take formula {
    :binary(:add, left, right) => :binary(:subtract, negative_of(left), right)
    :binary(:subtract, left, right) => :binary(:add, negative_of(left), right)
    other => :binary(:multiply, :number("-1"), other)
  }
}

// Adds the terms up from the left.
pub fn in_a_row(take terms: List<Term>) -> Term {
  var sum = terms.remove(0)
  for term in take terms { sum = sum.plus(term) }
  sum
}

// Adds the terms up with the parentheses of `sum`. Each stands in for the one at its place in
// `terms_of(sum)`, and at least one has to be there.
pub fn grouped_like(sum: Expression, take terms: List<Term?>) -> Term {
  terms.reverse()
  take_group(sum, edit terms) else panic("a sum has a term")
}

fn take_group(sum: Expression, edit reversed: List<Term?>) -> Term? {
  if sum is :binary(operator, left, right) and operator.is_sum {
    first = take_group(left, edit reversed)
    second = take_group(right, edit reversed) else return first
    return (first else return second).plus(second)
  }

  reversed.remove(reversed.size - 1)
}
