// The tree of a formula, and how it's printed.

// An operation on matrices of this size counts about 2^97, which leaves room to add up in an i128.
pub const max_dimension = 1 << 32

// Every pass recurses over the tree, and this keeps them all within the stack.
pub const max_formula_depth = 2000

pub type Dimension = Int where 1 <= it <= max_dimension

// A number is kept as it's written, such as "-0.5", so that nothing is ever rounded.
pub type Numeral = Text where is_numeral(it)

pub type Expression =
  | operand(Text)
  | number(Numeral)
  | identity(Dimension)
  | transpose(Expression)
  | inverse(Expression)
  | binary(Operator, Expression, Expression)

// `A \ B` solves for inv(A) * B, and `A / B` solves for A * inv(B).
pub table Operator | symbol: Str | is_sum: Bool {
  add              | "+"         | true
  subtract         | "-"         | true
  multiply         | "*"         | false
  solve_left       | `\`         | false
  solve_right      | "/"         | false
}

pub fn Expression.transposed(take self) -> Expression {
  match take self {
    :transpose(inner) => inner
    other => :transpose(other)
  }
}

// The 1×1 identity is written as a number.
pub fn identity_of(size: Dimension) -> Expression {
  if size == 1 { :number("1") } else { :identity(size) }
}

pub fn is_numeral(text: Str) -> Bool {
  (whole, fraction) = text.trim_prefix("-").cut('.')
  is_digits(whole) and is_digits(fraction else "0")
}

fn is_digits(text: Str) -> Bool {
  not text.is_empty() and text.bytes.all(byte => byte.is_digit())
}

// A number without the zeros at its ends, so that equal numbers have equal digits.
pub data Digits { is_negative: Bool, whole: Str, fraction: Str }

pub fn Digits.of(numeral: Numeral) -> Digits {
  (before, after) = numeral.trim_prefix("-").cut('.')
  (whole, fraction) = (before.trim_start_chars("0"), (after else "").trim_end_chars("0"))
  size = Digits { is_negative: false, whole, fraction }
  Digits { ..size, is_negative: numeral.starts_with("-") and not size.is_zero() }
}

pub fn Digits.is_zero(self) -> Bool { @whole.is_empty() and @fraction.is_empty() }

// A product inside another is always in parentheses, since the grouping is the point of a plan.
pub Expression is Shown {
  fn text(self) -> Text {
    var out = ""
    write(edit out, self)
    out
  }
}

fn write(edit out: Text, expression: Expression) {
  match expression {
    :operand(name) => out.add(name)
    :number(numeral) => out.add(numeral)
    :identity(size) => out.add("I({size})")
    :transpose(inner) => {
      is_negative = inner is :number(numeral) and numeral.starts_with("-")
      write_part(edit out, inner, is_negative or inner is :binary(_, _, _))
      out.add("'")
    }
    :inverse(inner) => {
      out.add("inv")
      write_part(edit out, inner, true)
    }
    :binary(operator, left, right) => {
      write_part(edit out, left, not operator.is_sum and left is :binary(_, _, _))
      out.add(" {operator.symbol} ")
      write_part(
        edit out,
        right,
        right is :binary(inner, _, _) and (inner.is_sum or not operator.is_sum),
      )
    }
  }
}

fn write_part(edit out: Text, part: Expression, needs_parentheses: Bool) {
  if needs_parentheses { out.add("(") }
  write(edit out, part)
  if needs_parentheses { out.add(")") }
}
