// The operands that tests and timing scripts write their formulas with, and a way to write long
// ones.
import matrixplan { Operand }

pub const operands: List<Operand> = [
  Operand("A", 1000, 1000),
  Operand("B", 1000, 1000),
  Operand("C", 1000, 1000),
  Operand("D", 1000, 1000, [:diagonal]),
  Operand("L", 1000, 1000, [:lower_triangular]),
  Operand("P", 1000, 1000, [:positive_definite]),
  Operand("Q", 1000, 1000, [:orthogonal]),
  Operand("R", 1000, 1000, [:diagonal, :positive_definite]),
  Operand("S", 1000, 1000, [:positive_definite]),
  Operand("W", 1000, 700),
  Operand("U", 1000, 10),
  Operand("V", 1000, 10),
  Operand("K", 10, 10, [:positive_definite]),
  Operand("M", 10, 10),
  Operand("u", 1000, 1),
  Operand("v", 1000, 1),
  Operand("w", 1000, 1),
  Operand("s", 1, 1),
  Operand("t", 1, 1),
  Operand("lam", 1, 1, [:positive_definite]),
  // These are for a regression with 10,000 observations.
  Operand("H", 10000, 10000),
  Operand("Y", 10000, 1000),
  Operand("X", 10000, 200),
  Operand("y", 10000, 1),
]

const between_names = ascii_set(` +-*/\()'^`)
const digits = ascii_set("0123456789")

// The operands above, with `own` in place of any that have their names. A name in the formula that
// ends in a number, such as U7, is declared as another operand like U.
pub fn operands_for(formula: Str, own: [Operand] = []) -> List<Operand> {
  var all = Map.of(operands + own, it => (it.name, it))
  for name in formula.split_in(between_names) {
    model = all.get(name.trim_end_chars(digits)) else continue
    all[name] = Operand { ..model, name }
  }

  all.values()
}

// Joins copies of a pattern. Each # becomes the copy's number, from 0, and each ? its last digit.
pub fn numbered(pattern: Str, copies: Size, separator: Str = " + ") -> Text {
  List.filled_by(copies, at => with_number(pattern, at)).join(separator)
}

pub fn with_number(pattern: Str, number: Int) -> Text {
  pattern.replace("#", "{number}").replace("?", "{number % 10}")
}
