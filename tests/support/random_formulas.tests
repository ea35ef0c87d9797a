// Draws formulas with a given number of signs, over operands whose values are small enough to work
// out exactly.
import matrixplan { Expression, Operand, Operator }
import random { Rng }

pub const operands: List<Operand> = [
  Operand("A", 44, 44),
  Operand("B", 44, 44),
  Operand("D", 44, 44, [:diagonal]),
  Operand("L", 44, 44, [:lower_triangular]),
  Operand("Q", 44, 44, [:orthogonal]),
  Operand("S", 44, 44, [:symmetric]),
  Operand("R", 44, 44, [:diagonal, :positive_definite]),
  Operand("W", 44, 33),
  Operand("U", 44, 3),
  Operand("V", 44, 3),
  Operand("M", 3, 3),
  Operand("u", 44, 1),
  Operand("v", 44, 1),
  Operand("z", 3, 1),
  Operand("s", 1, 1),
  Operand("t", 1, 1),
]

// A formula with this many + and - signs. There are few operands, so terms often share them.
pub fn formula_with(seed: Int, signs: Int) -> Expression {
  var maker = Maker { rng: random.new(seed) }
  loop {
    maker.products_left = 4 * signs + 4
    (rows, columns) = (maker.size(), maker.size())
    formula = maker.formula(rows, columns, signs)

    // Mirroring doubles a product, and the full search of a long one takes minutes.
    if operands_in(formula) <= 16 + 8 * signs { return formula }
  }
}

fn operands_in(formula: Expression) -> Int {
  match formula {
    :transpose(inner) | :inverse(inner) => operands_in(inner)
    :binary(_, a, b) => operands_in(a) + operands_in(b)
    else => 1
  }
}

pub data Maker { rng: Rng, products_left: Int = 0 }

pub fn Maker.size(edit self) -> Int { [44, 44, 44, 3, 1][@rng.below(5)] }

pub fn Maker.formula(edit self, rows: Int, columns: Int, signs: Int) -> Expression {
  is_full = @products_left <= 0
  if signs == 0 and (is_full or @rng.chance(0.6)) { return leaf(edit @rng, rows, columns) }
  if signs > 0 and (is_full or @rng.chance(0.5)) {
    before = @rng.below(signs)
    operator: Operator = if @rng.chance(0.5) { :add } else { :subtract }
    first = @formula(rows, columns, before)
    return :binary(operator, first, @formula(rows, columns, signs - 1 - before))
  }

  @products_left -= 1
  (share, inner) = (@rng.below(signs + 1), @size())
  match @rng.below(10) {
    0 => :transpose(@formula(columns, rows, signs))
    1 => :binary(:solve_left, @formula(rows, rows, share), @formula(rows, columns, signs - share))
    2 => times(@formula(1, 1, share), @formula(rows, columns, signs - share))
    3 if rows == columns => {
      outer = @formula(inner, rows, signs / 2)
      times(times(:transpose(outer), @formula(inner, inner, signs % 2)), outer)
    }
    else => times(@formula(rows, inner, share), @formula(inner, columns, signs - share))
  }
}

pub fn leaf(edit rng: Rng, rows: Int, columns: Int) -> Expression {
  if rows < columns { return :transpose(leaf(edit rng, columns, rows)) }
  if rows == 1 and rng.chance(0.3) { return :number(["2", "-1"][rng.below(2)]) }
  if rows == columns and rng.chance(0.15) { return :identity(rows) }
  fitting = operands.filter(it => it.rows == rows and it.columns == columns)
  operand: Expression = :operand(fitting[min(rng.below(fitting.size), rng.below(9))].name)
  if rows == columns and rng.chance(0.2) { :inverse(operand) } else { operand }
}

pub fn times(a: Expression, b: Expression) -> Expression { :binary(:multiply, a, b) }
