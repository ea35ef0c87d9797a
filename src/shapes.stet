// Checks that the shapes in a formula fit, and finds the two operands to blame if they don't.
import ./expression { Dimension, Expression, Operator, max_formula_depth }
import ./facts { Shape }
import ./operands { Declared }
import ./problem { Axis, Extent, Mismatch, Problem }

// A shape that remembers which operand each of its sizes came from.
data Outline { rows: Extent, columns: Extent }

fn Outline.of(operand: Str, rows: Dimension, columns: Dimension) -> Outline {
  Outline {
    rows: Extent { operand, axis: :rows, size: rows },
    columns: Extent { operand, axis: :columns, size: columns },
  }
}

fn Outline.shape(self) -> Shape { Shape { rows: @rows.size, columns: @columns.size } }

fn Outline.flipped(self) -> Outline { Outline { rows: @columns, columns: @rows } }

pub fn check(formula: Expression, declared: Declared) -> Shape fails Problem {
  claim if succeeds { shape_of(formula, declared) == result }
  claim succeeds == is_acceptable(formula, declared)
  claim if fails :too_deep { is_too_deep(formula) }
  claim if fails :mismatch(found) { is_to_blame(found, formula, declared) }
  claim if fails :unknown_operand(name) { is_missing(name, formula, declared) }
  claim if fails problem { problem is :too_deep | :mismatch(_) | :unknown_operand(_) }

  outline(formula, declared, max_formula_depth).shape()
}

pub fn check_depth(formula: Expression) fails Problem {
  claim fails == is_too_deep(formula)
  claim if fails { fails :too_deep }

  if not fits_in(formula, max_formula_depth) { fail :too_deep }
}

pub fn fits_in(formula: Expression, levels: Size) -> Bool {
  claim result == (depth_of(formula) <= levels)

  below = Size.of(levels - 1) else return false
  match formula {
    :operand(_) | :number(_) | :identity(_) => true
    :transpose(inner) | :inverse(inner) => fits_in(inner, below)
    :binary(_, left, right) => fits_in(left, below) and fits_in(right, below)
  }
}

// `levels` is how deep the formula may be.
fn outline(formula: Expression, declared: Declared, levels: Size) -> Outline fails Problem {
  claim if succeeds { shape_of(formula, declared) == result.shape() }
  claim if succeeds {
    sets(result.rows, formula, :rows, declared)
      and sets(result.columns, formula, :columns, declared)
  }

  claim succeeds == (shape_of(formula, declared) is not none and depth_of(formula) <= levels)
  claim if fails :too_deep { depth_of(formula) > levels }
  claim if fails :mismatch(found) { is_to_blame(found, formula, declared) }
  claim if fails :unknown_operand(name) { is_missing(name, formula, declared) }
  claim if fails problem { problem is :too_deep | :mismatch(_) | :unknown_operand(_) }

  below = Size.of(levels - 1) else fail :too_deep
  match formula {
    :operand(name) => {
      facts = declared.get(name) else fail Problem.unknown_operand(name)
      Outline.of(name, facts.shape.rows, facts.shape.columns)
    }
    :number(numeral) => Outline.of(numeral, 1, 1)
    :identity(size) => Outline.of("I({size})", size, size)
    :transpose(inner) => outline(inner, declared, below).flipped()
    :inverse(inner) => inverted(outline(inner, declared, below), formula)
    :binary(operator, left, right) =>
      combined(operator, outline(left, declared, below), outline(right, declared, below), formula)
  }
}

fn combined(operator: Operator, left: Outline, right: Outline, within: Expression) -> Outline {
  match operator {
    :add | :subtract => {
      expect_equal(left.rows, right.rows, within)
      expect_equal(left.columns, right.columns, within)
      left
    }
    :multiply => multiplied(left, right, within)
    :solve_left => multiplied(inverted(left, within), right, within)
    :solve_right if right.shape().is_scalar() => left
    :solve_right => multiplied(left, inverted(right, within), within)
  }
}

fn multiplied(take left: Outline, take right: Outline, within: Expression) -> Outline {
  if left.shape().is_scalar() { return right }
  if right.shape().is_scalar() { return left }
  expect_equal(left.columns, right.rows, within)
  Outline { rows: left.rows, columns: right.columns }
}

fn inverted(matrix: Outline, within: Expression) -> Outline {
  expect_equal(matrix.rows, matrix.columns, within)
  matrix.flipped()
}

fn expect_equal(left: Extent, right: Extent, within: Expression) fails Problem {
  if left.size != right.size { fail :mismatch(Mismatch { left, right, within }) }
}

pub spec fn is_acceptable(formula: Expression, declared: Declared) -> Bool {
  shape_of(formula, declared) is not none and not is_too_deep(formula)
}

// The limit is the one in NOTES.md, so that the code's constant can't change unnoticed.
pub spec fn is_too_deep(formula: Expression) -> Bool { depth_of(formula) > 2000 }

spec fn depth_of(formula: Expression) -> Int {
  claim result >= 1

  match formula {
    :operand(_) | :number(_) | :identity(_) => 1
    :transpose(inner) | :inverse(inner) => 1 + depth_of(inner)
    :binary(_, left, right) => 1 + max(depth_of(left), depth_of(right))
  }
}

// The textbook's rules for shapes. It's none if they don't fit or an operand isn't declared.
pub spec fn shape_of(formula: Expression, declared: Declared) -> Shape? {
  match formula {
    :operand(name) => declared.get(name)?.shape
    :number(_) => Shape { rows: 1, columns: 1 }
    :identity(size) => Shape { rows: size, columns: size }
    :transpose(inner) => {
      a = try shape_of(inner, declared)
      Shape { rows: a.columns, columns: a.rows }
    }
    :inverse(inner) => {
      a = try shape_of(inner, declared)
      if a.rows == a.columns { a } else { none }
    }
    :binary(operator, left, right) =>
      shape_of_binary(operator, try shape_of(left, declared), try shape_of(right, declared))
  }
}

// A solve is a product with an inverse, which has its square matrix's shape.
pub spec fn shape_of_binary(operator: Operator, a: Shape, b: Shape) -> Shape? {
  scalar = Shape { rows: 1, columns: 1 }
  match operator {
    :add | :subtract => if a == b { a } else { none }
    :solve_left if a.rows != a.columns => none
    :solve_right if b.rows != b.columns => none
    _ if a.columns == b.rows => Shape { rows: a.rows, columns: b.columns }
    _ if a == scalar => b
    _ if b == scalar => a
    else => none
  }
}

pub spec fn is_missing(name: Text, formula: Expression, declared: Declared) -> Bool {
  contains(formula, :operand(name)) and not declared.has(name)
}

// Whether the mismatch is at an operation of the formula that doesn't fit, and
// names the two operands whose sizes meet there and differ.
pub spec fn is_to_blame(found: Mismatch, formula: Expression, declared: Declared) -> Bool {
  contains(formula, found.within)
    and shape_of(found.within, declared) is none
    and found.left.size != found.right.size
    and meet(found.left, found.right, found.within, declared)
}

spec fn contains(formula: Expression, part: Expression) -> Bool {
  formula == part or match formula {
    :operand(_) | :number(_) | :identity(_) => false
    :transpose(inner) | :inverse(inner) => contains(inner, part)
    :binary(_, left, right) => contains(left, part) or contains(right, part)
  }
}

// Whether these are two sizes that the outermost operation needs to be equal.
spec fn meet(a: Extent, b: Extent, operation: Expression, declared: Declared) -> Bool {
  if operation is :inverse(matrix) { return are_sides_of(a, b, matrix, declared) }
  :binary(operator, left, right) = operation else return false

  rows_meet = sets(a, left, :rows, declared) and sets(b, right, :rows, declared)
  columns_meet = sets(a, left, :columns, declared) and sets(b, right, :columns, declared)
  match operator {
    :add | :subtract => rows_meet or columns_meet
    :multiply => sets(a, left, :columns, declared) and sets(b, right, :rows, declared)
    :solve_left => rows_meet or are_sides_of(a, b, left, declared)
    :solve_right => columns_meet or are_sides_of(a, b, right, declared)
  }
}

spec fn are_sides_of(a: Extent, b: Extent, matrix: Expression, declared: Declared) -> Bool {
  sets(a, matrix, :rows, declared) and sets(b, matrix, :columns, declared)
}

// Whether the formula gets its number of rows, or of columns, from this size of this operand. A sum
// gets both from its first term, and a scalar gives neither to what it scales.
spec fn sets(extent: Extent, formula: Expression, axis: Axis, declared: Declared) -> Bool {
  shape = shape_of(formula, declared) else return false
  if extent.size != (if axis == :rows { shape.rows } else { shape.columns }) { return false }

  other: Axis = if axis == :rows { :columns } else { :rows }
  match formula {
    :operand(name) => extent.operand == name and extent.axis == axis
    :number(numeral) => extent.operand == numeral and extent.axis == axis
    :identity(size) => extent.operand == "I({size})" and extent.axis == axis
    :transpose(inner) | :inverse(inner) => sets(extent, inner, other, declared)
    :binary(operator, left, right) => match operator {
      :add | :subtract => sets(extent, left, axis, declared)
      :multiply | :solve_left if is_scalar(left, declared) => sets(extent, right, axis, declared)
      :multiply | :solve_right if is_scalar(right, declared) => sets(extent, left, axis, declared)
      :solve_left if axis == :rows or is_scalar(right, declared) =>
        sets(extent, left, other, declared)
      :solve_right if axis == :columns or is_scalar(left, declared) =>
        sets(extent, right, other, declared)
      _ if axis == :rows => sets(extent, left, :rows, declared)
      else => sets(extent, right, :columns, declared)
    }
  }
}

spec fn is_scalar(formula: Expression, declared: Declared) -> Bool {
  shape_of(formula, declared) == Shape { rows: 1, columns: 1 }
}
