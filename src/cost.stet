// Counts the additions, subtractions, multiplications and divisions in one matrix operation.
//
// An entry that's known to be zero takes no work, and a symmetric product or sum is worked out for
// one triangle only. Transposes, copies and the choice of pivots are free.
import ./expression { Dimension, Operator }
import ./facts { Facts, Shape }

pub type Count = i128

// `outcome` is what's known of the operation's result.
pub fn of_binary(operator: Operator, left: Facts, right: Facts, outcome: Facts) -> Count {
  claim result >= 1
  claim if is_general(left) and is_general(right) and not outcome.is_symmetric {
    result == in_textbook(operator, left.shape, right.shape)
  }

  match operator {
    :add => entries(overlap(left, right), outcome.is_symmetric)
    // Where only the right side has an entry, it still has to be subtracted from zero.
    :subtract => entries(right, outcome.is_symmetric)
    :multiply => of_product(left, right, outcome)
    :solve_left => of_solve(left, right, right.shape.columns, outcome)
    :solve_right => of_solve(right, left, left.shape.rows, outcome)
  }
}

pub fn of_inverse(matrix: Facts) -> Count {
  claim result >= 1
  claim if is_general(matrix) { result == gauss_jordan(matrix.shape.rows) }

  n = i128(matrix.shape.rows)
  if matrix.is_diagonal() { return n }
  if matrix.is_triangular() { return sum_of_squares(n) }

  // Gauss-Jordan elimination, or its symmetric form, the sweep operator.
  if matrix.is_symmetric { n * n * n } else { n * (2 * n * n - 2 * n + 1) }
}

fn of_product(left: Facts, right: Facts, outcome: Facts) -> Count {
  if scales(left, right) { return entries(right, outcome.is_symmetric) }
  if scales(right, left) { return entries(left, outcome.is_symmetric) }

  n = i128(left.shape.columns)
  rows = i128(left.shape.rows)
  columns = i128(right.shape.columns)
  if not left.is_triangular() and not right.is_triangular() {
    return (2 * n - 1) * if outcome.is_symmetric { triangle(rows) } else { rows * columns }
  }

  if outcome.is_symmetric or share_a_triangle(left, right) { return sum_of_squares(n) }
  if not right.is_triangular() { return n * n * columns }
  if not left.is_triangular() { return n * n * rows }
  n * (2 * n * n + 1) / 3
}

// `systems` is the number of rows or columns of `known` that are solved for. A scalar has no
// systems, and just scales the inverse.
fn of_solve(coefficients: Facts, known: Facts, systems: Dimension, outcome: Facts) -> Count {
  if known.shape.is_scalar() and not coefficients.shape.is_scalar() {
    return of_inverse(coefficients) + entries(coefficients, outcome.is_symmetric)
  }

  if coefficients.is_diagonal() { return entries(known, outcome.is_symmetric) }

  n = i128(coefficients.shape.rows)
  if share_a_triangle(coefficients, known) { return sum_of_squares(n) }
  if coefficients.is_triangular() { return n * n * systems }

  // An LDL' or LU factorization, and then a substitution forward and back for each system.
  factorization = n * (n - 1) * (if coefficients.is_symmetric { 2 * n + 5 } else { 4 * n + 1 }) / 6
  factorization + n * (2 * n - 1) * systems
}

// Whether the product is `other` with each of its entries multiplied by one of `factor`'s.
fn scales(factor: Facts, other: Facts) -> Bool {
  factor.shape.is_scalar() or (factor.is_diagonal() and not other.shape.is_scalar())
}

fn share_a_triangle(a: Facts, b: Facts) -> Bool {
  (a.is_lower and b.is_lower) or (a.is_upper and b.is_upper)
}

// The pattern of the entries where both matrices may be nonzero.
fn overlap(a: Facts, b: Facts) -> Facts {
  Facts { shape: a.shape, is_lower: a.is_lower or b.is_lower, is_upper: a.is_upper or b.is_upper }
}

// The number of entries that may be nonzero, in one triangle or in the whole matrix.
fn entries(matrix: Facts, one_triangle: Bool) -> Count {
  rows = i128(matrix.shape.rows)
  if matrix.is_diagonal() { return rows }
  if matrix.is_triangular() or one_triangle { triangle(rows) } else { rows * matrix.shape.columns }
}

fn triangle(n: Count) -> Count { n * (n + 1) / 2 }

fn sum_of_squares(n: Count) -> Count { n * (n + 1) * (2 * n + 1) / 6 }

spec fn is_general(matrix: Facts) -> Bool {
  not (matrix.shape.is_scalar() or matrix.is_lower or matrix.is_upper or matrix.is_symmetric)
}

// The count for general matrices, as the textbook's loops go.
spec fn in_textbook(operator: Operator, left: Shape, right: Shape) -> Int {
  match operator {
    :add => left.rows * left.columns
    :subtract => right.rows * right.columns
    :multiply => left.rows * right.columns * (2 * left.columns - 1)
    :solve_left => elimination(left.rows, right.columns)
    :solve_right => elimination(right.rows, left.rows)
  }
}

// Each row below the pivot gets a multiplier, and has its other entries updated. Once the smaller
// system is solved, each right side has its first unknown found by substitution.
spec fn elimination(n: Int, systems: Int) -> Int {
  claim if n >= 0 {
    6 * result == n * (n - 1) * (4 * n + 1) + 6 * n * (2 * n - 1) * systems
  }

  if n <= 0 { return 0 }
  below = n - 1
  below * (1 + 2 * (below + systems)) + elimination(below, systems) + systems * (2 * below + 1)
}

// Each pivot divides its row and its column, and updates all the other entries.
spec fn gauss_jordan(n: Int) -> Int { n * ((2 * n - 1) + 2 * (n - 1) * (n - 1)) }
