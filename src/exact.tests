// Matrices of exact fractions, with which the tests work out what a formula is really worth.
// Nothing here calls the package's own logic.
import big { Integer }
import ./expression { Expression }
import ./facts { Property }

// It's in lowest terms with a positive denominator, so == compares values.
pub data Fraction { top: Integer, bottom: Integer }

fn reduced(top: Integer, bottom: Integer) -> Fraction {
  common = Integer.from_sign_and_magnitude(bottom.negative, top.magnitude.gcd(bottom.magnitude))
  Fraction { top: divided(top, common), bottom: divided(bottom, common) }
}

fn divided(a: Integer, b: Integer) -> Integer { (a.div_rem_floor(b) else panic("zero")).quotient }

pub fn fraction(top: Int, bottom: Int = 1) -> Fraction {
  reduced(Integer.from_int(top), Integer.from_int(bottom))
}

fn Fraction.plus(self, other: Fraction) -> Fraction {
  reduced(@top.mul(other.bottom).add(other.top.mul(@bottom)), @bottom.mul(other.bottom))
}

fn Fraction.times(self, other: Fraction) -> Fraction {
  reduced(@top.mul(other.top), @bottom.mul(other.bottom))
}

fn Fraction.over(self, other: Fraction) -> Fraction {
  reduced(@top.mul(other.bottom), @bottom.mul(other.top))
}

fn Fraction.negated(self) -> Fraction { Fraction { top: @top.neg(), bottom: @bottom } }

pub data Matrix { rows: Int, columns: Int, cells: List<Fraction> }

pub data Singular {}

pub fn matrix(rows: Int, columns: Int, cell: fn(Int, Int) -> Fraction) -> Matrix {
  cells = List.filled_by(rows * columns, at => cell(at / columns, at % columns))
  Matrix { rows, columns, cells }
}

pub fn identity(n: Int) -> Matrix {
  matrix(n, n, (i, j) => fraction(if i == j { 1 } else { 0 }))
}

fn Matrix.at(self, i: Int, j: Int) -> Fraction { @cells[i * @columns + j] }

pub fn Matrix.transposed(self) -> Matrix { matrix(@columns, @rows, (i, j) => @at(j, i)) }

pub fn Matrix.negated(self) -> Matrix { matrix(@rows, @columns, (i, j) => @at(i, j).negated()) }

pub fn Matrix.plus(self, other: Matrix) -> Matrix {
  require @rows == other.rows and @columns == other.columns

  matrix(@rows, @columns, (i, j) => @at(i, j).plus(other.at(i, j)))
}

pub fn Matrix.times(self, other: Matrix) -> Matrix {
  if @cells is [scalar] {
    return Matrix { ..other, cells: other.cells.map(x => x.times(scalar)) }
  }

  if other.cells.size == 1 { return other.times(self) }
  if @columns != other.rows { panic("the shapes of a product don't fit") }

  matrix(@rows, other.columns, (i, j) => {
    var sum = fraction(0)
    for k in 0..@columns { sum = sum.plus(@at(i, k).times(other.at(k, j))) }
    sum
  })
}

// Gauss-Jordan elimination, which turns the leading square into the identity. Returns that square's
// determinant, and stops early if it's zero.
fn Matrix.eliminate(edit self) -> Fraction {
  var determinant = fraction(1)
  for k in 0..@rows {
    var row = k
    while row < @rows and @at(row, k).top.is_zero() { row += 1 }
    if row == @rows { return fraction(0) }
    if row != k { @add_to_row(k, row, fraction(1)) }

    pivot = @at(k, k)
    determinant = determinant.times(pivot)
    for j in 0..@columns { @cells[k * @columns + j] = @at(k, j).over(pivot) }
    for i in 0..@rows {
      if i != k { @add_to_row(i, k, @at(i, k).negated()) }
    }
  }

  determinant
}

fn Matrix.add_to_row(edit self, row: Int, other: Int, multiple: Fraction) {
  for j in 0..@columns {
    @cells[row * @columns + j] = @at(row, j).plus(@at(other, j).times(multiple))
  }
}

pub fn Matrix.inverse(self) -> Matrix fails Singular {
  require @rows == @columns

  (n, unit) = (@rows, identity(@rows))
  var both = matrix(n, 2 * n, (i, j) => if j < n { @at(i, j) } else { unit.at(i, j - n) })
  if both.eliminate().top.is_zero() { fail Singular {} }
  matrix(n, n, (i, j) => both.at(i, n + j))
}

// The lowest sign of any principal minor, which decides definiteness by Sylvester's criterion.
fn Matrix.lowest_minor_sign(self) -> Int {
  var lowest = 1
  for subset in 1..(1 << @rows) {
    chosen = List.filled_by(@rows, i => i).filter(i => ((subset >> i) & 1) == 1)
    var minor = matrix(chosen.size, chosen.size, (i, j) => @at(chosen[i], chosen[j]))
    lowest = min(lowest, minor.eliminate().top.sign())
  }

  lowest
}

pub fn Matrix.has(self, property: Property) -> Bool {
  @rows == @columns and match property {
    :identity => self == identity(@rows)
    :diagonal => @has(:lower_triangular) and @has(:upper_triangular)
    :lower_triangular =>
      self == matrix(@rows, @rows, (i, j) => if j <= i { @at(i, j) } else { fraction(0) })
    :upper_triangular => @transposed().has(:lower_triangular)
    :symmetric => self == @transposed()
    :positive_semidefinite => @has(:symmetric) and @lowest_minor_sign() >= 0
    :positive_definite => @has(:symmetric) and @lowest_minor_sign() > 0
    :orthogonal => @times(@transposed()) == identity(@rows)
  }
}

// A declared size stands for its last digit here, so that a plan for large matrices can be tried
// on small ones.
pub fn evaluate(formula: Expression, values: Map<Text, Matrix>) -> Matrix fails Singular {
  match formula {
    :operand(name) => values[name]
    :number(numeral) => {
      top = numeral.replace(".", "").to_int() else panic("too many digits")
      matrix(1, 1, (_, _) => fraction(top, 10.pow((numeral.cut('.').1 else "").size)))
    }
    :identity(size) => identity(size % 10)
    :transpose(inner) => evaluate(inner, values).transposed()
    :inverse(inner) => evaluate(inner, values).inverse()
    :binary(operator, left, right) => {
      (a, b) = (evaluate(left, values), evaluate(right, values))
      match operator {
        :add => a.plus(b)
        :subtract => a.plus(b.negated())
        :multiply => a.times(b)
        :solve_left => a.inverse().times(b)
        :solve_right => a.times(b.inverse())
      }
    }
  }
}

fn square(cells: [Int; 4]) -> Matrix { matrix(2, 2, (i, j) => fraction(cells[2 * i + j])) }

test "the exact arithmetic agrees with sums done by hand" {
  a = square([1, 2, 3, 4])
  expect a.times(square([0, 1, 1, 0])) == square([2, 1, 4, 3])
  expect a.inverse().cells == [fraction(-2), fraction(1), fraction(3, 2), fraction(1, -2)]
  expect square([1, 2, 2, 4]).inverse() fails Singular {}
  expect Property.all.filter(p => square([1, 2, 2, 4]).has(p))
    == [:symmetric, :positive_semidefinite]
  expect Property.all.filter(p => square([0, 1, 1, 0]).has(p)) == [:symmetric, :orthogonal]
  expect Property.all.filter(p => square([1, 0, 2, 4]).has(p)) == [:lower_triangular]
}

test "the 6×6 Hilbert matrix has its known inverse" {
  hilbert = matrix(6, 6, (i, j) => fraction(1, i + j + 1))
  expect hilbert.inverse().cells[..6] == [36, -630, 3360, -7560, 7560, -2772].map(n => fraction(n))
  expect hilbert.inverse().times(hilbert) == identity(6)
  expect hilbert.has(:positive_definite) and not hilbert.negated().has(:positive_semidefinite)
}
