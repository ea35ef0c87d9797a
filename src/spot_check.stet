// Compares two formulas on stand-in values, so that a fault in the rewriting can't pass as a plan.
//
// The laws that a plan rests on hold for matrices of every size, and for the integers modulo a
// prime as well as for real numbers. So every size above 1 is made 3 or 2, and each operand gets
// a fixed pseudo-random value that has its properties. Formulas that those laws make equal always
// agree, and others almost never do. Nothing here calls the code that it checks.
import random { Rng }
import ./expression { Expression, Numeral }
import ./facts { Facts }
import ./operands { Declared }

// True if the formula has no value at the stand-ins, or the plan has the same one. Their shapes
// have to fit, and be equal.
pub fn agrees(plan: Expression, formula: Expression, declared: Declared) -> Bool {
  // Some matrices, such as A - A', are singular at every odd size.
  for size in [3, 2] {
    var stand_ins = StandIns { size }
    wanted = stand_ins.evaluate(formula, declared) else continue
    found = stand_ins.evaluate(plan, declared) else return false
    return found.scaled(wanted.divisor).cells == wanted.scaled(found.divisor).cells
  }

  true
}

// False if the formula has a value at the stand-ins and the plan has none. That needn't be the
// plan's fault: 0 * I + U * V has no inverse if U is thin, but U's stand-in is square.
pub fn can_check(plan: Expression, formula: Expression, declared: Declared) -> Bool {
  for size in [3, 2] {
    var stand_ins = StandIns { size }
    if stand_ins.evaluate(formula, declared) is not none {
      return stand_ins.evaluate(plan, declared) is not none
    }
  }

  true
}

// Three products of residues add up to less than 2^63.
const prime = 1_000_000_007

type Residue = Int where 0 <= it < prime

// The value is the cells over the divisor, which is never zero. Keeping it apart saves dividing. A
// row, a column or a scalar is padded with zeros.
data Matrix { rows: Int, columns: Int, cells: [Residue; 9], divisor: Residue }

fn matrix(rows: Int, columns: Int, divisor: Int, cell: fn(Int, Int) -> Int) -> Matrix {
  var cells: [Residue; 9] = [0; 9]
  for i in 0..rows {
    for j in 0..columns { cells[3 * i + j] = cell(i, j).floor_mod(prime) }
  }

  Matrix { rows, columns, cells, divisor: divisor.floor_mod(prime) }
}

fn identity(size: Int) -> Matrix {
  matrix(size, size, 1, (i, j) => if i == j { 1 } else { 0 })
}

fn Matrix.at(self, i: Int, j: Int) -> Residue { @cells[3 * i + j] }

fn Matrix.is_scalar(self) -> Bool { @rows == 1 and @columns == 1 }

fn Matrix.transposed(self) -> Matrix { matrix(@columns, @rows, @divisor, (i, j) => @at(j, i)) }

fn Matrix.scaled(self, top: Int, bottom: Int = 1) -> Matrix {
  matrix(@rows, @columns, @divisor * bottom, (i, j) => @at(i, j) * top)
}

fn Matrix.plus(self, other: Matrix) -> Matrix {
  matrix(@rows, @columns, @divisor * other.divisor, (i, j) => {
    @at(i, j) * other.divisor + other.at(i, j) * @divisor
  })
}

fn Matrix.times(self, other: Matrix) -> Matrix {
  if @is_scalar() { return other.scaled(@at(0, 0), @divisor) }
  if other.is_scalar() { return @scaled(other.at(0, 0), other.divisor) }
  matrix(@rows, other.columns, @divisor * other.divisor, (i, j) => {
    @at(i, 0) * other.at(0, j) + @at(i, 1) * other.at(1, j) + @at(i, 2) * other.at(2, j)
  })
}

fn Matrix.cofactor(self, i: Int, j: Int) -> Residue {
  if @is_scalar() { return 1 }
  if @rows == 2 {
    return (@at(1 - i, 1 - j) * (if i == j { 1 } else { -1 })).floor_mod(prime)
  }

  (a, b, c, d) = ((i + 1) % 3, (i + 2) % 3, (j + 1) % 3, (j + 2) % 3)
  (@at(a, c) * @at(b, d) - @at(a, d) * @at(b, c)).floor_mod(prime)
}

fn Matrix.inverse(self) -> Matrix? {
  adjugate = matrix(@rows, @columns, 1, (i, j) => @cofactor(j, i))
  determinant = @times(adjugate).at(0, 0)
  if determinant == 0 { none } else { adjugate.scaled(@divisor, determinant) }
}

type StandIns { size: Int, rng: Rng = random.new(0), values: Map<Text, Matrix> = Map() }

fn StandIns.evaluate(edit self, formula: Expression, declared: Declared) -> Matrix? {
  match formula {
    :operand(name) =>
      @values.get_or_insert_by(name, () => stand_in(edit @rng, declared[name], @size))
    :number(numeral) => of_number(numeral)
    :identity(size) => identity(shrunk(size, @size))
    :transpose(inner) => (try @evaluate(inner, declared)).transposed()
    :inverse(inner) => (try @evaluate(inner, declared)).inverse()
    :binary(operator, left, right) => {
      a = try @evaluate(left, declared)
      b = try @evaluate(right, declared)
      match operator {
        :add => a.plus(b)
        :subtract => a.plus(b.scaled(-1))
        :multiply => a.times(b)
        :solve_left => (try a.inverse()).times(b)
        :solve_right => a.times(try b.inverse())
      }
    }
  }
}

fn shrunk(dimension: Int, size: Int) -> Int {
  if dimension == 1 { 1 } else { size }
}

fn of_number(numeral: Numeral) -> Matrix {
  var top = 0, bottom = 1, is_past_point = false
  for byte in numeral.bytes {
    if byte == '.' { is_past_point = true }
    digit = byte.to_digit(10) else continue
    top = (10 * top + digit) % prime
    if is_past_point { bottom = 10 * bottom % prime }
  }

  // A plan may divide by any number but zero. It never combines numbers, so another will do.
  if top == 0 and numeral.bytes.any(byte => byte is '1'..='9') { (top, bottom) = (2, 1) }
  matrix(1, 1, bottom, (_, _) => if numeral.starts_with("-") { -top } else { top })
}

// Residues have no sign, so a positive matrix is only made symmetric.
fn stand_in(edit rng: Rng, facts: Facts, size: Int) -> Matrix {
  (rows, columns) = (shrunk(facts.shape.rows, size), shrunk(facts.shape.columns, size))
  if facts.is_orthogonal {
    if facts.is_semidefinite { return identity(rows) }
    if facts.is_lower { return reflection_in_axis(edit rng, rows) }
    first = reflection(edit rng, rows)
    return if facts.is_symmetric { first } else { first.times(reflection(edit rng, rows)) }
  }

  value = matrix(rows, columns, 1, (i, j) => {
    if (facts.is_lower and i < j) or (facts.is_upper and i > j) { 0 } else { rng.below(prime) }
  })

  if facts.is_symmetric { value.plus(value.transposed()) } else { value }
}

fn reflection_in_axis(edit rng: Rng, size: Int) -> Matrix {
  axis = rng.below(size)
  matrix(size, size, 1, (i, j) => if i != j { 0 } else if i == axis { -1 } else { 1 })
}

// Householder's I - 2 * v * v' / (v' * v). The entries are small, so v' * v is below the prime.
fn reflection(edit rng: Rng, size: Int) -> Matrix {
  v = matrix(size, 1, 1, (_, _) => rng.between(1, 10_000))
  identity(size).plus(v.times(v.transposed()).scaled(-2, v.transposed().times(v).at(0, 0)))
}
