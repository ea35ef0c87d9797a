// Random operands with real values, and random formulas over them whose shapes fit.
import random { Rng }
import ./exact { Matrix, fraction, identity, matrix }
import ./expression { Expression, Operator }
import ./facts { Property }
import ./operands { Operand, declare }
import ./shapes

pub data Sample { formula: Expression, operands: List<Operand>, values: Map<Text, Matrix> }

// The values have only as many rows and columns as the last digit of each size.
const size_sets: [[Int; 3]; 4] = [[1, 2, 3], [1, 12, 13], [1, 1002, 23], [1, 52, 403]]
const large_size_sets: [[Int; 3]; 3] = [[1, 4, 5], [1, 26, 1004], [1, 7, 302]]

pub fn sample(seed: Int) -> Sample { sample_with(seed, size_sets[seed.floor_mod(4)]) }

// Its values are up to 7×7, and take much longer to work out.
pub fn large_sample(seed: Int) -> Sample { sample_with(seed, large_size_sets[seed.floor_mod(3)]) }

fn sample_with(seed: Int, sizes: [Int; 3]) -> Sample {
  var maker = Maker { rng: random.new(seed), sizes }
  (rows, columns) = (maker.size(), maker.size())
  formula = maker.formula(rows, if maker.rng.chance(0.5) { rows } else { columns }, 4)
  Sample { formula, operands: maker.operands, values: maker.values }
}

// Parts are often used twice, since that's what cancels or makes something symmetric.
type Maker {
  rng: Rng,
  sizes: [Int; 3],
  operands: List<Operand> = [],
  values: Map<Text, Matrix> = Map(),
  parts: Map<(Int, Int), List<Expression>> = Map(),
}

fn Maker.size(edit self) -> Int { @sizes[(@rng.below(5) + 1) / 2] }

fn Maker.formula(edit self, rows: Int, columns: Int, depth: Int) -> Expression {
  if @rng.chance(0.4) and @parts.get((rows, columns)) is some(earlier) {
    return earlier[@rng.below(earlier.size)]
  }

  part = if depth == 0 { @leaf(rows, columns) } else { @operation(rows, columns, depth - 1) }
  @parts.get_or_insert((rows, columns), []).push(part)
  @parts.get_or_insert((columns, rows), []).push(:transpose(part))
  part
}

fn Maker.operation(edit self, rows: Int, columns: Int, depth: Int) -> Expression {
  inner = @size()
  match @rng.below(16) {
    0 => @leaf(rows, columns)
    1 => :transpose(@formula(columns, rows, depth))
    2 => @binary(:add, (rows, columns), (rows, columns), depth)
    3 => @binary(:subtract, (rows, columns), (rows, columns), depth)
    4 => @binary(:solve_left, (rows, rows), (rows, columns), depth)
    5 => @binary(:solve_right, (rows, columns), (columns, columns), depth)
    6 => @binary(
      if @rng.chance(0.5) { :multiply } else { :solve_left },
      (1, 1),
      (rows, columns),
      depth,
    )
    7 => @binary(
      if @rng.chance(0.5) { :multiply } else { :solve_right },
      (rows, columns),
      (1, 1),
      depth,
    )
    8..=10 if rows == columns => :inverse(@formula(rows, rows, depth))
    11 if rows == columns => {
      outer = @formula(inner, rows, depth / 2)
      middle = @formula(inner, inner, depth / 2)
      :binary(:multiply, :binary(:multiply, :transpose(outer), middle), outer)
    }
    else => @binary(:multiply, (rows, inner), (inner, columns), depth)
  }
}

fn Maker.binary(
  edit self,
  operator: Operator,
  a: (Int, Int),
  b: (Int, Int),
  depth: Int,
) -> Expression {
  left = @formula(a.0, a.1, depth)
  :binary(operator, left, @formula(b.0, b.1, depth))
}

fn Maker.leaf(edit self, rows: Int, columns: Int) -> Expression {
  if rows == columns and @rng.chance(0.05) { return :identity(rows) }
  if rows == 1 and columns == 1 and @rng.chance(0.5) {
    return :number(["1", "-1", "2", "-0.5", "0.0", "1.5"][@rng.below(6)])
  }

  var properties = List<Property>()
  while rows == columns and properties.size < 2 and @rng.chance(0.55) {
    properties.push(Property.all[@rng.below(Property.all.size)])
  }

  operand = Operand("M{@operands.size}", rows, columns, properties)
  @operands.push(operand)
  @values[operand.name] = value_for(edit @rng, operand)
  :operand(operand.name)
}

// Makes one small change somewhere in the formula, after which its shapes may not fit.
pub fn mutated(edit rng: Rng, formula: Expression) -> Expression {
  goes_deeper = rng.chance(0.7)
  match formula {
    :transpose(inner) if goes_deeper => :transpose(mutated(edit rng, inner))
    :inverse(inner) if goes_deeper => :inverse(mutated(edit rng, inner))
    :transpose(inner) | :inverse(inner) => inner
    :binary(operator, left, right) => match rng.below(if goes_deeper { 2 } else { 6 }) {
      0 => :binary(operator, mutated(edit rng, left), right)
      1 => :binary(operator, left, mutated(edit rng, right))
      2 => :binary(operator, right, left)
      3 => :binary(Operator.all[rng.below(Operator.all.size)], left, right)
      4 => :transpose(formula)
      else => right
    }
    _ if goes_deeper => :transpose(formula)
    else => :inverse(formula)
  }
}

// A random value for each operand, with its properties.
pub fn values_for(edit rng: Rng, operands: [Operand]) -> Map<Text, Matrix> {
  Map.of(operands, it => (it.name, value_for(edit rng, it)))
}

// Tries one kind of matrix after another, from the most general, until one has the properties.
fn value_for(edit rng: Rng, operand: Operand) -> Matrix {
  (rows, columns, properties) = (operand.rows % 10, operand.columns % 10, operand.properties)
  full = matrix(rows, columns, (_, _) => fraction(rng.between(-9, 9)))
  if properties.is_empty() { return full }

  n = rows
  lower = matrix(n, n, (i, j) => fraction(if j <= i { rng.between(-9, 9) } else { 0 }))
  thin = matrix(n, rng.between(1, n + 2), (_, _) => fraction(rng.between(-9, 9)))
  signs = matrix(n, n, (i, j) => fraction(if i != j { 0 } else { 2 * rng.below(2) - 1 }))
  positive = matrix(n, n, (i, j) => fraction(if i == j { rng.between(1, 9) } else { 0 }))

  // Cayley's transform of a skew-symmetric matrix is orthogonal.
  skew = full.plus(full.transposed().negated())
  rotation = identity(n).plus(skew.negated()).times(identity(n).plus(skew).inverse() catch _ {
    panic("a skew-symmetric matrix has no eigenvalue of -1")
  })

  candidates = [
    lower,
    lower.transposed(),
    full.plus(full.transposed()),
    rotation.times(signs),
    thin.times(thin.transposed()),
    rotation.times(signs).times(rotation.transposed()),
    positive.times(signs),
    positive,
    signs,
  ]

  candidates.first_where(value => properties.all(property => value.has(property))) else identity(n)
}

test "a sample's shape is the one that the check finds" (seed: Int) {
  Sample { formula, operands, values } = sample(seed)
  shape = shapes.check(formula, declare(operands))
  value = exact.evaluate(formula, values) catch _ { return }
  expect (shape.rows % 10, shape.columns % 10) == (value.rows, value.columns)
}
