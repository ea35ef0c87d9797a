// Compares the search with trying every grouping, each counted as if the user had written it.
import random { Rng }
import ../matrixplan
import ./analysis { analyze }
import ./cost { Count }
import ./expression { Operator }
import ./facts { Property }
import ./operands { Declared, Operand, declare }

// `is_product` is for a factor that has factors of its own.
data Written { matrix: Expression, is_inverted: Bool, is_product: Bool = false }

fn every_way(factors: [Written]) -> List<Expression> {
  var ways = uninverted(factors).map(matrix => Expression.inverse(matrix))
  if factors is [only] and not only.is_inverted { ways.push(only.matrix) }
  for cut in 1..factors.size {
    (left, right) = (every_way(factors[..cut]), every_way(factors[cut..]))
    ways.append(joined(:multiply, left, right))
    ways.append(joined(:solve_left, uninverted(factors[..cut]), right))
    ways.append(joined(:solve_right, left, uninverted(factors[cut..])))
  }

  ways
}

// The groupings of C * B * A, if the factors are inv(A) * inv(B) * inv(C). An inverted product
// keeps its own inverse, as NOTES.md says.
fn uninverted(factors: [Written]) -> List<Expression> {
  if not factors.all(factor => factor.is_inverted) { return [] }
  if factors.size > 1 and factors.any(factor => factor.is_product) { return [] }
  every_way(factors.reversed().map(factor => Written { ..factor, is_inverted: false }))
}

fn joined(operator: Operator, lefts: [Expression], rights: [Expression]) -> List<Expression> {
  lefts.flat_map(left => rights.map(right => Expression.binary(operator, left, right)))
}

const kinds: [Property; 5] = [
  :diagonal,
  :lower_triangular,
  :upper_triangular,
  :symmetric,
  :orthogonal,
]

// Half of the chains end by mirroring their start, which makes parts of them symmetric.
fn random_chain(edit rng: Rng) -> (List<Written>, Declared) {
  var operands = List<Operand>(), factors = List<Written>(), rows = rng.between(1, 40)
  is_mirrored = rng.chance(0.5)
  for at in 0..rng.between(1, if is_mirrored { 3 } else { 5 }) {
    columns = if rng.chance(0.6) { rows } else { [1, 2, rng.between(1, 40)][rng.below(3)] }
    var operand = Operand("M{at}", rows, columns)
    if rows == columns and rng.chance(0.6) { operand.properties.push(kinds[rng.below(5)]) }
    factors.push(Written {
      matrix: :operand(operand.name),
      is_inverted: rows == columns and rng.chance(0.5),
    })

    operands.push(operand)
    rows = columns
  }

  if is_mirrored {
    has_middle = operands[operands.size - 1].rows == rows
    for at in reverse 0..(if has_middle { factors.size - 1 } else { factors.size }) {
      factors.push(Written { ..factors[at], matrix: :transpose(factors[at].matrix) })
    }
  }

  (factors, declare(operands))
}

test "no grouping is cheaper than the one that's found, whichever was written" (seed: Int) {
  var rng = random.new(seed)
  (factors, declared) = random_chain(edit rng)
  ways = every_way(factors)
  chain = analyze(ways[rng.below(ways.size)], declared).1
  found = analyze(cheapest(chain), declared).0
  better = ways.filter(way => analyze(way, declared).0.cost < found.cost)
  expect better.map(way => "{way} beats {found.expression}") == []
}

// A chain of products, as a user might write it and as it's grouped best by trying every way.
data Drawn { written: Expression, best: Expression }

// Draws chains over a few operands, so that they repeat, cancel and mirror each other by chance.
type Maker { rng: Rng, sizes: [Int; 3], operands: List<Operand> }

fn Maker.new(seed: Int) -> Maker {
  var rng = random.new(seed)
  (n, m) = [(2, 3), (3, 2), (2, 43), (43, 12), (102, 103)][rng.below(5)]
  var operands: List<Operand> = [
    Operand("s", 1, 1),
    Operand("t", 1, 1),
    Operand("u", n, 1),
    Operand("v", n, 1),
    Operand("y", m, 1),
    Operand("X", m, n),
  ]

  for (name, size) in [("A", n), ("B", n), ("C", n), ("W", m)] {
    var operand = Operand(name, size, size)
    if rng.chance(0.8) { operand.properties.push(kinds[rng.below(5)]) }
    operands.push(operand)
  }

  Maker { rng, sizes: [1, n, m], operands }
}

fn Maker.size(edit self) -> Int { @sizes[[0, 1, 1, 1, 1, 2][@rng.below(6)]] }

fn Maker.cost(self, formula: Expression) -> Count { matrixplan.analyze(formula, @operands).cost }

fn Maker.chain(edit self, rows: Int, columns: Int, longest: Int) -> Drawn {
  var written = List<Written>(), best = List<Written>(), reached = rows
  count = @rng.between(1, longest)
  last_matrix = if @rng.chance(0.7) { count - 1 } else { @rng.below(count) }
  for at in 0..count {
    is_scalar = at > last_matrix or (at < last_matrix and @rng.chance(0.25))
    next = if is_scalar { reached } else if at == last_matrix { columns } else { @size() }
    part = if is_scalar { @part(1, 1, longest - 2) } else { @part(reached, next, longest - 2) }
    is_inverted = reached == next and @rng.chance(0.45)
    is_product = part.written is :inverse(_)
      or (part.written is :binary(operator, _, _) and not operator.is_sum)
    written.push(Written { matrix: part.written, is_inverted, is_product })
    best.push(Written { matrix: part.best, is_inverted, is_product })
    reached = next
  }

  ways = counted_ways(written, @operands)
  Drawn {
    written: ways[@rng.below(ways.size)].0,
    best: (counted_ways(best, @operands).min_by(way => way.1)
      else panic("a chain has a grouping")).0,
  }
}

// Each way with its count.
fn counted_ways(factors: [Written], operands: [Operand]) -> List<(Expression, Count)> {
  every_way(factors).map(way => (way, matrixplan.analyze(way, operands).cost))
}

fn Maker.part(edit self, rows: Int, columns: Int, longest: Int) -> Drawn {
  if longest >= 1 and @rng.chance(0.2) {
    first = @chain(rows, columns, longest)
    if @rng.chance(0.5) { return first }
    second = @chain(rows, columns, longest)
    operator = if @rng.chance(0.5) { Operator.add } else { :subtract }
    return Drawn {
      written: :binary(operator, first.written, second.written),
      best: :binary(operator, first.best, second.best),
    }
  }

  var leaves = List<Expression>()
  if rows == columns {
    leaves.push(if rows == 1 { :number("-1") } else { :identity(rows) })
  }

  for it in @operands {
    if (it.rows, it.columns) == (rows, columns) { leaves.push(:operand(it.name)) }
    if (it.columns, it.rows) == (rows, columns) { leaves.push(:transpose(:operand(it.name))) }
  }

  leaf = leaves[@rng.below(leaves.size)]
  Drawn { written: leaf, best: leaf }
}

test "no grouping beats the plan of a formula with sums, scalars and repeats" (seed: Int) {
  for offset in 0..10 {
    var maker = Maker(seed *% 10 +% offset)
    (rows, columns) = (maker.size(), maker.size())
    Drawn { written, best } = maker.chain(rows, columns, 5)

    after = matrixplan.plan_expression(written, maker.operands).after
    expect after.cost <= maker.cost(best)
  }
}

test "no grouping beats the plan of a formula that's cheaper than its rewriting" (seed: Int) {
  // Cancelling a D loses a symmetry, and D is so large that no saving makes up for it.
  kept = matrixplan.parse("z' * (((D * Z) * (Z' * D)) / (D * D) + D) * z + 1")
  for offset in 0..10 {
    var maker = Maker(seed *% 10 +% offset)
    (rows, columns) = (maker.size(), maker.size())
    Drawn { written, best } = maker.chain(rows, columns, 5)
    maker.operands.append([
      Operand("D", 1 << 20, 1 << 20, [:diagonal]),
      Operand("Z", 1 << 20, 2),
      Operand("z", 1 << 20, 1),
    ])

    plan = matrixplan.plan_expression(:binary(:multiply, kept, written), maker.operands)
    chain = analyze(plan.before.expression, declare(maker.operands)).1
    expect maker.cost(cheapest(chain)) > plan.before.cost
    expect plan.after.cost <= maker.cost(:binary(:multiply, kept, best))
  }
}

test "no grouping beats the plan of any three or four factors from a small set" {
  operands = [
    Operand("s", 1, 1),
    Operand("A", 9, 9),
    Operand("D", 9, 9, [:diagonal]),
    Operand("I", 9, 9, [:identity]),
    Operand("L", 9, 9, [:lower_triangular]),
  ]

  var factors = List<Written>()
  for _ in 0..each(3, 4) {
    name = operands[each(0..operands.size)].name
    factors.push(Written { matrix: :operand(name), is_inverted: each(false, true) })
  }

  ways = counted_ways(factors, operands)
  after = matrixplan.plan_expression(ways[0].0, operands).after
  expect ways.filter(way => way.1 < after.cost).map(way => "{way.0} beats {after.expression}") == []
}
