// Compares the search with trying every grouping, each counted as if the user had written it.
import random { Rng }
import ./analysis { analyze }
import ./expression { Operator }
import ./facts { Property }
import ./operands { Declared, Operand, declare }

data Written { matrix: Expression, is_inverted: Bool }

fn every_way(factors: [Written]) -> List<Expression> {
  var ways = uninverted(factors).map(matrix => Expression.inverse(matrix))
  if factors is [only] and not only.is_inverted { ways.push(only.matrix) }
  for cut in 1..factors.size {
    (left, right) = (every_way(factors[..cut]), every_way(factors[cut..]))
    ways.append(joined(:multiply, left, right))
    ways.append(joined(:solve_left, uninverted(factors[..cut]), right))
    ways.append(joined(:solve_right, left, uninverted(factors[cut..])))
  }

  ways
}

// The groupings of C * B * A, if the factors are inv(A) * inv(B) * inv(C).
fn uninverted(factors: [Written]) -> List<Expression> {
  if not factors.all(factor => factor.is_inverted) { return [] }
  every_way(factors.reversed().map(factor => Written { ..factor, is_inverted: false }))
}

fn joined(operator: Operator, lefts: [Expression], rights: [Expression]) -> List<Expression> {
  lefts.flat_map(left => rights.map(right => Expression.binary(operator, left, right)))
}

const kinds: [Property; 5] = [
  :diagonal,
  :lower_triangular,
  :upper_triangular,
  :symmetric,
  :orthogonal,
]

// Half of the chains end by mirroring their start, which makes parts of them symmetric.
fn random_chain(edit rng: Rng) -> (List<Written>, Declared) {
  var operands = List<Operand>(), factors = List<Written>(), rows = rng.between(1, 40)
  is_mirrored = rng.chance(0.5)
  for at in 0..rng.between(1, if is_mirrored { 3 } else { 5 }) {
    columns = if rng.chance(0.6) { rows } else { [1, 2, rng.between(1, 40)][rng.below(3)] }
    var operand = Operand("M{at}", rows, columns)
    if rows == columns and rng.chance(0.6) { operand.properties.push(kinds[rng.below(5)]) }
    factors.push(Written {
      matrix: :operand(operand.name),
      is_inverted: rows == columns and rng.chance(0.5),
    })

    operands.push(operand)
    rows = columns
  }

  if is_mirrored {
    has_middle = operands[operands.size - 1].rows == rows
    for at in reverse 0..(if has_middle { factors.size - 1 } else { factors.size }) {
      factors.push(Written { ..factors[at], matrix: :transpose(factors[at].matrix) })
    }
  }

  (factors, declare(operands))
}

test "no grouping is cheaper than the one that's found, whichever was written" (seed: Int) {
  var rng = random.new(seed)
  (factors, declared) = random_chain(edit rng)
  ways = every_way(factors)
  chain = analyze(ways[rng.below(ways.size)], declared).1
  found = analyze(cheapest(chain), declared).0
  better = ways.filter(way => analyze(way, declared).0.cost < found.cost)
  expect better.map(way => "{way} beats {found.expression}") == []
}
