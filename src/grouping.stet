// Finds the cheapest way to work out a chain.
//
// This is the usual dynamic program for a chain of products, with one addition. For each run of
// factors it finds the cheapest way to the run's value and, where that's known to exist, to its
// inverse. A run can then be applied by solving with its inverse: inv(A) * b is A \ b. The time is
// cubic in the number of factors, and the memory is quadratic.
import ./chain { Chain, Factor }
import ./cost { Count }
import ./expression { Expression, Operator }
import ./facts { Facts, Shape }
import ./inference

// allow(may-not-terminate): each call spells a shorter run or a chain inside a factor, or follows an
// `invert` move. Inverting costs something, so a run's two goals never both use that move.
pub fn cheapest(chain: Chain) -> Expression {
  size = chain.shape.rows
  if size == 1 and chain.factors.is_empty() { return :number("1") }

  // Scalars alone don't have the chain's shape, so they need the identity that they multiply.
  if size > 1 and chain.factors.all(factor => factor.is_scalar()) {
    identity = Factor { base: :identity(size), facts: Facts.of(chain.shape, [:identity]) }
    return cheapest_product(chain.factors + [identity])
  }

  cheapest_product(chain.factors)
}

fn cheapest_product(factors: [Factor]) -> Expression {
  Search.run(factors).spell(0, factors.size, :value)
}

type Goal = value | inverse

fn Goal.opposite(self) -> Goal {
  if self == :value { :inverse } else { :value }
}

type Move =
  // One factor, which is at hand in the form that's wanted.
  | given
  // Work out the opposite goal, and invert it.
  | invert
  // Cut the run before this factor, and join the two parts.
  | join(Operator, Size)

// The cost leaves out the work inside a factor, which is the same for every grouping.
data Way { cost: Count, move: Move }

// A matrix and its inverse have the same zeros and symmetry, so `facts` prices both goals.
data Run { facts: Facts, value: Way, inverse: Way? }

fn Run.way(self, goal: Goal) -> Way? {
  if goal == :value { @value } else { @inverse }
}

// runs[start][n - 1] is the run of n factors from start.
type Search { factors: [Factor], runs: List<List<Run>> }

fn Search.run(factors: [Factor]) -> Search {
  var search = Search { factors, runs: List.filled(factors.size, List<Run>()) }
  for start in reverse 0..factors.size {
    search.runs[start].push(single(factors[start]))
    for end in start + 2..=factors.size {
      run = search.several(start, end)
      search.runs[start].push(run)
    }
  }

  search
}

fn Search.at(self, start: Size, end: Size) -> read Run { @runs[start][end - start - 1] }

fn single(factor: Factor) -> Run {
  facts = factor.facts
  given = Way { cost: 0, move: :given }
  inverted = Way { cost: cost.of_inverse(facts), move: :invert }
  if factor.is_inverted { return Run { facts, value: inverted, inverse: given } }
  if not factor.is_invertible { return Run { facts, value: given, inverse: none } }
  Run { facts, value: given, inverse: if facts.is_orthogonal { given } else { inverted } }
}

fn Search.several(self, start: Size, end: Size) -> Run {
  factors = @factors[start..end]
  facts = inference.of_product(factors, shape_of(factors))
  value = @best_join(start, end, :value, facts)
  if not factors.all(can_share_inverse) { return Run { facts, value, inverse: none } }

  inverse = @best_join(start, end, :inverse, facts)
  inversion = cost.of_inverse(facts)
  Run {
    facts,
    value: cheaper(value, Way { cost: inverse.cost + inversion, move: :invert }),
    inverse: cheaper(inverse, Way { cost: value.cost + inversion, move: :invert }),
  }
}

// A product that has to stay whole keeps its own inverse. Under a shared one it would merge with
// its neighbors, and the plan would no longer have the factors that were priced here.
fn can_share_inverse(factor: Factor) -> Bool {
  factor.is_invertible and not factor.is_whole_matrix()
}

fn shape_of(factors: [Factor]) -> Shape {
  if factors.find_where(factor => not factor.is_scalar()) is some(first)
      and factors.find_last_where(factor => not factor.is_scalar()) is some(last) {
    return Shape {
      rows: factors[first].facts.shape.rows,
      columns: factors[last].facts.shape.columns,
    }
  }

  Shape { rows: 1, columns: 1 }
}

// Later cuts are tried first, so a tie is grouped from the left.
fn Search.best_join(self, start: Size, end: Size, goal: Goal, outcome: Facts) -> Way {
  var best: Way? = none
  for cut in reverse start + 1..end {
    left = if goal == :value { @at(start, cut) } else { @at(cut, end) }
    right = if goal == :value { @at(cut, end) } else { @at(start, cut) }
    for operator in [Operator.multiply, :solve_left, :solve_right] {
      total = cost_of_join(operator, left, right, goal, outcome) else continue
      way = Way { cost: total, move: :join(operator, cut) }
      best = if best is some(earlier) { cheaper(earlier, way) } else { way }
    }
  }

  best else panic("two parts that each reach a goal can be multiplied")
}

fn cost_of_join(operator: Operator, left: Run, right: Run, goal: Goal, outcome: Facts) -> Count? {
  (left_goal, right_goal) = goals_of_parts(operator, goal)
  parts = (try left.way(left_goal)).cost + (try right.way(right_goal)).cost

  // A scalar can multiply an inverse, but it isn't a system that a matrix can solve.
  (is_left_scalar, is_right_scalar) = (left.facts.shape.is_scalar(), right.facts.shape.is_scalar())
  if operator == :solve_left and is_right_scalar and not is_left_scalar { return none }
  if operator == :solve_right and is_left_scalar and not is_right_scalar { return none }
  parts + cost.of_binary(operator, left.facts, right.facts, outcome)
}

fn goals_of_parts(operator: Operator, goal: Goal) -> (Goal, Goal) {
  left = if operator == :solve_left { goal.opposite() } else { goal }
  right = if operator == :solve_right { goal.opposite() } else { goal }
  (left, right)
}

fn cheaper(first: Way, second: Way) -> Way {
  if second.cost < first.cost { second } else { first }
}

fn Search.spell(self, start: Size, end: Size, goal: Goal) -> Expression {
  way = @at(start, end).way(goal) else panic("a move only uses goals that can be reached")
  match way.move {
    :given => {
      factor = @factors[start]
      is_transpose = goal == :inverse and factor.facts.is_orthogonal
      if is_transpose { spell_base(factor.transposed()) } else { spell_base(factor) }
    }
    :invert => :inverse(@spell(start, end, goal.opposite()))
    :join(operator, cut) => {
      (left_goal, right_goal) = goals_of_parts(operator, goal)
      if goal == :value {
        :binary(operator, @spell(start, cut, left_goal), @spell(cut, end, right_goal))
      } else {
        :binary(operator, @spell(cut, end, left_goal), @spell(start, cut, right_goal))
      }
    }
  }
}

fn spell_base(factor: Factor) -> Expression {
  match factor.base {
    :operand(used) if used.is_transposed => :transpose(:operand(used.name))
    :operand(used) => :operand(used.name)
    :number(numeral) => :number(numeral)
    :identity(size) => :identity(size)
    :sum(operator, left, right) => :binary(operator, cheapest(left), cheapest(right))
    :product(inner) => cheapest(inner)
  }
}
