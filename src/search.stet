// Finds the cheapest way to group a product.
//
// This is the usual dynamic program for a chain of products, with one addition. For each run of
// factors it finds the cheapest way to the run's value and, where that's known to exist, to its
// inverse. A run can then be applied by solving with its inverse: inv(A) * b is A \ b. The time is
// cubic in the number of factors, and the memory is quadratic.
import ./cost { Count }
import ./expression { Dimension, Expression, Operator }
import ./facts { Facts }

part proofs/search

// All that the search needs to know of a factor.
pub data Profile { facts: Facts, is_inverted: Bool, is_invertible: Bool, stays_whole: Bool }

// A product that has to stay whole keeps its own inverse. Under a shared one it would merge with
// its neighbors, and the plan would no longer have the factors that were priced here.
fn Profile.can_share_inverse(self) -> Bool { @is_invertible and not @stays_whole }

// A way to work out a product, which names each factor by its place.
pub type Grouping =
  // The factor without its inverse, if it has one.
  | base(Size)
  | transposed_base(Size)
  | identity(Dimension)
  | inverse(Grouping)
  | join(Operator, Grouping, Grouping)

pub fn Grouping.to_expression(self, base_at: fn(Size, Bool) -> Expression) -> Expression {
  match self {
    :base(at) => base_at(at, false)
    :transposed_base(at) => base_at(at, true)
    :identity(size) => :identity(size)
    :inverse(inner) => :inverse(inner.to_expression(base_at))
    :join(operator, left, right) =>
      :binary(operator, left.to_expression(base_at), right.to_expression(base_at))
  }
}

// `facts_of` says what's known of the product of the factors from a start to an end.
pub fn cheapest_grouping(factors: [Profile], facts_of: fn(Size, Size) -> Facts) -> Grouping {
  // It has every factor once and in order, and inverts nothing that might be singular.
  claim multiplied_out(result, false) == powers(factors)
  claim is_lawful(result, factors)

  Search.run(factors, facts_of).grouping(Span { start: 0, end: factors.size }, :value)
}

type Goal = value | inverse

fn Goal.opposite(self) -> Goal {
  if self == :value { :inverse } else { :value }
}

type Move =
  // One factor, which is at hand in the form that's wanted.
  | given
  // Work out the opposite goal, and invert it.
  | invert
  // Cut the run before this factor, and join the two parts.
  | join(Operator, Size)

// The cost leaves out the work inside a factor, which is the same for every grouping.
data Way { cost: Count, move: Move, identities: Int = 0 }

fn Way.inverted(self, inversion: Count) -> Way {
  Way { cost: @cost + inversion, move: :invert, identities: @identities }
}

// A matrix and its inverse have the same zeros and symmetry, so `facts` prices both goals.
data Run { facts: Facts, value: Way, inverse: Way? }

fn Run.way(self, goal: Goal) -> Way? {
  if goal == :value { @value } else { @inverse }
}

// runs[start][n - 1] is the run of n factors from start.
type Search { factors: [Profile], runs: List<List<Run>> }
  claim every start, row in @runs {
    every extra, run in row { is_sound(run, @factors, start, start + extra + 1) }
  }

fn Search.run(factors: [Profile], facts_of: fn(Size, Size) -> Facts) -> Search {
  claim result.factors == factors

  var search = Search { factors, runs: List.filled(factors.size, List<Run>()) }
  for start in reverse 0..factors.size {
    invariant every row in 0..start { search.runs[row].is_empty() }

    search.runs[start].push(single(factors[start]))
    for end in start + 2..=factors.size {
      invariant search.runs[start].size == end - start - 1

      run = search.several(start, end, facts_of(start, end))
      search.runs[start].push(run)
    }
  }

  search
}

fn Search.at(self, start: Size, end: Size) -> read Run { @runs[start][end - start - 1] }

fn single(factor: Profile) -> Run {
  facts = factor.facts
  given = Way { cost: 0, move: :given }
  inverted = Way { cost: cost.of_inverse(facts), move: :invert }
  if factor.is_inverted { return Run { facts, value: inverted, inverse: given } }
  if not factor.is_invertible { return Run { facts, value: given, inverse: none } }
  Run { facts, value: given, inverse: if facts.is_orthogonal { given } else { inverted } }
}

fn Search.several(self, start: Size, end: Size, facts: Facts) -> Run {
  claim is_sound(result, @factors, start, end)

  value = @best_join(start, end, :value, facts)
  if not @factors[start..end].all(factor => factor.can_share_inverse()) {
    return Run { facts, value, inverse: none }
  }

  inverse = @best_join(start, end, :inverse, facts)
  inversion = cost.of_inverse(facts)
  Run {
    facts,
    value: cheaper(value, inverse.inverted(inversion)),
    inverse: cheaper(inverse, value.inverted(inversion)),
  }
}

// Later cuts are tried first, so a tie is grouped from the left.
fn Search.best_join(self, start: Size, end: Size, goal: Goal, outcome: Facts) -> Way {
  claim is_join(result.move, start, end)

  var best: Way? = none
  for cut in reverse start + 1..end {
    left = if goal == :value { @at(start, cut) } else { @at(cut, end) }
    right = if goal == :value { @at(cut, end) } else { @at(start, cut) }
    for operator in [Operator.multiply, :solve_left, :solve_right] {
      (total, identities) = cost_of_join(operator, left, right, goal, outcome) else continue
      way = Way { cost: total, move: :join(operator, cut), identities }
      best = if best is some(earlier) { cheaper(earlier, way) } else { way }
    }
  }

  best else panic("two parts that each reach a goal can be multiplied")
}

// Returns the count, and the number of identities that are scaled on the way.
fn cost_of_join(
  operator: Operator,
  left: Run,
  right: Run,
  goal: Goal,
  outcome: Facts,
) -> (Count, Int)? {
  (left_goal, right_goal) = goals_of_parts(operator, goal)
  (left_way, right_way) = (try left.way(left_goal), try right.way(right_goal))
  if operator == :solve_left and needs_identity(right, left) {
    solve = cost_of_scalar_solve(left.facts, right, goal, outcome)
    return (left_way.cost + solve, left_way.identities + 1)
  }

  if operator == :solve_right and needs_identity(left, right) {
    solve = cost_of_scalar_solve(right.facts, left, goal, outcome)
    return (right_way.cost + solve, right_way.identities + 1)
  }

  join = cost.of_binary(operator, left.facts, right.facts, outcome)
  (left_way.cost + right_way.cost + join, left_way.identities + right_way.identities)
}

// Solving with a scalar counts what scaling the inverse does, so its multiple of the identity is
// tried instead: (s * I) / L scales a diagonal, where s * inv(L) scales a whole triangle.
fn needs_identity(known: Run, coefficients: Run) -> Bool {
  known.facts.shape.is_scalar() and not coefficients.facts.shape.is_scalar()
}

fn cost_of_scalar_solve(coefficients: Facts, scalar: Run, goal: Goal, outcome: Facts) -> Count {
  diagonal = Facts.of(coefficients.shape, [:diagonal])
  (operator, way) = scalar.scaling(goal)
  way.cost
    + cost.of_binary(operator, scalar.facts, diagonal, diagonal)
    + cost.of_binary(:solve_left, coefficients, diagonal, outcome)
}

// The cheaper way to scale by a run's goal: multiplying by it, or dividing by its opposite.
fn Run.scaling(self, goal: Goal) -> (Operator, Way) {
  direct = @way(goal) else panic("a move only uses goals that can be reached")
  if @way(goal.opposite()) is some(opposite) and opposite.cost < direct.cost {
    return (:solve_left, opposite)
  }

  (:multiply, direct)
}

fn goals_of_parts(operator: Operator, goal: Goal) -> (Goal, Goal) {
  left = if operator == :solve_left { goal.opposite() } else { goal }
  right = if operator == :solve_right { goal.opposite() } else { goal }
  (left, right)
}

// An identity is only brought in if it saves something.
fn cheaper(first: Way, second: Way) -> Way {
  if (second.cost, second.identities) < (first.cost, first.identities) { second } else { first }
}

data Span { start: Size, end: Size }

// allow(may-not-terminate): each call is for a shorter run, or follows an `invert` move. Inverting
// costs something, so a run's two goals never both use that move.
fn Search.grouping(self, span: Span, goal: Goal) -> Grouping {
  claim reaches(result, @factors, span, goal)

  Span { start, end } = span
  way = @at(start, end).way(goal) else panic("a move only uses goals that can be reached")
  match way.move {
    :given if goal == :inverse and not @factors[start].is_inverted => :transposed_base(start)
    :given => :base(start)
    :invert => :inverse(@grouping(span, goal.opposite()))
    :join(operator, cut) => {
      first = Span { start, end: cut }
      second = Span { start: cut, end }
      (left, right) = if goal == :value { (first, second) } else { (second, first) }
      match operator {
        :solve_left =>
          :join(operator, @grouping(left, goal.opposite()), @known_side(right, left, goal))
        :solve_right =>
          :join(operator, @known_side(left, right, goal), @grouping(right, goal.opposite()))
        else => :join(operator, @grouping(left, goal), @grouping(right, goal))
      }
    }
  }
}

// The side of a solve that isn't inverted.
fn Search.known_side(self, known: Span, coefficients: Span, goal: Goal) -> Grouping {
  claim reaches(result, @factors, known, goal)

  run = @at(known.start, known.end)
  matrix = @at(coefficients.start, coefficients.end)
  if not needs_identity(run, matrix) { return @grouping(known, goal) }

  (operator, _) = run.scaling(goal)
  scalar = @grouping(known, goals_of_parts(operator, goal).0)
  :join(operator, scalar, :identity(matrix.facts.shape.rows))
}

// The base of the factor at this place, or that base's inverse.
spec data Power { at: Int, is_inverted: Bool }

spec fn powers(factors: [Profile]) -> [Power] {
  range_list(0, factors.size).map(at => Power { at, is_inverted: factors[at].is_inverted })
}

// A grouping or its inverse as a flat product. This uses only what a solve means, that products are
// associative, that inv(A * B) = inv(B) * inv(A), and that an orthogonal Q has Q' = inv(Q).
spec fn multiplied_out(grouping: Grouping, is_inverted: Bool) -> [Power] {
  match grouping {
    :base(at) => [Power { at, is_inverted }]
    :transposed_base(at) => [Power { at, is_inverted: not is_inverted }]
    :identity(_) => []
    :inverse(inner) => multiplied_out(inner, not is_inverted)
    :join(operator, left, right) => {
      a = multiplied_out(left, is_inverted != (operator == :solve_left))
      b = multiplied_out(right, is_inverted != (operator == :solve_right))
      if is_inverted { b + a } else { a + b }
    }
  }
}

// Whether those laws apply.
spec fn is_lawful(grouping: Grouping, factors: [Profile]) -> Bool {
  match grouping {
    :base(_) | :identity(_) => true
    :transposed_base(at) => at < factors.size and factors[at].facts.is_orthogonal
    :inverse(inner) => is_lawful(inner, factors) and may_invert(inner, factors)
    :join(operator, left, right) => is_lawful(left, factors)
      and is_lawful(right, factors)
      and match operator {
        :add | :subtract => false
        :multiply => true
        :solve_left => may_invert(left, factors)
        :solve_right => may_invert(right, factors)
      }
  }
}

spec fn may_invert(grouping: Grouping, factors: [Profile]) -> Bool {
  match grouping {
    :base(at) | :transposed_base(at) => at < factors.size and has_inverse(factors[at])
    :identity(_) => true
    :inverse(inner) => may_invert(inner, factors)
    :join(_, left, right) => may_invert(left, factors) and may_invert(right, factors)
  }
}

spec fn has_inverse(factor: Profile) -> Bool { factor.is_inverted or factor.is_invertible }
