// A model that rearranges random formulas as one would by hand. Nothing in it calls the search
// across sums, or reads a formula with the search's helpers.
import matrixplan { Expression, Operator, Shape, analyze, plan_expression }
import random { Rng }
import ./random_formulas { operands, times }

fn shape(formula: Expression) -> Shape {
  analyze(formula, operands).shape catch refusal { panic("{refusal}") }
}

// A 1×1 product that only fits as a scalar stays whole.
pub fn factors(formula: Expression) -> List<Expression> {
  match formula {
    :binary(:solve_left, a, b) => factors(times(:inverse(a), b))
    :binary(:solve_right, a, b) => factors(times(a, :inverse(b)))
    :binary(:multiply, a, b) if shape(a).columns == shape(b).rows => factors(a) + factors(b)
    :binary(:multiply, a, b) if shape(a).is_scalar() => scalars(a) + factors(b)
    :binary(:multiply, a, b) => factors(a) + scalars(b)
    :transpose(:binary(operator, a, b)) if operator.is_sum => [
      :binary(operator, :transpose(a), :transpose(b)),
    ]
    :transpose(:transpose(inner)) => factors(inner)
    :transpose(:binary(operator, a, b)) => factors(:binary(operator, a, b))
      .reversed()
      .flat_map(it => if is_sum(it) { factors(:transpose(it)) } else { [it.transposed()] })
    else => [formula]
  }
}

fn scalars(formula: Expression) -> List<Expression> {
  found = factors(formula)
  if found.all(it => shape(it).is_scalar()) { found } else { [formula] }
}

fn is_sum(formula: Expression) -> Bool { formula is :binary(operator, _, _) and operator.is_sum }

fn multiplied(all: [Expression]) -> Expression {
  if all is [only] { only } else { times(multiplied(all[..all.size - 1]), all[all.size - 1]) }
}

// Does a step at any one place in the formula.
fn anywhere(formula: Expression, step: fn(Expression) -> List<Expression>) -> List<Expression> {
  inside = match formula {
    :transpose(inner) => anywhere(inner, step).map(it => Expression.transpose(it))
    :inverse(inner) => anywhere(inner, step).map(it => Expression.inverse(it))
    :binary(operator, a, b) => anywhere(a, step).map(it => Expression.binary(operator, it, b))
      + anywhere(b, step).map(it => Expression.binary(operator, a, it))
    else => List<Expression>()
  }

  step(formula) + inside
}

fn multiply_out(formula: Expression) -> List<Expression> {
  all = factors(formula)
  var found = List<Expression>()
  for at, factor in all {
    :binary(operator, a, b) = factor else continue
    if not operator.is_sum { continue }
    for start in 0..=at {
      for end in at + 1..=all.size {
        (left, right) = (all[start..at], all[at + 1..end])
        sum: Expression =
          :binary(operator, multiplied(left + [a] + right), multiplied(left + [b] + right))
        if end - start > 1 { found.push(multiplied(all[..start] + [sum] + all[end..])) }
      }
    }
  }

  found
}

pub data Term { is_negative: Bool, factors: List<Expression> }

fn terms(formula: Expression, is_negative: Bool) -> List<Term> {
  match formula {
    :binary(:add, a, b) => terms(a, is_negative) + terms(b, is_negative)
    :binary(:subtract, a, b) => terms(a, is_negative) + terms(b, not is_negative)
    else => [Term { is_negative, factors: factors(formula) }]
  }
}

// The first term's sign is left for the caller.
pub fn added(all: [Term]) -> Expression {
  last = all[all.size - 1]
  if all.size == 1 { return multiplied(last.factors) }
  operator: Operator = if last.is_negative == all[0].is_negative { :add } else { :subtract }
  :binary(operator, added(all[..all.size - 1]), multiplied(last.factors))
}

// The term without a factor, if that's a scalar in it or its nearest matrix to one end.
fn without(term: Term, common: Expression, is_left: Bool) -> Term? {
  var rest = if is_left { copy term.factors } else { term.factors.reversed() }
  at = try rest.find(common)
  sizes = shape(common)
  if not sizes.is_scalar() and rest[..at].any(it => not shape(it).is_scalar()) { return none }
  _ = rest.remove(at)
  if not is_left { rest.reverse() }
  if rest.all(it => shape(it).is_scalar()) {
    rest.push(:identity(if is_left { sizes.columns } else { sizes.rows }))
  }

  Term { ..term, factors: rest }
}

fn take_out(formula: Expression) -> List<Expression> {
  all = terms(formula, false)
  var found = List<Expression>()
  for common in Set.of(all.flat_map(term => term.factors)) {
    for is_left in [true, false] {
      for subset in 0..(1 << all.size) {
        chosen = List.filled_by(all.size, at => at).filter(at => ((subset >> at) & 1) == 1)
        rests = chosen.filter_map(at => without(all[at], common, is_left))
        if chosen.size < 2 or rests.size < chosen.size { continue }

        inner = added(rests)
        var row = copy all
        row[chosen[0]].factors = if is_left { [common, inner] } else { [inner, common] }
        for at in chosen[1..].reversed() { _ = row.remove(at) }
        found.push(added(row))
      }
    }
  }

  found
}

fn matrices_in(term: Term) -> List<Expression> {
  term.factors.filter(it => not shape(it).is_scalar() and it is not :identity(_))
}

fn scalars_in(term: Term) -> Term {
  Term {
    ..term,
    factors: [Expression.number("1")] + term.factors.filter(it => shape(it).is_scalar()),
  }
}

// Takes all the matrices out of terms that have the same ones, which leaves a sum of scalars.
fn gather(formula: Expression) -> List<Expression> {
  all = terms(formula, false)
  Shape { rows, columns } = shape(formula)
  var found = List<Expression>()
  for subset in 0..(1 << all.size) {
    chosen = List.filled_by(all.size, at => at).filter(at => ((subset >> at) & 1) == 1)
    if chosen.size < 2 or Set.of(chosen.map(at => matrices_in(all[at]))).size > 1 { continue }

    common = [Expression.identity(rows)] + matrices_in(all[chosen[0]]) + [:identity(columns)]
    inner = added(chosen.map(at => scalars_in(all[at])))
    for product in [times(inner, multiplied(common)), times(multiplied(common), inner)] {
      var row = copy all
      row[chosen[0]].factors = [product]
      for at in chosen[1..].reversed() { _ = row.remove(at) }
      found.push(added(row))
    }
  }

  found
}

fn without_parentheses(formula: Expression) -> Expression {
  match formula {
    :transpose(inner) => :transpose(without_parentheses(inner))
    :inverse(inner) => :inverse(without_parentheses(inner))
    :binary(first, a, :binary(second, b, c)) if first.is_sum and second.is_sum => {
      operator: Operator = if first == second { :add } else { :subtract }
      without_parentheses(:binary(operator, :binary(first, a, b), c))
    }
    :binary(operator, a, b) => :binary(operator, without_parentheses(a), without_parentheses(b))
    else => formula
  }
}

// Every way to take a factor out, and `limit` ways to multiply out, in any number of steps.
pub fn by_hand(formula: Expression, limit: Int, seed: Int) -> List<Expression> {
  var rng = random.new(seed), found = Set.of([formula]), waiting = [formula].list()
  while not waiting.is_empty() and found.size < limit {
    for next in anywhere(waiting.swap_remove(rng.below(waiting.size)), multiply_out) {
      if not found.has(next) { waiting.push(next) }
      found.add(next)
    }
  }

  // Dropping parentheses that the formula was written with isn't multiplying out.
  if without_parentheses(formula) == formula { found.extend(found.map(without_parentheses)) }
  found.keys() + anywhere(formula, take_out) + anywhere(formula, gather)
}

// Multiplies everything out in a random order, with and without the parentheses that come of it.
pub fn all_multiplied_out(take formula: Expression, edit rng: Rng) -> [Expression; 2] {
  loop {
    steps = anywhere(formula, multiply_out)
    if steps.is_empty() { return [without_parentheses(formula), formula] }
    formula = steps[rng.below(steps.size)]
  }
}

// The rearrangements by hand that count less than the formula's plan across sums.
pub fn cheaper_by_hand(formula: Expression, limit: Int, seed: Int) -> List<Text> {
  count = plan_expression(formula, operands, across_sums: true).after.cost
  by_hand(formula, limit, seed)
    .filter(other => plan_expression(other, operands).after.cost < count)
    .map(other => "{other} beats the plan of {formula}")
}

test "the model multiplies out on either side, and takes out a matrix or a scalar" {
  expect by_hand(matrixplan.parse("A*(B + D)*v"), 99, 0).size == 5
  expect take_out(matrixplan.parse("s*A*u - A*v*s")).map(it => "{it}")
    == ["s * (A * u - A * v)", "(A * u - A * v) * s", "A * (s * u - v * s)"]
}
