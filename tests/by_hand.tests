// Rearranges random formulas as one would by hand, and expects no count below the plan's. Nothing
// here calls the search across sums, or reads a formula with its helpers.
import matrixplan { Expression, Operand, Operator, Shape, analyze, plan_expression }
import random { Rng }

pub const operands: List<Operand> = [
  Operand("A", 44, 44),
  Operand("B", 44, 44),
  Operand("D", 44, 44, [:diagonal]),
  Operand("L", 44, 44, [:lower_triangular]),
  Operand("Q", 44, 44, [:orthogonal]),
  Operand("S", 44, 44, [:symmetric]),
  Operand("R", 44, 44, [:diagonal, :positive_definite]),
  Operand("W", 44, 33),
  Operand("U", 44, 3),
  Operand("V", 44, 3),
  Operand("M", 3, 3),
  Operand("u", 44, 1),
  Operand("v", 44, 1),
  Operand("z", 3, 1),
  Operand("s", 1, 1),
  Operand("t", 1, 1),
]

// A formula with this many + and - signs. There are few operands, so terms often share them.
pub fn formula_with(seed: Int, signs: Int) -> Expression {
  var maker = Maker { rng: random.new(seed) }
  loop {
    maker.products_left = 4 * signs + 4
    (rows, columns) = (maker.size(), maker.size())
    formula = maker.formula(rows, columns, signs)

    // Mirroring doubles a product, and the full search of a long one takes minutes.
    if operands_in(formula) <= 16 + 8 * signs { return formula }
  }
}

fn operands_in(formula: Expression) -> Int {
  match formula {
    :transpose(inner) | :inverse(inner) => operands_in(inner)
    :binary(_, a, b) => operands_in(a) + operands_in(b)
    else => 1
  }
}

type Maker { rng: Rng, products_left: Int = 0 }

fn Maker.size(edit self) -> Int { [44, 44, 44, 3, 1][@rng.below(5)] }

fn Maker.formula(edit self, rows: Int, columns: Int, signs: Int) -> Expression {
  is_full = @products_left <= 0
  if signs == 0 and (is_full or @rng.chance(0.6)) { return leaf(edit @rng, rows, columns) }
  if signs > 0 and (is_full or @rng.chance(0.5)) {
    before = @rng.below(signs)
    operator: Operator = if @rng.chance(0.5) { :add } else { :subtract }
    first = @formula(rows, columns, before)
    return :binary(operator, first, @formula(rows, columns, signs - 1 - before))
  }

  @products_left -= 1
  (share, inner) = (@rng.below(signs + 1), @size())
  match @rng.below(10) {
    0 => :transpose(@formula(columns, rows, signs))
    1 => :binary(:solve_left, @formula(rows, rows, share), @formula(rows, columns, signs - share))
    2 => times(@formula(1, 1, share), @formula(rows, columns, signs - share))
    3 if rows == columns => {
      outer = @formula(inner, rows, signs / 2)
      times(times(:transpose(outer), @formula(inner, inner, signs % 2)), outer)
    }
    else => times(@formula(rows, inner, share), @formula(inner, columns, signs - share))
  }
}

fn leaf(edit rng: Rng, rows: Int, columns: Int) -> Expression {
  if rows < columns { return :transpose(leaf(edit rng, columns, rows)) }
  if rows == 1 and rng.chance(0.3) { return :number(["2", "-1"][rng.below(2)]) }
  if rows == columns and rng.chance(0.15) { return :identity(rows) }
  fitting = operands.filter(it => it.rows == rows and it.columns == columns)
  operand: Expression = :operand(fitting[min(rng.below(fitting.size), rng.below(9))].name)
  if rows == columns and rng.chance(0.2) { :inverse(operand) } else { operand }
}

fn times(a: Expression, b: Expression) -> Expression { :binary(:multiply, a, b) }

fn shape(formula: Expression) -> Shape {
  analyze(formula, operands).shape catch refusal { panic("{refusal}") }
}

// A 1×1 product that only fits as a scalar stays whole.
fn factors(formula: Expression) -> List<Expression> {
  match formula {
    :binary(:solve_left, a, b) => factors(times(:inverse(a), b))
    :binary(:solve_right, a, b) => factors(times(a, :inverse(b)))
    :binary(:multiply, a, b) if shape(a).columns == shape(b).rows => factors(a) + factors(b)
    :binary(:multiply, a, b) if shape(a).is_scalar() => scalars(a) + factors(b)
    :binary(:multiply, a, b) => factors(a) + scalars(b)
    :transpose(:binary(operator, a, b)) if operator.is_sum => [
      :binary(operator, :transpose(a), :transpose(b)),
    ]
    :transpose(:transpose(inner)) => factors(inner)
    :transpose(:binary(operator, a, b)) => factors(:binary(operator, a, b))
      .reversed()
      .flat_map(it => if is_sum(it) { factors(:transpose(it)) } else { [it.transposed()] })
    else => [formula]
  }
}

fn scalars(formula: Expression) -> List<Expression> {
  found = factors(formula)
  if found.all(it => shape(it).is_scalar()) { found } else { [formula] }
}

fn is_sum(formula: Expression) -> Bool { formula is :binary(operator, _, _) and operator.is_sum }

fn multiplied(all: [Expression]) -> Expression {
  if all is [only] { only } else { times(multiplied(all[..all.size - 1]), all[all.size - 1]) }
}

// Does a step at any one place in the formula.
fn anywhere(formula: Expression, step: fn(Expression) -> List<Expression>) -> List<Expression> {
  inside = match formula {
    :transpose(inner) => anywhere(inner, step).map(it => Expression.transpose(it))
    :inverse(inner) => anywhere(inner, step).map(it => Expression.inverse(it))
    :binary(operator, a, b) => anywhere(a, step).map(it => Expression.binary(operator, it, b))
      + anywhere(b, step).map(it => Expression.binary(operator, a, it))
    else => List<Expression>()
  }

  step(formula) + inside
}

fn multiply_out(formula: Expression) -> List<Expression> {
  all = factors(formula)
  var found = List<Expression>()
  for at, factor in all {
    :binary(operator, a, b) = factor else continue
    if not operator.is_sum { continue }
    for start in 0..=at {
      for end in at + 1..=all.size {
        (left, right) = (all[start..at], all[at + 1..end])
        sum: Expression =
          :binary(operator, multiplied(left + [a] + right), multiplied(left + [b] + right))
        if end - start > 1 { found.push(multiplied(all[..start] + [sum] + all[end..])) }
      }
    }
  }

  found
}

data Term { is_negative: Bool, factors: List<Expression> }

fn terms(formula: Expression, is_negative: Bool) -> List<Term> {
  match formula {
    :binary(:add, a, b) => terms(a, is_negative) + terms(b, is_negative)
    :binary(:subtract, a, b) => terms(a, is_negative) + terms(b, not is_negative)
    else => [Term { is_negative, factors: factors(formula) }]
  }
}

// The first term's sign is left for the caller.
fn added(all: [Term]) -> Expression {
  last = all[all.size - 1]
  if all.size == 1 { return multiplied(last.factors) }
  operator: Operator = if last.is_negative == all[0].is_negative { :add } else { :subtract }
  :binary(operator, added(all[..all.size - 1]), multiplied(last.factors))
}

// The term without a factor, if that's a scalar in it or its nearest matrix to one end.
fn without(term: Term, common: Expression, is_left: Bool) -> Term? {
  var rest = if is_left { copy term.factors } else { term.factors.reversed() }
  at = try rest.find(common)
  sizes = shape(common)
  if not sizes.is_scalar() and rest[..at].any(it => not shape(it).is_scalar()) { return none }
  _ = rest.remove(at)
  if not is_left { rest.reverse() }
  if rest.all(it => shape(it).is_scalar()) {
    rest.push(:identity(if is_left { sizes.columns } else { sizes.rows }))
  }

  Term { ..term, factors: rest }
}

fn take_out(formula: Expression) -> List<Expression> {
  all = terms(formula, false)
  var found = List<Expression>()
  for common in Set.of(all.flat_map(term => term.factors)) {
    for is_left in [true, false] {
      for subset in 0..(1 << all.size) {
        chosen = List.filled_by(all.size, at => at).filter(at => ((subset >> at) & 1) == 1)
        rests = chosen.filter_map(at => without(all[at], common, is_left))
        if chosen.size < 2 or rests.size < chosen.size { continue }

        inner = added(rests)
        var row = copy all
        row[chosen[0]].factors = if is_left { [common, inner] } else { [inner, common] }
        for at in chosen[1..].reversed() { _ = row.remove(at) }
        found.push(added(row))
      }
    }
  }

  found
}

fn matrices_in(term: Term) -> List<Expression> {
  term.factors.filter(it => not shape(it).is_scalar() and it is not :identity(_))
}

fn scalars_in(term: Term) -> Term {
  Term {
    ..term,
    factors: [Expression.number("1")] + term.factors.filter(it => shape(it).is_scalar()),
  }
}

// Takes all the matrices out of terms that have the same ones, which leaves a sum of scalars.
fn gather(formula: Expression) -> List<Expression> {
  all = terms(formula, false)
  Shape { rows, columns } = shape(formula)
  var found = List<Expression>()
  for subset in 0..(1 << all.size) {
    chosen = List.filled_by(all.size, at => at).filter(at => ((subset >> at) & 1) == 1)
    if chosen.size < 2 or Set.of(chosen.map(at => matrices_in(all[at]))).size > 1 { continue }

    common = [Expression.identity(rows)] + matrices_in(all[chosen[0]]) + [:identity(columns)]
    inner = added(chosen.map(at => scalars_in(all[at])))
    for product in [times(inner, multiplied(common)), times(multiplied(common), inner)] {
      var row = copy all
      row[chosen[0]].factors = [product]
      for at in chosen[1..].reversed() { _ = row.remove(at) }
      found.push(added(row))
    }
  }

  found
}

fn without_parentheses(formula: Expression) -> Expression {
  match formula {
    :transpose(inner) => :transpose(without_parentheses(inner))
    :inverse(inner) => :inverse(without_parentheses(inner))
    :binary(first, a, :binary(second, b, c)) if first.is_sum and second.is_sum => {
      operator: Operator = if first == second { :add } else { :subtract }
      without_parentheses(:binary(operator, :binary(first, a, b), c))
    }
    :binary(operator, a, b) => :binary(operator, without_parentheses(a), without_parentheses(b))
    else => formula
  }
}

// Every way to take a factor out, and `limit` ways to multiply out, in any number of steps.
pub fn by_hand(formula: Expression, limit: Int, seed: Int) -> List<Expression> {
  var rng = random.new(seed), found = Set.of([formula]), waiting = [formula].list()
  while not waiting.is_empty() and found.size < limit {
    for next in anywhere(waiting.swap_remove(rng.below(waiting.size)), multiply_out) {
      if not found.has(next) { waiting.push(next) }
      found.add(next)
    }
  }

  // Dropping parentheses that the formula was written with isn't multiplying out.
  if without_parentheses(formula) == formula { found.extend(found.map(without_parentheses)) }
  found.keys() + anywhere(formula, take_out) + anywhere(formula, gather)
}

// Multiplies everything out in a random order, with and without the parentheses that come of it.
pub fn all_multiplied_out(take formula: Expression, edit rng: Rng) -> [Expression; 2] {
  loop {
    steps = anywhere(formula, multiply_out)
    if steps.is_empty() { return [without_parentheses(formula), formula] }
    formula = steps[rng.below(steps.size)]
  }
}

pub fn cheaper_by_hand(formula: Expression, limit: Int, seed: Int) -> List<Text> {
  count = plan_expression(formula, operands, across_sums: true).after.cost
  by_hand(formula, limit, seed)
    .filter(other => plan_expression(other, operands).after.cost < count)
    .map(other => "{other} beats the plan of {formula}")
}

test "the model multiplies out on either side, and takes out a matrix or a scalar" {
  expect by_hand(matrixplan.parse("A*(B + D)*v"), 99, 0).size == 5
  expect take_out(matrixplan.parse("s*A*u - A*v*s")).map(it => "{it}")
    == ["s * (A * u - A * v)", "(A * u - A * v) * s", "A * (s * u - v * s)"]
}

test "with up to three signs, nothing counts less by hand" (seed: Int) {
  set_time_limit(120s)
  expect cheaper_by_hand(formula_with(seed, 1 + seed.floor_mod(3)), 60, seed) == []
}

// A sum of two to four terms, most of which are one product with scalars at random places.
pub fn like_terms(seed: Int) -> Expression {
  var maker = Maker { rng: random.new(seed), products_left: 3 }
  (rows, columns) = (maker.size(), maker.size())
  common = factors(maker.formula(rows, columns, 0))
  var all = List<Term>()
  for _ in 0..maker.rng.between(2, 4) {
    var term = Term { is_negative: maker.rng.chance(0.3), factors: common }
    if maker.rng.chance(0.25) { term.factors = [maker.formula(rows, columns, 0)] }
    for _ in 0..maker.rng.below(3) {
      term.factors.insert(maker.rng.between(0, term.factors.size), leaf(edit maker.rng, 1, 1))
    }

    all.push(term)
  }

  sum = added(all)
  if maker.rng.chance(0.7) { sum } else { times(leaf(edit maker.rng, 44, rows), sum) }
}

test "nor does it for terms that differ only in their scalars" (seed: Int) {
  set_time_limit(120s)
  expect cheaper_by_hand(like_terms(seed), 1, seed) == []
}

test "a sum in a 1×1 product is multiplied out over a scalar at that product's end" {
  formula = matrixplan.parse(`v' * (A - (u*2*u') \ A) * u * 2 * M`)
  expect cheaper_by_hand(formula, 60, 0) == []
}

// Cancelling both inverses is dearer than cancelling neither, and multiplying out spares just one.
test "a sum is multiplied out at a loss if that keeps a factor from cancelling" {
  side = `(Q * ((V*U') \ (V * (U' * L * Q'))))`
  expect cheaper_by_hand(matrixplan.parse("{side}' * (B - A) * {side}"), 100, 0) == []
}
