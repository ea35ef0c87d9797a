// Draws formulas in which much cancels, and puts scalars into them at random places.
import random { Rng }
import ./analysis { analyze }
import ./exact { evaluate }
import ./expression { Expression }
import ./grouping { cheapest }
import ./operands { Operand, declare }
import ./parser { parse }
import ./samples { mutated, values_for }

// The operands of scalars have small letters, and all others have capitals.
const pool: List<Operand> = [
  Operand("A", 12, 12),
  Operand("D", 12, 12, [:diagonal]),
  Operand("E", 12, 12, [:diagonal]),
  Operand("Q", 12, 12, [:orthogonal]),
  Operand("S", 13, 13, [:symmetric]),
  Operand("X", 13, 12),
  Operand("Y", 13, 12),
  Operand("V", 12, 1),
  Operand("n", 1, 1),
  Operand("s", 1, 1),
  Operand("u", 12, 1),
  Operand("w", 12, 1),
]

const scalar_kinds: List<Text> = ["s", "2", "-1", "n + 1", "u' * w"]

// Each part is a list of factors with a square product. Parts are often used again.
type Maker { rng: Rng, parts: List<List<Expression>> = [] }

fn Maker.formula(edit self) -> Expression {
  var factors = List<Expression>()
  if @rng.chance(0.3) { factors.push(@one_of(["X", "V'"])) }
  for _ in 0..@rng.between(2, 4) { factors.append(@square(2)) }
  if @rng.chance(0.5) { factors.push(@one_of(["X'", "V"])) }
  @grouped(factors)
}

fn Maker.square(edit self, depth: Int) -> List<Expression> {
  is_new = @parts.is_empty() or @rng.chance(0.4)
  part = if is_new { @new_part(depth) } else { @parts[@rng.below(@parts.size)] }
  if is_new { @parts.push(part) }
  match @rng.below(5) {
    0 | 1 => [:inverse(@grouped(part))]
    2 => part.reversed().map(factor => Expression.transpose(factor))
    else => part
  }
}

fn Maker.new_part(edit self, depth: Int) -> List<Expression> {
  match @rng.below(if depth == 0 { 3 } else { 6 }) {
    0 => [@one_of(["A", "D", "E", "Q"])]
    1 => [@one_of(["X'", "Y'"]), :operand("X")]
    2 => [@one_of(["X'"]), @one_of(["S", "inv(S)"]), :operand("X")]
    3 => {
      first = @square(depth - 1)
      left = @grouped(first)
      right = if @rng.chance(0.5) { :transpose(left) } else { @one_of(["A", "D"]) }
      [:binary(:add, left, right)]
    }
    else => {
      first = @square(depth - 1)
      first + @square(depth - 1)
    }
  }
}

fn Maker.one_of(edit self, formulas: [Str]) -> Expression {
  read_in(formulas[@rng.below(formulas.size)])
}

fn read_in(formula: Str) -> Expression {
  parse(formula) catch _ { panic("{formula} is a formula") }
}

fn Maker.grouped(edit self, factors: [Expression]) -> Expression {
  if factors is [only] { return only }
  cut = @rng.between(1, factors.size - 1)
  left = @grouped(factors[..cut])
  right = @grouped(factors[cut..])
  if left is :inverse(matrix) and @rng.chance(0.5) { return :binary(:solve_left, matrix, right) }
  if right is :inverse(matrix) and @rng.chance(0.5) { return :binary(:solve_right, left, matrix) }
  :binary(:multiply, left, right)
}

// Multiplies or divides the formula's value by a scalar, which goes anywhere but into a sum.
fn Maker.scaled(edit self, formula: Expression, scalar: Expression, divides: Bool) -> Expression {
  if @rng.chance(0.85) {
    match formula {
      :transpose(inner) => return :transpose(@scaled(inner, scalar, divides))
      :inverse(inner) => return :inverse(@scaled(inner, scalar, not divides))
      :binary(operator, left, right) if not operator.is_sum => {
        if @rng.chance(0.5) {
          return :binary(
            operator,
            @scaled(left, scalar, divides != (operator == :solve_left)),
            right,
          )
        }

        return :binary(
          operator,
          left,
          @scaled(right, scalar, divides != (operator == :solve_right)),
        )
      }
      else => {}
    }
  }

  if @rng.chance(0.5) {
    return :binary(if divides { :solve_left } else { :multiply }, scalar, formula)
  }

  :binary(if divides { :solve_right } else { :multiply }, formula, scalar)
}

// Multiplies every term of every sum by the scalar, each at a place of its own.
fn Maker.with_scaled_terms(edit self, formula: Expression, scalar: Expression) -> Expression {
  match formula {
    :transpose(inner) => :transpose(@with_scaled_terms(inner, scalar))
    :inverse(inner) => :inverse(@with_scaled_terms(inner, scalar))
    :binary(operator, left, right) => {
      (a, b) = (@with_scaled_terms(left, scalar), @with_scaled_terms(right, scalar))
      if not operator.is_sum { return :binary(operator, a, b) }
      :binary(operator, @scaled(a, scalar, false), @scaled(b, scalar, false))
    }
    else => formula
  }
}

fn rewritten(formula: Expression) -> Expression { cheapest(analyze(formula, declare(pool)).1) }

// The matrices that a plan still works with, each as often as it's named.
fn matrices_in(plan: Expression) -> List<Char> {
  "{plan}".char_list().filter(letter => letter is 'A'..='Z' and letter != 'I').sorted()
}

fn expect_same_value(edit rng: Rng, formula: Expression, plan: Expression) {
  values = values_for(edit rng, pool)
  value = evaluate(formula, values) catch _ { return }
  expect evaluate(plan, values) == value
}

test "the same matrices cancel with scalars as without, and the scalars keep their effect" (
  seed: Int,
) {
  for offset in 0..5 {
    var maker = Maker { rng: random.new(seed *% 5 +% offset) }
    plain = maker.formula()
    var formula = plain
    for _ in 0..maker.rng.between(1, 4) {
      scalar = maker.one_of(scalar_kinds)
      formula = maker.scaled(formula, scalar, maker.rng.chance(0.5))
    }

    plan = rewritten(formula)
    expect matrices_in(plan) == matrices_in(rewritten(plain))
    expect_same_value(edit maker.rng, formula, plan)
  }
}

test "the same matrices cancel wherever the terms of sums have their scalars" (seed: Int) {
  for offset in 0..5 {
    var maker = Maker { rng: random.new(seed *% 5 +% offset) }
    plain = maker.formula()
    scalar = maker.one_of(["s", "s * 2", "inv(n + 1)", "u' * w", "(w' * u) / s"])
    formula = maker.with_scaled_terms(plain, scalar)
    plan = rewritten(formula)
    expect matrices_in(plan) == matrices_in(rewritten(plain))
    expect_same_value(edit maker.rng, formula, plan)
  }
}

test "a plan keeps just the scalars that have no inverse anywhere in the chain" (seed: Int) {
  // Each scalar has a mark that's nowhere else in a plan, apart from the n of inv.
  marked = [("s", "s"), ("7", "7"), ("-1", "-"), ("n + 1", "n"), ("u' * w", "w")]
  for offset in 0..5 {
    var maker = Maker { rng: random.new(seed *% 5 +% offset) }
    var formula = maker.formula(), powers = List.filled(marked.size, 0)
    for _ in 0..maker.rng.between(2, 10) {
      (kind, divides) = (maker.rng.below(marked.size), maker.rng.chance(0.5))
      formula = maker.scaled(formula, read_in(marked[kind].0), divides)
      powers[kind] += if divides { -1 } else { 1 }
    }

    plan = rewritten(formula)
    text = "{plan}".replace("inv", "")
    for kind, (scalar, mark) in marked {
      expect text.count(mark)
        == if scalar == "-1" { powers[kind].abs() % 2 } else { powers[kind].abs() }
    }

    expect_same_value(edit maker.rng, formula, plan)
  }
}

test "a formula and its rewriting are known to be symmetric, wherever the scalars stand" (
  seed: Int,
) {
  for offset in 0..5 {
    var maker = Maker { rng: random.new(seed *% 5 +% offset) }
    factors = maker.square(2)
    var left = maker.grouped(factors), right = copy left
    for _ in 0..maker.rng.between(1, 3) {
      (scalar, divides) = (maker.one_of(scalar_kinds), maker.rng.chance(0.5))
      left = maker.scaled(left, scalar, divides)
      right = maker.scaled(right, scalar, divides)
    }

    formula = maker.one_of(["({left}) + ({right})'", "({left} - A)' * ({right} - A)"])
    missed = [formula, rewritten(formula)].filter(
      it => not analyze(it, declare(pool)).0.properties.has(:symmetric)
    )
    expect missed.map(it => "{it}") == []
  }
}

test "the value is kept when a product meets something that's nearly its inverse" (seed: Int) {
  for offset in 0..10 {
    var maker = Maker { rng: random.new(seed *% 10 +% offset) }
    factors = maker.square(2)
    var part = maker.grouped(factors)
    scalar = maker.one_of(scalar_kinds)
    if maker.rng.chance(0.5) { part = maker.with_scaled_terms(part, scalar) }
    if maker.rng.chance(0.5) { part = maker.scaled(part, scalar, maker.rng.chance(0.5)) }

    near = mutated(edit maker.rng, part)
    formula: Expression = match maker.rng.below(3) {
      0 => :binary(:solve_left, part, near)
      1 => :binary(:solve_right, near, part)
      // If this were taken to be symmetric, its transpose would be dropped.
      else => :transpose(:binary(:add, part, :transpose(near)))
    }

    plan = rewritten(formula) catch :mismatch(_) { continue }
    expect_same_value(edit maker.rng, formula, plan)
  }
}

// A formula may invert its chain once for each factor, so this is what keeps planning cubic. If it
// took cubic time, the test would run past the limit on its steps.
test "a chain of any kind of factor is inverted in quadratic time" {
  factor = each(scalar_kinds + ["A", "inv(s)", "inv(u' * w)", "A + D", "inv(X' * X)"])
  formula = "inv(".repeat(12) + "s" + " * ({factor})".repeat(1000) + ")".repeat(12)
  expect analyze(parse(formula), declare(pool)) succeeds
}
