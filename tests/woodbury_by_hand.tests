// Puts inverted sums into random formulas, and applies the Woodbury identity to them as one would
// by hand. The sums are built from their parts, so nothing here looks for one or cuts it.
import matrixplan { Expression, analyze, parse, plan_expression }
import random { Rng }
import /src/exact { fraction }
import /src/samples { values_for }
import ./support/by_hand
import ./support/random_formulas { formula_with, operands }
import ./support/soundness { expect_sound }

const diagonals: List<Text> = ["R", "I(44)", "s*I(44)", "R/t", "-2*R*R", "inv(D)"]

// Each is U, the width and V.
const products: List<(Text, Int, Text)> = [
  ("U", 3, "V'"),
  ("U", 3, "U'"),
  ("s*U*M", 3, "U'"),
  ("U", 3, "M*V'*D"),
  ("u", 1, "v'"),
  ("L*U*z", 1, "t*u'"),
  ("W", 33, "W'"),
]

// An inverted sum, and what the identity makes of it. A term that's subtracted gets a -1.
fn inverted_sum(edit rng: Rng, diagonal: Str) -> (Expression, Expression) {
  (u, width, v) = products[rng.below(products.size)]
  (sum, m, left) = [
    ("{diagonal} + {u}*{v}", "{diagonal}", "{u}"),
    ("{u}*{v} + {diagonal}", "{diagonal}", "{u}"),
    ("{diagonal} - {u}*{v}", "{diagonal}", "-1*{u}"),
    ("{u}*{v} - {diagonal}", "-1*{diagonal}", "{u}"),
  ][rng.below(4)]

  small = "I({width}) + ({v})*inv({m})*({left})"
  (parse("inv({sum})"), parse("inv({m}) - inv({m})*({left})*inv({small})*({v})*inv({m})"))
}

// Puts a part in place of the first few 44×44 operands. With `spares_inverted`, it passes over the
// factors of a 44×44 inverse, where the identity's result would be a new inverted sum to split.
type Placer { part: Expression, left: Int, spares_inverted: Bool }

fn Placer.within(edit self, formula: Expression, is_inverted: Bool = false) -> Expression {
  match formula {
    :operand("A" | "B" | "L" | "S") if @left > 0 and not (is_inverted and @spares_inverted) => {
      @left -= 1
      @part
    }
    :transpose(inner) => :transpose(@within(inner, is_inverted))
    :inverse(inner) => :inverse(@within(inner, is_inverted or is_large(inner)))
    :binary(operator, a, b) => {
      is_factor = is_inverted and not operator.is_sum
      first = @within(a, is_factor or (operator == :solve_left and is_large(a)))
      :binary(operator, first, @within(b, is_factor))
    }
    else => formula
  }
}

fn is_large(formula: Expression) -> Bool {
  (analyze(formula, operands) catch refusal { panic("{refusal}") }).shape.rows == 44
}

fn placed(
  formula: Expression,
  part: Expression,
  times: Int,
  spares_inverted: Bool = true,
) -> Expression {
  var placer = Placer { part, left: times, spares_inverted }
  placer.within(formula)
}

// A random formula that has somewhere to put a part.
fn surroundings(edit rng: Rng, signs: Int) -> Expression {
  loop {
    formula = formula_with(rng.below(1 << 40), signs)
    if placed(formula, :identity(44), 1) != formula { return formula }
  }
}

fn count(formula: Expression) -> Int {
  Int(plan_expression(formula, operands, across_sums: true).after.cost)
}

// With at most one other sign, the identity's result gets the full search.
fn cheaper_by_hand(seed: Int) -> List<Text> {
  var rng = random.new(seed)
  (inverse, by_identity) = inverted_sum(edit rng, diagonals[rng.below(diagonals.size)])
  around = surroundings(edit rng, rng.below(2))
  formula = placed(around, inverse, 1)
  found = count(formula)
  by_hand.by_hand(placed(around, by_identity, 1), 20, seed)
    .filter(other => plan_expression(other, operands).after.cost < found)
    .map(other => "{other} beats the plan of {formula}")
}

test "using the identity by hand, and then multiplying out, doesn't count less" (seed: Int) {
  set_time_limit(120s)
  expect cheaper_by_hand(seed) == []
}

// Short products with at most one sign, in which X and Y stand for inverted sums.
const with_two_sums: List<Text> = [
  "X*D*Y",
  "S*X*X",
  "X*X*s*L",
  "X*Y*(D - L)",
  "L*X*(Y - R)",
  "X*Y*s*B*(I(44) - u*v')",
  "X'*(A + B)*X",
  "u'*X*Y*A",
  "inv(X)*Y",
]

test "splitting two sums of a short product by hand, and multiplying out, doesn't count less" {
  set_time_limit(120s)
  at = each(0..with_two_sums.size)
  var rng = random.new(with_two_sums.size * each(0..3) + at)
  (x, y) = (inverted_sum(edit rng, diagonals[rng.below(4)]), inverted_sum(edit rng, "R"))
  formula = parse(with_two_sums[at].replace("X", "({x.0})").replace("Y", "({y.0})"))
  split = parse(with_two_sums[at].replace("X", "({x.1})").replace("Y", "({y.1})"))
  found = count(formula)
  for _ in 0..3 {
    for other in by_hand.all_multiplied_out(split, edit rng) {
      expect found <= plan_expression(other, operands).after.cost
    }
  }
}

test "a sum is split as it's written, before its transpose or an inverse around it is opened" {
  (around, diagonal, u, v) = each(
    ("2 * #'", "s*I(44)", "s*U*M", "U'"),
    (`(s * (D * (R*u*v' + D \ #))) \ U`, "I(44)", "-1*U", "U'"),
  )

  m = "inv({diagonal})"
  formula = parse(around.replace("#", "inv({diagonal} + {u}*{v})"))
  other = parse(around.replace("#", "({m} - {m}*({u})*inv(I(3) + {v}*{m}*({u}))*{v}*{m})"))
  expect count(formula) <= count(other)
}

// D often has a zero on its diagonal, and a scalar is often zero.
test "a plan with inverted sums has the formula's exact value" (seed: Int) {
  set_time_limit(120s)
  var rng = random.new(seed)
  var values = values_for(edit rng, operands)
  if rng.chance(0.5) { values["D"].cells[0] = fraction(0) }
  if rng.chance(0.2) { values["s"].cells[0] = fraction(0) }

  all = diagonals + ["D", "s*D*R"]
  (inverse, _) = inverted_sum(edit rng, all[rng.below(all.size)])
  around = surroundings(edit rng, rng.below(5))
  expect_sound(placed(around, inverse, rng.between(1, 6), spares_inverted: false), operands, values)
}
