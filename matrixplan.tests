import ./src/exact { evaluate }
import ./src/grouping
import ./src/regrouping
import ./src/samples { Sample, large_sample, sample }

const operands: List<Operand> = [
  Operand("A", 100, 100),
  Operand("B", 100, 100),
  Operand("C", 100, 100),
  Operand("D", 100, 100, [:diagonal]),
  Operand("I", 100, 100, [:identity]),
  Operand("L", 100, 100, [:lower_triangular]),
  Operand("Q", 100, 100, [:orthogonal]),
  Operand("S", 100, 100, [:symmetric]),
  Operand("X", 1000, 100),
  Operand("W", 100, 10),
  Operand("y", 1000, 1),
  Operand("u", 100, 1),
  Operand("v", 100, 1),
  Operand("s", 1, 1),
  Operand("t", 1, 1),
]

fn planned(formula: Str) -> Text { "{plan(formula, operands).after.expression}" }

test "the chain in Introduction to Algorithms gets the book's grouping" {
  sizes = [30, 35, 15, 5, 10, 20, 25]
  matrices = List.filled_by(6, i => Operand("A{i + 1}", sizes[i], sizes[i + 1]))
  after = plan("A1 * A2 * A3 * A4 * A5 * A6", matrices).after
  expect "{after.expression}" == "(A1 * (A2 * A3)) * ((A4 * A5) * A6)"

  // The book's 15,125 multiplications, and one addition fewer for each entry that's worked out.
  expect after.cost == 2 * 15_125 - (35 * 5 + 30 * 5 + 5 * 20 + 5 * 25 + 30 * 25)
}

test "products are regrouped, and keep their order" {
  expect planned("A * B * C * v") == "A * (B * (C * v))"
  expect planned("u * v' * A") == "u * (v' * A)"
  expect planned("A * (B * C)") == "(A * B) * C"
  expect planned("X * D * A") == "X * (D * A)"
  expect planned("s * A * v") == "s * (A * v)"
  expect planned("(A * B * v + u) * (u' * A * v)") == "(A * (B * v) + u) * ((u' * A) * v)"
}

test "transposes move onto the operands" {
  expect planned("(A * B)' * v") == "B' * (A' * v)"
  expect planned("(A' + B * S)'") == "A + S * B'"
  expect planned("A'' * S' * D'") == "(A * S) * D"
}

test "inverses become solves" {
  expect planned("inv(A) * v") == `A \ v`
  expect planned("X * inv(A)") == "X / A"
  expect planned("inv(A)' * v") == `A' \ v`
  expect planned("inv(X' * X) * X' * y") == `(X' * X) \ (X' * y)`
  expect planned("inv(L * L') * v") == `L' \ (L \ v)`
  expect planned("inv(Q) * v") == "Q' * v"
}

test "an inverse stays where it's the cheapest way" {
  expect planned("inv(A)") == "inv(A)"
  expect planned("inv(A) * inv(B)") == "inv(B * A)"
  expect planned("inv(A) * D") == "inv(A) * D"
  expect planned("inv(A) * s") == "inv(A) * s"
}

test "identities drop out of products" {
  expect planned("I * A * I(100) * 1") == "A"
  expect planned(`A \ I`) == "inv(A)"
  expect planned("inv(I)' * I") == "I(100)"
  expect planned("I / s") == `s \ I(100)`
  expect planned("A + I * s * I") == "A + s * I(100)"
}

test "a number cancels however it's written" {
  expect planned(each("1.0 * A", "-1.0 * -A", "2 * A / 2.0")) == "A"
}

test "numbers are alike just when their values are equal" {
  spellings = ["0", "0.0", "1", "01", "1.00", "10", "10.0", "0.1", "00.10", "0.01", "1.1", "11"]
  (a, b) = ("{each("", "-")}{each(spellings)}", "{each("", "-")}{each(spellings)}")
  (x, y) = (evaluate(parse(a), Map()), evaluate(parse(b), Map()))
  expect analyze(parse(a), []).properties == Property.all.filter(property => x.has(property))
  expect (planned("inv({a} * A + B) * (A * {b} + B) * v") == "v") == (x == y)
  expect (planned("{a} * A / {b}") == "A") == (x == y)
}

test "a factor cancels with its inverse" {
  expect planned("A * B * inv(A * B) * v") == "v"
  expect planned("inv(A') * A' * S' / S") == "I(100)"
  expect planned("Q' * Q * Q * Q' * v") == "v"
  expect planned("inv(A + B)' * (A' + B') * v") == "v"
  expect planned("inv(X' * X) * X' * X * v") == "v"
  expect planned("X' * X / (X' * X)") == "I(100)"
  expect planned("inv(s * A) * A * B * s") == "B"
  expect planned("(u' * v) * A / (u' * v)") == "A"
  expect planned("--A") == "A"
}

test "nothing cancels without a law" {
  expect planned("A * B * inv(A)") == "(A * B) / A"
  expect planned("A' * inv(A)") == "A' / A"
  expect planned("Q * Q") == "Q * Q"
  expect planned("(s + t) / (s - t)") == "(s + t) / (s - t)"
  expect planned("(I + I) / (1 + 1)") == "(I(100) + I(100)) / (1 + 1)"
  expect planned("X * inv(X' * X) * X' * y") == `X * ((X' * X) \ (X' * y))`
}

test "an inverse isn't split where that would lose the formula's own way" {
  expect planned("inv(L * inv(X' * X) * L')") == "inv((L * inv(X' * X)) * L')"
  expect plan("inv(A * (u' * v) * B)", operands).after.steps
      .count(step => step.operation is :inverse(_))
    == 1
}

test "a 1×1 product is symmetric, wherever it stands" {
  expect plan("u * v' * A * u * u'", operands).after.properties == [:symmetric]
  expect plan("u * v' * A * v * u'", operands).after.properties == [:symmetric]
  expect not plan("v' * (X' * X + I) * (A * A' + I) * v", operands).after.properties
    .has(:positive_semidefinite)
  expect planned("(u' * v) / (v' * u)") == "1"
}

test "regrouping the scalars around a 1×1 product doesn't hide a symmetry" {
  term = each("A/s/(u'*v)", `((u'*v) \ s) \ A`)
  sum = plan("{term} + ({term})'", operands).after
  expect (sum.properties, sum.cost) == ([:symmetric], 25_450)

  square = plan("(L + (u'*u)*(I/2))' * (L + (u'*u)*(I/2)) + A*B*u*v'", operands).after
  expect square.cost == 398_950
}

test "a scalar scales a diagonal before a triangular solve, and not the triangle after it" {
  after = plan(each("s * I / L", "s * (I / L)", "s * D / D / L", "s * inv(L)"), operands).after
  expect ("{after.expression}", after.cost) == ("(s * I(100)) / L", 338_450)
  expect planned(`L \ I / s`) == `L \ (s \ I(100))`
}

test "no identity is brought in on a tie" { expect planned("inv(t * D)") == "inv(D) / t" }

test "the terms beside a scaled identity get their cheapest grouping" {
  scaled = plan("s*I(100)/L + t*(s*D)", operands).after
  expect ("{scaled.expression}", scaled.cost) == ("(s * I(100)) / L + (t * s) * D", 338_651)
  outer = plan("s*I(100)/L + u*v'*t", operands).after
  expect ("{outer.expression}", outer.cost) == ("(s * I(100)) / L + u * (v' * t)", 353_600)
}

// Cancelling a D leaves D * W * W' / D, in which only W * W' is symmetric.
const sandwich = "((D * W) * (W' * D)) / (D * D)"

test "a formula that's cheaper than its rewriting is kept" {
  Plan { before, after } = plan(sandwich, operands)
  expect after == before
}

test "a formula that's cheaper than its rewriting still has its products regrouped" {
  Plan { before, after } = plan("{sandwich} + t * (s * D)", operands)
  expect "{after.expression}" == "{sandwich} + (t * s) * D"
  expect after.cost == before.cost - 99
}

test "a saving in one term doesn't let another get a dearer grouping" {
  after = plan("{sandwich} + A * B * u * v'", operands).after
  expect (after.cost, "{after.expression}") == (167_850, "{sandwich} + (A * (B * u)) * v'")
}

test "identities and double transposes drop out of a formula that's cheaper than its rewriting" {
  expect planned("{sandwich} + I * (1 * D'') / I(100)") == "{sandwich} + D"
}

test "a formula at the depth limit is regrouped" {
  Plan { before, after } = plan("{sandwich}{" + A".repeat(1994)} + t * (s * D)", operands)
  expect after.cost == before.cost - 99
}

test "a refusal reaches the caller, with both operands of a mismatch" {
  expect plan("A * B * X", operands) fails :mismatch(Mismatch {
    left: Extent { operand: "B", axis: :columns, size: 100 },
    right: Extent { operand: "X", axis: :rows, size: 1000 },
    ..,
  })

  expect plan("A *", operands) fails :syntax(_)
  expect plan("Z", operands) fails :unknown_operand("Z")
  expect plan("(".repeat(3000), operands) fails :too_deep
}

test "a plan has the formula's exact value, and the lowest of the three counts" (seed: Int) {
  for offset in 0..20 {
    Sample { formula, operands: used, values } = sample(seed *% 20 +% offset)
    Plan { before, after } = plan_expression(formula, used)
    chain = analysis.analyze(formula, declare(used)).1
    rewritten = analyze(grouping.cheapest(chain), used)
    regrouped = analyze(regrouping.regrouped(formula, declare(used)), used)
    kept = if regrouped.cost <= before.cost { regrouped } else { before }
    expect after == if rewritten.cost <= kept.cost { rewritten } else { kept }

    value = evaluate(formula, values) catch _ { continue }
    expect evaluate(rewritten.expression, values) == value
    expect rewritten.properties.all(property => value.has(property))
  }
}

// Whether an operation at any depth changes nothing. Only a scalar has a use for an identity.
fn has_idle_operation(formula: Expression, used: [Operand]) -> Bool {
  match formula {
    :operand(_) | :number(_) | :identity(_) => false
    :transpose(:transpose(_)) => true
    :transpose(inner) | :inverse(inner) =>
      is_identity(inner, used) or has_idle_operation(inner, used)
    :binary(operator, left, right) => [(left, right), (right, left)].any(((side, other)) => {
      is_idle = is_identity(side, used)
        and not operator.is_sum
        and (is_scalar(side, used) or not is_scalar(other, used))
      is_idle or has_idle_operation(side, used)
    })
  }
}

fn is_identity(formula: Expression, used: [Operand]) -> Bool {
  formula is :operand(_) | :number(_) | :identity(_)
    and analyze(formula, used).properties.has(:identity)
}

fn is_scalar(formula: Expression, used: [Operand]) -> Bool {
  analyze(formula, used).shape.is_scalar()
}

test "no plan or proposal keeps an identity or a transpose that does nothing" (seed: Int) {
  for offset in 0..5 {
    Sample { formula, operands: used, .. } = sample(seed *% 5 +% offset)
    found = [
      plan_expression(formula, used).after.expression,
      grouping.cheapest(analysis.analyze(formula, declare(used)).1),
      regrouping.regrouped(formula, declare(used)),
    ]

    expect found.filter(it => has_idle_operation(it, used)).map(it => "{it}") == []
  }
}

test "a plan's steps give the formula's exact value on larger matrices" (seed: Int) {
  set_time_limit(120s)
  Sample { formula, operands: used, values } = large_sample(seed)
  value = evaluate(formula, values) catch _ { return }
  after = plan("{formula}", used).after
  var known = copy values
  for step in after.steps {
    found = evaluate(step.operation, known)
    expect step.properties.filter(property => not found.has(property)) == []
    known[step.name] = found
  }

  expect evaluate(after.answer, known) == value
}

test "formulas at the depth limit are planned, with the largest dimensions" {
  huge = [Operand("A", 1 << 32, 1 << 32), Operand("B", 1 << 32, 1 << 32)]
  formula = each(
    "A" + " + A * B".repeat(1998),
    "A * (B + ".repeat(999) + "A" + ")".repeat(999),
    "inv(B + ".repeat(999) + "A" + ")".repeat(999),
  )

  Plan { before, after } = plan(formula, huge)
  expect after.cost == before.cost > i128(1) << 100
  expect parse("{after.expression}") == after.expression
}

test "a formula is refused if only its plan is past the depth limit" {
  formula = parse("(A * B) * (C * v)" + " + v".repeat(1997))
  expect analyze(formula, operands) succeeds
  expect plan_expression(formula, operands) fails :too_deep
}

// A product of 2^levels matrices, which isn't deep until it's regrouped.
fn balanced(levels: Int) -> Text {
  var product = "A"
  for _ in 0..levels { product = "({product}*{product})" }
  product
}

test "a plan far past the depth limit is refused, and doesn't overflow the stack" {
  set_time_limit(120s)
  products = ") * {balanced(6)}".repeat(32) + ") * {balanced(9)}".repeat(958)
  expect plan("(A + ".repeat(990) + "A" + products, operands) fails :too_deep
}

// Searching every product would run past the limit on a test's steps.
test "planning stops at the first product that's too deep, however products are nested" {
  long = balanced(8)
  (open, close) = each(
    ("(A + ", ") * {long}"),
    ("inv(", " * {long} * X' * X)"),
    ("(u' * (", " * {long} * v) * A)"),
  )

  inner = "(A + ".repeat(30) + "A" + ") * {balanced(6)}".repeat(30)
  expect plan(open.repeat(100) + inner + close.repeat(100), operands) fails :too_deep
}

test "a formula isn't refused for the depth of factors that cancel" {
  formula = parse("(A * Q) * (Q' * v)" + " + v".repeat(1996))
  expect analyze(regrouping.regrouped(formula, declare(operands)), operands) fails :too_deep
  expect "{plan_expression(formula, operands).after.expression}" == "A * v" + " + v".repeat(1996)
}

test "a long chain is planned" {
  after = plan("A * ".repeat(199) + "v", operands).after
  expect after.cost == 199 * 100 * 199
}

test "a long run of solves with scalars is analyzed in cubic time" {
  scalars = List.filled_by(500, at => Operand("s{at}", 1, 1))
  expect analyze(parse(scalars.map(it => it.name).join(`\`)), scalars).cost == 499
}

const regression: List<Operand> = [
  Operand("X", 1000, 100),
  Operand("y", 1000, 1),
  Operand("v", 100, 1),
  Operand("s", 1, 1),
  Operand("n", 1, 1),
  Operand("D", 100, 100, [:diagonal]),
  Operand("S", 1000, 1000, [:positive_definite]),
]

fn priced(formula: Str) -> (Text, Int) {
  after = plan(formula, regression).after
  ("{after.expression}", Int(after.cost))
}

test "the covariance of an estimate is planned as well with its variance in the middle" {
  expect priced("inv(X'*X) * X' * (s*I(1000)) * X * inv(X'*X)") == ("s * inv(X' * X)", 11_100_000)
  expect priced("inv(X'*inv(S)*X) * X' * inv(S) * (s*S) * inv(S) * X * inv(X'*inv(S)*X)")
    == ("s * inv((X' / S) * X)", 544_832_500)
  expect priced("inv(X'*X) * X' * ((y'*y)*I(1000)) * X * inv(X'*X)")
    == ("(y' * y) * inv(X' * X)", 11_101_999)
}

test "a product cancels with its inverse, and leaves its scalars" {
  expect priced("inv(X'*X) * s * (X'*X) * v") == ("s * v", 100)
  expect priced("(X'*X) * s / (X'*X)") == ("s * I(100)", 100)
  expect priced("inv(s*X'*X) * X'*X * v") == (`s \ v`, 100)
  expect priced(`(X'*X*2) \ (X'*(n-1)*X) * v`) == (`(2 \ (n - 1)) * v`, 102)
  expect planned("inv(L * inv(s*X'*X) * L') * L * inv(X'*X) * L' * v") == "s * v"
}

test "a scalar that's left by cancelling might be zero, so it's never inverted" {
  expect plan("inv(X'*X) * (v'*v) * (X'*X)", operands).before.properties.last()
    == :positive_semidefinite
  expect planned(`inv(A) * (inv(X'*X) * (v'*v) * (X'*X)) / B`) == `(inv(A) * (v' * v)) / B`
}

test "only scalars are passed over, and they stay where they were" {
  expect priced("inv(X'*X) * s * D * (X'*X) * v")
    == (`(X' * X) \ ((s * D) * (X' * (X * v)))`, 10_852_200)
  expect priced("inv(X'*X/n) * X' * y") == (`((X' * X) / n) \ (X' * y)`, 10_658_050)
  expect planned("s * B * inv(X'*X*s) * X'*X*s * v") == "s * (B * v)"
}

test "a sum is the same wherever its terms have their scalars" {
  expect planned("inv(s*A + B) * (A*s + B) * v") == "v"
  expect planned("inv(X'*X/s + D) * (X'*(X/s) + D) * v") == "v"
  expect planned(`(X'*(2*X*s*A + X)) \ X' * (X*A*s*2 + X) * v`) == "v"
  expect planned("inv(s*A + s*A')' * (s*A + s*A') * v") == "v"
}

test "sums with different scalars don't cancel" {
  expect planned("inv(s*A + B) * (A + s*B)") == `(s * A + B) \ (A + s * B)`
  expect planned("inv(s*A + B) * (A/s + B)") == `(s * A + B) \ (A / s + B)`
  expect planned("inv(s*A + B) * (A + B)") == `(s * A + B) \ (A + B)`
  expect planned("inv(s*A - s*A')' * (s*A - s*A')") == `(A' * s - A * s) \ (s * A - s * A')`
}

test "a scalar cancels with its inverse, though one is inside an inverted product" {
  expect priced("inv(X'*X/n) * (X'*y/n)") == (`(X' * X) \ (X' * y)`, 10_653_000)
  expect priced("inv(X'*X/(n-1)) * (X'*y/(n-1))") == (`(X' * X) \ (X' * y)`, 10_653_000)
  expect priced("inv(-X'*X) * -X'*y") == (`(X' * X) \ (X' * y)`, 10_653_000)
  expect planned("inv(2*X'*X) * A * inv(X'*X/2) * v") == `(X' * X) \ (A * ((X' * X) \ v))`
  expect planned("s * inv(s*X'*X) * v + u") == `(X' * X) \ v + u`
  expect planned("(s*u'*v) * A / s") == "(u' * v) * A"
}

test "a 1×1 product cancels with its inverse, whatever scalars stand among them" {
  expect planned("inv(u'*v) * s * (u'*v)") == "s"
  expect planned("inv(u'*s*v) * A * (v'*u)") == `s \ A`
  expect priced("inv(y'*y) * y' * (s*I(1000)) * y * inv(y'*y)") == (`s / (y' * y)`, 2000)
}

// If only one inverse lost its n, the last product would be worked out for both triangles.
test "a sandwich stays symmetric when one of its inverses loses a scalar" {
  after = plan("inv(X'*X/n) * (X'*S*X/n) * inv(X'*X/n)", regression).after
  expect "{after.expression}" == `((X' * X) \ (((X' * S) * X) * n)) * inv(X' * X)`
  expect after.properties == [:symmetric]
}

test "scalars and products cancel at the depth limit" {
  (first, second) = (" + s * A".repeat(1995), " + A * s".repeat(1995))
  expect planned("inv(B{first}) * (B{second}) * v") == "v"

  (open, close) = ("inv(X' * X * ".repeat(995), ")".repeat(995))
  expect planned("{open}s * A{close} * inv({open}A{close}) * v") == `s \ v`
  expect planned("s * {open}s * A{close} * v") == planned("{open}A{close} * v")
  expect planned("inv(u' * ".repeat(664) + "s" + " * v)".repeat(664)) == "s"
}
