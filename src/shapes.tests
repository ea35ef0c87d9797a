import ./operands { Operand, declare }
import ./parser { parse }

fn checked(text: Str) -> Text {
  declared = declare([
    Operand("A", 2, 3),
    Operand("B", 3, 4),
    Operand("C", 5, 2),
    Operand("S", 3, 3),
    Operand("x", 3, 1),
  ])

  formula = parse(text)
  "{check(formula, declared)}" catch problem { "{problem}" }
}

test "shapes that fit" {
  expect checked("C * A * B") == "5×4"
  expect checked("(A * B)'") == "4×2"
  expect checked(`A / S * (S \ B) - A * inv(S + I(3)) * B`) == "2×4"
}

test "a 1×1 matrix scales any other, but isn't added to it" {
  expect checked(`2 \ (x' * x) * A * 3 / (1 + x' * x)`) == "2×3"
  expect checked("S + 1") == "shape mismatch in S + 1: S has 3 rows, but 1 has 1 row"
  expect checked(each(`S \ 2`, "(x' * x) / S")) == "3×3"
}

test "a mismatch names the two operands whose sizes meet" {
  expect checked("A * B * C") == "shape mismatch in (A * B) * C: B has 4 columns, but C has 5 rows"
  expect checked("S * (A * B)'")
    == "shape mismatch in S * (A * B)': S has 3 columns, but B has 4 columns"
  expect checked("2 * A * 2 * A")
    == "shape mismatch in ((2 * A) * 2) * A: A has 3 columns, but A has 2 rows"
  expect checked("A * B + A * S")
    == "shape mismatch in A * B + A * S: B has 4 columns, but S has 3 columns"
  expect checked("x + (C - I(2))")
    == "shape mismatch in C - I(2): C has 5 rows, but I(2) has 2 rows"
  expect checked(`S \ A`) == `shape mismatch in S \ A: S has 3 rows, but A has 2 rows`
  expect checked("B / S") == "shape mismatch in B / S: B has 4 columns, but S has 3 columns"
}

test "blame is traced through transposes, inverses, solves and scalars" {
  expect checked("inv(A * A') * B").ends_with("A has 2 rows, but B has 3 rows")
  expect checked(`B * (S \ B)`).ends_with("B has 4 columns, but S has 3 columns")
  expect checked("A / S * C").ends_with("S has 3 rows, but C has 5 rows")
  expect checked("B * ((x' * x) * C)").ends_with("B has 4 columns, but C has 5 rows")
  expect checked(each("2 / S * A", `S \ 2 * A`)).ends_with("S has 3 rows, but A has 2 rows")
  expect checked("(S + I(3)) * A").ends_with("S has 3 columns, but A has 2 rows")
}

test "only a square matrix is inverted or solved with" {
  expect checked("inv(A * B)") == "shape mismatch in inv(A * B): A has 2 rows, but B has 4 columns"
  expect checked(`B \ x`) == `shape mismatch in B \ x: B has 3 rows, but B has 4 columns`
  expect checked("S / A") == "shape mismatch in S / A: A has 2 rows, but A has 3 columns"
}

expect checked("A * Z") == "Z isn't declared"

test "the depth of a formula is limited" {
  deepest = parse("1" + " + 1".repeat(1999))
  expect check(deepest, Map()) == Shape { rows: 1, columns: 1 }
  expect check(:transpose(deepest), Map()) fails :too_deep
  expect "{Problem.too_deep}" == "the formula or its plan is nested more than 2,000 deep"
}
