// Each closed form is compared with a count made entry by entry, as the textbook loops go.
import ./facts { Property, Shape }

type Pattern = full | lower | upper | diagonal

table Pattern.may_be_nonzero(self, row: Int, column: Int) -> Bool {
  :full     | _ | _ => true
  :lower    | _ | _ => column <= row
  :upper    | _ | _ => column >= row
  :diagonal | _ | _ => column == row
}

fn matrix(rows: Int, columns: Int, properties: [Property] = []) -> Facts {
  Facts.of(Shape { rows, columns }, properties)
}

fn patterned(pattern: Pattern, n: Int) -> Facts {
  match pattern {
    :full => matrix(n, n)
    :lower => matrix(n, n, [:lower_triangular])
    :upper => matrix(n, n, [:upper_triangular])
    :diagonal => matrix(n, n, [:diagonal])
  }
}

fn add_over(pattern: Pattern, n: Int, work: fn(Int, Int) -> Int) -> Int {
  var total = 0
  for row in 0..n {
    for column in 0..n {
      if pattern.may_be_nonzero(row, column) { total += work(row, column) }
    }
  }

  total
}

fn terms(a: Pattern, b: Pattern, n: Int, row: Int, column: Int) -> Int {
  var count = 0
  for k in 0..n {
    if a.may_be_nonzero(row, k) and b.may_be_nonzero(k, column) { count += 1 }
  }

  count
}

// A dot product has a multiplication for each term, and one addition fewer.
fn counted_product(a: Pattern, b: Pattern, n: Int, wanted: Pattern) -> Int {
  add_over(wanted, n, (row, column) => max(2 * terms(a, b, n, row, column) - 1, 0))
}

test "products and sums of square matrices" {
  (a, b, n) = (each(Pattern.all), each(Pattern.all), each(1..7))
  (left, right, outcome) = (patterned(a, n), patterned(b, n), matrix(n, n))
  expect of_binary(:multiply, left, right, outcome) == counted_product(a, b, n, :full)
  expect of_binary(:add, left, right, outcome)
    == add_over(a, n, (row, column) => if b.may_be_nonzero(row, column) { 1 } else { 0 })
  expect of_binary(:subtract, left, right, outcome) == add_over(b, n, (_, _) => 1)
}

test "a symmetric product is worked out for its cheaper triangle" {
  (a, b, n) = (each(Pattern.all), each(Pattern.all), each(1..7))
  if a != :full and b != :full and (a, b) is not (:lower, :upper) | (:upper, :lower) { return }
  expect of_binary(:multiply, patterned(a, n), patterned(b, n), matrix(n, n, [:symmetric]))
    == min(counted_product(a, b, n, :lower), counted_product(a, b, n, :upper))
}

test "a symmetric sum or multiple is worked out for one triangle" {
  (symmetric, scalar) = (matrix(4, 4, [:symmetric]), matrix(1, 1))
  expect of_binary(each(Operator.add, :subtract), symmetric, symmetric, symmetric) == 10
  expect of_binary(each(Operator.multiply, :solve_left), scalar, symmetric, symmetric) == 10
  expect of_binary(each(Operator.multiply, :solve_right), symmetric, scalar, symmetric) == 10
}

test "products and sums that aren't square" {
  wide = matrix(3, 5)
  tall = matrix(5, 3)
  expect of_binary(:multiply, wide, matrix(5, 7), matrix(3, 7)) == 21 * 9
  expect of_binary(:multiply, wide, tall, matrix(3, 3, [:symmetric])) == 6 * 9
  expect of_binary(:multiply, patterned(:lower, 3), wide, wide) == 5 * (1 + 3 + 5)
  expect of_binary(:multiply, tall, patterned(:upper, 3), tall) == 5 * (1 + 3 + 5)
  expect of_binary(:multiply, wide, patterned(:diagonal, 5), wide) == 15
  expect of_binary(each(Operator.add, :subtract), wide, wide, wide) == 15
}

test "a scalar touches each entry once" {
  (pattern, scalar) = (each(Pattern.all), matrix(1, 1))
  scaled = patterned(pattern, 4)
  touched = add_over(pattern, 4, (_, _) => 1)
  expect of_binary(each(Operator.multiply, :solve_left), scalar, scaled, scaled) == touched
  expect of_binary(each(Operator.multiply, :solve_right), scaled, scalar, scaled) == touched
}

// An unknown has a multiplication and a subtraction for each earlier one, and then a division.
fn counted_substitution(coefficients: Pattern, unknowns: Pattern, n: Int) -> Int {
  add_over(
    unknowns,
    n,
    (row, column) => 2 * (terms(coefficients, unknowns, n, row, column) - 1) + 1,
  )
}

test "triangular solves and inverses" {
  (a, b, n) = (each(Pattern.lower, :upper), each(Pattern.all), each(1..7))
  unknowns = if b == a or b == :diagonal { a } else { Pattern.full }
  (coefficients, known, outcome) = (patterned(a, n), patterned(b, n), patterned(unknowns, n))
  expect of_binary(:solve_left, coefficients, known, outcome)
    == counted_substitution(a, unknowns, n)
  expect of_binary(:solve_right, known, coefficients, outcome)
    == counted_substitution(a, unknowns, n)
  expect of_inverse(coefficients) == counted_substitution(a, a, n)
  expect of_inverse(patterned(:diagonal, n)) == n
}

test "solves and inverses by elimination" {
  (n, is_symmetric) = (each(1..7), each(false, true))
  updated = if is_symmetric { Pattern.lower } else { Pattern.full }
  var factorization = 0, inversion = 0
  for pivot in 0..n {
    // A multiplier for each row below the pivot, and two operations for each entry that's updated.
    below = n - pivot - 1
    factorization += below + add_over(updated, below, (_, _) => 2)

    // Inverting divides the pivot's row and column, and updates all the other entries.
    inversion += add_over(updated, n, (row, column) => if row == pivot or column == pivot {
      1
    } else {
      2
    })
  }

  // One of the two triangular factors has ones on its diagonal, which saves its divisions.
  per_system = (2 * counted_substitution(:lower, :full, n)) / n - n
  coefficients = if is_symmetric { matrix(n, n, [:symmetric]) } else { matrix(n, n) }
  expect of_binary(:solve_left, coefficients, matrix(n, 9), matrix(n, 9))
    == factorization + 9 * per_system
  expect of_binary(:solve_right, matrix(9, n), coefficients, matrix(9, n))
    == factorization + 9 * per_system
  expect of_inverse(coefficients) == inversion
}

test "the largest dimensions don't overflow" {
  huge = matrix(1 << 32, 1 << 32)
  expect of_binary(:multiply, huge, huge, huge) == (i128(1) << 97) - (i128(1) << 64)
  expect of_binary(:solve_left, huge, huge, huge) > of_inverse(huge)
}
