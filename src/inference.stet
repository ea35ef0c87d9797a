// Infers the properties of a result from those of its parts.
import ./chain { Chain, Factor }
import ./expression { Digits, Numeral, Operator }
import ./facts { Facts, Shape }
import ./spelling { are_transposes }

pub fn of_number(numeral: Numeral) -> Facts {
  digits = Digits.of(numeral)
  Facts {
    shape: Shape { rows: 1, columns: 1 },
    is_semidefinite: not digits.is_negative,
    is_definite: not digits.is_negative and not digits.is_zero(),
    is_orthogonal: digits.whole == "1" and digits.fraction.is_empty(),
  }.completed()
}

pub fn of_sum(operator: Operator, left: Chain, right: Chain) -> Facts {
  (a, b) = (left.facts(), right.facts())
  is_semidefinite = operator == :add and a.is_semidefinite and b.is_semidefinite
  Facts {
    shape: a.shape,
    is_lower: a.is_lower and b.is_lower,
    is_upper: a.is_upper and b.is_upper,
    is_symmetric: (a.is_symmetric and b.is_symmetric)
      or (operator == :add and are_transposes(left.factors, right.factors)),
    is_semidefinite,
    is_definite: is_semidefinite and (a.is_definite or b.is_definite),
  }.completed()
}

// Reads the product as X' * M * X, which is symmetric or semidefinite if M is.
pub fn of_product(factors: [Factor], shape: Shape) -> Facts {
  claim result.shape == shape

  (start, end) = middle_of(factors)
  middle = factors[start..end]
  has_symmetric_middle = middle.all(factor => factor.facts.is_diagonal())
    or (middle is [only] and only.facts.is_symmetric)

  // With a vector in X, the product is also Y' * N * Y for a 1×1 matrix N, whatever M is.
  is_symmetric = has_symmetric_middle or factors[..start].any(is_vector)
  is_semidefinite = has_symmetric_middle
    and middle.all(factor => factor.facts.is_semidefinite)
    and factors.all(factor => factor.facts.is_semidefinite or not factor.is_scalar())

  Facts {
    shape,
    is_lower: factors.all(factor => factor.facts.is_lower),
    is_upper: factors.all(factor => factor.facts.is_upper),
    is_symmetric,
    is_semidefinite,
    is_definite: is_semidefinite and factors.all(has_inverse),
    is_orthogonal: factors.all(factor => factor.facts.is_orthogonal),
  }.completed()
}

// The range that's left when scalars, and factors that mirror each other, are taken off the two
// ends.
fn middle_of(factors: [Factor]) -> (Size, Size) {
  var start = 0, end = factors.size
  while start < end {
    if factors[start].is_scalar() {
      start += 1
    } else if factors[end - 1].is_scalar() {
      end -= 1
    } else if end - start >= 2
        and are_transposes(factors[start..start + 1], factors[end - 1..end]) {
      start += 1
      end -= 1
    } else {
      break
    }
  }

  (start, end)
}

fn is_vector(factor: Factor) -> Bool {
  (factor.facts.shape.rows == 1) != (factor.facts.shape.columns == 1)
}

pub fn has_inverse(factor: Factor) -> Bool {
  factor.is_invertible or factor.facts.is_definite or factor.facts.is_orthogonal
}
