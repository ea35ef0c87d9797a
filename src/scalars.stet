// Finds the scalars in a product, including those inside its inverted and 1×1 products. A sum keeps
// its own.
import ./chain { Factor }

// A product equals its scalars times its matrices. No scalar is left inside any of these factors,
// except in a sum, so u' * s * v gives the two scalars s and u' * v.
pub data Separated { scalars: List<Factor>, matrices: List<Factor> }

// allow(may-not-terminate): it descends into nested chains, which are no deeper than the formula.
pub fn separated(take factors: List<Factor>) -> Separated {
  // Only these are moved past other factors.
  claim every scalar in result.scalars { scalar.is_scalar() }

  var scalars = List<Factor>(), matrices = List<Factor>()
  for factor in take factors {
    if factor.base is :product(_) {
      var product = take factor
      scalars.append(take_scalars(edit product))
      if not product.is_scalar() { matrices.push(product) }
    } else if factor.is_scalar() {
      scalars.push(factor)
    } else {
      matrices.push(factor)
      if scalar_run_start(matrices) is some(start) {
        scalars.push(Factor.scalar_product(matrices.split_off(start)))
      }
    }
  }

  Separated { scalars, matrices }
}

// Empties a product of its scalars, and returns them as they would stand outside it.
fn take_scalars(edit product: Factor) -> List<Factor> {
  claim every scalar in result { scalar.is_scalar() }

  var outside = List<Factor>()
  if edit product.base is :product(inner) {
    Separated { scalars, matrices } = separated(inner.factors.take())
    inner.factors = matrices
    for scalar in take scalars {
      is_invertible = scalar.is_invertible or product.is_invertible
      outside.push(Factor { ..scalar.inverse_if(product.is_inverted), is_invertible })
    }
  }

  product.infer_again()
  outside
}

// Turns inv(s * X' * X) into inv(X' * X). Any other kind of factor stays as it is.
pub fn without_scalars(take factor: Factor) -> Factor {
  var rest = factor
  if rest.is_whole_matrix() { _ = take_scalars(edit rest) }
  rest
}

// If the factors end in a run from a row to a column, such as u' * A * v, finds where that starts.
pub fn scalar_run_start(factors: [Factor]) -> Size? {
  if not (try factors.last()).is_column() { return none }
  factors.find_last_where(factor => factor.is_row())
}

// Replaces each product that has only scalars left in it with those scalars.
// allow(may-not-terminate): it descends into nested chains, which are no deeper than the formula.
pub fn open_scalar_products(edit factors: List<Factor>) {
  for at in reverse 0..factors.size {
    if edit factors[at].base is :product(inner) { open_scalar_products(edit inner.factors) }
    if factors[at].base is :product(inner) and inner.factors.all(factor => factor.is_scalar()) {
      factors.replace_range(at, at + 1, separated([factors[at]]).scalars)
    }
  }
}
