// Removes the factors of a product that cancel out.
import ./chain { Chain, Factor, factors_match }

pub fn cancel(edit factors: List<Factor>) {
  while cancel_once(edit factors) {}
}

fn cancel_once(edit factors: List<Factor>) -> Bool {
  for at in 0..factors.size {
    if partner_after(factors, at) is some(partner) {
      _ = factors.remove(partner)
      _ = factors.remove(at)
      return true
    }

    if undone_run(factors, at) is some((start, end)) {
      factors.remove_range(start, end)
      return true
    }
  }

  false
}

// Scalars commute with everything. So a scalar may cancel with any other, and a matrix with the
// next matrix.
fn partner_after(factors: [Factor], at: Size) -> Size? {
  factor = factors[at]
  for other in at + 1..factors.size {
    if are_inverses(factor, factors[other]) { return other }
    if not factor.is_scalar() and not factors[other].is_scalar() { break }
  }

  none
}

fn are_inverses(a: Factor, b: Factor) -> Bool {
  if a.facts.is_orthogonal { return a.matches(b, :mirrored) }
  a.is_inverted != b.is_inverted and a.base_matches(b, :same)
}

// Finds an inverted product together with its own factors, as in inv(X' * X) * X' * X.
fn undone_run(factors: [Factor], at: Size) -> (Size, Size)? {
  if not factors[at].is_inverted { return none }
  :product(inner) = factors[at].base else return none

  count = inner.factors.size
  if count <= at and is_spelled_by(factors[at], inner, factors[at - count..at]) {
    return (at - count, at + 1)
  }

  end = at + 1 + count
  if end <= factors.size and is_spelled_by(factors[at], inner, factors[at + 1..end]) {
    return (at, end)
  }

  none
}

fn is_spelled_by(whole: Factor, inner: Chain, run: [Factor]) -> Bool {
  factors_match(run, inner.factors, :same)
    or (whole.facts.is_symmetric and factors_match(run, inner.factors, :mirrored))
}
