// Removes the factors of a product that cancel out.
import ./chain { Chain, Comparison, Factor, factors_match }
import ./laws { keeps_order, matrices_of }
import ./scalars { separated, without_scalars }
import ./spelling { are_alike, are_bases_alike }

// The factors before `seam` are a product that has already been through this.
pub fn cancel(edit factors: List<Factor>, seam: Size) {
  claim keeps_order(factors, old factors)

  var settled = seam
  loop {
    spec before = factors
    has_changed = cancel_once(edit factors, edit settled)
    proof laws.order_is_kept_twice(factors, before, old factors)
    if not has_changed { break }
  }
}

// No two scalars among the first `settled` factors cancel, so they aren't compared again.
fn cancel_once(edit factors: List<Factor>, edit settled: Size) -> Bool {
  claim keeps_order(factors, old factors)

  matrices = matrix_places(factors)
  for at in 0..factors.size {
    if partner_after(factors, at, settled) is some(partner) {
      settled -= [at, partner].count(place => place < settled)
      proof laws.removing_keeps_order(factors, partner, partner + 1, [])
      _ = factors.remove(partner)
      spec between = factors
      proof laws.removing_keeps_order(factors, at, at + 1, [])
      _ = factors.remove(at)
      proof laws.order_is_kept_twice(factors, between, old factors)
      return true
    }

    if undone_run(factors, at) is some((start, end)) {
      proof laws.removing_keeps_order(factors, start, end, [])
      factors.remove_range(start, end)
      settled = min(settled, start)
      return true
    }

    if scaled_run(factors, matrices, at) is some((start, end)) {
      left_over = separated(copy factors[start..at]).scalars
        + inverted_scalars(factors[at])
        + separated(copy factors[at + 1..end]).scalars
      proof laws.removing_keeps_order(factors, start, end, left_over)
      factors.replace_range(start, end, left_over)
      settled = min(settled, start)
      return true
    }
  }

  false
}

// Scalars commute with everything. So a scalar may cancel with any other, and a matrix with the
// next matrix.
fn partner_after(factors: [Factor], at: Size, settled: Size) -> Size? {
  claim if result is some(partner) {
    at < partner < factors.size
      and are_inverses(factors[at], factors[partner])
      and (factors[at].is_scalar()
        or every between in at + 1..partner { factors[between].is_scalar() })
  }

  factor = factors[at]
  first = if factor.is_scalar() { max(at + 1, settled) } else { at + 1 }
  for other in first..factors.size {
    if are_inverses(factor, factors[other]) { return other }
    if not factor.is_scalar() and not factors[other].is_scalar() { break }
  }

  none
}

fn are_inverses(a: Factor, b: Factor) -> Bool {
  // An operand only cancels with its own inverse, which is its transpose if it's orthogonal.
  claim if result and a.base is :operand(first) {
    b.base is :operand(second)
      and first.name == second.name
      and if a.facts.is_orthogonal {
        a.is_inverted == b.is_inverted
          and (a.facts.is_symmetric or first.is_transposed != second.is_transposed)
      } else {
        a.is_inverted != b.is_inverted
          and (a.facts.is_symmetric or first.is_transposed == second.is_transposed)
      }
  }

  if a.facts.is_orthogonal { return a.matches(b, :mirrored) }
  if a.is_inverted == b.is_inverted { return false }
  if a.is_scalar() or b.is_scalar() { a.base_matches(b, :same) } else { are_bases_alike(a, b) }
}

// Finds an inverted product together with its own factors, as in inv(X' * X) * X' * X.
fn undone_run(factors: [Factor], at: Size) -> (Size, Size)? {
  if not factors[at].is_inverted { return none }
  :product(inner) = factors[at].base else return none

  count = inner.factors.size
  if count <= at and is_product_of(factors[at], inner, factors[at - count..at]) {
    return (at - count, at + 1)
  }

  end = at + 1 + count
  if end <= factors.size and is_product_of(factors[at], inner, factors[at + 1..end]) {
    return (at, end)
  }

  none
}

fn is_product_of(whole: Factor, inner: Chain, run: [Factor]) -> Bool {
  factors_match(run, inner.factors, :same)
    or (whole.facts.is_symmetric and factors_match(run, inner.factors, :mirrored))
}

// Finds an inverted product together with its own matrices, whatever the scalars are, as in
// inv(s * X' * X) * X' * n * X. `matrices` has the places of the factors that aren't scalars.
fn scaled_run(factors: [Factor], matrices: [Size], at: Size) -> (Size, Size)? {
  if not factors[at].is_whole_matrix() { return none }
  :product(inner) = factors[at].base else return none

  own = matrix_places(inner.factors)
  here = matrices.partition_point(place => place < at)
  for first in [here - own.size, here + 1] {
    run = matrices.slice(first, first + own.size) else continue
    if are_runs_alike(factors, run, inner.factors, own, :same)
        or (are_runs_alike(factors, run, inner.factors, own, :mirrored)
          and without_scalars(factors[at]).facts.is_symmetric) {
      return (min(at, run[0]), max(at, run[run.size - 1]) + 1)
    }
  }

  none
}

fn matrix_places(factors: [Factor]) -> List<Size> {
  var places = List<Size>()
  for at, factor in factors {
    if not factor.is_scalar() { places.push(at) }
  }

  places
}

fn are_runs_alike(
  a: [Factor],
  in_a: [Size],
  b: [Factor],
  in_b: [Size],
  comparison: Comparison,
) -> Bool {
  for step, place in in_a {
    partner = in_b[if comparison == :same { step } else { in_b.size - 1 - step }]
    if not are_alike(a[place], b[partner], comparison) { return false }
  }

  true
}

// What's left of an inverted product without its matrices. It stays a product for now, so that
// s * B * inv(X' * X * s) * X' * X * s loses its last s, and not its first.
fn inverted_scalars(whole: Factor) -> List<Factor> {
  claim matrices_of(result).is_empty()

  :product(inner) = whole.base else panic("a whole matrix is a product")
  found = separated(inner.factors).scalars
  if found.is_empty() { [] } else { [Factor.scalar_product(found).inverse()] }
}
