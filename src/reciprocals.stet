// Cancels scalars with their inverses, however deep in a product either of them stands.
import ./chain { Factor }
import ./scalars { scalar_run_start, separated }
import ./spelling { are_alike }

// This is for a complete product. Until then, the s in inv(s * X' * X) may yet cancel along with
// its matrices.
pub fn cancel_reciprocals(edit factors: List<Factor>) {
  if not factors.any(may_have_partner) { return }

  var found = separated(factors).scalars
  while found.pop() is some(scalar) {
    inverse = scalar.inverse()
    partner = found.find_where(other => are_alike(other, inverse)) else continue
    _ = found.remove(partner)

    // Inverting twice notes that the scalar has an inverse, in case a copy of it has to be moved.
    if not (remove(edit factors, inverse) and remove(edit factors, inverse.inverse())) {
      panic("a scalar that was separated from a product wasn't found in it")
    }
  }
}

// `cancel` has removed the pairs that involve no factor of these kinds.
fn may_have_partner(factor: Factor) -> Bool {
  factor.base is :product(_)
    or (factor.base is :sum(_, _, _) and factor.is_scalar() and factor.is_inverted)
}

// Removes one copy of a scalar that `separated` found, and leaves the other scalars where they are.
// allow(may-not-terminate): it descends into nested chains, which are no deeper than the formula.
fn remove(edit factors: List<Factor>, scalar: Factor) -> Bool {
  if scalar.base is :product(_) {
    if remove_run(edit factors, scalar) { return true }
  } else if factors.find_where(factor => are_alike(factor, scalar)) is some(at) {
    _ = factors.remove(at)
    return true
  }

  for at in 0..factors.size {
    if remove_inside(edit factors[at], scalar) {
      if factors[at].is_whole_matrix() { keep_mirrored(edit factors, at, scalar) }
      return true
    }
  }

  false
}

// Removes a 1×1 product that's written out, as u' * v is in u' * s * v * w'.
fn remove_run(edit factors: List<Factor>, scalar: Factor) -> Bool {
  for end in 1..=factors.size {
    start = scalar_run_start(factors[..end]) else continue
    var inside = separated(copy factors[start..end]).scalars
    if inside.pop() is some(run) and are_alike(run, scalar) {
      factors.replace_range(start, end, inside)
      return true
    }
  }

  false
}

fn remove_inside(edit factor: Factor, scalar: Factor) -> Bool {
  if factor.base is not :product(_) { return false }
  wanted = scalar.inverse_if(factor.is_inverted)
  is_removed = edit factor.base is :product(inner) and remove(edit inner.factors, wanted)
  if is_removed { factor.infer_again() }
  is_removed
}

// The inverse at `at` has lost a scalar, so its mirror images move theirs outside. Otherwise
// inv(X' * X) * D * inv(X' * X / n) would be left, which isn't known to be symmetric.
fn keep_mirrored(edit factors: List<Factor>, at: Size, scalar: Factor) {
  for other in reverse at + 1..factors.size {
    is_image =
      factors[other].is_whole_matrix() and are_alike(factors[at], factors[other], :mirrored)
    if is_image and remove_inside(edit factors[other], scalar) { factors.insert(other, scalar) }
  }
}
