part of laws

pub proof fn order_is_kept_twice(last: [Factor], middle: [Factor], first: [Factor]) {
  require keeps_order(last, middle), keeps_order(middle, first)

  claim keeps_order(last, first)

  is_transitive(matrices_of(last), matrices_of(middle), matrices_of(first))
}

pub proof fn same_matrices_keep_order(a: [Factor], b: [Factor]) {
  about keeps_order(a, b)

  claim if matrices_of(a) == matrices_of(b) { keeps_order(a, b) }

  is_reflexive(matrices_of(a))
}

pub proof fn joining_keeps_order(a: [Factor], from_a: [Factor], b: [Factor], from_b: [Factor]) {
  require keeps_order(a, from_a), keeps_order(b, from_b)

  claim keeps_order(a + b, from_a + from_b)

  joins(matrices_of(a), matrices_of(from_a), matrices_of(b), matrices_of(from_b))
}

pub proof fn removing_keeps_order(factors: [Factor], start: Int, end: Int, scalars: [Factor]) {
  require 0 <= start <= end <= factors.size, matrices_of(scalars).is_empty()

  claim keeps_order(factors[..start] + scalars + factors[end..], factors)

  joining_keeps_order(factors[..start], factors[..start], scalars, factors[start..end])
  joining_keeps_order(factors[..start] + scalars, factors[..end], factors[end..], factors[end..])
}

proof fn is_reflexive(a: [Factor]) { claim is_subsequence(a, a) }

proof fn is_transitive(a: [Factor], b: [Factor], c: [Factor]) {
  claim if is_subsequence(a, b) and is_subsequence(b, c) { is_subsequence(a, c) }

  if not a.is_empty() and not b.is_empty() and not c.is_empty() {
    is_transitive(a, b, c[1..])
    is_transitive(a, b[1..], c[1..])
    is_transitive(a[1..], b[1..], c[1..])
  }
}

proof fn joins(a: [Factor], from_a: [Factor], b: [Factor], from_b: [Factor]) {
  claim if is_subsequence(a, from_a) and is_subsequence(b, from_b) {
    is_subsequence(a + b, from_a + from_b)
  }

  if not from_a.is_empty() {
    joins(a, from_a[1..], b, from_b)
    if not a.is_empty() { joins(a[1..], from_a[1..], b, from_b) }
  }
}
