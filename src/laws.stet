// The terms in which claims say what may happen to the matrices of a product.
import ./chain { Chain, Factor }

part proofs/laws

pub spec fn matrices_of(factors: [Factor]) -> [Factor] {
  factors.filter(factor => not factor.is_scalar())
}

// Whether each matrix that's left is one of the earlier ones, and no two have changed places.
pub spec fn keeps_order(left: [Factor], earlier: [Factor]) -> Bool {
  is_subsequence(matrices_of(left), matrices_of(earlier))
}

spec fn is_subsequence(some_of: [Factor], all: [Factor]) -> Bool {
  if some_of.is_empty() { return true }
  if all.is_empty() { return false }
  is_subsequence(some_of, all[1..])
    or (some_of[0] == all[0] and is_subsequence(some_of[1..], all[1..]))
}

// (A * B)' = B' * A'
pub spec fn is_transpose_of(flipped: Chain, chain: Chain) -> Bool {
  flipped.factors.size == chain.factors.size and every at, factor in chain.factors {
    transposes(flipped.factors[chain.factors.size - 1 - at], factor)
  }
}

// S' = S, inv(A)' = inv(A'), and (A + B)' = A' + B'
pub spec fn transposes(flipped: Factor, factor: Factor) -> Bool {
  if factor.facts.is_symmetric { return flipped == factor }

  flipped.facts == factor.facts.transposed()
    and flipped.is_inverted == factor.is_inverted
    and flipped.is_invertible == factor.is_invertible
    and match factor.base {
      :operand(a) =>
        flipped.base is :operand(b) and a.name == b.name and a.is_transposed != b.is_transposed
      :number(_) | :identity(_) => flipped.base == factor.base
      :sum(operator, left, right) => flipped.base is :sum(same, first, second)
        and same == operator
        and is_transpose_of(first, left)
        and is_transpose_of(second, right)
      :product(inner) => flipped.base is :product(other) and is_transpose_of(other, inner)
    }
}
