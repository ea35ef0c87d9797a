// Turns a chain back into a formula, with the cheapest grouping for each of its products.
import ./chain { Chain, Factor }
import ./expression { Expression, identity_of }
import ./facts { Facts, shape_of_product }
import ./inference
import ./problem { Problem }
import ./search { Profile, cheapest_grouping }
import ./shapes { check_depth }

pub fn cheapest(chain: Chain) -> Expression fails Problem {
  claim if fails { fails :too_deep and check_depth failed _ }

  size = chain.shape.rows
  if chain.factors.is_empty() { return identity_of(size) }

  // Scalars alone don't have the chain's shape, so they need the identity that they multiply.
  if size > 1 and chain.factors.all(factor => factor.is_scalar()) {
    identity = Factor { base: :identity(size), facts: Facts.of_identity(size) }
    return cheapest_product(chain.factors + [identity])
  }

  cheapest_product(chain.factors)
}

// allow(may-not-terminate): it descends into nested chains, which are no deeper than the formula.
fn cheapest_product(factors: [Factor]) -> Expression fails Problem {
  claim if fails { fails :too_deep and check_depth failed _ }

  // Inner products come first, so the stack never holds more than one grouping's depth.
  var bases = List<Expression?>()
  for factor in factors { bases.push(base_expression(factor)) }

  grouping = cheapest_grouping(factors.map(profile), (start, end) => {
    run = factors[start..end]
    inference.of_product(run, shape_of_product(run, factor => factor.facts.shape))
  })

  product = grouping.to_expression((at, is_transposed) => {
    base = bases[at].take() else panic("a grouping has each factor once")
    if is_transposed and not factors[at].facts.is_symmetric { base.transposed() } else { base }
  })

  if factors.size > 1 { check_depth(product) }
  product
}

fn profile(factor: Factor) -> Profile {
  Factor { facts, is_inverted, is_invertible, .. } = factor
  Profile { facts, is_inverted, is_invertible, stays_whole: factor.is_whole_matrix() }
}

fn base_expression(factor: Factor) -> Expression fails Problem {
  claim if fails { fails :too_deep and check_depth failed _ }

  match factor.base {
    :operand(used) if used.is_transposed => :transpose(:operand(used.name))
    :operand(used) => :operand(used.name)
    :number(numeral) => :number(numeral)
    :identity(size) => :identity(size)
    :sum(operator, left, right) => :binary(operator, cheapest(left), cheapest(right))
    :product(inner) => cheapest(inner)
  }
}
