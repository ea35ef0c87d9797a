// Turns a chain back into a formula, with the cheapest grouping for each of its products.
import ./chain { Chain, Factor }
import ./expression { Dimension, Expression }
import ./facts { Facts, Shape }
import ./inference
import ./problem { Problem }
import ./search { Profile, cheapest_grouping }
import ./shapes { check_depth }

pub fn cheapest(chain: Chain) -> Expression fails Problem {
  claim if fails { fails :too_deep and check_depth failed _ }

  size = chain.shape.rows
  if chain.factors.is_empty() { return spell_identity(size) }

  // Scalars alone don't have the chain's shape, so they need the identity that they multiply.
  if size > 1 and chain.factors.all(factor => factor.is_scalar()) {
    identity = Factor { base: :identity(size), facts: Facts.of_identity(size) }
    return cheapest_product(chain.factors + [identity])
  }

  cheapest_product(chain.factors)
}

// allow(may-not-terminate): it descends into nested chains, which are no deeper than the formula.
fn cheapest_product(factors: [Factor]) -> Expression fails Problem {
  claim if fails { fails :too_deep and check_depth failed _ }

  // Inner products come first, so the stack never holds more than one grouping's depth.
  var bases = List<Expression?>()
  for factor in factors { bases.push(spell_base(factor)) }

  grouping = cheapest_grouping(factors.map(profile), (start, end) => {
    inference.of_product(factors[start..end], shape_of(factors[start..end]))
  })

  product = grouping.spell((at, is_transposed) => {
    base = bases[at].take() else panic("a grouping has each factor once")
    if is_transposed and not factors[at].facts.is_symmetric { base.transposed() } else { base }
  })

  if factors.size > 1 { check_depth(product) }
  product
}

fn profile(factor: Factor) -> Profile {
  Factor { facts, is_inverted, is_invertible, .. } = factor
  Profile { facts, is_inverted, is_invertible, stays_whole: factor.is_whole_matrix() }
}

fn shape_of(factors: [Factor]) -> Shape {
  if factors.find_where(factor => not factor.is_scalar()) is some(first)
      and factors.find_last_where(factor => not factor.is_scalar()) is some(last) {
    return Shape {
      rows: factors[first].facts.shape.rows,
      columns: factors[last].facts.shape.columns,
    }
  }

  Shape { rows: 1, columns: 1 }
}

pub fn spell_identity(size: Dimension) -> Expression {
  if size == 1 { :number("1") } else { :identity(size) }
}

fn spell_base(factor: Factor) -> Expression fails Problem {
  claim if fails { fails :too_deep and check_depth failed _ }

  match factor.base {
    :operand(used) if used.is_transposed => :transpose(:operand(used.name))
    :operand(used) => :operand(used.name)
    :number(numeral) => :number(numeral)
    :identity(size) => :identity(size)
    :sum(operator, left, right) => :binary(operator, cheapest(left), cheapest(right))
    :product(inner) => cheapest(inner)
  }
}
