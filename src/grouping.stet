// Turns a chain back into a formula, with the cheapest grouping for each of its products.
import ./chain { Chain, Factor }
import ./expression { Expression }
import ./facts { Facts, Shape }
import ./inference
import ./search { Profile, cheapest_grouping }

pub fn cheapest(chain: Chain) -> Expression {
  size = chain.shape.rows
  if size == 1 and chain.factors.is_empty() { return :number("1") }

  // Scalars alone don't have the chain's shape, so they need the identity that they multiply.
  if size > 1 and chain.factors.all(factor => factor.is_scalar()) {
    identity = Factor { base: :identity(size), facts: Facts.of_identity(size) }
    return cheapest_product(chain.factors + [identity])
  }

  cheapest_product(chain.factors)
}

// allow(may-not-terminate): it descends into nested chains, which are no deeper than the formula.
fn cheapest_product(factors: [Factor]) -> Expression {
  grouping = cheapest_grouping(factors.map(profile), (start, end) => {
    inference.of_product(factors[start..end], shape_of(factors[start..end]))
  })

  grouping.spell((at, is_transposed) => {
    if is_transposed { spell_base(factors[at].transposed()) } else { spell_base(factors[at]) }
  })
}

fn profile(factor: Factor) -> Profile {
  Factor { facts, is_inverted, is_invertible, .. } = factor
  Profile { facts, is_inverted, is_invertible, stays_whole: factor.is_whole_matrix() }
}

fn shape_of(factors: [Factor]) -> Shape {
  if factors.find_where(factor => not factor.is_scalar()) is some(first)
      and factors.find_last_where(factor => not factor.is_scalar()) is some(last) {
    return Shape {
      rows: factors[first].facts.shape.rows,
      columns: factors[last].facts.shape.columns,
    }
  }

  Shape { rows: 1, columns: 1 }
}

fn spell_base(factor: Factor) -> Expression {
  match factor.base {
    :operand(used) if used.is_transposed => :transpose(:operand(used.name))
    :operand(used) => :operand(used.name)
    :number(numeral) => :number(numeral)
    :identity(size) => :identity(size)
    :sum(operator, left, right) => :binary(operator, cheapest(left), cheapest(right))
    :product(inner) => cheapest(inner)
  }
}
