// Regroups the products of a formula as it's written. No inverse cancels and no transpose moves, so
// this wins for the rare formula that's made dearer by doing that.
import ./chain { Chain }
import ./expression { Expression, Operator, identity_of }
import ./facts { Facts, Shape }
import ./operands { Declared }
import ./search { Profile, cheapest_grouping }

// The shapes have to fit.
pub fn regrouped(formula: Expression, declared: Declared) -> Expression {
  as_one(parts_of(formula, declared)).expression
}

// A factor of a product. The expression and its chain leave out the inverse. The chain is the one
// that the analysis would have, so that work is priced as it will be counted.
data Part {
  expression: Expression,
  chain: Chain,
  is_inverted: Bool = false,
  is_invertible: Bool = false,
  // It has parts of its own, so an inverse is neither split over it nor shared with it.
  stays_whole: Bool = false,
}

fn Part.profile(self) -> Profile {
  Part { is_inverted, is_invertible, stays_whole, .. } = self
  Profile { facts: @chain.facts(), is_inverted, is_invertible, stays_whole }
}

fn Part.transposed(take self) -> Part {
  if @chain.matches(@chain, :mirrored) { return self }
  Part { expression, chain, stays_whole, .. } = take self
  Part { expression: expression.transposed(), chain: chain.transposed(), stays_whole }
}

fn parts_of(formula: Expression, declared: Declared) -> List<Part> {
  match formula {
    :operand(name) => [Part { expression: formula, chain: Chain.operand(name, declared[name]) }]
    :number(numeral) => [Part { expression: formula, chain: Chain.number(numeral) }]
    :identity(size) => [Part { expression: formula, chain: Chain.identity(size) }]
    :transpose(inner) => [as_one(parts_of(inner, declared)).transposed()]
    :inverse(inner) => inverted(parts_of(inner, declared))
    :binary(operator, left, right) =>
      combined(operator, parts_of(left, declared), parts_of(right, declared))
  }
}

fn combined(operator: Operator, take left: List<Part>, take right: List<Part>) -> List<Part> {
  match operator {
    :add | :subtract => {
      (a, b) = (as_one(left), as_one(right))
      chain = Chain.combined(operator, take a.chain, take b.chain)
      [Part { expression: :binary(operator, take a.expression, take b.expression), chain }]
    }
    :multiply => joined(left, right)
    :solve_left => joined(inverted(left), right)
    :solve_right => joined(left, inverted(right))
  }
}

fn inverted(take parts: List<Part>) -> List<Part> {
  splits = parts.all(part => part.chain.shape.is_square() and not part.stays_whole)
  var inverses: List<Part> = if splits { parts } else { [as_one(parts)] }
  inverses.reverse()
  for edit part in inverses {
    part.is_inverted = not part.is_inverted
    part.is_invertible = true
  }

  inverses
}

fn joined(take left: List<Part>, take right: List<Part>) -> List<Part> {
  (a, b) = (matrix_shapes(left), matrix_shapes(right))
  if a.last() is some(last) and b.first() is some(next) and last.columns != next.rows {
    // One side is a 1×1 product such as u' * v, which has to be one part to scale the other.
    is_left_scalar = a[0].rows == 1 and last.columns == 1
    return if is_left_scalar { [as_one(left)] + right } else { left + [as_one(right)] }
  }

  left + right
}

fn matrix_shapes(parts: [Part]) -> List<Shape> {
  parts.map(part => part.chain.shape).filter(shape => not shape.is_scalar())
}

// One identity stays if nothing else would give the product its shape.
fn drop_identities(edit parts: List<Part>) {
  size = parts.map(part => part.chain.shape.rows).max() else panic("a product has a part")
  parts.retain(part => not part.chain.factors.is_empty())
  if parts.is_empty() or (size > 1 and matrix_shapes(parts).is_empty()) {
    parts.push(Part { expression: identity_of(size), chain: Chain.identity(size) })
  }
}

// Joins the parts by their cheapest grouping.
fn as_one(take parts: List<Part>) -> Part {
  drop_identities(edit parts)
  if parts.size == 1 and not parts[0].is_inverted { return parts.remove(0) }

  profiles = parts.map(part => part.profile())
  var bases = List<Expression?>(), values = List<Chain>()
  for part in take parts {
    Part { expression, chain, is_inverted, .. } = take part
    bases.push(expression)
    values.push(if is_inverted { chain.inverted() } else { chain })
  }

  var runs = List<List<Facts>>()

  // allow(repeated-copy): multiplying uses up its chains, and each start needs them again.
  for start in 1..values.size - 1 { runs.push(multiply_out(values[start..]).1) }
  (chain, from_first) = multiply_out(values)
  runs.insert(0, from_first)

  grouping = cheapest_grouping(profiles, (start, end) => runs[start][end - start - 2])
  expression = grouping.to_expression((at, is_transposed) => {
    base = bases[at].take() else panic("a grouping has each factor once")
    if is_transposed { base.transposed() } else { base }
  })

  Part { expression, stays_whole: not chain.shape.is_scalar(), chain }
}

// Returns the product, and what's known of its first two parts, of its first three, and so on.
fn multiply_out(take values: List<Chain>) -> (Chain, List<Facts>) {
  var product = values.remove(0), found = List<Facts>()
  for value in take values {
    product = Chain.combined(:multiply, product, value)
    found.push(product.facts())
  }

  (product, found)
}
