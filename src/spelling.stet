// Compares factors without regard to where their scalars stand. Each is spelled in one fixed way,
// with the scalars of a term sorted and put first, and the two texts are compared.
import ./chain { Chain, Comparison, Factor, factors_match }
import ./expression { Digits }
import ./scalars { Separated, separated, without_scalars }

// True means that the two are equal, apart from the scalars in a factor like inv(s * X' * X). A 1×1
// product has to be one that `separated` found.
pub fn are_alike(a: Factor, b: Factor, comparison: Comparison = :same) -> Bool {
  a.is_inverted == b.is_inverted and are_bases_alike(a, b, comparison)
}

pub fn are_bases_alike(a: Factor, b: Factor, comparison: Comparison = :same) -> Bool {
  if a.base is :operand(_) | :number(_) or b.base is :operand(_) | :number(_) {
    return a.base_matches(b, comparison)
  }

  if checksum(a, false) != checksum(b, false) { return false }
  (left, right) = (spell_base(without_scalars(a)), spell_base(without_scalars(b)))
  left.plain == if comparison == :same { right.plain } else { right.transposed }
}

// True means that one product is the other's transpose, scalars and all. Products that have nothing
// but scalars need to be of one shape.
pub fn are_transposes(a: [Factor], b: [Factor]) -> Bool {
  if factors_match(a, b, :mirrored) { return true }
  if a is [only] and only.base is :operand(_) { return false }
  wanted = checksum_of_term(b)
  checksum_of_term(a, most: wanted) == wanted
    and spell_product(a).plain == spell_product(b).transposed
}

// Chains that have the same text are equal, scalars and all.
pub fn spelled(take chain: Chain) -> Text { spell_term(chain).plain }

// It's the same for factors that are alike, and much quicker than spelling deep ones. Once it's
// past `most` it needn't be finished, so adding a term to a long sum doesn't read all of that
// again.
fn checksum(factor: Factor, is_in_sum: Bool, most: Int = Int.max_value()) -> Int {
  match factor.base {
    :operand(used) => used.name.bytes.sum(byte => Int(byte))
    :number(_) | :identity(_) => 1
    :sum(_, left, right) => {
      last = checksum_of_term(right.factors)
      if last > most { last } else { last + checksum_of_term(left.factors, most - last) }
    }
    :product(inner) => inner.factors.sum(part => if part.is_scalar() and not is_in_sum {
      0
    } else {
      checksum(part, is_in_sum)
    })
  }
}

fn checksum_of_term(factors: [Factor], most: Int = Int.max_value()) -> Int {
  factors.sum(part => checksum(part, true, most))
}

// The texts of a value and of its transpose.
data Spelling { plain: Text, transposed: Text }

// For a symmetric value that may be written either way round, as u' * v or v' * u.
fn Spelling.either_way(take self) -> Spelling {
  first = if @plain <= @transposed { @plain } else { @transposed }
  Spelling { plain: first, transposed: first }
}

// allow(may-not-terminate): it descends into nested chains, which are no deeper than the formula.
fn spell(take factor: Factor) -> Spelling {
  if not factor.is_inverted { return spell_base(factor) }
  Spelling { plain, transposed } = spell_base(factor)
  Spelling { plain: "inv({plain})", transposed: "inv({transposed})" }
}

fn spell_base(take factor: Factor) -> Spelling {
  Factor { base, facts, .. } = take factor
  spelling = match take base {
    :operand(used) => {
      (name, flipped) = (used.name, "{used.name}'")
      if used.is_transposed {
        Spelling { plain: flipped, transposed: name }
      } else {
        Spelling { plain: name, transposed: flipped }
      }
    }
    :number(numeral) => {
      Digits { is_negative, whole, fraction } = Digits.of(numeral)
      text = "{if is_negative { "-" } else { "" }}{whole}.{fraction}"
      Spelling { plain: text, transposed: text }
    }
    :identity(size) => Spelling { plain: "I({size})", transposed: "I({size})" }
    :sum(operator, left, right) => {
      (a, b) = (spell_term(left), spell_term(right))
      sum = Spelling {
        plain: "({a.plain} {operator.symbol} {b.plain})",
        transposed: "({a.transposed} {operator.symbol} {b.transposed})",
      }

      if operator == :add and a.plain == b.transposed { sum.either_way() } else { sum }
    }
    :product(inner) => {
      product = spell_run(inner.factors)
      if facts.is_symmetric { product.either_way() } else { product }
    }
  }

  if facts.is_symmetric { Spelling { ..spelling, transposed: spelling.plain } } else { spelling }
}

// The identity gives a shape to a term that has only scalars.
fn spell_term(take term: Chain) -> Spelling {
  Spelling { plain, transposed } = spell_product(take term.factors)
  Spelling {
    plain: "I({term.shape.rows}) {plain}",
    transposed: "I({term.shape.columns}) {transposed}",
  }
}

fn spell_product(take factors: List<Factor>) -> Spelling {
  Separated { scalars: found, matrices } = separated(factors)
  var names = List<Text>()
  for scalar in take found { names.push(spell(scalar).plain) }
  (scale, run) = (names.sorted().join(" "), spell_run(matrices))
  Spelling { plain: "{scale} {run.plain}", transposed: "{scale} {run.transposed}" }
}

fn spell_run(take factors: List<Factor>) -> Spelling {
  var plain = List<Text>(), transposed = List<Text>()
  for factor in take factors {
    spelling = spell(factor)
    plain.push(take spelling.plain)
    transposed.push(take spelling.transposed)
  }

  transposed.reverse()
  Spelling { plain: "({plain.join(" ")})", transposed: "({transposed.join(" ")})" }
}
