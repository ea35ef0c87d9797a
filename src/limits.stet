// The sizes by which a search across sums is chosen. README.md gives them, under "Where the search
// stops".
import ./expression { Expression }
import ./terms { is_sum, signs_in, size_of, terms_of }

pub const few_signs = 3
const short_product = 25
const full_sum = 200 * short_product

// Numbers and identities aren't counted, so long as there aren't too many of those as well.
pub fn is_short(product: Expression) -> Bool {
  size_of(product) <= 2 * short_product and names_in(product) <= short_product
}

fn names_in(formula: Expression) -> Int {
  match formula {
    :operand(_) => 1
    :number(_) | :identity(_) => 0
    :transpose(inner) | :inverse(inner) => names_in(inner)
    :binary(_, left, right) => names_in(left) + names_in(right)
  }
}

pub fn has_short_term(sum: Expression) -> Bool {
  terms_of(sum).any(term => is_short(term.expression))
}

pub fn is_long_sum(formula: Expression) -> Bool {
  is_sum(formula) and signs_in(formula) > few_signs and has_short_term(formula)
}

// The work for a formula at some rate. One that's smaller than 200 short products gets as much.
pub fn work_for(formula: Expression, per_operand: Int) -> Int {
  per_operand * max(size_of(formula), full_sum)
}
