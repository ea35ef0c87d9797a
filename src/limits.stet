// The sizes by which a search across sums is chosen. README.md gives them, under "Where the search
// stops".
import ./expression { Expression }
import ./terms { is_sum, signs_in, size_of, terms_of }

pub const few_signs = 3
pub const short_product = 25
const full_sum = 200 * short_product

pub fn is_short(product: Expression) -> Bool { size_of(product) <= short_product }

pub fn has_short_term(sum: Expression) -> Bool {
  terms_of(sum).any(term => is_short(term.expression))
}

pub fn is_long_sum(formula: Expression) -> Bool {
  is_sum(formula) and signs_in(formula) > few_signs and has_short_term(formula)
}

// The work for a formula at some rate. One that's smaller than 200 short products gets as much.
pub fn work_for(formula: Expression, per_operand: Int) -> Int {
  per_operand * max(size_of(formula), full_sum)
}
