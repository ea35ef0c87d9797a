// The sizes at which a search across sums changes course. budgets.stet has the limits on its work.
// A size is a number of operands, numbers and identities, counting each use.
import ./expression { Expression }
import ./terms { is_sum, signs_in, size_of, terms_of }

// With up to this many + and - signs, every rearrangement is tried. The time for that grows with
// the fifth power of a product's length, or faster with several sums.
pub const few_signs = 3

pub fn has_few_signs(formula: Expression) -> Bool { signs_in(formula) <= few_signs }

// NOTES.md makes promises for short products, which have up to this many operands.
pub const short_product_operands = 25

// A compact part is one that the search treats as it has to treat a short product. It may have any
// number of factors, but not too many numbers and identities.
pub fn is_compact(part: Expression) -> Bool {
  size_of(part) <= 2 * short_product_operands and names_in(part) <= short_product_operands
}

fn names_in(formula: Expression) -> Int {
  match formula {
    :operand(_) => 1
    :number(_) | :identity(_) => 0
    :transpose(inner) | :inverse(inner) => names_in(inner)
    :binary(_, left, right) => names_in(left) + names_in(right)
  }
}

// A formula that isn't a sum is its own one term.
pub fn has_compact_term(formula: Expression) -> Bool {
  terms_of(formula).any(term => is_compact(term.expression))
}

pub fn is_long_sum(formula: Expression) -> Bool {
  is_sum(formula) and not has_few_signs(formula) and has_compact_term(formula)
}

pub fn holds_long_sum(part: Expression) -> Bool {
  is_long_sum(part) or match part {
    :operand(_) | :number(_) | :identity(_) => false
    :transpose(inner) | :inverse(inner) => holds_long_sum(inner)
    :binary(_, left, right) => holds_long_sum(left) or holds_long_sum(right)
  }
}

// Whether taking out common factors has made a plan a quarter smaller than its formula.
pub fn is_much_smaller(plan: Expression, formula: Expression) -> Bool {
  4 * size_of(plan) <= 3 * size_of(formula)
}

pub const max_passes = 8

// In a pass, a part of up to this size that has few signs gets every rearrangement tried.
pub const small_part = 24

// A pass takes out common factors of up to this many matrices.
pub const longest_common_factor = 4

// Whether a pass only rearranges a part's own parts, when it's inside `nesting` sums and products.
// Pricing every level of a deep formula would take time in the square of its size.
pub fn is_too_deep_to_price(part: Expression, nesting: Int) -> Bool {
  nesting >= 4 and size_of(part) > 64
}

// A single step multiplies a sum out over up to this many neighbours on each side. Each choice of
// them is priced with the whole formula, so there mustn't be too many.
pub const longest_reach = 6

// How large a sum may become when it's multiplied out in a sweep over a product of this size.
// Without a limit, a plan's size could double with each sum.
pub fn largest_swept_sum(product_size: Int) -> Int { max(256, 4 * product_size) }

// Every choice of which sums to split, and how, is listed if there are at most this many.
pub const max_choices = 15

// A sum has a way to be split for each narrowest place, and a difference has two or three. Only
// this many are tried, except for plain gains and in pairs.
pub const max_ways = 15

// Whether a split pays is judged among its neighbours, up to this size on either side.
pub const neighbourhood = 32

// A larger sum is only split in the formula, and not in a plan.
pub const large_sum = 64

// Whether a sum stays whole, when it's inside `nesting` inverted sums that have a thin term.
// Without a limit, a formula's size could double with each sum that's nested in another.
pub fn is_too_deep_to_split(sum: Expression, nesting: Int) -> Bool {
  nesting >= 2 and size_of(sum) > large_sum
}

// An estimate gives a name to each larger sum, which hides that two of them mirror each other or
// cancel. No short product has two above this size.
pub const largest_unnamed = 12

// An estimate names no sums in a larger formula. Doing so at every level of a deep one would take
// time in the square of its size.
pub const largest_outlined = 1000
