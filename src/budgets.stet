// The limits on the work of a search across sums. limits.stet has those on sizes.
//
// Work is the total size of the formulas that a pricer has priced. 50,000 takes about half a
// second, but unlike the time it's the same in every run, so a formula always gets the same plan.
import ./expression { Expression }
import ./limits { short_product_operands }
import ./terms { size_of }

// The work after which something starts nothing new. What it has begun may go over.
pub data Budget { end: Int }

pub fn Budget.covers(self, work: Int) -> Bool { work <= @end }

// For work that no pricer counts.
pub fn Budget.charge(edit self, work: Int) { @end -= work }

// Grouping a product takes cubic time, which outweighs the rest in a long one.
pub fn work_to_group(factors: Int) -> Int { factors.pow(3) / 1000 }

pub const unlimited = Budget { end: Int.max_value() }

// After this, a pricer that's allowed to estimate does so.
pub const exact_prices = Budget { end: 50_000 }

// After this, a pass no longer tries every rearrangement of a small part.
pub const small_parts = Budget { end: 50_000 }

// The first pass over a plan is finished, but the others stop here.
pub const later_passes = Budget { end: 50_000 }

// The best pair of splits gets this much to be multiplied out in part, and as much for its passes.
pub const refining_a_pair = Budget { end: 50_000 }

// This is for the searches of all of a formula's splits together.
pub const all_splits = Budget { end: 200_000 }

// However late a sweep over a product starts, it gets some work in proportion to its size.
pub fn for_sweep(work: Int, product_size: Int) -> Budget {
  Budget { end: max(50_000, work + 40 * product_size) }
}

// Each search of a long sum as a whole has a limit, since its terms get searches of their own.
pub fn for_long_sum(sum: Expression) -> Budget { Budget { end: 60 * budgeted_size(sum) } }

// For taking out common factors, once a sum's terms have been searched one by one.
pub fn for_common_factors(work: Int, sum: Expression) -> Budget {
  Budget { end: work + 20 * budgeted_size(sum) }
}

// The terms that are searched one by one share their work by their sizes. This is what a term gets
// for each of its operands.
pub fn share_per_operand(formula: Expression) -> Int {
  160 * budgeted_size(formula) / size_of(formula)
}

// `start` is the work that was done before the term.
pub fn for_plain_gains(start: Int, share: Int) -> Budget { Budget { end: start + share } }

// A term's pass gets what its plain gains left of its share, and at least half a share. The first
// terms also have their small parts searched in full, which their shares couldn't pay for. So for a
// pass, no share begins before `head_start`.
pub fn for_term_pass(start: Int, work: Int, share: Int) -> Budget {
  head_start = 2 * small_parts.end
  Budget { end: max(max(start, head_start) + share, work + share / 2) }
}

// About what a whole pass over a term takes.
pub fn work_to_pass_over(term: Expression) -> Int { 50 * size_of(term) }

// The rates are chosen to plan a sum of 200 short products within ten seconds. A smaller formula
// gets as much work as that, and a larger one gets more in proportion.
fn budgeted_size(formula: Expression) -> Int { max(size_of(formula), 200 * short_product_operands) }
