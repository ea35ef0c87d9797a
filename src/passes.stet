// Goes over a plan from its innermost parts outward, and keeps each rearrangement that pays by
// itself. So a pass misses a gain that only comes after a loss.
import ./budgets { Budget }
import ./exhaustive { offer_every_form }
import ./expression { Expression, max_formula_depth }
import ./gathering { offer_factors }
import ./like_terms { with_like_terms_gathered }
import ./limits { has_few_signs, is_too_deep_to_price, max_passes, small_part }
import ./pieces { shape_of }
import ./pricing { Priced, Pricer }
import ./sweeping { sweep, swept }
import ./terms { Term, changed_terms, grouped_like, is_sum, signs_in, size_of, terms_of }

pub type Pass =
  // These two multiply sums out and take common factors out, and differ only in their budgets.
  | first
  | later
  // It only multiplies sums out.
  | sweeps
  // It only gathers terms that differ in nothing but their scalars.
  | like_terms

// The pricer's own budget holds as well.
fn Pass.budget(self) -> Budget {
  match self {
    :later => budgets.later_passes
    :first | :sweeps | :like_terms => budgets.unlimited
  }
}

// `room` is how deep a part may be, and `nesting` is how many sums and products it's in.
pub data Place { room: Int = max_formula_depth, nesting: Int = 0 }

// Makes passes until one gains nothing. `first` is the kind of the first.
pub fn make_passes(edit best: Priced, first: Pass, edit pricer: Pricer) {
  for count in 0..max_passes {
    pass: Pass = if count == 0 { first } else { :later }
    next = pass.over(best.expression, Place {}, edit pricer)
    if not pricer.offer(edit best, next, max_formula_depth) { break }
  }
}

// One pass over a part of a plan.
pub fn Pass.over(self, part: Expression, place: Place, edit pricer: Pricer) -> Expression {
  if pricer.is_spent() or not pricer.is_within(@budget()) or signs_in(part) == 0 { return part }
  if is_too_deep_to_price(part, place.nesting) { return @inside(part, place, edit pricer) }

  match self {
    :first | :later => @rearranged(part, place, edit pricer)
    :sweeps => swept(@inside(part, place, edit pricer), place.room, edit pricer)
    :like_terms =>
      with_like_terms_gathered(@inside(part, place, edit pricer), place.room, edit pricer)
  }
}

fn Pass.rearranged(self, part: Expression, place: Place, edit pricer: Pricer) -> Expression {
  var best = pricer.counted(part) else return part
  is_small = size_of(part) <= small_part and has_few_signs(part)
  if is_small
      and pricer.is_within(budgets.small_parts)
      and offer_every_form(edit best, part, place.room, edit pricer) {
    return best.expression
  }

  if is_sum(part) {
    offer_terms(edit best, part, @over_terms(part, place, edit pricer), place.room, edit pricer)
    offer_factors(edit best, place.room, edit pricer)
  } else {
    product = @over_factors(part, place, edit pricer)
    _ = pricer.offer(edit best, product, place.room)
    sweep(edit best, place.room, edit pricer)
  }

  best.expression
}

// Goes over a part's terms or factors, and does nothing more to the part itself.
fn Pass.inside(self, part: Expression, place: Place, edit pricer: Pricer) -> Expression {
  if not is_sum(part) { return @over_factors(part, place, edit pricer) }
  grouped_like(part, @over_terms(part, place, edit pricer)).signed()
}

// allow(may-not-terminate): each call is for a term or a factor of the part.
fn Pass.over_terms(self, sum: Expression, place: Place, edit pricer: Pricer) -> List<Term?> {
  changed_terms(sum, place.room, (term, room) => {
    @over(term, Place { room, nesting: place.nesting + 1 }, edit pricer)
  })
}

// Keeps the product's grouping, so that each factor's room is known.
fn Pass.over_factors(self, product: Expression, place: Place, edit pricer: Pricer) -> Expression {
  below = Place { ..place, room: place.room - 1 }
  match product {
    :operand(_) | :number(_) | :identity(_) => product
    :transpose(inner) => :transpose(@over_side(inner, false, below, edit pricer))
    :inverse(inner) => :inverse(@over_side(inner, true, below, edit pricer))
    :binary(operator, left, right) => :binary(
      operator,
      @over_side(left, operator == :solve_left, below, edit pricer),
      @over_side(right, operator == :solve_right, below, edit pricer),
    )
  }
}

// A side that's more of the same product isn't rearranged by itself.
fn Pass.over_side(
  self,
  side: Expression,
  is_inverted: Bool,
  place: Place,
  edit pricer: Pricer,
) -> Expression {
  if is_inverted or is_sum(side) or shape_of(side, pricer.declared).is_scalar() {
    return @over(side, Place { ..place, nesting: place.nesting + 1 }, edit pricer)
  }

  @over_factors(side, place, edit pricer)
}

// Offers the sum with these terms in place of its own.
pub fn offer_terms(
  edit best: Priced,
  sum: Expression,
  take terms: List<Term?>,
  room: Int,
  edit pricer: Pricer,
) {
  for choice in take [with_savings_kept(terms, sum, edit pricer), terms] {
    _ = pricer.offer(edit best, grouped_like(sum, choice).signed(), room)
  }
}

// Puts back each term of `sum` that has lost a property. Without its symmetry, say, a term can add
// more to the counts of the additions after it than it saves.
fn with_savings_kept(take terms: List<Term?>, sum: Expression, edit pricer: Pricer) -> List<Term?> {
  for at, earlier in terms_of(sum) {
    has_lost = terms[at] is some(term)
      and term != earlier
      and pricer.counted(term.expression) is some(after)
      and pricer.counted(earlier.expression) is some(before)
      and not after.has_savings_of(before)
    if has_lost { terms[at] = earlier }
  }

  terms
}
