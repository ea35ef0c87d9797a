// Goes over a plan from its innermost parts outward, and keeps each rearrangement that pays.
import ./budgets
import ./common_factors { groups_of, like_terms }
import ./exhaustive { every_form }
import ./expression { Expression, max_formula_depth }
import ./gathering { gathered }
import ./limits {
  few_signs, is_compact, is_too_deep_to_price, longest_common_factor, max_passes, small_part,
}
import ./pieces { pieces_of, shape_of }
import ./pricing { Priced, Pricer }
import ./sweeping { sweep }
import ./terms { Term, grouped_like, is_sum, levels_of, signs_in, size_of, terms_of }

// Makes passes until one gains nothing. `first` is the kind of the first.
pub fn make_passes(edit best: Priced, first: Pass, edit pricer: Pricer) {
  for count in 0..max_passes {
    pass: Pass = if count == 0 { first } else { :later }
    next = improved(best.expression, Place { pass }, edit pricer)
    if not pricer.offer(edit best, next, max_formula_depth) { break }
  }
}

pub fn offer_every_form(
  edit best: Priced,
  formula: Expression,
  room: Int,
  edit pricer: Pricer,
) -> Bool {
  earlier = best.cost
  for form in every_form(formula, edit pricer) {
    if pricer.is_spent() { break }
    _ = pricer.offer(edit best, form, room)
  }

  best.cost < earlier
}

// `room` is how deep a part may be, and `nesting` is how many sums and products it's in.
pub data Place { pass: Pass, room: Int = max_formula_depth, nesting: Int = 0 }

pub type Pass =
  // Unlike a later one, it goes on after `budgets.later_passes`.
  | first
  | later
  // It only multiplies sums out.
  | sweeps
  // It only gathers terms that differ in their scalars.
  | scalars

fn Place.below(self, levels: Int) -> Place { Place { ..self, room: @room - levels } }

// One pass over a part of a plan.
// allow(may-not-terminate): each call is for a term or a factor of the part.
pub fn improved(part: Expression, place: Place, edit pricer: Pricer) -> Expression {
  (signs, size) = (signs_in(part), size_of(part))
  has_stopped =
    pricer.is_spent() or (place.pass == :later and not pricer.is_within(budgets.later_passes))
  if signs == 0 or has_stopped { return part }

  inside = Place { ..place, nesting: place.nesting + 1 }
  is_deep = is_too_deep_to_price(size, place.nesting)
  if is_deep or place.pass is :sweeps | :scalars {
    inner = if is_sum(part) {
      grouped_like(part, improved_terms(part, inside, edit pricer)).signed()
    } else {
      with_factors_improved(part, inside, edit pricer)
    }

    if is_deep { return inner }
    if place.pass == :sweeps { return swept(inner, place.room, edit pricer) }
    groups = like_terms(terms_of(inner), pricer.declared, is_compact)
    return if groups.is_empty() { inner } else { gathered(inner, groups, place.room, edit pricer) }
  }

  var best = pricer.counted(part) else return part
  is_small = signs <= few_signs and size <= small_part and pricer.is_within(budgets.small_parts)
  if is_small and offer_every_form(edit best, part, place.room, edit pricer) {
    return best.expression
  }

  if is_sum(part) {
    offer_terms(edit best, part, improved_terms(part, inside, edit pricer), place.room, edit pricer)
    offer_factors(edit best, place.room, edit pricer)
  } else {
    product = with_factors_improved(part, inside, edit pricer)
    _ = pricer.offer(edit best, product, place.room)
    sweep(edit best, place.room, edit pricer)
  }

  best.expression
}

// Offers the sum with these terms in place of its own.
pub fn offer_terms(
  edit best: Priced,
  sum: Expression,
  take terms: List<Term?>,
  room: Int,
  edit pricer: Pricer,
) {
  for choice in take [with_savings_kept(terms, sum, edit pricer), terms] {
    _ = pricer.offer(edit best, grouped_like(sum, choice).signed(), room)
  }
}

// Offers `best` with common factors taken out of its terms.
pub fn offer_factors(edit best: Priced, room: Int, edit pricer: Pricer) {
  if pricer.is_spent() { return }
  groups = groups_of(terms_of(best.expression), longest_common_factor, pricer.declared)
  shorter = gathered(best.expression, groups, room, edit pricer)
  _ = pricer.offer(edit best, shorter, room)
}

fn swept(take part: Expression, room: Int, edit pricer: Pricer) -> Expression {
  if is_sum(part) or not pieces_of(part, pricer.declared).any(it => is_sum(it.expression)) {
    return part
  }

  var best = pricer.planned(part) else return part
  sweep(edit best, room, edit pricer)
  best.expression
}

fn improved_terms(sum: Expression, place: Place, edit pricer: Pricer) -> List<Term?> {
  levels = levels_of(sum)
  var terms = List<Term?>()
  for at, Term { expression, is_negative } in terms_of(sum) {
    better = improved(expression, place.below(levels[at]), edit pricer)
    terms.push(Term { expression: better, is_negative })
  }

  terms
}

// Puts back each term of `sum` that has lost a property. Without its symmetry, say, a term can add
// more to the counts of the additions after it than it saves.
fn with_savings_kept(take terms: List<Term?>, sum: Expression, edit pricer: Pricer) -> List<Term?> {
  for at, earlier in terms_of(sum) {
    has_lost = terms[at] is some(term)
      and term != earlier
      and pricer.counted(term.expression) is some(after)
      and pricer.counted(earlier.expression) is some(before)
      and not after.has_savings_of(before)
    if has_lost { terms[at] = earlier }
  }

  terms
}

// Keeps the product's grouping, so that each factor's room is known.
fn with_factors_improved(product: Expression, place: Place, edit pricer: Pricer) -> Expression {
  below = place.below(1)
  match product {
    :operand(_) | :number(_) | :identity(_) => product
    :transpose(inner) => :transpose(improved_side(inner, false, below, edit pricer))
    :inverse(inner) => :inverse(improved_side(inner, true, below, edit pricer))
    :binary(operator, left, right) => :binary(
      operator,
      improved_side(left, operator == :solve_left, below, edit pricer),
      improved_side(right, operator == :solve_right, below, edit pricer),
    )
  }
}

// A side that's more of the same product isn't rearranged by itself.
fn improved_side(
  side: Expression,
  is_inverted: Bool,
  place: Place,
  edit pricer: Pricer,
) -> Expression {
  if is_inverted or is_sum(side) or shape_of(side, pricer.declared).is_scalar() {
    return improved(side, place, edit pricer)
  }

  with_factors_improved(side, place, edit pricer)
}
