// Lists the rearrangements of a formula that has few sums.
import ./common_factors { groups_of, taken_out }
import ./distributing { multiplied_once }
import ./expression { Expression, Operator }
import ./like_terms { groups_of_like_terms }
import ./multiplying { multiplied_out }
import ./operands { Declared }
import ./pieces { simplified }
import ./pricing { Priced, Pricer }
import ./terms { is_sum, signs_in, terms_of }

// Returns whether one of them counted less.
pub fn offer_every_form(
  edit best: Priced,
  formula: Expression,
  room: Int,
  edit pricer: Pricer,
) -> Bool {
  earlier = best.cost
  for form in every_form(formula, edit pricer) {
    if pricer.is_spent() { break }
    _ = pricer.offer(edit best, form, room)
  }

  best.cost < earlier
}

// The search of every way to multiply out judges a run by itself, so single steps are also listed,
// to be judged in place.
fn every_form(formula: Expression, edit pricer: Pricer) -> List<Expression> {
  starts_of(formula, pricer.declared).flat_map(start => {
    multiplied_out(start, edit pricer) + anywhere(start, part => steps_at(part, pricer.declared))
  })
}

// Every way to gather terms that differ only in their scalars, in one step.
pub fn every_gathering(formula: Expression, declared: Declared) -> List<Expression> {
  starts_of(formula, declared).flat_map(start => {
    anywhere(
      start,
      part => taken_out(part, groups_of_like_terms(terms_of(part), declared, _ => true)),
    )
  })
}

// Simplifying shows some neighbours and common factors, and hides others.
fn starts_of(formula: Expression, declared: Declared) -> List<Expression> {
  Set.of([formula, simplified(formula, declared)]).keys()
}

// The formulas that are one step away, at any depth. A step in a sum or a product covers those in
// its sides, so `is_covered` says that the formula is more of its parent.
fn anywhere(
  formula: Expression,
  steps: fn(Expression) -> List<Expression>,
  is_covered: Bool = false,
) -> List<Expression> {
  if signs_in(formula) == 0 { return [] }
  match formula {
    :operand(_) | :number(_) | :identity(_) => []
    :transpose(inner) => anywhere(inner, steps).map(it => Expression.transpose(it))
    :inverse(inner) => anywhere(inner, steps).map(it => Expression.inverse(it))
    :binary(operator, left, right) => {
      var found = if is_covered { [] } else { steps(formula) }
      for step in anywhere(left, steps, continues(left, operator, :solve_left)) {
        found.push(:binary(operator, step, right))
      }

      for step in anywhere(right, steps, continues(right, operator, :solve_right)) {
        found.push(:binary(operator, left, step))
      }

      found
    }
  }
}

fn steps_at(formula: Expression, declared: Declared) -> List<Expression> {
  if not is_sum(formula) { return multiplied_once(formula, declared) }
  taken_out(formula, groups_of(terms_of(formula), Size.largest(), declared))
}

// `inverting` is the operator that would invert this side.
fn continues(side: Expression, operator: Operator, inverting: Operator) -> Bool {
  operator != inverting and is_sum(side) == operator.is_sum
}
