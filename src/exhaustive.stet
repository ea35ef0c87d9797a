// Lists the rearrangements of a formula that has few sums.
import ./common_factors { taken_out }
import ./distributing { past_scalars }
import ./expression { Expression }
import ./multiplying { multiplied_out }
import ./operands { Declared }
import ./pieces { simplified }
import ./pricing { Pricer }
import ./terms { is_sum, signs_in }

// Simplifying shows some neighbours and common factors, and hides others.
pub fn every_form(formula: Expression, edit pricer: Pricer) -> List<Expression> {
  starts = Set.of([formula, simplified(formula, pricer.declared)]).keys()
  starts.flat_map(start => multiplied_out(start, edit pricer) + steps_from(start, pricer.declared))
}

// The formulas that are one step away, at any depth.
fn steps_from(formula: Expression, declared: Declared) -> List<Expression> {
  if signs_in(formula) == 0 { return [] }
  match formula {
    :operand(_) | :number(_) | :identity(_) => []
    :transpose(inner) => steps_from(inner, declared).map(it => Expression.transpose(it))
    :inverse(inner) => steps_from(inner, declared).map(it => Expression.inverse(it))
    :binary(operator, left, right) => {
      var found = if is_sum(formula) {
        taken_out(formula, declared)
      } else {
        past_scalars(formula, declared)
      }

      for step in steps_from(left, declared) { found.push(:binary(operator, step, right)) }
      for step in steps_from(right, declared) { found.push(:binary(operator, left, step)) }
      found
    }
  }
}
