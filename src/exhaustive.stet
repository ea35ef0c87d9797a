// Lists the rearrangements of a formula that has few sums.
import ./common_factors { taken_out }
import ./distributing { multiplied_once }
import ./expression { Expression, Operator }
import ./multiplying { multiplied_out }
import ./operands { Declared }
import ./pieces { simplified }
import ./pricing { Pricer }
import ./terms { is_sum, signs_in }

// Simplifying shows some neighbours and common factors, and hides others. The search of every way
// to multiply out judges a run by itself, so single steps are also listed, to be judged in place.
pub fn every_form(formula: Expression, edit pricer: Pricer) -> List<Expression> {
  starts = Set.of([formula, simplified(formula, pricer.declared)]).keys()
  starts.flat_map(start => multiplied_out(start, edit pricer) + steps_from(start, pricer.declared))
}

// The formulas that are one step away, at any depth. A step in a sum or a product covers those in
// its sides, so `is_covered` says that the formula is more of its parent.
fn steps_from(
  formula: Expression,
  declared: Declared,
  is_covered: Bool = false,
) -> List<Expression> {
  if signs_in(formula) == 0 { return [] }
  match formula {
    :operand(_) | :number(_) | :identity(_) => []
    :transpose(inner) => steps_from(inner, declared).map(it => Expression.transpose(it))
    :inverse(inner) => steps_from(inner, declared).map(it => Expression.inverse(it))
    :binary(operator, left, right) => {
      var found = if is_covered { [] } else { steps_at(formula, declared) }
      for step in steps_from(left, declared, continues(left, operator, :solve_left)) {
        found.push(:binary(operator, step, right))
      }

      for step in steps_from(right, declared, continues(right, operator, :solve_right)) {
        found.push(:binary(operator, left, step))
      }

      found
    }
  }
}

fn steps_at(formula: Expression, declared: Declared) -> List<Expression> {
  if is_sum(formula) { taken_out(formula, declared) } else { multiplied_once(formula, declared) }
}

// `inverting` is the operator that would invert this side.
fn continues(side: Expression, operator: Operator, inverting: Operator) -> Bool {
  operator != inverting and is_sum(side) == operator.is_sum
}
