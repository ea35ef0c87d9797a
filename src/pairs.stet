// Splits two sums of a compact formula at once. What that gives has too many signs for the usual
// search of every way, and one split sum often only pays once the other is multiplied out too.
import ./budgets
import ./choices { Split, pairs_of }
import ./expression { Expression, max_formula_depth }
import ./inverted_sums { InvertedSums }
import ./multiplying { fully_multiplied_out, multiplied_out }
import ./operands { Declared }
import ./passes { make_passes }
import ./pricing { Priced, Pricer }
import ./spot_check { can_check }

// Every choice is multiplied out in full, and the best of them is then refined.
pub fn offer_pairs(edit best: Priced, formula: Expression, sums: InvertedSums) {
  declared = sums.declared
  var pricer = Pricer(declared), found = List<Split>()
  for form in pairs_of(formula, sums) {
    if not can_check(form, formula, declared) { continue }
    var plan = pricer.planned(form) else continue
    for sum in fully_multiplied_out(form, edit pricer) {
      _ = pricer.offer(edit plan, sum, max_formula_depth)
    }

    found.push(Split { formula: form, plan })
  }

  if found.min_by(split => split.plan.cost) is some(split) {
    pricer.confirm(edit best, refined(split, declared))
  }
}

// It may be better to multiply out only in part, or to take common factors out again.
fn refined(split: Split, declared: Declared) -> Priced {
  var best = copy split.plan, pricer = Pricer(declared, :exact_at_first, budgets.refining_a_pair)
  for form in multiplied_out(split.formula, edit pricer) {
    if pricer.is_spent() { break }
    _ = pricer.offer(edit best, form, max_formula_depth)
  }

  pricer = Pricer(declared, :exact_at_first, budgets.refining_a_pair)
  make_passes(edit best, :first, edit pricer)
  best
}
