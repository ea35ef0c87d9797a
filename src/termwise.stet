// Searches the terms of a sum one by one, each with its own share of the work. So what a term gains
// doesn't depend on where it stands, and the time for the whole sum has a limit.
import ./budgets
import ./choices { likeliest_choices }
import ./expression { Expression, max_formula_depth }
import ./gathering { offer_factors }
import ./inverted_sums { InvertedSums }
import ./limits { few_signs, has_compact_term, holds_long_sum, is_compact, is_long_sum }
import ./passes { Pass, Place, make_passes, offer_terms }
import ./plain_gains { plain_forms }
import ./pricing { Priced, Pricer }
import ./spot_check { can_check }
import ./terms { changed_terms, is_sum, signs_in, size_of, terms_of }

// `share` is the work for each of a term's operands. Without passes, it only gets its plain gains.
data Search { sums: read InvertedSums, share: Int, makes_passes: Bool }

// `best` is the formula's plan so far. Terms have their sums split where that pays. Returns the
// work that it took.
pub fn offer_termwise(edit best: Priced, formula: Expression, sums: InvertedSums) -> Int {
  if not has_compact_term(formula) and not holds_long_sum(formula) { return 0 }
  share = budgets.share_per_operand(formula)
  var pricer = Pricer(sums.declared, :exact_at_first)

  // If many solves have become one, the sums are better split in the plan.
  plan = copy best.expression
  is_gathered =
    sums.count() > 0 and is_long_sum(formula) and 4 * size_of(plan) <= 3 * size_of(formula)

  // With few signs and one sum to split, the searches of the whole formula make passes enough.
  is_simple = signs_in(formula) <= few_signs and sums.count() == 1
  Search { sums, share, makes_passes: not is_gathered and not is_simple }.offer(
    edit best,
    formula,
    edit pricer,
  )
  if is_gathered {
    own = sums.for_plan()
    Search { sums: own, share, makes_passes: true }.offer(edit best, plan, edit pricer)
  }

  pricer.work
}

fn Search.offer(self, edit best: Priced, sum: Expression, edit pricer: Pricer) {
  terms = changed_terms(sum, max_formula_depth, (term, room) => @in_term(term, room, edit pricer))
  if terms == terms_of(sum).map(term => some(term)) { return }

  var found = pricer.counted(sum) else return
  offer_terms(edit found, sum, terms, max_formula_depth, edit pricer)

  if @makes_passes {
    pricer.start_job(budgets.for_common_factors(pricer.work, sum))
    offer_factors(edit found, max_formula_depth, edit pricer)
    make_passes(edit found, :later, edit pricer)
  }

  if can_check(found.expression, sum, pricer.declared) { pricer.confirm(edit best, found) }
}

// The result is at most `room` deep, if the term is.
fn Search.in_term(self, term: Expression, room: Int, edit pricer: Pricer) -> Expression {
  if signs_in(term) == 0 { return term }
  (start, allowed) = (pricer.work, @share * size_of(term))
  pricer.start_job(budgets.for_plain_gains(start, allowed))
  var forms = [term].list()
  if is_compact(term) {
    forms.append(plain_forms(term, @sums, edit pricer))
  } else {
    forms.push(@in_inner_terms(term, edit pricer))
  }

  if @makes_passes {
    split =
      likeliest_choices(term, @sums, room, edit pricer).filter_map(form => pricer.planned(form))
    plans = [split.min_by(plan => plan.cost), pricer.planned(term)].filter_map(it => it)
    pricer.start_job(budgets.for_term_pass(start, pricer.work, allowed))
    for plan in plans { forms.push(after_a_pass(plan.expression, room, edit pricer)) }
  }

  var best = pricer.counted(term) else return term
  for form in forms {
    // A split may have no value at the stand-ins that check a plan.
    if can_check(form, term, pricer.declared) { _ = pricer.offer(edit best, form, room) }
  }

  pricer.forget()
  best.expression
}

// Multiplying out gains the most, so that's all that is done if there's little work left.
fn after_a_pass(term: Expression, room: Int, edit pricer: Pricer) -> Expression {
  pass: Pass = if pricer.can_afford(budgets.work_to_pass_over(term)) { :first } else { :sweeps }
  pass.over(term, Place { room, nesting: 1 }, edit pricer)
}

// Searches the short terms of each sum that's inside a part.
// allow(may-not-terminate): each call is for a term or a factor of the part.
fn Search.in_inner_terms(
  self,
  part: Expression,
  edit pricer: Pricer,
  is_term: Bool = false,
) -> Expression {
  if is_term and not is_sum(part) and is_compact(part) {
    return @in_term(part, max_formula_depth, edit pricer)
  }

  match part {
    :operand(_) | :number(_) | :identity(_) => part
    :transpose(inner) => :transpose(@in_inner_terms(inner, edit pricer))
    :inverse(inner) => :inverse(@in_inner_terms(inner, edit pricer))
    :binary(operator, left, right) => {
      first = @in_inner_terms(left, edit pricer, operator.is_sum)
      :binary(operator, first, @in_inner_terms(right, edit pricer, operator.is_sum))
    }
  }
}
