// Searches the terms of a sum one by one, each with its own share of the work. So what a term gains
// doesn't depend on where it stands, and the time for the whole sum has a limit.
import ./budgets
import ./choices { likeliest_choices }
import ./expression { Expression, max_formula_depth }
import ./gathering { offer_factors }
import ./inverted_sums { InvertedSums }
import ./limits { is_compact }
import ./passes { Pass, Place, make_passes, offer_terms }
import ./plain_gains { plain_forms }
import ./planning { Plan }
import ./pricing { Priced, Pricer }
import ./spot_check { can_check }
import ./stages { Effort }
import ./terms { changed_terms, is_sum, signs_in, size_of, terms_of }

// Returns the work that it took.
pub fn offer_termwise(edit best: Priced, plan: Plan, sums: InvertedSums, effort: Effort) -> Int {
  formula = plan.before.expression
  plain = TermSearch {
    sums,
    share_per_operand: budgets.share_per_operand(formula),
    makes_passes: false,
  }

  full = TermSearch { ..plain, makes_passes: true }
  var pricer = Pricer(sums.declared, :exact_at_first)
  match effort {
    :plain_gains => plain.offer(edit best, formula, edit pricer)
    :full => full.offer(edit best, formula, edit pricer)
    :full_in_plan => {
      plain.offer(edit best, formula, edit pricer)
      own_sums = sums.for_plan()
      TermSearch { ..full, sums: own_sums }.offer(edit best, plan.after.expression, edit pricer)
    }
  }

  pricer.work
}

// Without passes, a term only gets its plain gains.
data TermSearch { sums: read InvertedSums, share_per_operand: Int, makes_passes: Bool }

fn TermSearch.offer(self, edit best: Priced, sum: Expression, edit pricer: Pricer) {
  terms = changed_terms(sum, max_formula_depth, (term, room) => @in_term(term, room, edit pricer))
  if terms == terms_of(sum).map(term => some(term)) { return }

  var found = pricer.counted(sum) else return
  offer_terms(edit found, sum, terms, max_formula_depth, edit pricer)

  if @makes_passes {
    pricer.start_job(budgets.for_common_factors(pricer.work, sum))
    offer_factors(edit found, max_formula_depth, edit pricer)
    make_passes(edit found, :later, edit pricer)
  }

  if can_check(found.expression, sum, pricer.declared) { pricer.confirm(edit best, found) }
}

// The result is at most `room` deep, if the term is.
fn TermSearch.in_term(self, term: Expression, room: Int, edit pricer: Pricer) -> Expression {
  if signs_in(term) == 0 { return term }

  (start, share) = (pricer.work, @share_per_operand * size_of(term))
  pricer.start_job(budgets.for_plain_gains(start, share))
  var forms = [term].list()
  if is_compact(term) {
    forms.append(plain_forms(term, @sums, edit pricer))
  } else {
    forms.push(@in_inner_terms(term, edit pricer))
  }

  if @makes_passes {
    // If inner terms were searched, this goes on with the last one's budget.
    plans = @starts_for_passes(term, room, edit pricer)
    pricer.start_job(budgets.for_term_pass(start, pricer.work, share))
    for plan in plans { forms.push(after_a_pass(plan.expression, room, edit pricer)) }
  }

  var best = pricer.counted(term) else return term
  for form in forms {
    // A split may have no value at the stand-ins that check a plan.
    if can_check(form, term, pricer.declared) { _ = pricer.offer(edit best, form, room) }
  }

  pricer.forget()
  best.expression
}

// The term's plan with its likeliest choice of splits, and with none.
fn TermSearch.starts_for_passes(
  self,
  term: Expression,
  room: Int,
  edit pricer: Pricer,
) -> List<Priced> {
  choices = likeliest_choices(term, @sums, room, edit pricer)
  splits = choices.filter_map(form => pricer.planned(form))
  [splits.min_by(plan => plan.cost), pricer.planned(term)].filter_map(it => it)
}

// Multiplying out gains the most, so that's all that is done if there's little work left.
fn after_a_pass(term: Expression, room: Int, edit pricer: Pricer) -> Expression {
  pass: Pass = if pricer.can_afford(budgets.work_to_pass_over(term)) { :first } else { :sweeps }
  pass.over(term, Place { room, nesting: 1 }, edit pricer)
}

// Searches the compact terms of each sum that's inside a part.
// allow(may-not-terminate): each call is for a term or a factor of the part.
fn TermSearch.in_inner_terms(
  self,
  part: Expression,
  edit pricer: Pricer,
  is_term: Bool = false,
) -> Expression {
  if is_term and not is_sum(part) and is_compact(part) {
    return @in_term(part, max_formula_depth, edit pricer)
  }

  match part {
    :operand(_) | :number(_) | :identity(_) => part
    :transpose(inner) => :transpose(@in_inner_terms(inner, edit pricer))
    :inverse(inner) => :inverse(@in_inner_terms(inner, edit pricer))
    :binary(operator, left, right) => {
      first = @in_inner_terms(left, edit pricer, operator.is_sum)
      :binary(operator, first, @in_inner_terms(right, edit pricer, operator.is_sum))
    }
  }
}
