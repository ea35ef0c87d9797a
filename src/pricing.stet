// Prices the formulas that a search across sums tries, each as it would be planned by itself.
import ./analysis { Analysis }
import ./budgets { Budget }
import ./cost { Count }
import ./expression { Expression, max_formula_depth }
import ./facts { Facts }
import ./grouping
import ./limits { largest_outlined, largest_unnamed }
import ./operands { Declared }
import ./planning
import ./problem { Problem }
import ./shapes { fits_in }
import ./terms { is_sum, size_of, terms_of }

part estimates

pub data Priced { expression: Expression, cost: Count, facts: Facts }

pub fn Priced.of(take found: Analysis) -> Priced {
  Analysis { expression, shape, properties, cost, .. } = take found
  Priced { expression, cost, facts: Facts.of(shape, properties) }
}

// Whether it has each of the other's properties that can lower a count.
pub fn Priced.has_savings_of(self, other: Priced) -> Bool {
  (@facts.is_lower or not other.facts.is_lower)
    and (@facts.is_upper or not other.facts.is_upper)
    and (@facts.is_symmetric or not other.facts.is_symmetric)
}

pub type Accuracy =
  | exact
  // Prices are only estimates after `budgets.exact_prices`.
  | exact_at_first

pub type Pricer {
  // The formula's operands, and the sums that estimates have given names to.
  pub readonly declared: Declared,
  accuracy: Accuracy,
  // The search tries nothing new once this is spent.
  budget: Budget,
  pub readonly work: Int = 0,
  plans: Map<Expression, Priced?> = Map(),
  names: Map<Expression, Text> = Map(),
  named: Map<Text, Priced> = Map(),
}

pub fn Pricer.new(
  take declared: Declared,
  accuracy: Accuracy = :exact,
  budget: Budget = budgets.unlimited,
) -> Pricer {
  Pricer { declared, accuracy, budget }
}

pub fn Pricer.is_within(self, budget: Budget) -> Bool { budget.covers(@work) }

pub fn Pricer.is_spent(self) -> Bool { not @is_within(@budget) }

pub fn Pricer.can_afford(self, more_work: Int) -> Bool { @budget.covers(@work + more_work) }

// For a search that has several jobs, each with a budget of its own.
pub fn Pricer.start_job(edit self, budget: Budget) { @budget = budget }

// Frees the prices that are known, when the search has moved on to other formulas.
pub fn Pricer.forget(edit self) { @plans.clear() }

// The formula's plan, unless it's too deep.
pub fn Pricer.planned(edit self, formula: Expression) -> Priced? {
  if @plans.get(formula) is some(known) { return known }
  is_exact = @accuracy == :exact or @is_within(budgets.exact_prices)
  plan = if is_exact { @exact(formula) } else { @estimated(formula) }
  @plans[formula] = plan
  plan
}

fn Pricer.exact(edit self, formula: Expression) -> Priced? {
  @work += size_of(formula)
  Priced.of(planning.within_sums(formula, @declared).after) catch refusal {
    return passed_over(refusal)
  }
}

// The formula just as it's written, which is quicker if its products are planned already.
pub fn Pricer.counted(edit self, formula: Expression) -> Priced? {
  @work += size_of(formula)
  Priced.of(analysis.analyze(formula, @declared).0) catch refusal { return passed_over(refusal) }
}

// Whether a term counts less than another, along with adding it to a matrix like itself.
pub fn Pricer.is_cheaper_to_add(edit self, term: Expression, other: Expression) -> Bool {
  @planned(term) is some(a) and @planned(other) is some(b) and a.with_addition() < b.with_addition()
}

fn Priced.with_addition(self) -> Count { @cost + cost.of_binary(:add, @facts, @facts, @facts) }

// Replaces `best` with the formula's plan, if that counts less and is at most `room` deep.
pub fn Pricer.offer(edit self, edit best: Priced, formula: Expression, room: Int) -> Bool {
  if formula == best.expression { return false }
  plan = @planned(formula) else return false
  is_better = plan.cost < best.cost and fits(plan.expression, room)
  if is_better { best = plan }
  is_better
}

// Replaces `best` with a plan whose price may be an estimate, if it really counts less.
pub fn Pricer.confirm(edit self, edit best: Priced, plan: Priced) {
  if plan.cost < best.cost and @counted(plan.expression) is some(found) and found.cost < best.cost {
    best = found
  }
}

pub fn fits(formula: Expression, room: Int) -> Bool {
  Size.of(room) is some(levels) and fits_in(formula, levels)
}

fn passed_over(refusal: Problem) -> Priced? {
  if refusal is not :too_deep { panic("a rearranged formula was refused: {refusal}") }
  none
}
