// A quicker way to price a formula, for a search that has hundreds of terms to get through.
//
// Only its rewriting is counted, and each large sum in a product is planned once and then goes by a
// name, as an operand does. So the plan has the right value, but may not be the cheapest.
part of pricing

// allow(may-not-terminate): each call is for a sum inside the formula.
fn Pricer.estimated(edit self, formula: Expression) -> Priced? {
  size = size_of(formula)
  if size > largest_outlined {
    @work += size
    return rewritten(formula, @declared)
  }

  outline = try @outline(formula, false)

  // Copying the named sums takes some time too.
  lengths = terms_of(outline).map(term => size_of(term.expression))
  @work += size / 6 + lengths.sum(length => length + budgets.work_to_group(length))

  var plan = try rewritten(outline, @declared)
  plan.cost += @fill_in(edit plan.expression)
  if fits_in(plan.expression, max_formula_depth) { plan } else { none }
}

// The cheaper of a formula and its rewriting.
fn rewritten(formula: Expression, declared: Declared) -> Priced? {
  {
    (before, chain) = analysis.analyze(formula, declared)
    (after, _) = analysis.analyze(grouping.cheapest(chain), declared)
    Priced.of(if after.cost <= before.cost { after } else { before })
  } catch refusal {
    return passed_over(refusal)
  }
}

fn Pricer.outline(edit self, part: Expression, is_factor: Bool) -> Expression? {
  if is_factor and is_sum(part) and size_of(part) > largest_unnamed {
    return :operand(try @name_of(part))
  }

  match part {
    :operand(_) | :number(_) | :identity(_) => part
    :transpose(inner) => :transpose(try @outline(inner, true))
    :inverse(inner) => :inverse(try @outline(inner, true))
    :binary(operator, left, right) => {
      first = try @outline(left, not operator.is_sum)
      :binary(operator, first, try @outline(right, not operator.is_sum))
    }
  }
}

// No operand's name has a #, and nor does a step's.
fn Pricer.name_of(edit self, sum: Expression) -> Text? {
  if @names.get(sum) is some(known) { return known }
  plan = try @estimated(sum)
  name = "#{@named.size}"
  @declared[name] = plan.facts
  @named[name] = plan
  @names[sum] = name
  name
}

// Puts each named sum's plan in its place, and returns what they count.
fn Pricer.fill_in(self, edit outline: Expression) -> Count {
  if outline is :operand(name) and @named.get(name) is some(sum) {
    outline = sum.expression
    return sum.cost
  }

  match edit outline {
    :operand(_) | :number(_) | :identity(_) => 0
    :transpose(inner) | :inverse(inner) => @fill_in(edit inner)
    :binary(_, left, right) => @fill_in(edit left) + @fill_in(edit right)
  }
}
