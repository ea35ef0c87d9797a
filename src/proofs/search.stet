// What the search keeps true of its table, and of the groupings that it reads from it.
part of search

spec fn is_sound(run: Run, factors: [Profile], start: Int, end: Int) -> Bool {
  0 <= start < end <= factors.size
    and is_legal(run.value.move, :value, factors[start], start, end)
    and if run.inverse is some(way) {
      is_legal(way.move, :inverse, factors[start], start, end)
        and have_inverses(factors, start, end)
    }
}

spec fn is_legal(move: Move, goal: Goal, first: Profile, start: Int, end: Int) -> Bool {
  match move {
    :given if goal == :value => end == start + 1 and not first.is_inverted
    :given => end == start + 1 and (first.is_inverted or first.facts.is_orthogonal)
    :invert => true
    :join(_, _) => is_join(move, start, end)
  }
}

spec fn is_join(move: Move, start: Int, end: Int) -> Bool {
  move is :join(operator, cut) and not operator.is_sum and start < cut < end
}

spec fn have_inverses(factors: [Profile], start: Int, end: Int) -> Bool {
  every at, factor in factors {
    if start <= at < end { has_inverse(factor) }
  }
}

spec fn reaches(grouping: Grouping, factors: [Profile], span: Span, goal: Goal) -> Bool {
  Span { start, end } = span
  start < end <= factors.size
    and multiplied_out(grouping, goal == :inverse) == powers(factors)[start..end]
    and is_lawful(grouping, factors)
    and if have_inverses(factors, start, end) {
      may_invert(grouping, factors)
    } else {
      goal == :value
    }
}
