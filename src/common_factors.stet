// Finds the factors that terms of a sum have in common, and takes them out.
import ./expression { Dimension, Expression, identity_of }
import ./groups { Group, Member, Selection, Side, groups_by, places_from, scalar_choices }
import ./operands { Declared }
import ./pieces { Piece, product_of }
import ./terms { Term, grouped_like, in_a_row, terms_of }

// Every group of two or more terms whose common factor has at most `longest` matrices.
pub fn groups_of(terms: [Term], longest: Size, declared: Declared) -> List<Group> {
  groups_by(
    terms.map(term => some(term)),
    declared,
    pieces => ends_of(pieces, longest),
    with_shape_kept,
  )
}

// Any number of matrices come off one end, with or without scalars.
fn ends_of(pieces: [Piece], longest: Size) -> List<Selection> {
  var found = List<Selection>()
  for side in [Side.left, :right] {
    (all_scalars, matrices) = places_from(side, pieces)
    for scalars in scalar_choices(all_scalars) {
      fewest = if scalars.is_empty() { 1 } else { 0 }
      for count in fewest..=min(longest, matrices.size) {
        found.push(Selection { side, scalars, matrices: matrices[..count] })
      }
    }
  }

  found
}

// A rest that has no matrix gets an identity, so that it can be added to those that have one.
fn with_shape_kept(rest: [Piece], size: Dimension) -> Expression {
  if rest.is_empty() { return identity_of(size) }
  if size == 1 or rest.any(piece => not piece.is_scalar()) { return product_of(rest) }
  :binary(:multiply, product_of(rest), identity_of(size))
}

// Every way to take one group's factor out of two or more terms. That's exponential in the terms.
pub fn taken_out(sum: Expression, groups: [Group]) -> List<Expression> {
  terms = terms_of(sum)
  var found = Set<Expression>()
  for group in groups {
    for members in subsets_of(group.members) {
      for merged in mergers_of(Group { side: group.side, members }, sum, terms.size) {
        found.extend(placings_of(merged, members.map(member => member.at), sum, terms))
      }
    }
  }

  found.keys()
}

// Those with two or more members, each of a different term.
fn subsets_of(members: [Member]) -> List<List<Member>> {
  var subsets: List<List<Member>> = [[]]
  for member in members {
    open = subsets.filter(subset => subset.last()?.at != member.at)
    subsets.append(open.map(subset => subset + [member]))
  }

  subsets.filter(subset => subset.size > 1)
}

// The rests may keep their parentheses or not, and a first - may stay inside them or not.
fn mergers_of(group: Group, sum: Expression, size: Size) -> List<Term> {
  var slots = List<Term?>.filled(size, none)
  for member in group.members { slots[member.at] = member.rest }

  var found = List<Term>()
  for rests in [grouped_like(sum, slots), in_a_row(group.members.map(member => member.rest))] {
    with_sign = Term { expression: (copy rests).signed() }
    for member in group.members {
      found.push_unique(group.merged(member.common, rests))
      found.push_unique(group.merged(member.common, with_sign))
    }
  }

  found
}

// The merged term may stand anywhere from the first place that it replaces to the last.
fn placings_of(merged: Term, places: [Size], sum: Expression, terms: [Term]) -> List<Expression> {
  var others = terms.map(term => some(term))
  for at in places { others[at] = none }

  var found = List<Expression>()
  for at in places[0]..=places[places.size - 1] {
    row = others[..at].filter_map(it => it) + [merged] + others[at..].filter_map(it => it)
    found.push(in_a_row(row).signed())
    if places.has(at) {
      var slots = copy others
      slots[at] = merged
      found.push(grouped_like(sum, slots).signed())
    }
  }

  found
}
