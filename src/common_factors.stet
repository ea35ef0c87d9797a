// Finds the factors that terms of a sum have in common, and takes them out.
import ./analysis
import ./expression { Expression, identity_of }
import ./operands { Declared }
import ./pieces {
  Piece, opened_pieces_of, piece_of, pieces_of, product_of, shape_of_run, with_scalars_closed,
}
import ./spelling { spelled }
import ./terms { Term, grouped_like, in_a_row, terms_of }

pub type Side = left | right

// The term at this place is `common` times `rest`, or on the right, `rest` times `common`.
pub data Member { at: Size, common: Expression, rest: Term }

// The members' common factors are equal. They're in their terms' order, and a term is there twice
// if it has the same scalar twice.
pub data Group { side: Side, members: List<Member> }

// Equal keys mean equal values.
data Key { side: Side, scalars: List<Text>, matrices: List<Text> }

fn Key.of(side: Side, scalars: [Int], matrices: [Int], names: [Text]) -> Key {
  Key {
    side,
    scalars: scalars.map(at => names[at]).sorted(),
    matrices: matrices.map(at => names[at]),
  }
}

// Every group of two or more terms whose common factor has at most `longest` matrices.
pub fn groups_of(terms: [Term], longest: Size, declared: Declared) -> List<Group> {
  grouped(terms, :up_to(longest), declared, _ => true)
}

// Every group of two or more terms that differ only in their scalars, among those that are wanted.
// Their rests are scalars.
pub fn like_terms(
  terms: [Term],
  declared: Declared,
  is_wanted: fn(Expression) -> Bool,
) -> List<Group> {
  if terms.count(term => is_wanted(term.expression)) < 2 { return [] }
  grouped(terms, :all, declared, is_wanted)
}

// How many of a term's matrices are taken out.
type Taking = up_to(Size) | all

// Few splits are shared, so each only has its places until it's known to be.
data Found { at: Size, reading: Size, taken: List<Int> }

fn grouped(
  terms: [Term],
  taking: Taking,
  declared: Declared,
  is_wanted: fn(Expression) -> Bool,
) -> List<Group> {
  readings = terms.map(term => if is_wanted(term.expression) {
    readings_of(term.expression, declared)
  } else {
    List<List<Piece>>()
  })

  var found = Map<Key, List<Found>>(), spellings = Map<Expression, Text>()
  for at, own in readings {
    var seen = Set<Key>()
    for reading, pieces in own {
      names = names_of(pieces, edit spellings, declared) else continue
      splits = splits_of(pieces, names, taking).filter(split => not seen.has(split.key))
      for Split { key, taken } in take splits {
        found.get_or_insert(key, []).push(Found { at, reading, taken })
        seen.add(key)
      }
    }
  }

  found.retain((_, shared) => shared[0].at != shared[shared.size - 1].at)
  found.map((key, shared) => Group {
    side: key.side,
    members: shared.map(it => {
      (common, rest) = split(readings[it.at][it.reading], it.taken, key.side, taking, declared)
      Member {
        at: it.at,
        common,
        rest: Term { expression: rest, is_negative: terms[it.at].is_negative },
      }
    }),
  })
}

// The lists of pieces that a term may be read as. A run such as u' * v may be a scalar, or its u'
// may be the common factor.
fn readings_of(term: Expression, declared: Declared) -> List<List<Piece>> {
  var found = List<List<Piece>>()
  for pieces in [pieces_of(term, declared), opened_pieces_of(term, declared)] {
    found.push_unique(pieces)
    found.push_unique(with_scalars_closed(pieces))
    for at, piece in pieces {
      if piece.shape.rows == 1 and not piece.is_scalar() {
        found.push_unique(with_scalars_closed(pieces, spared: at))
      }
    }
  }

  found
}

data Split { key: Key, taken: List<Int> }

// Matrices come off one end, along with no scalar, any one scalar, or the scalars nearest that end.
fn splits_of(pieces: [Piece], names: [Text], taking: Taking) -> List<Split> {
  // The earlier side wins a tie, and a sum of scalars reads best in front.
  sides = if taking == :all { [Side.right, :left] } else { [Side.left, :right] }
  var found = List<Split>()
  for side in sides {
    (scalars, matrices) = places_from(side, pieces)
    (fewest, most) = match taking {
      :up_to(longest) => (0, min(longest, matrices.size))
      :all => (max(1, matrices.size), matrices.size)
    }

    for chosen in choices_of(scalars) {
      for count in fewest..=most {
        taken = chosen + matrices[..count]
        if taken.is_empty() { continue }
        found.push(Split { key: Key.of(side, chosen, matrices[..count], names), taken })
      }
    }
  }

  found
}

fn names_of(pieces: [Piece], edit known: Map<Expression, Text>, declared: Declared) -> List<Text>? {
  var names = List<Text>()
  for Piece { expression, .. } in pieces {
    if not known.has(expression) {
      // It can only be refused for being too deep.
      (_, chain) = analysis.analyze(expression, declared) catch _ { return none }
      known[expression] = spelled(chain)
    }

    names.push(known[expression])
  }

  names
}

// The places of the scalars and of the matrices, starting from one end.
fn places_from(side: Side, pieces: [Piece]) -> (List<Int>, List<Int>) {
  places = List.filled_by(pieces.size, at => if side == :left { at } else { pieces.size - 1 - at })
  (places.filter(at => pieces[at].is_scalar()), places.filter(at => not pieces[at].is_scalar()))
}

fn choices_of(scalars: [Int]) -> List<List<Int>> {
  var choices = List.filled_by(scalars.size + 1, count => scalars[..count].list())
  for scalar in scalars { choices.push_unique([scalar]) }
  choices
}

// The product of the pieces at these places, and of the rest.
fn split(
  pieces: [Piece],
  taken: [Int],
  side: Side,
  taking: Taking,
  declared: Declared,
) -> (Expression, Expression) {
  var common = List<Piece>(), rest = List<Piece>()
  for at, piece in pieces {
    if taken.has(at) { common.push(piece) } else { rest.push(piece) }
  }

  shape = shape_of_run(common)
  size = if taking == :all { 1 } else if side == :left { shape.columns } else { shape.rows }
  if rest.is_empty() or (size > 1 and rest.all(piece => piece.is_scalar())) {
    rest.push(piece_of(identity_of(size), declared))
  }

  (product_of(common), product_of(rest))
}

// The one term that a group's members become, given the sum of their rests.
pub fn Group.merged(self, common: Expression, take rests: Term) -> Term {
  Term { expression, is_negative } = take rests
  (left, right) = if @side == :left { (common, expression) } else { (expression, common) }
  Term { expression: :binary(:multiply, left, right), is_negative }
}

// Every way to take one group's factor out of two or more terms. That's exponential in the terms.
pub fn taken_out(sum: Expression, groups: [Group]) -> List<Expression> {
  terms = terms_of(sum)
  var found = Set<Expression>()
  for group in groups {
    for members in subsets_of(group.members) {
      for merged in mergers_of(Group { side: group.side, members }, sum, terms.size) {
        found.extend(placings_of(merged, members.map(member => member.at), sum, terms))
      }
    }
  }

  found.keys()
}

// Those with two or more members, each of a different term.
fn subsets_of(members: [Member]) -> List<List<Member>> {
  var subsets: List<List<Member>> = [[]]
  for member in members {
    open = subsets.filter(subset => subset.last()?.at != member.at)
    subsets.append(open.map(subset => subset + [member]))
  }

  subsets.filter(subset => subset.size > 1)
}

// The rests may keep their parentheses or not, and a first - may stay inside them or not.
fn mergers_of(group: Group, sum: Expression, size: Size) -> List<Term> {
  var slots = List<Term?>.filled(size, none)
  for member in group.members { slots[member.at] = member.rest }

  var found = List<Term>()
  for rests in [grouped_like(sum, slots), in_a_row(group.members.map(member => member.rest))] {
    with_sign = Term { expression: (copy rests).signed() }
    for member in group.members {
      found.push_unique(group.merged(member.common, rests))
      found.push_unique(group.merged(member.common, with_sign))
    }
  }

  found
}

// The merged term may stand anywhere from the first place that it replaces to the last.
fn placings_of(merged: Term, places: [Size], sum: Expression, terms: [Term]) -> List<Expression> {
  var others = terms.map(term => some(term))
  for at in places { others[at] = none }

  var found = List<Expression>()
  for at in places[0]..=places[places.size - 1] {
    row = others[..at].filter_map(it => it) + [merged] + others[at..].filter_map(it => it)
    found.push(in_a_row(row).signed())
    if places.has(at) {
      var slots = copy others
      slots[at] = merged
      found.push(grouped_like(sum, slots).signed())
    }
  }

  found
}
