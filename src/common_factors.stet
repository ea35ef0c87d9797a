// Finds the factors that terms of a sum have in common, and takes them out.
import ./analysis
import ./expression { Expression }
import ./grouping { spell_identity }
import ./operands { Declared }
import ./pieces {
  Piece, opened_pieces_of, piece_of, pieces_of, product_of, shape_of_run, with_scalars_closed,
}
import ./spelling { spelled }
import ./terms { Term, grouped_like, in_a_row, terms_of }

pub type Side = left | right

// The term at this place is `common` times `rest`, or on the right, `rest` times `common`.
pub data Member { at: Size, common: Expression, rest: Term }

// The members' common factors are equal. They're in their terms' order, and a term is there twice
// if it has the same scalar twice.
pub data Group { side: Side, members: List<Member> }

// Equal keys mean equal values.
data Key { side: Side, scalars: List<Text>, matrices: List<Text> }

fn Key.of(side: Side, scalars: [Int], matrices: [Int], names: [Text]) -> Key {
  Key {
    side,
    scalars: scalars.map(at => names[at]).sorted(),
    matrices: matrices.map(at => names[at]),
  }
}

// Every group of two or more terms whose common factor has at most `longest` matrices.
pub fn groups_of(terms: [Term], longest: Size, declared: Declared) -> List<Group> {
  grouped(terms, declared, reading => splits_of(reading, longest, declared))
}

// Every group of two or more terms that differ only in their scalars. Their rests are scalars.
pub fn like_terms(terms: [Term], declared: Declared) -> List<Group> {
  if terms.size < 2 { return [] }
  grouped(terms, declared, reading => scalings_of(reading, declared))
}

fn grouped(terms: [Term], declared: Declared, ways: fn([Piece]) -> List<Split>) -> List<Group> {
  var found = Map<Key, List<Member>>()
  for at, term in terms {
    var seen = Set<Key>()
    for reading in readings_of(term.expression, declared) {
      splits = ways(reading).filter(split => not seen.has(split.key))
      for Split { key, common, rest } in take splits {
        member = Member {
          at,
          common,
          rest: Term { expression: rest, is_negative: term.is_negative },
        }

        found.get_or_insert(key, []).push(member)
        seen.add(key)
      }
    }
  }

  found.retain((_, members) => members[0].at != members[members.size - 1].at)
  found.map((key, members) => Group { side: key.side, members })
}

// The lists of pieces that a term may be read as. A run such as u' * v may be a scalar, or its u'
// may be the common factor.
fn readings_of(term: Expression, declared: Declared) -> List<List<Piece>> {
  var found = List<List<Piece>>()
  for pieces in [pieces_of(term, declared), opened_pieces_of(term, declared)] {
    found.push_unique(pieces)
    found.push_unique(with_scalars_closed(pieces))
    for at, piece in pieces {
      if piece.shape.rows == 1 and not piece.is_scalar() {
        found.push_unique(with_scalars_closed(pieces, spared: at))
      }
    }
  }

  found
}

data Split { key: Key, common: Expression, rest: Expression }

// Matrices come off one end, along with no scalar, any one scalar, or the scalars nearest that end.
fn splits_of(pieces: [Piece], longest: Size, declared: Declared) -> List<Split> {
  names = names_of(pieces, declared) else return []
  var found = List<Split>()
  for side in Side.all {
    (scalars, matrices) = places_from(side, pieces)
    for chosen in choices_of(scalars) {
      for count in 0..=min(longest, matrices.size) {
        taken = chosen + matrices[..count]
        if taken.is_empty() { continue }

        key = Key.of(side, chosen, matrices[..count], names)
        (common, rest) = split(pieces, taken, side, declared)
        found.push(Split { key, common, rest })
      }
    }
  }

  found
}

// All the matrices come off, and leave the other scalars or a 1. Those go in front if it's a tie.
fn scalings_of(pieces: [Piece], declared: Declared) -> List<Split> {
  names = names_of(pieces, declared) else return []
  var found = List<Split>()
  for side in [Side.right, :left] {
    (scalars, matrices) = places_from(side, pieces)
    if matrices.is_empty() { break }
    for chosen in choices_of(scalars) {
      (common, rest) = parted(pieces, chosen + copy matrices)
      found.push(Split {
        key: Key.of(side, chosen, matrices, names),
        common: product_of(common),
        rest: if rest.is_empty() { spell_identity(1) } else { product_of(rest) },
      })
    }
  }

  found
}

fn names_of(pieces: [Piece], declared: Declared) -> List<Text>? {
  var names = List<Text>()
  for piece in pieces {
    // It can only be refused for being too deep.
    (_, chain) = analysis.analyze(piece.expression, declared) catch _ { return none }
    names.push(spelled(chain))
  }

  names
}

// The places of the scalars and of the matrices, starting from one end.
fn places_from(side: Side, pieces: [Piece]) -> (List<Int>, List<Int>) {
  places = List.filled_by(pieces.size, at => if side == :left { at } else { pieces.size - 1 - at })
  (places.filter(at => pieces[at].is_scalar()), places.filter(at => not pieces[at].is_scalar()))
}

fn choices_of(scalars: [Int]) -> List<List<Int>> {
  var choices = List.filled_by(scalars.size + 1, count => scalars[..count].list())
  for scalar in scalars { choices.push_unique([scalar]) }
  choices
}

// The product of the pieces at these places, and of the rest.
fn split(
  pieces: [Piece],
  taken: [Int],
  side: Side,
  declared: Declared,
) -> (Expression, Expression) {
  var (common, rest) = parted(pieces, taken)
  shape = shape_of_run(common)
  size = if side == :left { shape.columns } else { shape.rows }
  if rest.is_empty() or (size > 1 and rest.all(piece => piece.is_scalar())) {
    rest.push(piece_of(spell_identity(size), declared))
  }

  (product_of(common), product_of(rest))
}

fn parted(pieces: [Piece], taken: [Int]) -> (List<Piece>, List<Piece>) {
  var common = List<Piece>(), rest = List<Piece>()
  for at, piece in pieces {
    if taken.has(at) { common.push(piece) } else { rest.push(piece) }
  }

  (common, rest)
}

// The one term that a group's members become, given the sum of their rests.
pub fn Group.merged(self, common: Expression, take rests: Term) -> Term {
  Term { expression, is_negative } = take rests
  (left, right) = if @side == :left { (common, expression) } else { (expression, common) }
  Term { expression: :binary(:multiply, left, right), is_negative }
}

// Every way to take one group's factor out of two or more terms. That's exponential in the terms.
pub fn taken_out(sum: Expression, groups: [Group]) -> List<Expression> {
  terms = terms_of(sum)
  var found = Set<Expression>()
  for group in groups {
    for members in subsets_of(group.members) {
      for merged in mergers_of(Group { side: group.side, members }, sum, terms.size) {
        found.extend(placings_of(merged, members.map(member => member.at), sum, terms))
      }
    }
  }

  found.keys()
}

// Those with two or more members, each of a different term.
fn subsets_of(members: [Member]) -> List<List<Member>> {
  var subsets: List<List<Member>> = [[]]
  for member in members {
    open = subsets.filter(subset => subset.last()?.at != member.at)
    subsets.append(open.map(subset => subset + [member]))
  }

  subsets.filter(subset => subset.size > 1)
}

// The rests may keep their parentheses or not, and a first - may stay inside them or not.
fn mergers_of(group: Group, sum: Expression, size: Size) -> List<Term> {
  var slots = List<Term?>.filled(size, none)
  for member in group.members { slots[member.at] = member.rest }

  var found = List<Term>()
  for rests in [grouped_like(sum, slots), in_a_row(group.members.map(member => member.rest))] {
    with_sign = Term { expression: (copy rests).signed() }
    for member in group.members {
      found.push_unique(group.merged(member.common, rests))
      found.push_unique(group.merged(member.common, with_sign))
    }
  }

  found
}

// The merged term may stand anywhere from the first place that it replaces to the last.
fn placings_of(merged: Term, places: [Size], sum: Expression, terms: [Term]) -> List<Expression> {
  var others = terms.map(term => some(term))
  for at in places { others[at] = none }

  var found = List<Expression>()
  for at in places[0]..=places[places.size - 1] {
    row = others[..at].filter_map(it => it) + [merged] + others[at..].filter_map(it => it)
    found.push(in_a_row(row).signed())
    if places.has(at) {
      var slots = copy others
      slots[at] = merged
      found.push(grouped_like(sum, slots).signed())
    }
  }

  found
}
