// Finds the groups of a sum's terms that share some pieces. The caller says which pieces to try.
import ./analysis
import ./expression { Dimension, Expression }
import ./operands { Declared }
import ./pieces {
  Piece, opened_pieces_of, pieces_of, product_of, shape_of_run, with_scalars_closed,
}
import ./spelling { spelled }
import ./terms { Term }

pub type Side = left | right

// The term at this place is `common` times `rest`, or on the right, `rest` times `common`.
pub data Member { at: Size, common: Expression, rest: Term }

// The members' common factors are equal. They're in their terms' order, and a term is there twice
// if it has the same scalar twice.
pub data Group { side: Side, members: List<Member> }

// The one term that a group's members become, given the sum of their rests.
pub fn Group.merged(self, common: Expression, take rests: Term) -> Term {
  Term { expression, is_negative } = take rests
  (left, right) = if @side == :left { (common, expression) } else { (expression, common) }
  Term { expression: :binary(:multiply, left, right), is_negative }
}

// The places of the pieces that might be taken out of a term, on one side.
pub data Selection { side: Side, scalars: List<Int>, matrices: List<Int> }

// The places of the scalars and of the matrices, starting from one end.
pub fn places_from(side: Side, pieces: [Piece]) -> (List<Int>, List<Int>) {
  places = List.filled_by(pieces.size, at => if side == :left { at } else { pieces.size - 1 - at })
  (places.filter(at => pieces[at].is_scalar()), places.filter(at => not pieces[at].is_scalar()))
}

// No scalar, any one of them, or those that are nearest the end.
pub fn scalar_choices(scalars: [Int]) -> List<List<Int>> {
  var choices = List.filled_by(scalars.size + 1, count => scalars[..count].list())
  for scalar in scalars { choices.push_unique([scalar]) }
  choices
}

// Equal keys mean equal values.
data Key { side: Side, scalars: List<Text>, matrices: List<Text> }

fn Selection.key(self, names: [Text]) -> Key {
  Key {
    side: @side,
    scalars: @scalars.map(at => names[at]).sorted(),
    matrices: @matrices.map(at => names[at]),
  }
}

// Few selections are shared, so each only has its places until it's known to be.
data Found { at: Size, reading: Size, selection: Selection }

// Every group of two or more terms that have equal selections. A term that's none is in no group.
// `write_rest` is given a term's other pieces, and the common factor's size on the side facing
// them.
pub fn groups_by(
  terms: [Term?],
  declared: Declared,
  selections_of: fn([Piece]) -> List<Selection>,
  write_rest: fn([Piece], Dimension) -> Expression,
) -> List<Group> {
  readings = terms.map(term => term.map(it => readings_of(it.expression, declared)) else [])
  var found = Map<Key, List<Found>>(), spellings = Map<Expression, Text>()
  for at, own in readings {
    var seen = Set<Key>()
    for reading, pieces in own {
      names = names_of(pieces, edit spellings, declared) else continue
      var keys = List<Key>()
      for selection in take selections_of(pieces) {
        key = selection.key(names)
        if seen.has(key) { continue }
        found.get_or_insert(key, []).push(Found { at, reading, selection })
        keys.push(key)
      }

      for key in take keys { seen.add(key) }
    }
  }

  found.retain((_, shared) => shared[0].at != shared[shared.size - 1].at)
  found.map((key, shared) => Group {
    side: key.side,
    members: shared.map(Found { at, reading, selection } => {
      (common, rest) = selection.parted(readings[at][reading])
      shape = shape_of_run(common)
      expression = write_rest(rest, if key.side == :left { shape.columns } else { shape.rows })
      is_negative = terms[at] is some(term) and term.is_negative
      Member { at, common: product_of(common), rest: Term { expression, is_negative } }
    }),
  })
}

// The pieces that are selected, and the rest.
fn Selection.parted(self, pieces: [Piece]) -> (List<Piece>, List<Piece>) {
  var selected = List<Piece>(), rest = List<Piece>()
  for at, piece in pieces {
    if @scalars.has(at) or @matrices.has(at) { selected.push(piece) } else { rest.push(piece) }
  }

  (selected, rest)
}

// The lists of pieces that a term may be read as. A run such as u' * v may be a scalar, or its u'
// may be the common factor.
fn readings_of(term: Expression, declared: Declared) -> List<List<Piece>> {
  var found = List<List<Piece>>()
  for pieces in [pieces_of(term, declared), opened_pieces_of(term, declared)] {
    found.push_unique(pieces)
    found.push_unique(with_scalars_closed(pieces))
    for at, piece in pieces {
      if piece.shape.rows == 1 and not piece.is_scalar() {
        found.push_unique(with_scalars_closed(pieces, spared: at))
      }
    }
  }

  found
}

fn names_of(pieces: [Piece], edit known: Map<Expression, Text>, declared: Declared) -> List<Text>? {
  var names = List<Text>()
  for Piece { expression, .. } in pieces {
    if not known.has(expression) {
      // It can only be refused for being too deep.
      (_, chain) = analysis.analyze(expression, declared) catch _ { return none }
      known[expression] = spelled(chain)
    }

    names.push(known[expression])
  }

  names
}
