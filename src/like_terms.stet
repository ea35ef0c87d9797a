// Gathers terms that differ only in their scalars, so that s * D + t * D becomes (s + t) * D.
import ./expression { Expression, identity_of }
import ./gathering { gathered }
import ./groups { Group, Selection, Side, groups_by, places_from, scalar_choices }
import ./limits { is_compact }
import ./operands { Declared }
import ./pieces { Piece, product_of }
import ./pricing { Pricer }
import ./terms { Term, terms_of }

// Gathers a sum's compact terms where that pays. The result is at most `room` deep, if the sum is.
pub fn with_like_terms_gathered(
  take sum: Expression,
  room: Int,
  edit pricer: Pricer,
) -> Expression {
  groups = groups_of_like_terms(terms_of(sum), pricer.declared, is_compact)
  if groups.is_empty() { sum } else { gathered(sum, groups, room, edit pricer) }
}

// Every group of two or more terms that have the same matrices, among those that are wanted. Their
// rests are scalars, with 1 for a term that has none left.
pub fn groups_of_like_terms(
  terms: [Term],
  declared: Declared,
  is_wanted: fn(Expression) -> Bool,
) -> List<Group> {
  if terms.count(term => is_wanted(term.expression)) < 2 { return [] }
  wanted = terms.map(term => if is_wanted(term.expression) { some(term) } else { none })
  groups_by(wanted, declared, with_every_matrix, (scalars, _) => {
    if scalars.is_empty() { identity_of(1) } else { product_of(scalars) }
  })
}

// The earlier side wins a tie, and a sum of scalars reads best in front.
fn with_every_matrix(pieces: [Piece]) -> List<Selection> {
  if pieces.all(piece => piece.is_scalar()) { return [] }
  [Side.right, :left].flat_map(side => {
    (all_scalars, matrices) = places_from(side, pieces)
    scalar_choices(all_scalars).map(scalars => Selection { side, scalars, matrices })
  })
}
