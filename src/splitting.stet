// Rewrites a formula with some of its inverted sums split. The caller chooses which, and how.
import ./expression { Expression, max_formula_depth }
import ./inverted_sums { InvertedSums }
import ./limits { is_too_deep_to_split }
import ./pieces { Piece, product_of }
import ./pricing { fits }
import ./terms { changed_terms, grouped_like, is_sum, signs_in }
import ./woodbury { has_thin_term }

// The piece at this place in a product is an inverted sum, which has at least one way to be split.
pub data Site { pieces: [Piece], at: Size, ways: [Expression] }

// `choose` returns one of a site's ways, or none to keep its sum. It's asked about terms from the
// left, about factors from the right, and about a sum after those inside it. The result is at most
// `room` deep, if the formula is.
pub fn split(
  formula: Expression,
  sums: InvertedSums,
  choose: fn(Site) -> Expression?,
  room: Int = max_formula_depth,
) -> Expression {
  in_part(formula, sums, choose, room, 0)
}

// The same for a product, as its pieces. It also returns all the ways to split each piece.
pub fn split_pieces(
  product: Expression,
  sums: InvertedSums,
  choose: fn(Site) -> Expression?,
) -> (List<Piece>, List<List<Expression>>) {
  in_pieces(sums.exposed_in(product), sums, choose, max_formula_depth, 0)
}

// `nesting` is how many inverted sums with a thin term the part is in.
// allow(may-not-terminate): each call is for a term or a factor of the part.
fn in_part(
  part: Expression,
  sums: InvertedSums,
  choose: fn(Site) -> Expression?,
  room: Int,
  nesting: Int,
) -> Expression {
  if signs_in(part) == 0 { return part }
  if is_sum(part) {
    terms = changed_terms(
      part,
      room,
      (term, term_room) => in_part(term, sums, choose, term_room, nesting),
    )
    return grouped_like(part, terms).signed()
  }

  // A product in which nothing is split stays as it's written.
  written = sums.exposed_in(part)
  (pieces, _) = in_pieces(written, sums, choose, room, nesting)
  if pieces == written { return part }
  changed = product_of(pieces)
  if fits(changed, room) { changed } else { part }
}

fn in_pieces(
  take pieces: List<Piece>,
  sums: InvertedSums,
  choose: fn(Site) -> Expression?,
  room: Int,
  nesting: Int,
) -> (List<Piece>, List<List<Expression>>) {
  var ways = List.filled(pieces.size, List<Expression>())
  for at in reverse 0..pieces.size {
    levels = pieces.size - max(at, 1)
    pieces[at].expression = in_piece(pieces[at].expression, sums, choose, room - levels, nesting)
    :inverse(sum) = pieces[at].expression else continue
    if is_too_deep_to_split(sum, nesting) { continue }

    ways[at] = sums.ways(sum)
    if ways[at].is_empty() { continue }
    if choose(Site { pieces, at, ways: ways[at] }) is some(way) { pieces[at].expression = way }
  }

  (pieces, ways)
}

fn in_piece(
  piece: Expression,
  sums: InvertedSums,
  choose: fn(Site) -> Expression?,
  room: Int,
  nesting: Int,
) -> Expression {
  :inverse(inner) = piece else return in_part(piece, sums, choose, room, nesting)
  deeper = if has_thin_term(inner, sums.declared) { nesting + 1 } else { nesting }
  :inverse(in_part(inner, sums, choose, room - 1, deeper))
}
