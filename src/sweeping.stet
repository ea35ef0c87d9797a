// Multiplies out the sums in a product of any length, one at a time and for as long as that pays.
import ./budgets { Budget }
import ./distributing { Neighbours }
import ./expression { Expression }
import ./limits { largest_swept_sum }
import ./pieces { Piece, pieces_of, product_of, shape_of_run }
import ./pricing { Priced, Pricer }
import ./terms { Term, grouped_like, in_a_row, is_sum, size_of, terms_of }

// `best` is a product, and stays at most `room` deep. Its sums are tried from the right and then
// from the left, since a vector at either end makes each one pay in turn.
pub fn sweep(edit best: Priced, room: Int, edit pricer: Pricer) {
  size = size_of(best.expression)
  var state = Sweep {
    pieces: pieces_of(best.expression, pricer.declared),
    room,
    max_size: largest_swept_sum(size),
    budget: budgets.for_sweep(pricer.work, size),
  }

  var at = state.pieces.size
  while at > 0 { at = state.try_sum(at - 1, edit best, edit pricer) }
  while at < state.pieces.size { at = state.try_sum(at, edit best, edit pricer) + 1 }
}

// A sum, or a product that has no sum as a factor, stays as it is.
pub fn swept(take part: Expression, room: Int, edit pricer: Pricer) -> Expression {
  if is_sum(part) or not pieces_of(part, pricer.declared).any(it => is_sum(it.expression)) {
    return part
  }

  var best = pricer.planned(part) else return part
  sweep(edit best, room, edit pricer)
  best.expression
}

type Sweep { pieces: List<Piece>, room: Int, max_size: Int, budget: Budget }

// Multiplies a piece out in the best way that pays, if any does, and returns its place afterward.
fn Sweep.try_sum(edit self, at: Size, edit best: Priced, edit pricer: Pricer) -> Size {
  has_stopped = pricer.is_spent() or not pricer.is_within(@budget)
  if has_stopped or not is_sum(@pieces[at].expression) { return at }

  var kept: (Size, List<Piece>)? = none
  for before in reaches(@pieces[..at].reversed(), piece => piece.shape.rows) {
    for after in reaches(@pieces[at + 1..], piece => piece.shape.columns) {
      if before + after == 0 { continue }
      (start, end) = (at - before, at + 1 + after)
      @budget.charge(budgets.work_to_group(@pieces.size))
      sum = cheaper_as_sum(@pieces[start..end], before, @max_size, edit pricer) else continue
      next = @pieces[..start] + [sum] + @pieces[end..]
      if pricer.offer(edit best, product_of(next), @room) { kept = (start, next) }
    }
  }

  (place, pieces) = kept else return at
  @pieces = pieces
  place
}

// How many of the neighbours on one side to try: none, one, up to the first matrix, and up to where
// the product is narrowest. They're given nearest first, and `width` is the size of one's far side.
fn reaches(neighbours: [Piece], width: fn(Piece) -> Int) -> List<Size> {
  var found: List<Size> = [0], narrowest: (Int, Size)? = none
  for at, piece in neighbours {
    if at == 0 or (narrowest is none and not piece.is_scalar()) { found.push(at + 1) }
    if not piece.is_scalar() and not (narrowest is some((least, _)) and least <= width(piece)) {
      narrowest = (width(piece), at + 1)
    }
  }

  if narrowest is some((_, count)) { found.push_unique(count) }
  found
}

// The run with its sum multiplied out over the rest of it, if that counts less than the run does.
fn cheaper_as_sum(run: [Piece], at: Size, max_size: Int, edit pricer: Pricer) -> Piece? {
  neighbours = Neighbours { left: run[..at], right: run[at + 1..] }
  sum = run[at].expression
  product = product_of(run)
  if 2 * size_of(product) - size_of(sum) > max_size { return none }

  forms = [
    neighbours.distributed(sum, pricer.declared),
    in_part(sum, neighbours, edit pricer),
  ].filter(form => size_of(form) <= max_size)
  best = try forms.filter_map(form => pricer.planned(form)).min_by(it => it.cost)
  if best.cost >= (try pricer.planned(product)).cost { return none }
  Piece { expression: best.expression, shape: shape_of_run(run) }
}

// The terms that are cheaper to add before they're multiplied stay together, as they would if the
// neighbours were taken out of them again.
fn in_part(sum: Expression, neighbours: Neighbours, edit pricer: Pricer) -> Expression {
  var slots = List<Term?>(), staying = List<Term>(), first: Size? = none
  for at, term in terms_of(sum) {
    multiplied = neighbours.times(term, pricer.declared)
    if pricer.is_cheaper_to_add(term.expression, multiplied.expression) {
      staying.push(term)
      first = first else at
      slots.push(none)
    } else {
      slots.push(multiplied)
    }
  }

  if first is some(at) {
    slots[at] = neighbours.times(in_a_row(staying), pricer.declared)
  }

  grouped_like(sum, slots).signed()
}
