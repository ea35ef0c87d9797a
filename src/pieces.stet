// Reads a product as a list of the pieces that are multiplied. Unlike a chain, it cancels nothing
// and splits no inverse, so it has the neighbours that a sum was written with.
import ./analysis
import ./chain { Chain, Factor }
import ./expression { Expression, identity_of }
import ./facts { Shape, one_by_one, shape_of_product }
import ./operands { Declared }
import ./scalars { separated }
import ./terms { signs_in }

// An operand, a number, an identity, a sum, an inverse, or a 1×1 product that's used as a scalar.
// In a list, each that isn't 1×1 has as many columns as the next such piece has rows.
pub data Piece { expression: Expression, shape: Shape }

pub fn Piece.is_scalar(self) -> Bool { @shape.is_scalar() }

// The shapes have to fit.
pub fn pieces_of(formula: Expression, declared: Declared) -> List<Piece> {
  match formula {
    :transpose(inner) => pieces_of(inner, declared).reversed().map(piece => piece.transposed())
    :binary(:multiply, left, right) => joined(pieces_of(left, declared), pieces_of(right, declared))
    :binary(:solve_left, left, right) =>
      joined([piece_of(:inverse(left), declared)], pieces_of(right, declared))
    :binary(:solve_right, left, right) =>
      joined(pieces_of(left, declared), [piece_of(:inverse(right), declared)])
    else => [piece_of(formula, declared)]
  }
}

// The formula with its inverses split and cancelled at every depth, as they are in its chain.
pub fn simplified(formula: Expression, declared: Declared) -> Expression {
  // It can only be refused for being too deep.
  (_, chain) = analysis.analyze(formula, declared) catch _ { return formula }
  product_of(written_out(chain))
}

// The pieces of the simplified formula, with the scalars moved out of each inverse.
pub fn opened_pieces_of(formula: Expression, declared: Declared) -> List<Piece> {
  (_, chain) = analysis.analyze(formula, declared) catch _ { return pieces_of(formula, declared) }
  factors = chain.factors.flat_map(factor => {
    parts = separated([factor])
    parts.scalars + parts.matrices
  })

  written_out(Chain { shape: chain.shape, factors })
}

// allow(may-not-terminate): it descends into nested chains, which are no deeper than the formula.
fn written_out(chain: Chain) -> List<Piece> {
  var pieces = chain.factors.map(factor => Piece {
    expression: if factor.is_inverted { :inverse(base_of(factor)) } else { base_of(factor) },
    shape: factor.facts.shape,
  })

  if pieces.is_empty() or shape_of_run(pieces) != chain.shape {
    pieces.push(Piece { expression: identity_of(chain.shape.rows), shape: chain.shape })
  }

  pieces
}

fn base_of(factor: Factor) -> Expression {
  match factor.base {
    :operand(used) if used.is_transposed => :transpose(:operand(used.name))
    :operand(used) => :operand(used.name)
    :number(numeral) => :number(numeral)
    :identity(size) => :identity(size)
    :sum(operator, left, right) =>
      :binary(operator, product_of(written_out(left)), product_of(written_out(right)))
    :product(inner) => product_of(written_out(inner))
  }
}

pub fn piece_of(take expression: Expression, declared: Declared) -> Piece {
  Piece { shape: shape_of(expression, declared), expression }
}

pub fn product_of(pieces: [Piece]) -> Expression {
  var product = copy pieces[0].expression
  for piece in pieces[1..] { product = :binary(:multiply, product, piece.expression) }
  product
}

// The pieces of a product of two products.
pub fn joined(take left: List<Piece>, take right: List<Piece>) -> List<Piece> {
  (a, b) = (shape_of_run(left), shape_of_run(right))
  if a.columns == b.rows { return left + right }
  if a.is_scalar() { as_scalars(left) + right } else { left + as_scalars(right) }
}

// A sum inside a 1×1 product keeps all of that product as its neighbours.
fn as_scalars(take pieces: List<Piece>) -> List<Piece> {
  if pieces.any(piece => not piece.is_scalar() and signs_in(piece.expression) > 0) {
    return [Piece { expression: product_of(pieces), shape: one_by_one }]
  }

  with_scalars_closed(pieces)
}

// Makes one piece of each run from a row to a column, such as u' * A * v, apart from the run that
// has the piece at `spared`.
pub fn with_scalars_closed(take pieces: List<Piece>, spared: Size? = none) -> List<Piece> {
  var end: Size? = none
  for at in reverse 0..pieces.size {
    if pieces[at].is_scalar() { continue }
    Shape { rows, columns } = pieces[at].shape
    if columns == 1 { end = at + 1 }
    if rows == 1 and end.take() is some(stop) and not (spared is some(it) and at <= it < stop) {
      scalar = Piece { expression: product_of(pieces[at..stop]), shape: one_by_one }
      pieces.replace_range(at, stop, [scalar])
    }
  }

  pieces
}

pub fn shape_of_run(pieces: [Piece]) -> Shape { shape_of_product(pieces, piece => piece.shape) }

fn Piece.transposed(take self) -> Piece {
  if @is_scalar() { return self }
  expression: Expression = match take @expression {
    :identity(size) => :identity(size)
    :inverse(inner) => :inverse(inner.transposed())
    :binary(operator, left, right) => :binary(operator, left.transposed(), right.transposed())
    other => other.transposed()
  }

  Piece { expression, shape: @shape.transposed() }
}

// The shapes have to fit, so most of a sum needn't be read.
pub fn shape_of(formula: Expression, declared: Declared) -> Shape {
  match formula {
    :operand(name) => declared[name].shape
    :number(_) => one_by_one
    :identity(size) => Shape { rows: size, columns: size }
    :transpose(inner) => shape_of(inner, declared).transposed()
    :inverse(inner) | :binary(:add | :subtract, inner, _) => shape_of(inner, declared)
    :binary(_, left, right) => {
      (a, b) = (shape_of(left, declared), shape_of(right, declared))
      if a.is_scalar() { return b }
      if b.is_scalar() { a } else { Shape { rows: a.rows, columns: b.columns } }
    }
  }
}
