// What's known about a matrix without seeing its numbers.
import ./expression { Dimension }

pub data Shape { rows: Dimension, columns: Dimension }

pub Shape is Shown {
  fn text(self) -> Text { "{@rows}×{@columns}" }
}

pub fn Shape.is_square(self) -> Bool { @rows == @columns }

pub fn Shape.is_scalar(self) -> Bool { @rows == 1 and @columns == 1 }

pub fn Shape.transposed(self) -> Shape { Shape { rows: @columns, columns: @rows } }

pub const one_by_one = Shape { rows: 1, columns: 1 }

// The factors have to fit. Scalars don't change a product's shape.
pub fn shape_of_product<T>(factors: [T], shape_of: fn(T) -> Shape) -> Shape {
  first = factors.first_where(it => not shape_of(it).is_scalar()) else return one_by_one
  last = factors.last_where(it => not shape_of(it).is_scalar()) else return one_by_one
  Shape { rows: shape_of(first).rows, columns: shape_of(last).columns }
}

// Entries are real, and only a square matrix has any of these. The two kinds of positive matrix
// are symmetric.
pub type Property =
  | identity
  | diagonal
  | lower_triangular
  | upper_triangular
  | symmetric
  | positive_semidefinite
  | positive_definite
  | orthogonal

// False means "not known to be".
pub data Facts {
  shape: Shape,
  is_lower: Bool = false,
  is_upper: Bool = false,
  is_symmetric: Bool = false,
  is_semidefinite: Bool = false,
  is_definite: Bool = false,
  is_orthogonal: Bool = false,
}

pub fn Facts.of(shape: Shape, properties: [Property]) -> Facts {
  claim result.shape == shape
  claim every property in properties { result.has(property) }
  claim if properties.is_empty() and not shape.is_scalar() { result == Facts { shape } }

  is_identity = properties.has(:identity)
  is_diagonal = properties.has(:diagonal)
  Facts {
    shape,
    is_lower: is_diagonal or properties.has(:lower_triangular),
    is_upper: is_diagonal or properties.has(:upper_triangular),
    is_symmetric: properties.has(:symmetric),
    is_semidefinite: is_identity or properties.has(:positive_semidefinite),
    is_definite: properties.has(:positive_definite),
    is_orthogonal: is_identity or properties.has(:orthogonal),
  }.completed()
}

pub fn Facts.of_identity(size: Dimension) -> Facts {
  Facts.of(Shape { rows: size, columns: size }, [:identity])
}

// Adds all that follows from these facts.
pub fn Facts.completed(self) -> Facts {
  is_semidefinite = @is_semidefinite or @is_definite
  is_symmetric = @is_symmetric or is_semidefinite

  // An orthogonal matrix's eigenvalues have size 1, so if none is negative then all are 1.
  is_identity = is_semidefinite and @is_orthogonal
  is_diagonal = is_identity
    or @shape.is_scalar()
    or @is_diagonal()
    or (@is_triangular() and (is_symmetric or @is_orthogonal))

  Facts {
    ..self,
    is_lower: @is_lower or is_diagonal,
    is_upper: @is_upper or is_diagonal,
    is_symmetric: is_symmetric or is_diagonal,
    is_semidefinite,
    is_definite: @is_definite or is_identity,
  }
}

pub fn Facts.is_diagonal(self) -> Bool { @is_lower and @is_upper }

pub fn Facts.is_triangular(self) -> Bool { @is_lower or @is_upper }

pub fn Facts.is_identity(self) -> Bool { @is_semidefinite and @is_orthogonal }

pub fn Facts.has(self, property: Property) -> Bool {
  match property {
    :identity => @is_identity()
    :diagonal => @is_diagonal()
    :lower_triangular => @is_lower
    :upper_triangular => @is_upper
    :symmetric => @is_symmetric
    :positive_semidefinite => @is_semidefinite
    :positive_definite => @is_definite
    :orthogonal => @is_orthogonal
  }
}

pub fn Facts.properties(self) -> List<Property> {
  claim listed(@shape, result) == self

  Property.all.filter(property => @has(property))
}

// Just the facts that a list states, with none that follow from them.
pub spec fn listed(shape: Shape, properties: [Property]) -> Facts {
  Facts {
    shape,
    is_lower: properties.has(:lower_triangular),
    is_upper: properties.has(:upper_triangular),
    is_symmetric: properties.has(:symmetric),
    is_semidefinite: properties.has(:positive_semidefinite),
    is_definite: properties.has(:positive_definite),
    is_orthogonal: properties.has(:orthogonal),
  }
}

pub fn Facts.transposed(self) -> Facts {
  claim result.shape.rows == @shape.columns and result.shape.columns == @shape.rows
  claim result.is_lower == @is_upper and result.is_upper == @is_lower

  Facts { ..self, shape: @shape.transposed(), is_lower: @is_upper, is_upper: @is_lower }
}

// A semidefinite matrix that has an inverse is definite.
pub fn Facts.inverted(self) -> Facts { Facts { ..self, is_definite: @is_semidefinite } }
