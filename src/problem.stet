// The reasons for which a formula or its operands are refused.
import scan
import ./expression { Dimension, Expression, max_dimension, max_formula_depth }
import ./facts { Property }

pub type Problem =
  | syntax(scan.ParseError)
  | too_deep
  | invalid_name(Text)
  | duplicate_operand(Text)
  | invalid_dimensions(Text)
  | needs_square(Text, Property)
  | unknown_operand(Text)
  | mismatch(Mismatch)

// Two sizes that differ, though the outermost operation of `within` needs them to be equal.
pub data Mismatch { left: Extent, right: Extent, within: Expression }

// The number of rows or columns that an operand was declared with. A number or an identity in the
// formula is named as it's printed.
pub data Extent { operand: Text, axis: Axis, size: Dimension }

pub type Axis = rows | columns

pub Extent is Shown {
  fn text(self) -> Text {
    match @axis {
      :rows => "{@operand} has {@size.with_noun("row", "rows")}"
      :columns => "{@operand} has {@size.with_noun("column", "columns")}"
    }
  }
}

pub Problem is Shown {
  fn text(self) -> Text {
    match self {
      :syntax(error) => "{error}"
      :too_deep =>
        "the formula or its plan is nested more than {max_formula_depth.with_commas()} deep"
      :invalid_name(name) => "\"{name}\" isn't a name that a formula could use"
      :duplicate_operand(name) => "{name} is declared twice"
      :invalid_dimensions(name) => "the dimensions of {name} must be from 1 to {max_dimension}"
      :needs_square(name, property) => "{name} isn't square, so it can't be {property.name}"
      :unknown_operand(name) => "{name} isn't declared"
      :mismatch(found) => "shape mismatch in {found.within}: {found.left}, but {found.right}"
    }
  }
}
