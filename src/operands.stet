// The matrices that a formula may name.
import ./expression { Dimension }
import ./facts { Facts, Property, Shape }
import ./parser { is_name }
import ./problem { Problem }

// A vector has one column, and a scalar is 1×1. The properties are taken on trust.
pub data Operand { name: Text, rows: Int, columns: Int, properties: List<Property> = [] }

pub fn Operand.new(name: Str, rows: Int, columns: Int, properties: [Property] = []) -> Operand {
  Operand { name, rows, columns, properties }
}

pub type Declared = Map<Text, Facts>

pub fn declare(operands: [Operand]) -> Declared fails Problem {
  claim if succeeds { declares(result, operands) }
  claim succeeds == are_valid(operands)
  claim never fails :too_deep | :mismatch(_) | :unknown_operand(_)

  var declared = Map<Text, Facts>()
  for at, operand in operands {
    invariant every name, _ in declared {
      any earlier in operands[..at] { earlier.name == name }
    }

    if declared.has(operand.name) { fail :duplicate_operand(operand.name) }
    declared[operand.name] = facts_of(operand)
  }

  declared
}

spec fn are_valid(operands: [Operand]) -> Bool {
  every at, operand in operands {
    is_name(operand.name)
      and 1 <= operand.rows <= (1 << 32)
      and 1 <= operand.columns <= (1 << 32)
      and (operand.rows == operand.columns or operand.properties.is_empty())
      and every earlier in 0..at { operands[earlier].name != operand.name }
  }
}

// Each operand has the shape and properties that it was given, and no other name is declared.
spec fn declares(declared: Declared, operands: [Operand]) -> Bool {
  declared.size == operands.size and every operand in operands {
    declared.get(operand.name) is some(facts)
      and facts.shape.rows == operand.rows
      and facts.shape.columns == operand.columns
      and every property in operand.properties { facts.has(property) }
  }
}

fn facts_of(operand: Operand) -> Facts fails Problem {
  if not is_name(operand.name) { fail :invalid_name(operand.name) }
  rows = Dimension.of(operand.rows) else fail :invalid_dimensions(operand.name)
  columns = Dimension.of(operand.columns) else fail :invalid_dimensions(operand.name)
  if rows != columns and operand.properties.first() is some(property) {
    fail :needs_square(operand.name, property)
  }

  Facts.of(Shape { rows, columns }, operand.properties)
}
