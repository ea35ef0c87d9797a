// Follows a formula just as it's written, and lists its steps with what each costs.
import ./chain { Chain }
import ./cost { Count }
import ./expression { Expression }
import ./facts { Facts, Property, Shape, listed }
import ./inference
import ./operands { Declared }
import ./problem { Problem }
import ./shapes { shape_of }

pub data Analysis {
  expression: Expression,
  shape: Shape,
  properties: List<Property>,
  steps: List<Step>,
  // The name of the last step or of an operand, or a number or an identity, perhaps transposed.
  answer: Expression,
  cost: Count,
}

// One inverse or binary operation on operands and earlier steps, which may be transposed. Steps are
// named $1, $2 and so on, which no operand can be.
pub data Step {
  name: Text,
  operation: Expression,
  shape: Shape,
  properties: List<Property>,
  cost: Count,
}

pub Step is Shown {
  fn text(self) -> Text { "{@name} = {@operation}" }
}

// Returns the formula's chain too, since that's built on the way.
pub fn analyze(formula: Expression, declared: Declared) -> (Analysis, Chain) fails Problem {
  claim if succeeds { describes(result.0, formula, declared) }
  claim if succeeds { result.0.cost >= operations_in(formula) }
  claim succeeds == shapes.is_acceptable(formula, declared)

  shape = shapes.check(formula, declared)
  var steps = List<Step>()
  (value, chain) = follow(formula, declared, edit steps)
  Value { reference, facts } = take value
  properties = facts.properties()
  total = steps.sum(step => step.cost)
  (
    Analysis { expression: formula, shape, properties, steps, answer: reference, cost: total },
    chain.finished(),
  )
}

// `reference` is how a later step refers to the value.
data Value { reference: Expression, facts: Facts }

fn Value.transposed(take self) -> Value {
  Value { facts: @facts.transposed(), reference: :transpose(take @reference) }
}

fn follow(formula: Expression, declared: Declared, edit steps: List<Step>) -> (Value, Chain) {
  proved require shape_of(formula, declared) is not none and are_numbered(steps)

  claim (old steps).is_prefix_of(steps) and are_numbered(steps)
  claim steps.size == old steps.size + operations_in(formula)
  claim every step in steps[old steps.size..] { step.cost >= 1 }
  claim replay(steps[old steps.size..], formula, declared) == result.0
  claim shape_of(formula, declared) == result.1.shape

  match formula {
    :operand(name) => {
      facts = declared[name]
      (Value { reference: formula, facts }, Chain.operand(name, facts))
    }
    :number(numeral) =>
      (Value { reference: formula, facts: inference.of_number(numeral) }, Chain.number(numeral))
    :identity(size) =>
      (Value { reference: formula, facts: Facts.of_identity(size) }, Chain.identity(size))
    :transpose(inner) => {
      (value, chain) = follow(inner, declared, edit steps)
      (value.transposed(), chain.transposed())
    }
    :inverse(inner) => {
      (value, chain) = follow(inner, declared, edit steps)
      inverse = chain.inverted()
      count = cost.of_inverse(value.facts)
      (add_step(edit steps, :inverse(value.reference), inverse.facts(), count), inverse)
    }
    :binary(operator, left, right) => {
      (a, left_chain) = follow(left, declared, edit steps)
      (b, right_chain) = follow(right, declared, edit steps)
      chain = Chain.combined(operator, left_chain, right_chain)
      facts = chain.facts()
      count = cost.of_binary(operator, a.facts, b.facts, facts)
      (add_step(edit steps, :binary(operator, a.reference, b.reference), facts, count), chain)
    }
  }
}

fn add_step(
  edit steps: List<Step>,
  take operation: Expression,
  facts: Facts,
  count: Count,
) -> Value {
  name = "${steps.size + 1}"
  properties = facts.properties()
  steps.push(Step { name, operation, shape: facts.shape, properties, cost: count })
  Value { reference: :operand(name), facts }
}

// Whether the analysis is of this formula. It has the formula's shape, its steps work the formula
// out, its properties are their result's, and its count is the total of theirs.
pub spec fn describes(analysis: Analysis, formula: Expression, declared: Declared) -> Bool {
  analysis.expression == formula
    and shape_of(formula, declared) == analysis.shape
    and are_numbered(analysis.steps)
    and replay(analysis.steps, formula, declared) is some(value)
    and value.reference == analysis.answer
    and value.facts == listed(value.facts.shape, analysis.properties)
    and analysis.cost == analysis.steps.sum(step => step.cost)
}

spec fn are_numbered(steps: [Step]) -> Bool {
  every at, step in steps { step.name == "${at + 1}" }
}

// The value that the steps end with. It's none unless they're the formula's operations, each done
// once and after its parts, with the right shape, and counted from what's reported of those parts.
spec fn replay(steps: [Step], formula: Expression, declared: Declared) -> Value? {
  match formula {
    :transpose(inner) => (try replay(steps, inner, declared)).transposed()
    :inverse(inner) => {
      step = try steps.last()
      a = try replay(steps[..steps.size - 1], inner, declared)
      is_right = step.operation == :inverse(a.reference)
        and shape_of(formula, declared) == step.shape
        and step.cost == cost.of_inverse(a.facts)
      if is_right { value_of(step) } else { none }
    }
    :binary(operator, left, right) => {
      cut = operations_in(left)
      if cut >= steps.size { return none }
      step = steps[steps.size - 1]
      a = try replay(steps[..cut], left, declared)
      b = try replay(steps[cut..steps.size - 1], right, declared)
      is_right = step.operation == :binary(operator, a.reference, b.reference)
        and shape_of(formula, declared) == step.shape
        and step.cost == cost.of_binary(operator, a.facts, b.facts, value_of(step).facts)
      if is_right { value_of(step) } else { none }
    }
    _ if not steps.is_empty() => none
    :operand(name) => Value { reference: formula, facts: try declared.get(name) }
    :number(numeral) => Value { reference: formula, facts: inference.of_number(numeral) }
    :identity(size) => Value { reference: formula, facts: Facts.of_identity(size) }
  }
}

spec fn value_of(step: Step) -> Value {
  Value { reference: :operand(step.name), facts: listed(step.shape, step.properties) }
}

pub spec fn operations_in(formula: Expression) -> Int {
  claim result >= 0

  match formula {
    :operand(_) | :number(_) | :identity(_) => 0
    :transpose(inner) => operations_in(inner)
    :inverse(inner) => 1 + operations_in(inner)
    :binary(_, left, right) => 1 + operations_in(left) + operations_in(right)
  }
}
