// Follows a formula just as it's written, and lists its steps with what each costs.
import ./chain { Chain }
import ./cost { Count }
import ./expression { Expression }
import ./facts { Property, Shape }
import ./operands { Declared }
import ./problem { Problem }
import ./shapes { shape_of }

pub data Analysis {
  expression: Expression,
  shape: Shape,
  properties: List<Property>,
  steps: List<Step>,
  // The name of the last step or of an operand, or a number or an identity, perhaps transposed.
  answer: Expression,
  cost: Count,
}

// One inverse or binary operation on operands and earlier steps, which may be transposed. Steps are
// named $1, $2 and so on, which no operand can be.
pub data Step {
  name: Text,
  operation: Expression,
  shape: Shape,
  properties: List<Property>,
  cost: Count,
}

pub Step is Shown {
  fn text(self) -> Text { "{@name} = {@operation}" }
}

// Returns the formula's chain too, since that's built on the way.
pub fn analyze(formula: Expression, declared: Declared) -> (Analysis, Chain) fails Problem {
  claim if succeeds { result.0.expression == formula }
  claim if succeeds { shape_of(formula, declared) == result.0.shape }

  shape = shapes.check(formula, declared)
  var steps = List<Step>()
  Value { reference, chain } = follow(formula, declared, edit steps)
  properties = chain.facts().properties()
  total = steps.sum(step => step.cost)
  (
    Analysis { expression: formula, shape, properties, steps, answer: reference, cost: total },
    chain.finished(),
  )
}

// `reference` is how a later step refers to the value.
data Value { reference: Expression, chain: Chain }

fn follow(formula: Expression, declared: Declared, edit steps: List<Step>) -> Value {
  match formula {
    :operand(name) => Value { reference: formula, chain: Chain.operand(name, declared[name]) }
    :number(numeral) => Value { reference: formula, chain: Chain.number(numeral) }
    :identity(size) => Value { reference: formula, chain: Chain.identity(size) }
    :transpose(inner) => {
      Value { reference, chain } = follow(inner, declared, edit steps)
      Value { reference: :transpose(reference), chain: chain.transposed() }
    }
    :inverse(inner) => {
      Value { reference, chain } = follow(inner, declared, edit steps)
      count = cost.of_inverse(chain.facts())
      add_step(edit steps, :inverse(reference), chain.inverted(), count)
    }
    :binary(operator, left, right) => {
      a = follow(left, declared, edit steps)
      b = follow(right, declared, edit steps)
      (left_facts, right_facts) = (a.chain.facts(), b.chain.facts())
      chain = Chain.combined(operator, take a.chain, take b.chain)
      count = cost.of_binary(operator, left_facts, right_facts, chain.facts())
      add_step(edit steps, :binary(operator, a.reference, b.reference), chain, count)
    }
  }
}

fn add_step(
  edit steps: List<Step>,
  take operation: Expression,
  take chain: Chain,
  count: Count,
) -> Value {
  name = "${steps.size + 1}"
  properties = chain.facts().properties()
  steps.push(Step { name, operation, shape: chain.shape, properties, cost: count })
  Value { reference: :operand(name), chain }
}
