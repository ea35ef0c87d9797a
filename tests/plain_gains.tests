// A plain gain comes from multiplying out one sum in a term, split or not, over its neighbours.
import matrixplan { Operand, plan }

// Each name is also declared with a number from 0 to 199.
fn operands() -> List<Operand> {
  models = [
    Operand("A", 1000, 1000),
    Operand("D", 1000, 1000, [:diagonal]),
    Operand("R", 1000, 1000, [:diagonal, :positive_definite]),
    Operand("U", 1000, 10),
    Operand("u", 1000, 1),
    Operand("v", 1000, 1),
  ]

  models.flat_map(it => [it] + List.filled_by(200, at => Operand { ..it, name: "{it.name}{at}" }))
}

fn count(formula: Str) -> Int { Int(plan(formula, operands(), across_sums: true).after.cost) }

fn repeated(term: Str, times: Size) -> Text {
  List.filled_by(times, at => term.replace("#", "{at}")).join(" + ")
}

const projection = "(I(1000) - U*inv(U'*U)*U')*D*A"
const reflections = "(I(1000) - u#*u#')*(I(1000) - v#*v#')*(D# + R#)"

test "a term keeps its plain gain after other terms, as it does before them" {
  set_time_limit(120s)
  others = repeated(reflections, 23)
  expect count(each("{others} + {projection}", "{projection} + {others}")) <= 156_438_297
}

test "it also does in a sum that's inside a product" {
  set_time_limit(120s)
  expect count("2*({repeated(reflections, 23)} + {projection})") <= 156_438_297 + 1_000_000
}

test "each of 200 terms keeps its plain gain once it's split" {
  set_time_limit(120s)
  expect count(repeated("inv(R# + U#*U#')*D#*A#", 200)) <= 8_463_466_000
}
