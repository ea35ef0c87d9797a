fn implied_by(properties: [Property], size: Int = 3) -> List<Property> {
  declare([Operand("A", size, size, properties)])["A"].properties()
}

const diagonal: List<Property> = [:diagonal, :lower_triangular, :upper_triangular, :symmetric]

test "declared properties bring those that follow from them" {
  expect implied_by([]).is_empty()
  expect implied_by([:diagonal]) == diagonal
  expect implied_by([:lower_triangular, :upper_triangular]) == diagonal
  expect implied_by([:upper_triangular, :symmetric]) == diagonal
  expect implied_by([:lower_triangular, :orthogonal]) == diagonal + [:orthogonal]
  expect implied_by([], size: 1) == diagonal
  expect implied_by([:positive_definite])
    == [:symmetric, :positive_semidefinite, :positive_definite]
  expect implied_by([:identity]) == Property.all
  expect implied_by([:orthogonal, :positive_semidefinite]) == Property.all
}

test "a bad declaration is refused by name" {
  size = each(0, -1, (1 << 32) + 1)
  expect declare([Operand("A", size, 2)]) fails :invalid_dimensions("A")
  expect declare([Operand("A", 2, size)]) fails :invalid_dimensions("A")
  expect declare([Operand("A", 2, 3, [:symmetric])]) fails :needs_square("A", :symmetric)
  expect declare([Operand("A", 2, 2), Operand("A", 2, 2)]) fails :duplicate_operand("A")
}

test "a refusal's message names the operand" {
  expect "{Problem.invalid_name("2x")}" == `"2x" isn't a name that a formula could use`
  expect "{Problem.duplicate_operand("A")}" == "A is declared twice"
  expect "{Problem.invalid_dimensions("A")}" == "the dimensions of A must be from 1 to 4294967296"
  expect "{Problem.needs_square("A", :symmetric)}" == "A isn't square, so it can't be symmetric"
}

test "a name has to be one that a formula could use" {
  expect declare([Operand(each("", "2x", "a b", "A'", "$1"), 2, 2)]) fails :invalid_name(_)
  expect declare([Operand("Σ_1", 2, 2), Operand("I", 2, 2)]).size == 2
}
