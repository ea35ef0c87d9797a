expect numbered("A#*v?", 12).ends_with("A9*v9 + A10*v0 + A11*v1")

test "a numbered operand is declared like its model, and a test's own model comes first" {
  found = operands_for(`inv(R12)'*U3 + X0\y`, [Operand("X", 5, 5)])
  expect found[operands.size..] == [
    Operand("R12", 1000, 1000, [:diagonal, :positive_definite]),
    Operand("U3", 1000, 10),
    Operand("X0", 5, 5),
  ]
}
