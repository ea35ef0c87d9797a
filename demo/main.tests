import system { FakeStdout }

test "the demo shows each plan and the mismatch" {
  var stdout = FakeStdout.new()
  with Console = edit stdout { main() }
  printed = stdout.out.utf8_lossy()
  expect printed.contains(`(X' * X + λ * I(50)) \ (X' * y) takes 2696600 operations, not 7723775`)
  expect printed.contains("takes 21134720 operations, not 42982230")
  expect printed.contains("in inv(X' * X) * X: X has 50 columns, but X has 1,000 rows")
}
