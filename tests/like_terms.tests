// Terms that differ only in their scalars, as a caller sees them.
import ./support/plans { count, planned_and_counted }

test planned_and_counted {
  "s*D + t*D"             => ("(s + t) * D", 1001)
  "s*D + t*D + D"         => ("(s + t + 1) * D", 1002)
  "s*I(1000) + t*I(1000)" => ("(s + t) * I(1000)", 1001)
  "A - s*A"               => ("(1 - s) * A", 1_000_001)
  "s*A + B + t*A"         => ("(s + t) * A + B", 2_000_001)
  "s*A*B + t*A*B"         => ("((s + t) * A) * B", 2_000_000_001)
  "A*B + s*A"             => ("A * (B + s * I(1000))", 1_999_002_000)
  "A + D + B + D*s + D"   => ("A + (1 + s + 1) * D + B", 1_002_002)
  "2*D + 3*D"             => ("(2 + 3) * D", 1001)
}

test "they're gathered in a long sum, and inside a product" {
  expect planned_and_counted("s*D + R + t*D - 2*R + D/s + 3*R")
    == ("(s + t + inv(s)) * D + (1 - 2 + 3) * R", 3005)
  expect count("inv(s*D + t*D + 2*D + 3*D + D)") == 2004
  expect count(["s", "t", "2", "3", "4"].map(it => "{it}*A*B*A*B*A").join(" + "))
    == count("s*A*B*A*B*A") + 4
}

test "they're gathered beside a sum that's split" {
  expect count("inv(R + U*U')*(s*A + t*A)") == count("inv(R + U*U')*A") + 1_000_001
}
