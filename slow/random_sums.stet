// Plans sums of 200 short products that are drawn at random, each within ten seconds. It takes a
// few minutes, so run it by hand: stet build slow/random_sums.stet && tmp/random_sums [SEED]
import matrixplan { Operand }
import random { Rng }

const time_limit = 10s
const draws = 40

// A factor and its number of operands. Each ? becomes the term's number, or nothing.
const factors: List<(Text, Int)> = [
  ("A?", 1),
  ("s?", 1),
  ("(A? + B? - D?)", 3),
  ("(I(1000) - s*u?*v?')", 4),
  ("(D? + U?*inv(U?'*U?)*V?')", 5),
  ("(u?'*(D? + U?*V?')*v?)", 5),
  ("inv(R? + U?*U?')", 3),
  ("inv(R? - W?*W?')", 3),
  ("inv(s*R? - t*u?*v?')", 5),
  ("inv(U?*K*M*V?' - R?)", 5),
  ("inv(R? - u?*(v?'*inv(R? - v?*v?')*u?)*u?')", 8),
  ("inv(R? - U?*K*M*K*M*K*M*K*M*V?')", 11),
  ("inv(A?*B?*(D? + u?*v?')*A?*B?*(A? + B?)*D?*A?*(D? + U?*V?')*B?)", 15),
  ("(s*t*s?*t?*2*s?*t?*3*A?)", 9),
]

// It has up to five factors and up to 25 operands, and # stands for its number in the sum.
fn short_product(edit rng: Rng) -> Text {
  var chosen = List<Text>(), size = 1
  for _ in 0..20 {
    (factor, operands) = factors[rng.below(factors.size)]
    if chosen.size == 4 or size + operands > 25 { continue }
    chosen.push(factor.replace("?", if rng.chance(0.8) { "#" } else { "" }))
    size += operands
  }

  (chosen + [["v#", "U#", "D#", "A#"][rng.below(4)]]).join("*")
}

fn operands() -> List<Operand> {
  var all: List<Operand> = [Operand("K", 10, 10, [:positive_definite]), Operand("M", 10, 10)]
  for at in 0..=200 {
    suffix = if at < 200 { "{at}" } else { "" }
    all.push(Operand("D{suffix}", 1000, 1000, [:diagonal]))
    all.push(Operand("R{suffix}", 1000, 1000, [:diagonal, :positive_definite]))
    for name in ["s", "t"] { all.push(Operand("{name}{suffix}", 1, 1)) }
    for (name, columns) in [
      ("A", 1000),
      ("B", 1000),
      ("W", 700),
      ("U", 10),
      ("V", 10),
      ("u", 1),
      ("v", 1),
    ] {
      all.push(Operand("{name}{suffix}", 1000, columns))
    }
  }

  all
}

fn main() -> u8 {
  var rng = random.new(Env.args().first()?.to_int() else 0), late = 0
  for _ in 0..draws {
    term = short_product(edit rng)
    formula = List.filled_by(200, at => term.replace("#", "{at}")).join(" + ")
    start = Clock.monotonic()
    plan = matrixplan.plan(formula, operands(), across_sums: true)
    took = Clock.monotonic() - start
    Console.print("{took} for 200 of {term}, which count {plan.after.cost}")
    if took > time_limit { late += 1 }
  }

  Console.print("{late} of {draws} were late")
  if late == 0 { 0 } else { 1 }
}
