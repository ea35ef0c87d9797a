// Plans sums of 200 short products that are drawn at random, each within ten seconds. It takes a
// few minutes, so run it by hand: stet build slow/random_sums.stet && tmp/random_sums [SEED]
import random { Rng }
import /tests/support/timing { Trial }

const draws = 40

// A factor and its number of operands. Each ? becomes the term's number, or nothing.
const factors: List<(Text, Int)> = [
  ("A?", 1),
  ("s?", 1),
  ("(A? + B? - D?)", 3),
  ("(I(1000) - s*u?*v?')", 4),
  ("(D? + U?*inv(U?'*U?)*V?')", 5),
  ("(u?'*(D? + U?*V?')*v?)", 5),
  ("inv(R? + U?*U?')", 3),
  ("inv(R? - W?*W?')", 3),
  ("inv(s*R? - t*u?*v?')", 5),
  ("inv(U?*K*M*V?' - R?)", 5),
  ("inv(R? - u?*(v?'*inv(R? - v?*v?')*u?)*u?')", 8),
  ("inv(R? - U?*K*M*K*M*K*M*K*M*V?')", 11),
  ("inv(A?*B?*(D? + u?*v?')*A?*B?*(A? + B?)*D?*A?*(D? + U?*V?')*B?)", 15),
  ("(s*t*s?*t?*2*s?*t?*3*A?)", 9),
]

// It has up to five factors and up to 25 operands, and # stands for its number in the sum.
fn short_product(edit rng: Rng) -> Text {
  var chosen = List<Text>(), size = 1
  for _ in 0..20 {
    (factor, operands) = factors[rng.below(factors.size)]
    if chosen.size == 4 or size + operands > 25 { continue }
    chosen.push(factor.replace("?", if rng.chance(0.8) { "#" } else { "" }))
    size += operands
  }

  (chosen + [["v#", "U#", "D#", "A#"][rng.below(4)]]).join("*")
}

fn main() -> u8 {
  var rng = random.new(Env.args().first()?.to_int() else 0)
  timing.run(List.filled_by(draws, _ => Trial.sum_of_200(short_product(edit rng))))
}
