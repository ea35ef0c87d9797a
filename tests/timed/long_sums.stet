// Plans sums of 200 short products that are hard to search, each within ten seconds.
// test/long_sums.sh builds and runs it.
import /tests/support/timing { Trial }

// A term, in which # stands for its number, and the most that the sum may count.
const terms: List<(Text, Int)> = [
  (
    "inv(s*R# - t*u#*u#')*inv(s*R# - t*v#*v#')*inv(s*R# - t*u#*v#')*inv(s*R# - t*v#*u#')*v#",
    50_000_000,
  ),
  (
    "inv(s*R# + U#*K*U#')*inv(t*R# + V#*K*V#')*inv(s*R + U#*K*U#')*inv(t*R + V#*K*V#')*v#",
    600_000_000,
  ),
]

fn main() -> u8 {
  timing.run(terms.map(((term, most)) => Trial.sum_of_200(term, most)))
}
