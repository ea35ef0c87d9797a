// Times planning across sums, for the programs in test/, tests/timed and slow/.
import matrixplan { plan }
import ./formulas { numbered, operands_for }

// NOTES.md promises this for a product of 30 sums, and for a sum of 200 short products.
const time_limit = 10s

// `most` is the highest count that its plan may have.
pub data Trial { title: Text, formula: Text, most: Int? = none }

pub fn Trial.sum_of_200(term: Str, most: Int? = none) -> Trial {
  Trial { title: "A sum of 200 of {term}", formula: numbered(term, 200), most }
}

// Prints how each one went, and returns the script's exit code.
pub fn run(trials: [Trial]) -> u8 {
  var failures = 0
  for Trial { title, formula, most } in trials {
    (operands, start) = (operands_for(formula), Clock.monotonic())
    cost = plan(formula, operands, across_sums: true).after.cost
    took = Clock.monotonic() - start
    has_failed = took > time_limit or (most is some(bound) and cost > bound)
    Console.print(
      "{if has_failed { "FAILED: " } else { "" }}{title} counts {cost}, and took {took}"
    )
    if has_failed { failures += 1 }
  }

  Console.print("{failures} of {trials.size} failed")
  if failures == 0 { 0 } else { 1 }
}
