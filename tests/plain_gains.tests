// A plain gain comes from multiplying out one sum in a term, split or not, over its neighbours.
import matrixplan { Expression, analyze, plan }
import random { Rng }
import ./support/formulas { numbered, operands_for, with_number }
import ./support/plans { count, plan_of }

const projection = "(I(1000) - U*inv(U'*U)*U')*D*A"
const reflections = "(I(1000) - u#*u#')*(I(1000) - v#*v#')*(D# + R#)"

test "a term keeps its plain gain after other terms, as it does before them" {
  set_time_limit(120s)
  others = numbered(reflections, 23)
  expect count(each("{others} + {projection}", "{projection} + {others}")) <= 156_438_297
}

test "a term keeps its plain gain in a sum that's inside a product" {
  set_time_limit(120s)
  expect count("2*({numbered(reflections, 23)} + {projection})") <= 156_438_297 + 1_000_000
}

// The first has 8 matrices in one factor. The second has 25 operands, and some numbers too.
test "a term whose factors are long keeps its plain gain" {
  set_time_limit(120s)
  diagonal = each(
    "D*D1*D2*D3*D4*D5*D6*D7",
    "2*D*D1 + 2*D2*D3*D4 - D5*D6*D7*D8*D9*D10 - 3*D11*D12*D13*D14*D15*D16*D17*D18*D19",
  )

  term = projection.replace("*D*", "*({diagonal})*")
  expect count("{numbered(reflections, 23)} + {term}") < 157_000_000
}

test "each of 200 terms keeps its plain gain once it's split" {
  set_time_limit(120s)
  expect count(numbered("inv(R# + U#*U#')*D#*A#", 200)) <= 8_463_466_000
}

// A factor, and the two terms of each sum that it can be written as by hand.
data Factor { text: Text, sums: List<(Text, Text)> = [] }

fn sum(first: Str, second: Str) -> Factor {
  Factor { text: "({first} - {second})", sums: [(first, second)] }
}

// The inverse of m - u*v, which is split at each of `cuts`.
fn inverted(m: Str, cuts: [(Str, Int, Str)]) -> Factor {
  sums = cuts.map(((u, width, v)) => {
    ("inv({m})", "inv({m})*-1*{u}*inv(I({width}) + {v}*inv({m})*-1*{u})*{v}*inv({m})")
  })

  Factor { text: "inv({m} - {cuts[0].0}*{cuts[0].2})", sums }
}

// Five of these have at most 25 operands. They all have a #, so no two terms share a factor.
fn drawn(edit rng: Rng) -> Factor {
  match rng.below(11) {
    0 => sum("D#", "u#*v#'")
    1 => sum("R#", "U#*inv(U#'*U#)*U#'")
    2 => sum("A#", "s#*D#")
    3 => inverted("R#", [("U#", 10, "U#'")])
    4 => inverted("s#*R#", [("u#", 1, "v#'")])
    5 => inverted("R#", [("U#", 10, "M#*U#'"), ("U#*M#", 10, "U#'")])
    6 => Factor { text: "s#" }
    7 | 8 => Factor { text: "A#" }
    else => Factor { text: "D#" }
  }
}

// The product with each of its sums multiplied out over each run of its neighbours.
fn by_hand(factors: [Factor]) -> List<Text> {
  texts = factors.map(factor => copy factor.text)
  var found = List<Text>()
  for at, factor in factors {
    for (first, second) in factor.sums {
      for start in 0..=at {
        for end in at + 1..=factors.size {
          sides =
            [first, second].map(it => (texts[start..at] + [it] + texts[at + 1..end]).join("*"))
          found.push((texts[..start] + ["({sides[0]} - {sides[1]})"] + texts[end..]).join("*"))
        }
      }
    }
  }

  found
}

// A term that's multiplied out is in parentheses, unless it's the first.
fn terms_in(take formula: Expression, count: Size) -> List<Expression> {
  if count == 1 { return [formula] }
  :binary(:add, left, right) = take formula else panic("the terms have been regrouped")
  terms_in(left, count - 1) + [right]
}

test "in a sum of 200 random short products, no plain gain by hand beats any term's plan" {
  set_time_limit(120s)
  var rng = random.new(each(0..2)), products = List<List<Factor>>()
  for _ in 0..200 {
    var factors = List.filled_by(rng.between(2, 4), _ => drawn(edit rng))
    factors.insert(rng.between(0, factors.size), Factor { text: ["A#", "D#"][rng.below(2)] })
    products.push(factors)
  }

  texts = List.filled_by(200, at => with_number(products[at].map(it => copy it.text).join("*"), at))
  after = plan_of(texts.join(" + ")).after
  for at, term in terms_in(after.expression, 200) {
    own = operands_for(texts[at])
    found = analyze(term, own).cost
    forms = by_hand(products[at]).map(form => with_number(form, at))
    expect forms.filter(form => plan(form, own).after.cost < found) == []
  }
}
