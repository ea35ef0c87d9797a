# Notes

## Open questions
- **Which wins if rule 7 conflicts with rule 3 or 4?** Very rarely a formula counts less with its inverses left uncancelled, and then it's planned that way. A scalar's place changes the counts, so it can tip that choice. Rules 3 and 4 win here, since they're in the brief.
- **Should rule 4 cover every choice of what to cancel?** The plan is the cheaper of two: the formula with its inverses cancelled as they're met, and the formula with none cancelled. A mix can count less, and finding it would take a search over what cancels.
  - Parentheses decide between two cancellations that overlap. `inv(X' * X * A) * X' * X * A / A * v` becomes `A \ v`, but with `(A / A)` the large inverse stays.
  - The choice is made for the whole formula. For a diagonal D, `(D * W) * (W' * D) / (D * D)` can be cheapest uncancelled, but it's cancelled if another term gains more by that.
- **Should the inverse of a 1×1 product be split over its scalars?** It stays whole, so `inv((u' * v) / s)` counts one more than `s / (u' * v)`.
- **Should a formula be refused when only its plan is too deep?** It is, since a shallower plan would break rule 4. It could come back unchanged instead.
- **Should a chain's length be limited?** It isn't. With parentheses, a chain of any length is within the depth limit, and takes cubic time and quadratic memory.

## Rules that must always hold
1. The plan's result has the same shape as my formula's.
2. Whenever my formula has a value, the plan has the same one in exact arithmetic. So it never swaps factors without a law, and never inverts something that might be singular when my formula doesn't.
3. The plan never counts more operations than my formula.
4. No other grouping of a chain of products is cheaper than the plan's.
5. A property that's reported for a result is true of it.
6. A formula is refused for its shapes only if they don't fit, and then I'm told the two operands that disagree.
7. Where I put a scalar in a chain never decides whether a product cancels with its inverse.

## Other rules
- An operation is one addition, subtraction, multiplication or division of two numbers. A transpose is free.
- If something that's inverted is singular, the formula has no value, and nothing is promised of the plan, which may have one: `inv(A) * A` becomes the identity.
- A 1×1 matrix is a scalar in a product or a solve, so `(x' * y) * A` is accepted. It isn't one in a sum, so `A + 1` is a mismatch.
- Products aren't multiplied out over sums, and repeated parts aren't shared.
- A dimension is at most 2^32, and operations nest at most 2,000 deep. That goes for the plan too, so a formula is refused if its plan would be deeper.
- Matrices change order only under a transpose or an inverse of their product. Scalars and diagonal matrices aren't moved to save work, and the terms of a sum keep their order and grouping.
- The inverse of a product is split into its factors' inverses only if all of them are square. `inv(X' * X)` stays whole, and so does a longer product that holds such an inverse. Nor is it merged with the inverse next to it.
- A 1×1 product that scales a matrix, as in `(x' * y) * A`, is grouped on its own.
- A matrix or a product cancels with its inverse if only scalars stand between them, so a diagonal matrix stops it. Scalars among the product's factors or inside the inverse don't stop that, and they stay where they were. Where there's a choice of what cancels, it's made as if the scalars weren't there.
- Two sums cancel as inverses if their terms differ only in where the scalars stand, as in `inv(s * A + B) * (A * s + B)`. For this, `A + A'` and `A' + A` are the same sum.
- Terms and factors mirror each other wherever their scalars stand, so `s * A + s * A'` is known to be symmetric.
- A scalar cancels with its inverse anywhere in the chain, also from inside an inverted product or a 1×1 product, but not from inside a sum. That goes for 1×1 sums and products too, such as `n - 1` and `y' * y`.
- When a scalar cancels from inside an inverse, each later factor that's the transpose of that inverse moves its copy of the scalar outside. So `inv(X' * X / n) * (D / n) * inv(X' * X / n)` is still known to be symmetric.
- `A - A` isn't simplified, and numbers aren't combined. They're compared by value, so `2` cancels with `/ 2.0`, and they stay as they were written.
- If it counts less than the rewriting, the plan is the formula with its products regrouped, in which no inverse cancels and no transpose moves. Identities, and transposes that change nothing, still drop out.
- A scalar is applied to an identity before a solve where that counts less. So for a triangular L, `s * I / L` and `s * inv(L)` are both planned as `(s * I(n)) / L`.
- Among groupings that cost the same, products group from the left.
- An operand that's declared as the identity appears in a plan as `I(n)`, or as `1` if it's 1×1.
- `-A` is `-1 * A`, and counts one operation for each entry.
- A name has letters, digits, `_` and any characters outside ASCII, and doesn't start with a digit. A product needs its `*`.
- A mismatch blames the operands that the two sizes come from. A sum gets its sizes from its first term, and a scalar gives none to what it scales.
- Every declaration is checked, even of an operand that the formula doesn't use.
