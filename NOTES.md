# Notes

## Rules that must always hold
1. The plan's result has the same shape as my formula's.
2. Whenever my formula has a value, the plan has the same one in exact arithmetic. So it never swaps factors without a law, and never inverts something that might be singular when my formula doesn't.
3. The plan never counts more operations than my formula.
4. No other grouping of a chain of products is cheaper than the plan's. This needn't cover every choice of what to cancel.
5. A property that's reported for a result is true of it.
6. A formula is refused for its shapes only if they don't fit, and then I'm told the two operands that disagree.
7. Where I put a scalar in a chain never decides whether a product cancels with its inverse, unless rule 3 or 4 needs it to.
8. With `across_sums`, the plan never counts more than without it. If it doesn't count less, it's the same plan.
9. `across_sums` changes neither what's refused, nor the refusal, nor the analysis of my formula.
10. With `across_sums` and at most three + or - signs between terms, I can't get a lower count by multiplying out by hand, or by taking out one common factor, and planning that without it. This holds for a product of any length. It's about unbroken runs of neighbours, and needn't cover every choice of what to cancel.
11. The same formula always gets the same plan.
12. The Woodbury identity is only used with `across_sums`, and only if the plan then counts less than it would with `across_sums` otherwise. If it doesn't, it's the same plan.

## Other rules

### Formulas and refusals
- A name has letters, digits, `_` and any characters outside ASCII, and doesn't start with a digit. A product needs its `*`.
- Every declaration is checked, even of an operand that the formula doesn't use.
- A 1×1 matrix is a scalar in a product or a solve, but not in a sum, so `A + 1` is a mismatch. For a square A, `s / A` and `A \ s` are each one step, which counts what `s * inv(A)` does.
- `-A` is `-1 * A`, and counts one operation for each entry.
- In a mismatch, a sum gets its sizes from its first term, and a scalar gives none to what it scales.
- The limit on depth goes for the plan too, so a formula is refused if its plan without `across_sums` would be more than 2,000 deep.

### Order and grouping
- Matrices change order only under a transpose or an inverse of their product, or by the Woodbury identity. Diagonal matrices aren't moved to save work. Nor are scalars, and the terms of a sum keep their order and parentheses, except as `across_sums` allows below.
- Among groupings that cost the same, products group from the left.
- The inverse of a product is split into its factors' inverses only if all of them are square. `inv(X' * X)` stays whole, and so does a longer product that holds such an inverse. Nor is it merged with the inverse next to it.
- A 1×1 product that scales a matrix, as in `(x' * y) * A`, is grouped on its own. Its inverse stays whole, so `inv((u' * v) / s)` counts one more than `s / (u' * v)`.
- A scalar is applied to an identity before a solve where that counts less. So for a triangular L, `s * I / L` and `s * inv(L)` are both planned as `(s * I(n)) / L`.
- An operand that's declared as the identity appears in a plan as `I(n)`, or as `1` if it's 1×1.

### Cancelling
- A matrix or a product cancels with its inverse if only scalars stand between them, so a diagonal matrix stops it. Scalars among the product's factors or inside the inverse don't, and they stay where they were.
- Where there's a choice of what cancels, it's made as if the scalars weren't there, and parentheses decide between two cancellations that overlap. So `inv(X' * X * A) * X' * X * A / A * v` becomes `A \ v`, but with `(A / A)` the large inverse stays.
- Sums and products are compared wherever their scalars stand. So `inv(s * A + B) * (A * s + B)` cancels, and `s * A + s * A'` is known to be symmetric. For this, `A + A'` and `A' + A` are the same sum.
- A scalar cancels with its inverse also from inside an inverted product or a 1×1 product, but not from inside a sum. The scalar may itself be a 1×1 sum or product, such as `n - 1` or `y' * y`.
- When a scalar cancels from inside an inverse, each later factor that's the transpose of that inverse moves its copy of the scalar outside. So `inv(X' * X / n) * (D / n) * inv(X' * X / n)` is still known to be symmetric.
- `A - A` isn't simplified, and numbers aren't combined. They're compared by value, so `2` cancels with `/ 2.0`, and they stay as they were written.
- If it counts less than the rewriting, the plan is the formula with its products regrouped, in which no inverse cancels and no transpose moves. Identities, and transposes that change nothing, still drop out. That choice is made once, for the whole formula.

### Rearranging sums, with `across_sums`
- Each sum is decided for itself. It may be multiplied out over some or all of its neighbours, on either side and at any depth.
- A scalar is a sum's neighbour even when a matrix stands between them, and a scalar next to a sum may be left out of the multiplying. These are tried a step at a time.
- What's multiplied out may join the sum around it without parentheses, and a `-1` that's multiplied in may turn a term's sign over. A sum may be multiplied out in part, so `inv(A) * (A + B + C)` becomes `I(n) + A \ (B + C)`.
- Terms that begin, or end, with the same factors may have them taken out on that side. Factors are the same if they'd cancel with each other's inverses, so `S'` is `S` if that's symmetric, and `2.0` is `2`.
- A scalar can be taken out from anywhere in its term, and never hides a common factor. That goes for a 1×1 product, and for a scalar inside an inverted product.
- A factor may be taken out of only some of a sum's terms. If none of those has a matrix left, they leave a sum of scalars, so `s * D + D` becomes `(s + 1) * D`, and `s * I(n) + t * I(n)` becomes `(s + t) * I(n)`. If one has, the others leave an identity, as in `A * (B + s * I(n))`.
- Terms keep their signs, and change order only to come together. They then stand somewhere from the first one's place to the last one's.

### The Woodbury identity, with `across_sums`
- It's for a sum that my formula inverts or solves with anywhere. That includes a factor of an inverted product of square matrices, as in `inv(s * (R + U * V'))`.
- The sum has to have its two terms as I wrote it, and not by being rearranged. `R + lam * I(n) + U * V'` has three, wherever its parentheses are, so it isn't split. `1 * (R + lam * I(n)) + U * V'` has two.
- The thin product is cut at a narrowest place into U and V. Their scalars stay where they were, and a width of 1 counts.
- A matrix in M is known to have an inverse if it's an identity, positive definite, orthogonal or an inverse itself. So is an operand that my formula inverts somewhere, or that begins or ends the other term, as in `D + D * U * V'`.
- A split is passed over if M is zero at the stand-in values that check a plan, as `(s - s) * R` is.
- A difference's sign goes where it counts least. It may be a `-1` in M or U, or turn over the identity's own signs, as in `w + u * ((1 - v' * u) \ (v' * w))`.

### Short products, with `across_sums`
A *short product* has up to five factors, and up to 25 operands in all, counting each use.
- A formula that is a product of 30 sums, or a sum of 200 short products, is planned within ten seconds, with inverted sums or not. That isn't promised if the sum is only a part of the formula, as in `B * (…)`.
- A *plain gain* comes from multiplying out one sum in a term, split or not, over its neighbours, as in `(I - X * inv(X' * X) * X') * y`. In a sum of up to 200 short products, even one inside a product, every term keeps such a gain wherever it stands, unless the whole sum counts less without it. But in a sum of 200 the ten seconds come first: if a term has too many plain gains to try in that time, the likeliest are tried. That takes a term such as the inverse of a product of 20 matrices, of which three are sums.
- If my whole formula is a short product with two sums that may be split, and at most one other sign, I can't get a lower count by splitting both by hand, multiplying everything out, and planning that without `across_sums`.
