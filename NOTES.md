# Notes

## Open questions
- **Which gives way in a sum of 200, if a term has too many plain gains to try within ten seconds?** The gains do, and the likeliest are tried first. It takes a term such as the inverse of a product of 20 matrices, of which three are sums.
- **Do the ten seconds also hold for a sum that's inside a product, as in `B * (…)`?** They're taken to be for a formula that is the sum. Inside a product its terms keep their plain gains, but it can take 20 seconds.

## Rules that must always hold
1. The plan's result has the same shape as my formula's.
2. Whenever my formula has a value, the plan has the same one in exact arithmetic. So it never swaps factors without a law, and never inverts something that might be singular when my formula doesn't.
3. The plan never counts more operations than my formula.
4. No other grouping of a chain of products is cheaper than the plan's. This needn't cover every choice of what to cancel.
5. A property that's reported for a result is true of it.
6. A formula is refused for its shapes only if they don't fit, and then I'm told the two operands that disagree.
7. Where I put a scalar in a chain never decides whether a product cancels with its inverse, unless rule 3 or 4 needs it to.
8. With `across_sums`, the plan never counts more than without it. If it doesn't count less, it's the same plan.
9. `across_sums` changes neither what's refused, nor the refusal, nor the analysis of my formula.
10. With `across_sums` and at most three + or - signs between terms, I can't get a lower count by multiplying out by hand, or by taking out one common factor, and planning that without it. This holds for a product of any length. It's about unbroken runs of neighbours, and needn't cover every choice of what to cancel.
11. The same formula always gets the same plan.
12. The Woodbury identity is only used with `across_sums`, and only if the plan then counts less than it would with `across_sums` otherwise. If it doesn't, it's the same plan.

## Other rules
- An operation is one addition, subtraction, multiplication or division of two numbers. A transpose is free.
- If something that's inverted is singular, the formula has no value, and nothing is promised of the plan, which may have one: `inv(A) * A` becomes the identity.
- A 1×1 matrix is a scalar in a product or a solve, so `(x' * y) * A` is accepted. It isn't one in a sum, so `A + 1` is a mismatch.
- For a square A, `s / A` and `A \ s` are each one step, which counts what `s * inv(A)` does.
- Without `across_sums`, a plan stops at every sum. Repeated parts are never shared, so a factor that's copied into two terms counts twice.
- A dimension is at most 2^32, and operations nest at most 2,000 deep. That goes for the plan too, so a formula is refused if its plan without `across_sums` would be deeper. A chain's length isn't limited.
- Matrices change order only under a transpose or an inverse of their product, or by the Woodbury identity. Diagonal matrices aren't moved to save work. Nor are scalars, and the terms of a sum keep their order and grouping, except as `across_sums` allows below.
- The inverse of a product is split into its factors' inverses only if all of them are square. `inv(X' * X)` stays whole, and so does a longer product that holds such an inverse. Nor is it merged with the inverse next to it.
- A 1×1 product that scales a matrix, as in `(x' * y) * A`, is grouped on its own. Its inverse stays whole, so `inv((u' * v) / s)` counts one more than `s / (u' * v)`.
- A matrix or a product cancels with its inverse if only scalars stand between them, so a diagonal matrix stops it. Scalars among the product's factors or inside the inverse don't stop that, and they stay where they were. Where there's a choice of what cancels, it's made as if the scalars weren't there.
- Two sums cancel as inverses if their terms differ only in where the scalars stand, as in `inv(s * A + B) * (A * s + B)`. For this, `A + A'` and `A' + A` are the same sum.
- Terms and factors mirror each other wherever their scalars stand, so `s * A + s * A'` is known to be symmetric.
- A scalar cancels with its inverse anywhere in the chain, also from inside an inverted product or a 1×1 product, but not from inside a sum. That goes for 1×1 sums and products too, such as `n - 1` and `y' * y`.
- When a scalar cancels from inside an inverse, each later factor that's the transpose of that inverse moves its copy of the scalar outside. So `inv(X' * X / n) * (D / n) * inv(X' * X / n)` is still known to be symmetric.
- `A - A` isn't simplified, and numbers aren't combined. They're compared by value, so `2` cancels with `/ 2.0`, and they stay as they were written.
- If it counts less than the rewriting, the plan is the formula with its products regrouped, in which no inverse cancels and no transpose moves. Identities, and transposes that change nothing, still drop out.
- That choice is made for the whole formula, and parentheses decide between two cancellations that overlap. So `inv(X' * X * A) * X' * X * A / A * v` becomes `A \ v`, but with `(A / A)` the large inverse stays.
- A scalar is applied to an identity before a solve where that counts less. So for a triangular L, `s * I / L` and `s * inv(L)` are both planned as `(s * I(n)) / L`.
- Among groupings that cost the same, products group from the left.
- An operand that's declared as the identity appears in a plan as `I(n)`, or as `1` if it's 1×1.
- `-A` is `-1 * A`, and counts one operation for each entry.
- A name has letters, digits, `_` and any characters outside ASCII, and doesn't start with a digit. A product needs its `*`.
- A mismatch blames the operands that the two sizes come from. A sum gets its sizes from its first term, and a scalar gives none to what it scales.
- Every declaration is checked, even of an operand that the formula doesn't use.

## Other rules with `across_sums`
- A sum in a product may be multiplied out over some or all of its neighbours, on either side and at any depth. An inverted sum is only split by the Woodbury identity.
- A scalar is a sum's neighbour even when a matrix stands between them, and a scalar next to a sum may be left out of the multiplying. These are tried a step at a time.
- What's multiplied out may join the sum around it without parentheses, and a `-1` that's multiplied in may turn a term's sign over. A sum may be multiplied out in part, so `inv(A) * (A + B + C)` becomes `I(n) + A \ (B + C)`. Parentheses in a sum that isn't rearranged stay.
- Terms that begin, or end, with the same factors may have them taken out on that side. Factors are the same if they'd cancel with each other's inverses, so `S'` is `S` if that's symmetric, and `2.0` is `2`.
- A scalar can be taken out from anywhere in its term, and never hides a common factor. That goes for a 1×1 product, and for a scalar inside an inverted product.
- If taking out a factor leaves no gathered term with a matrix, what's left is a sum of scalars, with 1 for a term that has none. So `s * D + D` becomes `(s + 1) * D`, and `s * I(n) + t * I(n)` becomes `(s + t) * I(n)`. That goes for only some of a sum's terms too.
- If one of the gathered terms has a matrix left, the others leave an identity, as in `A * (B + s * I(n))`.
- Terms keep their signs, and change order only to come together. They then stand somewhere from the first one's place to the last one's.
- Each sum is decided for itself. What results is planned by the rules above, and may have fewer known properties than the formula.
- A rearrangement that would nest too deeply is passed over.
- A short product has up to five factors, and up to 25 operands in all, counting each use.
- A product of 30 sums, or a sum of 200 short products, with inverted sums or not, is planned within ten seconds.
- A plain gain comes from multiplying out one sum in a term, split or not, over its neighbours, as in `(I - X * inv(X' * X) * X') * y`. In a sum of up to 200 short products, every term keeps such a gain wherever it stands, unless the whole sum counts less without it.

## Other rules of the Woodbury identity
- It's for a sum or a difference of two terms, in either order, that my formula inverts or solves with anywhere. That includes a factor of an inverted product of square matrices, as in `inv(s * (R + U * V'))`. A sum that only gets two terms by being rearranged isn't split.
- `R + lam * I(n) + U * V'` has three terms, wherever its parentheses are, so it isn't split. `1 * (R + lam * I(n)) + U * V'` has two.
- One term, M, is known to be diagonal. The other is a product that's narrower somewhere inside than M is, and it's cut at a narrowest place into U and V. Their scalars stay where they were, and a width of 1 counts.
- Each matrix in M has to be known to have an inverse. It's an identity, positive definite, orthogonal or an inverse itself. Or it's an operand that my formula inverts somewhere, or that begins or ends the other term, as in `D + D * U * V'`.
- A matrix that's only `diagonal` isn't known to have an inverse, so `inv(D + U * V') * v` keeps its solve. The sum can have one when D has a zero on its diagonal.
- A scalar in M needs no property. If it were zero the sum would be singular, and my formula would have no value.
- A split is passed over if M is zero at the stand-in values that check a plan, as `(s - s) * R` is.
- A difference's sign goes where it counts least. It may be a `-1` in M or U, or turn over the identity's own signs, as in `w + u * ((1 - v' * u) \ (v' * w))`.
- If my whole formula is a short product with two sums that may be split, and at most one other sign, I can't get a lower count by splitting both by hand, multiplying everything out, and planning that without `across_sums`.
- What results is planned as any formula is with `across_sums`, and each copy of M, U or V counts.
