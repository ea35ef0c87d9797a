# Reviews

## 2027-01-08, at bb8d982
I found two bugs, both in large sums with `across_sums`. I found no wrong value, wrong property or panic.

In the formulas below, the option is on and `#` is a term's number, from 0. Each A and B is 1000×1000, each D is that and diagonal, and each R is diagonal and positive definite. Each U and V is 1000×10, each u and v is 1000×1, K is 10×10 and positive definite, and s and t are 1×1.

### What I tried
- About 24,000 random formulas, most with inverted sums, with the option and without. A separate program worked out every step in exact fractions, often with zeros in the diagonal matrices and scalars. Values, properties and the order of the counts all held.
- About 3,000 of that kind against the build from before the Woodbury ticket. No plan changed without the option, or with it unless it counted less.
- About 6,500 formulas against their own transposes, their own plans planned again, the identity applied by hand, and the same formula with a term added.
- The ticket's six cases, some 80 textbook and oddly written formulas, odd text, mismatches, dimensions of 2^32 and the depth limit.
- The time for about 500 products of 30 sums and sums of 200 products.

### Bugs
1. **A plain gain is lost when other terms come before it.** Let G be `(I(1000) - U*inv(U'*U)*U')*D*A`, and let T be the sum of the 23 terms `(I(1000) - u#*u#')*(I(1000) - v#*v#')*(D# + R#)`. Alone, G counts 41,300,320 and T counts 114,137,977.
   - Right: `T + G` counts at most 156,438,297, which is those two and one addition. `G + T` does. NOTES.md says that a gain as plain as that in `(I - X * inv(X' * X) * X') * y` isn't lost because other terms are added, and G is that formula with `D*A` for y.
   - Seen: `T + G` counts **2,125,448,297**, over 13 times as much. It ends in `((I(1000) - (U / (U' * U)) * U') * D) * A`. With 22 terms in T, the gain is kept.
   - The same happens after the Woodbury identity. The sum of 200 terms `inv(R# + U#*U#')*D#*A#` counts **59,657,960,000**, where each term alone counts 41,322,330, so that 8,463,466,000 would do. With 170 terms nothing is lost.
   - README.md's limits on the search allow this, but that rule in NOTES.md doesn't.
2. **A sum of 200 short products can take more than ten seconds.** NOTES.md and the ticket promise ten, with inverted sums or not, and README.md says up to four. These are sums of 200 terms, timed with nothing else running. A like formula from test/sizes.stet took 4.2 s.

   | Each term | Seen |
   |-|-|
   | `inv(s*R# - t*u#*u#')*inv(s*R# - t*v#*v#')*inv(s*R# - t*u#*v#')*inv(s*R# - t*v#*u#')*v#` | 20 to 22 s |
   | `inv(s*R# + U#*K*U#')*inv(t*R# + V#*K*V#')*inv(s*R + U#*K*U#')*inv(t*R + V#*K*V#')*v#` | 14 to 17 s, and 0.2 s before the ticket |
   | `inv(s*R# - t*u#*u#')*inv(s*R# - t*v#*v#')*inv(s*R# - t*u#*v#')*(v# - v)` | 11 s |

   Nothing says how long a short product is. These have four or five factors.

### Known gaps, for the owner to decide
README.md or NOTES.md allows each of these, but it could hurt a user.
- **Two split sums in one small product can count 30 times what's needed.** `inv(R + U*U')*D*inv(R + U*U')` counts 1,022,182,160, and 32,128,835 if it's multiplied out by hand. With a full A in place of the diagonal D, it counts only 103,152,790. Likewise, `B*inv(I(1000) + U*U')*(inv(R + U*U') - D)` counts 2,031,074,835, and its transpose 82,044,835. After splitting, these have more than three signs.
- **The Woodbury identity can lose every digit, and the option can't be had without it.** Take `inv(R + u*u')*v` at size 3, with R = diag(1e-17, 1, 1), u = (1, 1, 1) and v = (1, 2, 4). In doubles, the plain solve gives the right (-3, 1, 3), and the plan gives (0, 1, 3).
- **The two open questions in NOTES.md each cost about 2,700 times.** `inv(D + U*V')*v` and `inv(R + s*I(1000) + U*V')*v` keep their solves, at about 687,000,000, and the caller isn't told why.
- **A formula that can never have a value gets a plan, with no warning.** The shapes alone show that `U*V'` is singular, but `inv(U*V')*U*V'` becomes `I(1000)`.
- **Nothing limits the time.** Start with F = `R`, and replace F with `(v'*inv(F + u*u')*v)*R` again and again. Planning takes 4 s after 30 times, 16 s after 100 and 93 s after 300.

## 2027-01-08, at deaaeaa
The code is the same as in the review above, so its bugs and gaps still stand. I looked at planning without `across_sums`, at rule 10 and at very large formulas. I found one small bug and no panic. I compared counts, and didn't work out values again.

Below, A and B are 1000×1000, D is that and diagonal, X is 1000×100, G is 100×100, b is 100×1, each v is 1000×1, and s is 1×1.

### What I tried
- Rule 4: over 50,000 random chains of three to nine factors, each against 25 other placings of its parentheses and solves. The counts differed only in ways that NOTES.md allows.
- About 346,000 nested formulas, with mirrored parts, products next to their inverses and declared identities. I compared them with their transposes, their own plans planned again, and the same formulas with scalars put in.
- Rule 10: about 15,000 formulas with up to three signs, against my own model of multiplying out and taking out a factor. None counted less by hand. A further run on products of 8 to 14 factors was cut off, and gave no result.
- About 17,000 sums of two to eight terms, against their terms planned alone. Every plain gain was kept. About 40 lost some other gain, by up to 3.9 times, which the limits on the search allow.
- Some 57 ways to write or use a Woodbury sum, such as negated, scaled or inside another inverse. All were split.
- The time for 24 kinds of chain of up to 500 factors, for sums of up to 100,000 terms, and for the slowest formulas of up to 20 operands that a search could find.
- Formulas at the depth limit inside a task, and a tree that's 1,000,000 deep, which is refused.

### Bugs
1. **A scalar divided by a matrix is refused.** The input is `s / A`, `1 / D` or `A \ s`, with the option or without.
   - Right: they're planned as `s * inv(A)`, `1 * inv(D)` and `inv(A) * s` are. README.md says that `B / A` equals `B * inv(A)`, and `A \ B` equals `inv(A) * B`, for a square A. NOTES.md says that a 1×1 matrix is a scalar "in a product or a solve".
   - Seen: `shape mismatch in s / A: s has 1 column, but A has 1,000 columns`, and the like for the other two. `s * inv(A)`, `inv(A) * s`, `A / s` and `s \ A` are all accepted.
   - It's a refusal, so nobody gets a wrong plan. If the owner wants it, those two sentences are what's wrong.

### Known gaps, for the owner to decide
README.md or NOTES.md allows each of these, but it could hurt a user.
- **A sum of 3,000 terms keeps its common factor, and counts 1,200 times what's needed.** With the option, `(A*v0 + … + A*v1499) + (A*v1500 + … + A*v2999)` counts 5,999,999,000, as it does without. So do the same terms in balanced parentheses, which nest only 13 deep. With A taken out by hand and the same parentheses, both are accepted and count 4,998,000. With 1,990 terms, A is taken out.
- **A product whose factors aren't all square cancels only as a whole.** `inv(X'*X*G)*X'*X*b` counts 13,165,400, though it's `G \ b`, which counts 681,550.
- **The order of a sum's terms decides whether it cancels.** `inv(A + B)*(A + B)*v` becomes `v`, but `inv(A + B)*(B + A)*v` counts 672,164,500, with the option or without.
