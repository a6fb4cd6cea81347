# Reviews

## 2027-01-08, at 1747b1a
One small bug. I found no false rule, wrong "complete", wrong yes or no, or panic.

### Bug: with a declared operator, a conflict of a rule with itself is listed twice
- **Input:** `find_conflicts(parse_rules("h(X, a) + h(b, X) -> c"), ac_operators: ["+"])`
- **Right answer:** one conflict, where `h(a, a) + (h(b, a) + h(b, b))` comes to `c + h(a, a)` or to
  `c + h(b, b)`. NOTES.md says that arrangements count as the same term, that two rules that both fit a
  whole term are listed once, and that the same conflict isn't listed twice for two rules. Its exception
  is for other names of variables, and this conflict has no variables.
- **What it did:** listed both of these, with the same rules and the position `[]`:
  - `(h(b, a) + h(b, b)) + h(a, a)` comes to `c + h(a, a)`, but to `c + h(b, b)`
  - `(h(a, a) + h(b, a)) + h(b, b)` comes to `c + h(b, b)`, but to `c + h(a, a)`

### For the owner to decide
None of these breaks a stated rule. *Groups* and *rings* are the sets in the ticket on `ask`.
1. **A stuck set can't confirm its own equation.** From `X + 0 = X; X + Y = Y + X`, ranked `+ 0`, asking
   `X + Y = Y + X` fails with `Undecided`, though `explain_equation` derives it. This is the open question
   in NOTES.md.
2. **Arithmetic modulo 7 is beyond the default budget.** Take `X + 0 = X; X + n(X) = 0`, and that a sum of k
   `X`s is `0`, ranked `n + 0`, with `+` declared. Up to k = 6 it completes, with three rules. With a larger
   budget, k = 10 takes 16 s and 1.4 GB. For k = 12, `find_conflicts` on just the first and last, as rules,
   had passed 9 GB on 10^9 units of work when I stopped it. README.md only warns of sums of four variables.
3. **A missing space can turn a yes into a no.** In rings with `-` for `n`, `A * -(B) = -(A*B)` is a yes,
   but `A*-(B) = -(A*B)` is a no. `*-` is read as one operator, and `ask` accepts any that it hasn't seen.
4. **A yes can cost far more than simplifying.** In rings, let P be nine factors of `A + B`, grouped in
   pairs. P simplifies in 20 ms, but asking `P * 1 = P` runs out of the default budget.
5. **The calls without a budget can be slow on small input,** as README.md warns. In groups, `f` of 10,000
   `e * a`s equals `f` of 10,000 `a`s: the yes takes 20 ms, and `explain_lemma` writes 500 MB.
   `makes_smaller` takes a minute on `f(X0) + … + f(X17) + b -> g(X0) + … + g(X17) + a`, ranked
   `+ f g a b`, with `+` declared.

### A claim that says less than it seems to
`rules_are_true` and the second claim of `yes_is_right` let a variable be any u64. So they're only about
structures with exactly 2^64 elements, though src/theory/models.stet says "any finite structure". They say
nothing of abelian groups with `X + (X + X) = 0`, whose finite sizes are powers of 3. The claims that rules
and yeses follow by their steps aren't affected.

### What I tried
- The ticket's seven cases, and README.md's examples from another project.
- About 35 known theories, such as rings, Boolean rings, lattices, cyclic groups and derivations.
- 117,000 random theories, 20,000 of them with declared operators, against a separate brute-force model:
  the ordering (with partial rankings too), results that no rule fits, the fixed arrangement, missed and
  unreal conflicts, and 1.5 million questions that were built to follow. Every yes replayed.
- 1.2 million more with declared operators and hand-built names that clash. Their questions used a declared
  name with other numbers of arguments, and 45,000 of the theories were asked them at the limit on depth.
- Sums of 1,999 to 2,001 operands, 50,000 declared operators, 200,000 equations, terms that double, looping
  rules and odd text. No call on the default budget took over 3 s.
