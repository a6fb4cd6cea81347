# Reviews

## 2027-01-08, at 1747b1a
One small bug. I found no false rule, wrong "complete", wrong yes or no, or panic.

### Bug: with a declared operator, a conflict of a rule with itself is listed twice
- **Input:** `find_conflicts(parse_rules("h(X, a) + h(b, X) -> c"), ac_operators: ["+"])`
- **Right answer:** one conflict, where `h(a, a) + (h(b, a) + h(b, b))` comes to `c + h(a, a)` or to
  `c + h(b, b)`. NOTES.md says that arrangements count as the same term, that two rules that both fit a
  whole term are listed once, and that the same conflict isn't listed twice for two rules. Its exception
  is for other names of variables, and this conflict has no variables.
- **What it did:** listed both of these, with the same rules and the position `[]`:
  - `(h(b, a) + h(b, b)) + h(a, a)` comes to `c + h(a, a)`, but to `c + h(b, b)`
  - `(h(a, a) + h(b, a)) + h(b, b)` comes to `c + h(b, b)`, but to `c + h(a, a)`

### For the owner to decide
None of these breaks a stated rule. *Groups* and *rings* are the sets in the ticket on `ask`.
1. **A stuck set can't confirm its own equation.** From `X + 0 = X; X + Y = Y + X`, ranked `+ 0`, asking
   `X + Y = Y + X` fails with `Undecided`, though `explain_equation` derives it. This is the open question
   in NOTES.md.
2. **Arithmetic modulo 7 is beyond the default budget.** Take `X + 0 = X; X + n(X) = 0`, and that a sum of k
   `X`s is `0`, ranked `n + 0`, with `+` declared. Up to k = 6 it completes, with three rules. With a larger
   budget, k = 10 takes 16 s and 1.4 GB. For k = 12, `find_conflicts` on just the first and last, as rules,
   had passed 9 GB on 10^9 units of work when I stopped it. README.md only warns of sums of four variables.
3. **A missing space can turn a yes into a no.** In rings with `-` for `n`, `A * -(B) = -(A*B)` is a yes,
   but `A*-(B) = -(A*B)` is a no. `*-` is read as one operator, and `ask` accepts any that it hasn't seen.
4. **A yes can cost far more than simplifying.** In rings, let P be nine factors of `A + B`, grouped in
   pairs. P simplifies in 20 ms, but asking `P * 1 = P` runs out of the default budget.
5. **The calls without a budget can be slow on small input,** as README.md warns. In groups, `f` of 10,000
   `e * a`s equals `f` of 10,000 `a`s: the yes takes 20 ms, and `explain_lemma` writes 500 MB.
   `makes_smaller` takes a minute on `f(X0) + … + f(X17) + b -> g(X0) + … + g(X17) + a`, ranked
   `+ f g a b`, with `+` declared.

### A claim that says less than it seems to
`rules_are_true` and the second claim of `yes_is_right` let a variable be any u64. So they're only about
structures with exactly 2^64 elements, though src/theory/models.stet says "any finite structure". They say
nothing of abelian groups with `X + (X + X) = 0`, whose finite sizes are powers of 3. The claims that rules
and yeses follow by their steps aren't affected.

### What I tried
- The ticket's seven cases, and README.md's examples from another project.
- About 35 known theories, such as rings, Boolean rings, lattices, cyclic groups and derivations.
- 117,000 random theories, 20,000 of them with declared operators, against a separate brute-force model:
  the ordering (with partial rankings too), results that no rule fits, the fixed arrangement, missed and
  unreal conflicts, and 1.5 million questions that were built to follow. Every yes replayed.
- 1.2 million more with declared operators and hand-built names that clash. Their questions used a declared
  name with other numbers of arguments, and 45,000 of the theories were asked them at the limit on depth.
- Sums of 1,999 to 2,001 operands, 50,000 declared operators, 200,000 equations, terms that double, looping
  rules and odd text. No call on the default budget took over 3 s.

## 2027-01-08, a second review, at f55c5be
The code is the same as above, so this one looked elsewhere. Two small bugs, which each refuse input that
the documents allow. I found no false rule, wrong "complete", wrong yes or no, or wrong explanation.

### Bug: an operator named `->` can't be read
- **Input:** `parse_equations("X -> X = t")`, a law of implication, or `parse_term("p -> q")`.
- **Right answer:** a term whose operator is `->`. README.md says that an operator made of the symbols
  `+-*/\^&|~!<>@%$?:.` can go between two arguments, and neither it nor NOTES.md makes an exception. If
  the arrow is meant to be reserved even outside rules, then it's README.md that's wrong.
- **What it did:** failed with "expected `=`, on line 1, column 3", and "expected the end, on line 1,
  column 3". `(X -> X) = t` and `->(X, X) = t` fail too, while `-->` and `<->` work.

### Bug: at the limit on depth, one arrangement simplifies and another doesn't
- **Input:** complete `X + 0 = X; X - Y = X + n(Y)`, ranked `- n + 0`, with `+` declared. Simplify
  `0 + (0 + (… (a - b)))`, with 1,998 zeros. That's nested exactly 2,000 deep, which is allowed: with
  `a * b` in place of `a - b`, it simplifies.
- **Right answer:** `a + n(b)`, which is what it gives when `a - b` is the first operand. NOTES.md says that
  all of a term's arrangements simplify to the same result, except one that's too deep as it's given, and
  README.md says that the limit applies to the result.
- **What it did:** failed with `Limit.depth`. With 1,997 zeros it's right.

### For the owner to decide
1. **The order of the equations can decide whether a run is stuck.** Ranked `f b + a`,
   `f(X + a) = b; f(f(X)) = f(X); f(f(X)) = f(b)` completes, to `f(X) -> b`. In the opposite order it's
   stuck on `f(b) = f(X)`. README.md only suggests another ranking. It's rare: one of 18,000 random
   theories that completed was stuck once it was shuffled.
2. **One looping rule hides every conflict.** `find_conflicts` on `X + Y -> Y + X; X / X -> 1; 0 / X -> 0`
   only says that the work ran out, whether or not `+` is declared. It names neither the rule that loops
   nor the conflict at `0 / 0`, and ten times the budget fails the same way after taking 1.6 GB. SPEC.md
   begins with hand-written rules that loop.
3. **Carrying on with the same budget may never finish.** Take the ticket's rings, with 300,000 units of
   work a call, and pass back the rules and leftovers as README.md says. By the fourth call, it
   returns just what it was given, out of budget. With 1,000,000 units, the third call completes.
4. **A printed rule can read back as a false one.** With a hand-built constant named `X`, the rule from
   `f(X, A) = X` prints as `f(X, X) -> X`, as README.md warns. Read back, it takes `f(a, a)` to `a`, with no
   error. That would hurt someone who saves rules as text.
5. **The default budget can take 880 MB,** where README.md says about 600. Ranked `a b f w`, complete
   `f(f(a)) = f(X); f(w(f(X), a, X, X, w(X, X, Y, X, Z, X), w(X, Y, b, b, X, Y))) = f(b)`.
6. **Printing has no limit on depth.** A hand-built term that's a million deep is refused cleanly by each
   call that I gave it to, but printing it, as a caller might to report the refusal, overflows the stack.

### What I tried
- The ticket's "today's calls keep their answers and their charges": on 8,000 random theories, the results
  and the least budgets of `complete`, `simplify` and `find_conflicts` are the same as at c0e13a2.
- The text of 28,000 explanations, read by a separate checker: every line, number and "backward", and that
  just the lemmas that are needed are shown.
- 88,000 random theories. Those that completed were run again, shuffled, flipped and with an equation
  repeated, and from their own rules. Another 1,900 were cut short at many budgets each, and some
  were carried on. Sixteen known theories, in 400 orders and rankings.
- 215,000 more in a copy whose limit on depth was 6, so that they often met it. Nothing panicked, and every
  lemma replayed.
- `makes_smaller` on 8 million pairs of sums, with unranked operators and mixed numbers of arguments. A yes
  always held under a full ranking and for values of the variables, and it was transitive.
- The deepest terms in an unoptimized build and in tasks, and about 60 odd pieces of text.
- Time and memory on the default budget, for 20,000 random inputs and 50 costly ones. None took over 2 s.
