# completion

A Stet package that turns equations over your own operators into rewrite rules, by Knuth-Bendix
completion. The rules can't loop, and once they're complete, a term's answer doesn't depend on which
rule fires first. It also finds the overlaps where rules that you already have disagree.

Add it to a project with `stet add PATH local/completion`, where PATH is this folder. Then:

```stet
import local/completion { complete, find_conflicts, parse_equations, parse_rules, parse_term }

fn main() {
  laws = parse_equations("e * X = X; i(X) * X = e; (X * Y) * Z = X * (Y * Z)")

  // The ranking lists the operators from the highest to the lowest.
  match complete(laws, ["i", "*", "e"]) {
    :complete(set) => {
      for rule in set.rules { Console.print("{rule}") }  // Ten rules, such as i(i(X)) -> X
      Console.print("{set.simplify(parse_term("i(i(B) * i(A)) * i(B)"))}")  // A
    }
    :stuck(_, equation) => Console.print("can't direct {equation}")
    :out_of_budget(set, limit) => Console.print("{limit}, after {set.rules.size} rules")
  }

  // 0 / 0 comes to 1 by X / X -> 1, but to 0 by 0 / X -> 0
  for conflict in find_conflicts(parse_rules("X / X -> 1; 0 / X -> 0")) {
    Console.print("{conflict}")
  }
}
```

demo/main.stet shows a derivation and each of the outcomes. Build it with
`stet build demo/main.stet -o tmp/demo`, and run tmp/demo.

## Calls
| Call | What it does |
|-|-|
| `complete(equations, ranking, budget, ac_operators)` | Returns `:complete(set)`, `:stuck(set, equation)` or `:out_of_budget(set, limit)`. The budget and `ac_operators` are optional, in every call. |
| `set.rules`, `set.leftover` | The rules, and the equations that haven't become rules. To carry on with another ranking or budget, pass both to `complete` as equations, with `set.ac_operators`. |
| `set.simplify(term, budget)` | Applies the rules until none fits. With a complete set, two terms are equal by your equations exactly when their results are the same. |
| `set.ask(equation, budget)` | Says whether the equation follows from yours: `:yes(lemma)` or `:no(left, right)`. It fails if it can't tell. |
| `set.explain(rule)`, `set.explain_equation(equation)`, `set.explain_lemma(lemma)` | Writes out the derivation of a rule, a leftover or a yes, a step to a line. |
| `replay(set.given, set.lemmas)` | Takes every recorded step again, and fails at the first lemma that doesn't follow. |
| `find_conflicts(rules, budget, ac_operators)` | Lists the overlaps whose sides reduce to different terms. It needs no ranking, and doesn't check that the rules can't loop. It fails with `CutShort` if a limit stops it. |
| `makes_smaller(rule, ranking, ac_operators)` | Checks that. Rules that all pass with one ranking and one list can't loop. |
| `parse_term`, `parse_equations`, `parse_rules` | Read text. You can also build a `Term` from `:variable(name)` and `:apply(operator, arguments)`. |

## Asking whether an equation follows
```stet
set = complete(parse_equations("f(X) = X; g(X) = X"), ["f", "g"]).rule_set()
match set.ask(parse_equations("f(f(a)) = a")[0]) {
  :yes(lemma) => {
    replay(set.given, set.lemmas + [lemma])
    Console.print(set.explain_lemma(lemma) else panic("a yes replays"))
  }
  :no(left, right) => Console.print("no: the sides simplify to {left} and {right}")
}
```
```
lemma 0: f(X) = X
    f(X)
  = X   by equation 0
lemma 2: f(f(a)) = a
    f(f(a))
  = f(a)   by lemma 0
  = a   by lemma 0
```

The equation's variables stand for any terms, and it may use operators that the set has never seen. A
yes's lemma states it just as you wrote it. `explain_lemma` returns none for a lemma that doesn't replay
after the set's own. When `ask` can't answer, it fails with the reason:
- `Limit.work` or `Limit.depth`, if the budget runs out or a term is too deep. One budget covers both
  sides and the steps.
- `Undecided { left, right }`, if the sides simplify to those two different terms but the set isn't
  complete, so that the equation may follow anyway. `set.is_complete` says whether it is. A set that's
  stuck or out of budget can still say yes.

## When a limit stops `find_conflicts`
```stet
rules = parse_rules("X / X -> 1; 0 / X -> 0; X + Y -> Y + X")
_ = find_conflicts(rules) catch CutShort(cut) {
  Console.print("{cut}")  // the budget's `work` ran out, and the last rule used was X + Y -> Y + X
  for conflict in cut.conflicts { Console.print("{conflict}") }  // The one at 0 / 0
}
```

The failure has the `limit`, the `conflicts` that had been found by then, in the usual order, and the
`last_rule` that was used to simplify a term, if there was one. That rule is only a hint, since a large
job can run out without a loop. Conflicts may be missing, so even an empty list says nothing of the rest.

## Writing terms
A name that begins with a capital letter is a variable, and any other is an operator: `a`, `0`,
`max(X, Y)`, `-(X)`. An operator that's made of the symbols `+-*/\^&|~!<>@%$?:.` can go between two
arguments. There's no precedence, so write `X + (Y * Z)`. Equations go on separate lines or between
semicolons, and `#` starts a comment.

Symbols that touch are one operator, so `A *- B` has the operator `*-`. The one exception is a rule's
arrow that begins a line, which is split from the symbols that touch it. So `a` followed by the line
`->-(b)` is the rule `a -> -(b)`. An operator of two or
more symbols that stands between two arguments mustn't touch the right one. So `A*-(B)` is refused:
write `A * -(B)` or `A *- (B)`. That doesn't apply to a prefix, as in `*-(A, B)`, or to a rule's arrow.

In a term or an equation, `->` is an operator like any other. In a rule, it's the rule's arrow when it's
outside all parentheses, and an operator inside them. So a printed rule puts parentheses around a side
that needs them, as in `(X -> X) -> t`.

A term that you build by hand can have any names. They're neither refused nor quoted, so it may not
read back from print: with a constant that's named `X`, a rule can print as `f(X, X) -> X`.

## Choosing a ranking
Terms are compared by the lexicographic path order. Rank an operator above those that it should be
rewritten into: with `*` above `+`, products are multiplied out. If a run is stuck or never settles,
try another ranking. None can direct an equation like `X + Y = Y + X`, but you can declare `+`.

## Associative and commutative operators
List the operators whose operands may come in any order and grouping as `ac_operators`:

```stet
laws = parse_equations("X + 0 = X; X + n(X) = 0")
if complete(laws, ["n", "+", "0"], ac_operators: ["+"]) is :complete(set) {
  for rule in set.rules { Console.print("{rule}") }  // Five rules, such as n(X + Y) -> n(X) + n(Y)
  Console.print("{set.simplify(parse_term("n(b + n(a)) + c"))}")  // a + (c + n(b))
}
```

Each has to take two arguments and be listed once, and `complete` needs it to be ranked. Below, a use
of any of them is called a *sum*. Terms that differ only in the order and grouping of their sums'
operands are *arrangements* of each other, and count as the same term. A rule fits a term if it fits
any arrangement, so `X + n(X) -> 0` fits `a + (b + n(a))`.

**Steps.** `set.given` has your equations, and then `X + Y = Y + X` and `(X + Y) + Z = X + (Y + Z)`
for each declared operator in turn. Every swap and regrouping in a lemma is a step by one of those.

**Simplifying** gives one fixed arrangement. Operands are nested to the right and sorted: variables
first, then by name in byte order, then by their arguments from the left, with fewer arguments first
on a tie. Those are the arguments that they have in the result, so `a * (b * c)` is before `a * b`. The
limit on depth applies to that result, so a sum in it can have at most 2,000 operands. It also applies
to your term as it's given, and to what the rules build on the way. For that, each operand of your
term's sums counts as one level below its sum, wherever it stands. So among arrangements that aren't too
deep as they're given, either all are too deep to simplify or none is.

Recorded steps have to replay on the term as it's arranged, so an arrangement can decide whether they're
too deep. So `ask` can fail as too deep to give a yes, and `complete` can end with that limit, on a side
that `simplify` accepts.

**Conflicts.** A conflict's term is the outer rule's left side, arranged as you wrote it, with values
for its variables. If the inner rule needs further operands, those are added on the right. Its
`position` leads through that term, an argument at a time, to the part that the inner rule fits in
some arrangement. Where that part is a sum, it's the whole sum, though the rule may use only some of
its operands. So `a + b -> c` and `a + d -> e` conflict at the position `[]` of `(a + b) + d`. Two
rules can have many conflicts at one position, and some may be special cases of others. For each outer
and inner rule, the terms with fewer symbols come first.

**The ordering** is Rubio's ("A Fully Syntactic AC-RPO", 2002), which is the lexicographic path order
on terms without sums. A sum's operands count as its arguments. A term s is greater than t if:
1. one of its arguments is t, or is greater than t; or
2. its operator outranks t's, and it's greater than each of t's arguments; or
3. they have the same undeclared operator, it's greater than each of t's arguments, and the first of
   its arguments that differs from t's is the greater; or
4. they're sums of the same operator, and once the operands that they share are dropped:
   - s has some left, and t has none; or
   - one has a single operand left, and what's left of s is greater than what's left of t; or
   - some opening of s is t, or is greater than t; or
   - s outweighs t, and is greater than each opening of t.

An operand is *high* if its operator outranks the sum's, and *low* if the sum's outranks it. An
*opening* of a sum replaces an operand that isn't high with one of that operand's arguments. To
*outweigh* t, s needs both of these:
- Each operand of t that isn't low is less than a high operand of s. (In `makes_smaller`, where
  operators may be unranked, an operand of s whose operator is the same or outranks it will do too.)
- s has a high operand, or has more operands than t, or has as many and each of t's is less than one
  of them.

So with `*` above `+`, `X * (Y + Z)` is greater than `(X * Y) + (X * Z)`. With `+` above `a`, `b` and
`c`, the longer of two sums of those is greater.

## The budget
`Budget { work: 10_000_000, rules: 1_000 }` is the default. A unit of work is about one symbol that's
built or looked at, and a name costs one more for each 32 bytes. So a call gives the same answer on
every machine. The default is spent in about a second, or up to three if terms grow without end,
which also takes about 600 MB. The group laws take 1 ms. The 553 rules of the symmetric group on 25
letters take 5 s, with a larger budget. Terms can be nested 2,000 deep.

With declared operators, abelian groups take 3 ms, and commutative rings take 20 ms and under a sixth of
the default budget. It's enough to cancel 1,000 operands of a sum against 1,000 others. Recording steps
costs far more, so an equation's sums can only have about 200 operands. Two sums of four variables can
overlap in billions of ways, which uses up the budget. `ask` only records steps once it knows that the
answer is yes, so a no costs little more than simplifying both sides.

`replay`, the `explain` calls and `makes_smaller` have no budget, and their time or memory can grow with
the square of their input or more. `makes_smaller` can take exponential time on sums with many low
operands that have variables. Limit the size of what you pass them from a source that you don't trust.

## What's proved
The proofs are about what a call returns. They don't rule out that it reaches a limit or panics instead.
These words are used below:
- Two terms are *equal by your equations* if steps lead from one to the other, each using an equation in
  either direction. A *lemma* is an equation with its steps, which may also use earlier lemmas.
- An *answer* of a term is something that the rules reduce it to, and that no rule fits.
- An *overlap* is a term where two uses of rules compete for the same part. Its *sides* are what each
  use turns it into.

### When nothing is declared
**`complete`.** The search for rules isn't proved. Instead, its result is **checked on every call** by
code that is, and the call panics if the check fails. So these hold of whatever it returns:
- Every rule and every leftover equation follows from your equations by the recorded steps.
- No equation is lost, even if the run is stuck or out of budget. The rules and the leftovers
  together make just the same terms equal as your equations do.
- Every rule's left side is greater than its right, by the textbook definition of the order. Using
  the rules anywhere in a term makes it smaller, and can't go on forever, in whatever order.
- If a set is called complete, both sides of every overlap reduce to the same term, whatever its
  variables stand for. So do both sides of each of your equations, and none is left over.
- If a run is stuck, each leftover has two different sides, no rule fits either, and neither is
  greater. And the sides of each overlap reduce to the same term, or else to two answers of which
  neither is greater.

**`simplify`.** It's proved to go on until no rule fits. That the rules really lead to its result is
checked on every call, by replaying its steps. So:
- With any set, its result is an answer of your term, and is equal to it by your equations.
- With a complete set, that's the term's only answer, whichever rules fire first.
- With a complete set, two terms are equal by your equations exactly when their results are the same.

**`ask`.** A yes's steps are **checked on every call** by proved code, and the call panics if they don't
replay. The sides are simplified as above.
- With any set, a yes's lemma states the equation that you asked, and follows by its steps when it's put
  after the set's lemmas. So its sides are equal by your equations. Identical sides never get a no, and
  their yes has no steps.
- Only a set that was called complete says no, and then the sides aren't equal by your equations. Its
  two terms are what `simplify` gives for the left side and the right.
- A complete set never fails with `Undecided`.

**`find_conflicts`.** It replays its steps on every call too.
- A list that it returns drops no conflict. For each overlap, either both sides reduce to the same term,
  or a conflict is listed for those two rules at that position.
- Each conflict that's listed is real, in a `CutShort` too: its two rules lead from its term to its two
  answers, which differ.
- If it finds none, and every rule passes `makes_smaller` with one ranking, then the rules can't be
  used forever, and no term has two answers.

**The rest.**
- `replay` only accepts lemmas that follow by their steps, and one that it reports is the first that
  doesn't.
- `makes_smaller` agrees with the textbook order.
- That a call keeps to its budget is only tested. What's proved is the *meter* that counts the work. It
  never gives any back. It charges at least a unit for each symbol of a term that it builds, for each 32
  bytes of that term's names, and for each pair of symbols in a comparison that's paid for in advance.

### When operators are declared
Here *your equations* include the declared laws.
- **Checked on every call of `complete`, by proved code:** every rule and every leftover follows from
  your equations by the recorded steps, and the rules, the leftovers and the laws together make just
  the same terms equal as your equations do. A complete set has no leftovers.
- **Proved of `simplify`,** with any set: its result is equal to your term by your equations. So two
  terms with the same result are equal. For that, each use of a rule is checked on every call.
- **Of `ask`:** what's said above of a yes and of `Undecided` holds too. **That a no is right is only
  tested.** It's proved that only a complete set says no, and that the no's two terms are each equal to
  their side and aren't identical. That they aren't arrangements of each other is only tested.
- What's said above of `replay` and the meter holds too, and `replay` is the same code.
- **Checked on every call of `complete`, by code that's only tested:** every rule's left side is greater
  than its right. In a complete set, the sides of every overlap and of each of your equations reduce to
  the same term. In a stuck one, no leftover and no conflict can be simplified or directed. This check
  finds overlaps and compares terms with the search's own code, so it wouldn't catch a fault there.
- Nothing is proved of `find_conflicts` or `makes_smaller`. That the ordering can't descend forever is
  Rubio's theorem, and isn't proved here.

The claims on the calls are in completion.stet, src/rule_set.stet and src/questions.stet, and those that
join several calls are in proved.stet. Their definitions and the theorems behind them are in src/theory/.

## What's only tested
- That the search finds a complete set, and passes its check, on known theories and 20,000 random ones.
- That a run is only out of budget once its next step would pass one of the limits.
- That a call stops when its budget is spent, and holds no more rules than it allows. test/budget.stet
  times input that's costly to work on.
- The order of conflicts, and that each is listed once.
- That a `CutShort` has every conflict that was found, which are the first of the whole list, and the
  right limit and rule.
- That `ask` says yes whenever the sides simplify to the same term and no limit is reached, and that
  its one budget pays for all of its work. test/ask.stet times costly questions.
- That `Undecided`'s two terms differ, and are what `simplify` gives.
- That a set's lemmas and a yes's are never too deep for `replay`. `ask` checks its own on every call.
- Reading and printing terms, the `explain` calls, and refusing bad input.

With declared operators, these are only tested too, mostly against slow versions that try every
arrangement. test/ac.stet also runs 10,000 random theories, and times costly input.
- That `simplify` goes on until no rule fits, and gives the fixed arrangement.
- That a term's arrangement doesn't decide whether it's too deep to simplify.
- That with a complete set, equal terms have the same result, and no rule fits another's sides.
- That `ask` never says no of an equation that follows, and that a no's terms are what `simplify` gives.
- That no overlap is missed, and that each conflict is real.
- That the ordering is Rubio's, and still holds inside any term and for any values of the variables.
