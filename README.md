# completion

This Stet package turns equations over your own operators into rules for simplifying terms. Rules that
are written by hand can loop forever, or give answers that depend on which rule fires first. This
package's rules can't loop, and once they're *complete*, each term has just one answer. You can then
tell whether two terms are equal by your equations, by simplifying both.

It works by Knuth-Bendix completion. It directs each equation from its greater side to its smaller,
finds the terms where two rules overlap, and adds rules until those agree. Every rule comes with steps
that derive it from your equations. The package can also show where rules that you already have disagree.

## Completing some equations
Add the package to your project with `stet add PATH local/completion`, where PATH is this folder. Each
example here is a whole program, and is followed by what it prints. This one completes the laws of a
group, and then simplifies a term:

```stet
import local/completion { complete, parse_equations, parse_term }

fn main() {
  laws = parse_equations("e * X = X; i(X) * X = e; (X * Y) * Z = X * (Y * Z)")

  // The ranking lists the operators from the highest to the lowest.
  match complete(laws, ["i", "*", "e"]) {
    :complete(set) => {
      for rule in set.rules { Console.print("{rule}") }
      term = parse_term("i(i(B) * i(A)) * i(B)")
      Console.print("{term} simplifies to {set.simplify(term)}")
    }
    :stuck(_, equation) => Console.print("can't direct {equation}")
    :out_of_budget(set, limit) => Console.print("{limit}, after {set.rules.size} rules")
  }
}
```
```text
e * X -> X
i(X) * X -> e
(X * Y) * Z -> X * (Y * Z)
i(X) * (X * Y) -> Y
i(e) -> e
i(i(X)) -> X
X * i(X) -> e
X * e -> X
X * (i(X) * Y) -> Y
i(X * Y) -> i(Y) * i(X)
i(i(B) * i(A)) * i(B) simplifies to A
```

The whole call is `complete(equations, ranking, budget, ac_operators)`, and its last two arguments are
optional. A run ends in one of three ways, and `outcome.rule_set()` gives its set in any of them.
- It's **complete** if the rules give each term one answer.
- It's **stuck** if neither side of an equation is greater, and nothing else is left to do.
- It's **out of budget** if it reaches a limit on work, rules or depth. Some equations would go on giving
  new rules forever.

demo/main.stet shows each of those, and a derivation. Build it with
`stet build demo/main.stet -o tmp/demo`, and run tmp/demo.

### Writing terms
`parse_term`, `parse_equations` and `parse_rules` read text. A name that begins with a capital letter is
a variable, and any other name is an operator, as in `a`, `0`, `max(X, Y)` or `-(X)`. An operator that's
made of the symbols `+-*/\^&|~!<>@%$?:.` can go between two arguments. There's no precedence, so write
`X + (Y * Z)`. Equations and rules go on separate lines or between semicolons, and `#` starts a comment.
[More about terms and text](#more-about-terms-and-text) has the finer points.

### Choosing a ranking
The ranking decides which side of an equation is greater, by the lexicographic path order. Rank an
operator above those that it should be rewritten into. For example, with `*` above `+`, products are
multiplied out.

### If a run doesn't complete
The set's rules still follow from your equations and can't loop, so you can use them, but equal terms may
get different answers. `set.leftover` has the equations that haven't become rules. Here's what to try:
- **Choose another ranking,** if the run is stuck or never settles.
- **Reorder the equations,** since their order can decide whether a run is stuck. Ranked `f b + a`,
  `f(X + a) = b; f(f(X)) = f(X); f(f(X)) = f(b)` completes, but in the opposite order it's stuck.
- **Declare an operator** to be [associative and commutative](#associative-and-commutative-operators),
  since no ranking can direct an equation like `X + Y = Y + X`.
- **Give it a larger [budget](#the-budget).**

To carry on from a set, pass its rules and its leftovers to `complete` as equations, along with
`set.ac_operators`. Carrying on with the same budget may never finish. With 300,000 units of work a call,
commutative rings soon come back just as they went in. With 1,000,000, they complete within three calls.

## Using the rules
`set.simplify(term)` applies the rules until none fits. With a complete set, two terms are equal by your
equations exactly when their results are the same.

### Asking whether an equation follows
`set.ask(equation)` answers `:yes(lemma)` or `:no(left, right)`. A *lemma* is an equation with the steps
that lead from one of its sides to the other.

```stet
import local/completion { complete, parse_equations, replay }

fn main() {
  set = complete(parse_equations("f(X) = X; g(X) = X"), ["f", "g"]).rule_set()
  match set.ask(parse_equations("f(f(a)) = a")[0]) {
    :yes(lemma) => {
      replay(set.given, set.lemmas + [lemma])
      Console.print(set.explain_lemma(lemma) else panic("a yes replays"))
    }
    :no(left, right) => Console.print("no: the sides simplify to {left} and {right}")
  }
}
```
```text
lemma 0: f(X) = X
    f(X)
  = X   by equation 0
lemma 2: f(f(a)) = a
    f(f(a))
  = f(a)   by lemma 0
  = a   by lemma 0
```

The equation's variables stand for any terms, and it may use operators that the set has never seen. A
yes's lemma states it just as you wrote it. When `ask` can't answer, it fails with the reason.
- It fails with `Limit.work` or `Limit.depth` if the budget runs out or a term is too deep. One budget
  covers both sides and the steps.
- It fails with `Undecided { left, right }` if the sides simplify to those two different terms but the
  set isn't complete, so that the equation may follow anyway. `set.is_complete` says whether it is. A set
  that's stuck or out of budget can still say yes.

### Seeing why
`set.explain(rule)`, `set.explain_equation(equation)` and `set.explain_lemma(lemma)` write out the
derivation of a rule, a leftover or a yes, with a step on each line. `explain_lemma` returns none for a
lemma that doesn't replay after the set's own.

`replay(set.given, set.lemmas)` takes every recorded step again, and fails at the first lemma that
doesn't follow.

## Checking rules that you already have
`find_conflicts(rules)` lists the overlaps where your rules give two different answers. It needs no
ranking, and doesn't check whether the rules can loop. `makes_smaller(rule, ranking)` does that: rules
that all pass it, with one ranking and the same declared operators, can't loop.

```stet
import local/completion { find_conflicts, makes_smaller, parse_rules }

fn main() {
  rules = parse_rules("X / X -> 1; 0 / X -> 0")
  for conflict in find_conflicts(rules) { Console.print("{conflict}") }
  if rules.all(rule => makes_smaller(rule, ["/", "1", "0"])) { Console.print("they can't loop") }
}
```
```text
0 / 0 comes to 1 by X / X -> 1, but to 0 by 0 / X -> 0
they can't loop
```

If a limit stops `find_conflicts`, as it may when a rule loops, it fails with `CutShort`:

```stet
import local/completion { CutShort, find_conflicts, parse_rules }

fn main() {
  rules = parse_rules("X / X -> 1; 0 / X -> 0; X + Y -> Y + X")
  _ = find_conflicts(rules) catch CutShort(cut) {
    Console.print("{cut}")
    for conflict in cut.conflicts { Console.print("{conflict}") }
  }
}
```
```text
the budget's `work` ran out, and the last rule used was X + Y -> Y + X
0 / 0 comes to 1 by X / X -> 1, but to 0 by 0 / X -> 0
```

The failure has the `limit`, the `conflicts` that had been found by then, in the usual order, and the
`last_rule` that was used to simplify a term, if there was one. That rule is only a hint, since a large
job can run out without a loop. Conflicts may be missing, so even an empty list says nothing of the rest.

## Associative and commutative operators
If an operator's operands may come in any order and grouping, *declare* it, by listing it in the optional
`ac_operators` of `complete`, `find_conflicts` or `makes_smaller`:

```stet
import local/completion { complete, parse_equations, parse_term }

fn main() {
  laws = parse_equations("X + 0 = X; X + n(X) = 0")
  if complete(laws, ["n", "+", "0"], ac_operators: ["+"]) is :complete(set) {
    Console.print("{set.rules.size} rules")
    Console.print("{set.simplify(parse_term("n(b + n(a)) + c"))}")
  }
}
```
```text
5 rules
a + (c + n(b))
```

Each declared operator has to take two arguments and be listed once, and `complete` needs it to be
ranked. Below, a use of any of them is called a *sum*. Terms that differ only in the order and grouping
of their sums' operands are *arrangements* of each other, and count as the same term. A rule fits a term
if it fits any arrangement, so `X + n(X) -> 0` fits `a + (b + n(a))`.
[More about declared operators](#more-about-declared-operators) has the finer points.

## The budget
`complete`, `simplify`, `ask` and `find_conflicts` take an optional `budget`, whose default is
`Budget { work: 10_000_000, rules: 1_000 }`. A unit of work is about one symbol that's built or looked
at, and a name costs one more for each 32 bytes. So a call gives the same answer on every machine.
Whatever the budget, terms can be nested 2,000 deep.

The default is spent in about a second. If terms grow without end, it can take up to three seconds and
880 MB. The group laws take 1 ms. The 553 rules of the symmetric group on 25 letters take 5 s, with a
larger budget.

With declared operators, abelian groups take 3 ms, and commutative rings take 20 ms and under a sixth of
the default budget. It's enough to cancel 1,000 operands of a sum against 1,000 others. Recording steps
costs far more, so an equation's sums can only have about 200 operands. Two sums of four variables can
overlap in billions of ways, which uses up the budget. `ask` only records steps once it knows that the
answer is yes, so a no costs little more than simplifying both sides.

`replay`, the `explain` calls and `makes_smaller` have no budget, and their time or memory can grow with
the square of their input or more. `makes_smaller` can take exponential time on sums with many low
operands that have variables. Limit the size of what you pass them from a source that you don't trust.

## What's proved
The proofs are about what a call returns. They don't rule out that it reaches a limit or panics instead.
Less is proved when operators are declared. These words are used below:
- Two terms are *equal by your equations* if steps lead from one to the other, each using an equation in
  either direction. A lemma's steps may also use earlier lemmas.
- An *answer* of a term is something that the rules reduce it to, and that no rule fits.
- An *overlap* is a term where two uses of rules compete for the same part. Its *sides* are what each
  use turns it into.

### When nothing is declared
**`complete`.** The search for rules isn't proved. Instead, its result is **checked on every call** by
code that is, and the call panics if the check fails. So these hold of whatever it returns:
- Every rule and every leftover equation follows from your equations by the recorded steps.
- No equation is lost, even if the run is stuck or out of budget. The rules and the leftovers
  together make just the same terms equal as your equations do.
- Every rule's left side is greater than its right, by the textbook definition of the order. Using
  the rules anywhere in a term makes it smaller, and can't go on forever, in whatever order.
- If a set is called complete, both sides of every overlap reduce to the same term, whatever its
  variables stand for. So do both sides of each of your equations, and none is left over.
- If a run is stuck, each leftover has two different sides, no rule fits either, and neither is
  greater. And the sides of each overlap reduce to the same term, or else to two answers of which
  neither is greater.

**`simplify`.** It's proved to go on until no rule fits. That the rules really lead to its result is
checked on every call, by replaying its steps. So:
- With any set, its result is an answer of your term, and is equal to it by your equations.
- With a complete set, that's the term's only answer, whichever rules fire first.
- With a complete set, two terms are equal by your equations exactly when their results are the same.

**`ask`.** A yes's steps are **checked on every call** by proved code, and the call panics if they don't
replay. The sides are simplified as above.
- With any set, a yes's lemma states the equation that you asked, and follows by its steps when it's put
  after the set's lemmas. So its sides are equal by your equations. Identical sides never get a no, and
  their yes has no steps.
- Only a set that was called complete says no, and then the sides aren't equal by your equations. Its
  two terms are what `simplify` gives for the left side and the right.
- A complete set never fails with `Undecided`.

**`find_conflicts`.** It replays its steps on every call too.
- A list that it returns drops no conflict. For each overlap, either both sides reduce to the same term,
  or a conflict is listed for those two rules at that position.
- Each conflict that's listed is real, in a `CutShort` too: its two rules lead from its term to its two
  answers, which differ.
- If it finds none, and every rule passes `makes_smaller` with one ranking, then the rules can't be
  used forever, and no term has two answers.

**The rest.**
- `replay` only accepts lemmas that follow by their steps, and one that it reports is the first that
  doesn't.
- `makes_smaller` agrees with the textbook order.
- That a call keeps to its budget is only tested. What's proved is the *meter* that counts the work. It
  never gives any back. It charges at least a unit for each symbol of a term that it builds, for each 32
  bytes of that term's names, and for each pair of symbols in a comparison that's paid for in advance.

### When operators are declared
Here *your equations* include the declared laws.
- **Proved code checks on every call of `complete`** that every rule and every leftover follows from
  your equations by the recorded steps, and that the rules, the leftovers and the laws together make just
  the same terms equal as your equations do. A complete set has no leftovers.
- **It's proved of `simplify`,** with any set, that its result is equal to your term by your equations. So
  two terms with the same result are equal. For that, each use of a rule is checked on every call.
- What's said above of a yes from `ask`, and of `Undecided`, holds too. **That a no is right is only
  tested.** It's proved that only a complete set says no, and that the no's two terms are each equal to
  their side and aren't identical. That they aren't arrangements of each other is only tested.
- What's said above of `replay` and the meter holds too, and `replay` is the same code.
- **Code that's only tested checks on every call of `complete`** that every rule's left side is greater
  than its right. It checks that in a complete set, the sides of every overlap and of each of your
  equations reduce to the same term, and that in a stuck one, no leftover and no conflict can be
  simplified or directed. It finds overlaps and compares terms with the search's own code, so it wouldn't
  catch a fault there.
- Nothing is proved of `find_conflicts` or `makes_smaller`. That the ordering can't descend forever is
  Rubio's theorem, and isn't proved here.

## What's only tested
Tests check each of these, but no proof does.
- The search finds a complete set for known theories, and passes its check on 20,000 random ones.
- A run is only out of budget once its next step would pass one of the limits.
- A call stops when its budget is spent, and holds no more rules than it allows. test/budget.stet times
  input that's costly to work on.
- Conflicts are listed in order, and each is listed once.
- A `CutShort` has every conflict that was found, which are the first of the whole list, and the right
  limit and rule.
- `ask` says yes whenever the sides simplify to the same term and no limit is reached, and its one budget
  pays for all of its work. test/ask.stet times costly questions.
- `Undecided`'s two terms differ, and are what `simplify` gives.
- A set's lemmas and a yes's are never too deep for `replay`. `ask` checks its own on every call.
- Terms are read and printed correctly, the `explain` calls write out the right steps, and bad input is
  refused.

With declared operators, these are only tested too, mostly against slow versions that try every
arrangement. test/ac.stet also runs 10,000 random theories, and times costly input.
- `simplify` goes on until no rule fits, and gives the fixed arrangement.
- A term's arrangement doesn't decide whether it's too deep to simplify, unless it's too deep as given.
- With a complete set, equal terms have the same result, and no rule fits another's sides.
- `ask` never says no of an equation that follows, and a no's terms are what `simplify` gives.
- No overlap is missed, and each conflict is real.
- The ordering is Rubio's, and still holds inside any term and for any values of the variables.

## More about terms and text
Symbols that touch are one operator, so `A *- B` has the operator `*-`. The one exception is a rule's
arrow that begins a line, which is split from the symbols that touch it. So `a` followed by the line
`->-(b)` is the rule `a -> -(b)`, while `a ->-(b)` on one line is refused.

An operator of two or more symbols that stands between two arguments mustn't touch the right one. So
`A*-(B)` is refused, and you have to write `A * -(B)` or `A *- (B)`. That doesn't apply to a prefix, as
in `*-(A, B)`, or to a rule's arrow.

In a term or an equation, `->` is an operator like any other. In a rule, it's the rule's arrow when it's
outside all parentheses, and an operator inside them. So a printed rule puts parentheses around a side
that needs them, as in `(X -> X) -> t`.

You can also build a `Term` by hand, from `:variable(name)` and `:apply(operator, arguments)`. It can have
any names. They're neither refused nor quoted, so it may not read back from print. With a constant that's
named `X`, a rule can print as `f(X, X) -> X`. Printing has no limit on depth, so printing a hand-built
term that's a million deep overflows the stack.

## More about declared operators
### Steps
`set.given` has your equations, and then `X + Y = Y + X` and `(X + Y) + Z = X + (Y + Z)` for each
declared operator in turn. Every swap and regrouping in a lemma is a step by one of those.

### The fixed arrangement
Simplifying gives one fixed arrangement, whose operands are sorted and nested to the right. Variables
come first. Operands then go by name in byte order, and then by their arguments from the left, with fewer
arguments first on a tie. Those are the arguments that they have in the result, so `a * (b * c)` is
before `a * b`.

### Depth
The limit on depth applies to that result, so a sum in it can have at most 2,000 operands. It also applies
to your term as it's given, and to what the rules build on the way. For that, each operand of your
term's sums counts as one level below its sum, wherever it stands. So among arrangements that aren't too
deep as they're given, either all are too deep to simplify or none is.

An arrangement can decide whether recorded steps are too deep, since they have to replay on the term as
it's arranged. So `ask` can fail as too deep to give a yes, and `complete` can end with that limit, on a
side that `simplify` accepts.

### Conflicts
A conflict's term is the outer rule's left side, arranged as you wrote it, with values for its variables.
If the inner rule needs further operands, those are added on the right. Its `position` leads through that
term, an argument at a time, to the part that the inner rule fits in some arrangement. Where that part is
a sum, it's the whole sum, though the rule may use only some of its operands. So `a + b -> c` and
`a + d -> e` conflict at the position `[]` of `(a + b) + d`.

Two rules can have many conflicts at one position, and some may be special cases of others. For each outer
and inner rule, the terms with fewer symbols come first.

### The ordering
With declared operators, the ordering is Rubio's ("A Fully Syntactic AC-RPO", 2002), which is the
lexicographic path order on terms without sums. A sum's operands count as its arguments. A term s is
greater than t if:
1. one of its arguments is t, or is greater than t; or
2. its operator outranks t's, and it's greater than each of t's arguments; or
3. they have the same undeclared operator, it's greater than each of t's arguments, and the first of
   its arguments that differs from t's is the greater; or
4. they're sums of the same operator, and once the operands that they share are dropped:
   - s has some left, and t has none; or
   - one has a single operand left, and what's left of s is greater than what's left of t; or
   - some opening of s is t, or is greater than t; or
   - s outweighs t, and is greater than each opening of t.

An operand is *high* if its operator outranks the sum's, and *low* if the sum's outranks it. An
*opening* of a sum replaces an operand that isn't high with one of that operand's arguments. To
*outweigh* t, s needs both of these:
- Each operand of t that isn't low is less than a high operand of s. (In `makes_smaller`, where
  operators may be unranked, an operand of s whose operator is the same or outranks it will do too.)
- s has a high operand, or has more operands than t, or has as many and each of t's is less than one
  of them.

So with `*` above `+`, `X * (Y + Z)` is greater than `(X * Y) + (X * Z)`. With `+` above `a`, `b` and
`c`, the longer of two sums of those is greater.

## Working on the package
- completion.stet has the public calls. NOTES.md has the rules that they must always keep, and the
  smaller rules that aren't given here.
- src/search.stet looks for rules, through one of the two engines in src/engine.stet and
  src/ac/engine.stet. The rest of the code for declared operators is in src/ac/ too.
- src/checks.stet checks what the search found, and makes it a set. src/rule_set.stet and
  src/questions.stet have the set's calls.
- The claims on a call are beside it, and proved.stet has the theorems about every set or several calls.
  Their definitions and the theory behind them are in src/theory/.
- tests/ tests the public calls, the scripts in test/ run large input and this page's examples, and
  test/support/ has the helpers that they share.
