# completion

A Stet package that turns equations over your own operators into rewrite rules, by Knuth-Bendix
completion. The rules can't loop, and once they're complete, a term's answer doesn't depend on which
rule fires first. It also finds the overlaps where rules that you already have disagree.

Add it to a project with `stet add PATH local/completion`, where PATH is this folder. Then:

```stet
import local/completion { complete, find_conflicts, parse_equations, parse_rules, parse_term }

fn main() {
  laws = parse_equations("e * X = X; i(X) * X = e; (X * Y) * Z = X * (Y * Z)")

  // The ranking lists the operators from the highest to the lowest.
  match complete(laws, ["i", "*", "e"]) {
    :complete(set) => {
      for rule in set.rules { Console.print("{rule}") }  // Ten rules, such as i(i(X)) -> X
      Console.print("{set.simplify(parse_term("i(i(B) * i(A)) * i(B)"))}")  // A
    }
    :stuck(_, equation) => Console.print("can't direct {equation}")
    :out_of_budget(set, limit) => Console.print("{limit}, after {set.rules.size} rules")
  }

  // 0 / 0 comes to 1 by X / X -> 1, but to 0 by 0 / X -> 0
  for conflict in find_conflicts(parse_rules("X / X -> 1; 0 / X -> 0")) {
    Console.print("{conflict}")
  }
}
```

demo/main.stet shows a derivation and each of the outcomes. Build it with
`stet build demo/main.stet -o tmp/demo`, and run tmp/demo.

## Calls
| Call | What it does |
|-|-|
| `complete(equations, ranking, budget)` | Returns `:complete(set)`, `:stuck(set, equation)` or `:out_of_budget(set, limit)`. The budget is optional. |
| `set.rules`, `set.leftover` | The rules, and the equations that haven't become rules. To carry on with another ranking or budget, pass both to `complete` as equations. |
| `set.simplify(term, budget)` | Applies the rules until none fits. With a complete set, two terms are equal by your equations exactly when their results are the same. |
| `set.explain(rule)`, `set.explain_equation(equation)` | Writes out a derivation, a step to a line. |
| `replay(set.given, set.lemmas)` | Takes every recorded step again, and fails at the first lemma that doesn't follow. |
| `find_conflicts(rules, budget)` | Lists the overlaps whose sides reduce to different terms. It needs no ranking, and doesn't check that the rules can't loop. |
| `makes_smaller(rule, ranking)` | Checks that. Rules that all pass with one ranking can't loop. |
| `parse_term`, `parse_equations`, `parse_rules` | Read text. You can also build a `Term` from `:variable(name)` and `:apply(operator, arguments)`. |

## Writing terms
A name that begins with a capital letter is a variable, and any other is an operator: `a`, `0`,
`max(X, Y)`, `-(X)`. An operator that's made of the symbols `+-*/\^&|~!<>@%$?:.` can go between two
arguments. There's no precedence, so write `X + (Y * Z)`. Equations go on separate lines or between
semicolons, and `#` starts a comment.

## Choosing a ranking
Terms are compared by the lexicographic path order. Rank an operator above those that it should be
rewritten into: with `*` above `+`, products are multiplied out. If a run is stuck or never settles,
try another ranking. None can direct an equation like `X + Y = Y + X`.

## The budget
`Budget { work: 10_000_000, rules: 1_000 }` is the default. A unit of work is about one symbol that's
built or looked at, and a name costs one more for each 32 bytes. So a call gives the same answer on
every machine. The default is spent in about a second, or up to three if terms grow without end,
which also takes about 600 MB. The group laws take 1 ms. The 553 rules of the symmetric group on 25
letters take 5 s, with a larger budget. Terms can be nested 2,000 deep.

`replay`, `explain` and `makes_smaller` have no budget, and their time or memory can grow with the
square of their input or more. Limit the size of what you pass them from a source that you don't trust.

## What's proved
The proofs are about calls that return a result. Two terms are *equal by your equations* if steps
lead from one to the other, each using an equation in either direction. An *answer* of a term is
something that the rules reduce it to, and that no rule fits.

**`complete`.** The search for rules isn't proved. Instead, its result is **checked on every call** by
code that is, and the call panics if the check fails. So these hold of whatever it returns:
- Every rule and every leftover equation follows from your equations by the recorded steps. So no
  rule is false of a finite structure that your equations are true of.
- No equation is lost, even if the run is stuck or out of budget. The rules and the leftovers
  together make just the same terms equal as your equations do.
- Every rule's left side is greater than its right, by the textbook definition of the order. Using
  the rules anywhere in a term makes it smaller, and can't go on forever, in whatever order.
- If a set is called complete, both sides of every overlap reduce to the same term, whatever its
  variables stand for. So do both sides of each of your equations, and none is left over.
- If a run is stuck, each leftover has two different sides, no rule fits either, and neither is
  greater. And the sides of each overlap reduce to the same term, or else to two answers of which
  neither is greater.

**`simplify`.** It's proved to go on until no rule fits. That the rules really lead to its result is
checked on every call, by replaying its steps. So:
- With any set, its result is an answer of your term, and is equal to it by your equations.
- With a complete set, that's the term's only answer, whichever rules fire first.
- With a complete set, two terms are equal by your equations exactly when their results are the same.

**`find_conflicts`.** It replays its steps on every call too.
- No conflict is dropped. For each overlap, either both sides reduce to the same term, or a conflict
  is listed for those two rules at that position.
- Each conflict that's listed is real: its two rules lead from its term to its two answers, which
  differ.
- If it finds none, and every rule passes `makes_smaller` with one ranking, then the rules can't be
  used forever, and no term has two answers.

**The rest.**
- `replay` only accepts lemmas that follow by their steps, and one that it reports is the first that
  doesn't.
- `makes_smaller` agrees with the textbook order.
- The budget's meter never gives work back. A substitution that it makes costs at least a unit for
  each symbol, and at least one for each 32 bytes of names. A comparison that it's asked to pay for
  costs at least one for each pair of symbols. That the code goes through the meter is only tested.

The claims on the calls are in completion.stet and src/rule_set.stet, and those that join several
calls are in proved.stet. Their definitions and the theorems behind them are in src/theory/.

## What's only tested
- That the search finds a complete set, and passes its check, on known theories and 20,000 random ones.
  No proof says that a call succeeds, or that its check never panics.
- That a run is only out of budget once its next step would pass one of the limits.
- That a call stops when its budget is spent, and holds no more rules than it allows. test/budget.stet
  times input that's costly to work on.
- The order of conflicts, and that each is listed once.
- Reading and printing terms, `explain`, and refusing bad input.
