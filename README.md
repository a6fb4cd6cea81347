# completion

A Stet package that turns equations over your own operators into rewrite rules, by Knuth-Bendix
completion. The rules can't loop, and once they're complete, a term's answer doesn't depend on which
rule fires first. It also finds the overlaps where rules that you already have disagree.

Add it to a project with `stet add PATH local/completion`, where PATH is this folder. Then:

```stet
import local/completion { complete, find_conflicts, parse_equations, parse_rules, parse_term }

fn main() {
  laws = parse_equations("e * X = X; i(X) * X = e; (X * Y) * Z = X * (Y * Z)")

  // The ranking lists the operators from the highest to the lowest.
  match complete(laws, ["i", "*", "e"]) {
    :complete(set) => {
      for rule in set.rules { Console.print("{rule}") }  // Ten rules, such as i(i(X)) -> X
      Console.print("{set.simplify(parse_term("i(i(B) * i(A)) * i(B)"))}")  // A
    }
    :stuck(_, equation) => Console.print("can't direct {equation}")
    :out_of_budget(set, limit) => Console.print("{limit}, after {set.rules.size} rules")
  }

  // 0 / 0 comes to 1 by X / X -> 1, but to 0 by 0 / X -> 0
  for conflict in find_conflicts(parse_rules("X / X -> 1; 0 / X -> 0")) {
    Console.print("{conflict}")
  }
}
```

demo/main.stet shows a derivation and each of the outcomes. Build it with
`stet build demo/main.stet -o tmp/demo`, and run tmp/demo.

## Calls
| Call | What it does |
|-|-|
| `complete(equations, ranking, budget)` | Returns `:complete(set)`, `:stuck(set, equation)` or `:out_of_budget(set, limit)`. The budget is optional. |
| `set.rules`, `set.leftover` | The rules, and the equations that haven't become rules. To carry on with another ranking or budget, pass both to `complete` as equations. |
| `set.simplify(term, budget)` | Applies the rules until none fits. With a complete set, two terms are equal by your equations exactly when their results are the same. |
| `set.explain(rule)`, `set.explain_equation(equation)` | Writes out a derivation, a step to a line. |
| `replay(set.given, set.lemmas)` | Takes every recorded step again, and fails at the first lemma that doesn't follow. |
| `find_conflicts(rules, budget)` | Lists the overlaps whose sides reduce to different terms. It needs no ranking, and doesn't check that the rules can't loop. |
| `makes_smaller(rule, ranking)` | Checks that. Rules that all pass with one ranking can't loop. |
| `parse_term`, `parse_equations`, `parse_rules` | Read text. You can also build a `Term` from `:variable(name)` and `:apply(operator, arguments)`. |

## Writing terms
A name that begins with a capital letter is a variable, and any other is an operator: `a`, `0`,
`max(X, Y)`, `-(X)`. An operator that's made of the symbols `+-*/\^&|~!<>@%$?:.` can go between two
arguments. There's no precedence, so write `X + (Y * Z)`. Equations go on separate lines or between
semicolons, and `#` starts a comment.

## Choosing a ranking
Terms are compared by the lexicographic path order. Rank an operator above those that it should be
rewritten into: with `*` above `+`, products are multiplied out. If a run is stuck or never settles,
try another ranking. None can direct an equation like `X + Y = Y + X`.

## The budget
`Budget { work: 10_000_000, rules: 1_000 }` is the default. A unit of work is about one symbol that's
built or looked at, so a call gives the same answer on every machine. The default is spent within
about a second, and takes up to about 600 MB if terms grow without end. The group laws take 2 ms. The
553 rules of the symmetric group on 25 letters take 5 s, with a larger budget. Terms can be nested
2,000 deep.

## What's proved
The search for rules isn't proved. Instead, its result is **checked on every call** by code that is,
and the call panics if the check fails. So these hold of whatever `complete` returns:
- Every rule and every leftover equation follows from your equations by the recorded steps. So no
  rule is false of a finite structure that your equations are true of.
- Every rule's left side is greater than its right, by the textbook definition of the order. Using
  the rules anywhere in a term makes it smaller, and no run of them brings it back.
- If a set is called complete, both sides of every overlap reduce to the same term, whatever its
  variables stand for. So do both sides of each of your equations.
- An equation that a run is stuck on has two different sides, and neither is greater.

These are proved too, for calls that return:
- `replay` only accepts lemmas that follow by their steps, and only reports a bad one if there is one.
- If `find_conflicts` finds none, both sides of every overlap reduce to the same term.
- What `simplify` returns can be reached by the rules. It replays its steps on every call.
- `makes_smaller` agrees with the textbook order.

Two standard theorems are relied on, and aren't proved here: that the order has no endless descent,
and that rules which end and whose overlaps are reconciled give each term a single answer.

## What's only tested
- That the search finds a complete set, and passes its check, on known theories and 20,000 random ones.
- That `simplify` goes on until no rule fits, and that a reported conflict really has both answers.
- That an unfinished run loses no equation, and that a call stops when its budget is spent.
- Reading and printing terms, `explain`, and refusing bad input.

The definitions that the claims use are in src/theory/.
