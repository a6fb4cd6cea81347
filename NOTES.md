# Notes

## Open questions about the spec
- SPEC.md speaks of "a ranking of their operators" and "the chosen ordering", and names no ordering.
  The package uses the lexicographic path order, which a ranking alone defines. There is no ordering
  by weights.
- SPEC.md doesn't say what the budget counts. It counts work and rules, and not time, so that the
  same call gives the same answer on every machine.

## Rules that must always hold
1. No rule says anything that my equations don't: each follows from them by recorded steps that I
   can replay.
2. Every rule makes terms smaller in my ordering, so simplifying never goes round in a circle.
3. A set is only called complete when both sides of every overlap reduce to the same term.
4. None of my equations is lost. A complete set reduces both sides of each to the same term, and an
   unfinished run gives back what it hasn't turned into rules.
5. A run stops when its budget is spent, however its terms grow, and gives me its progress.
