# Notes

## Rules that must always hold
Where I've declared operators to be associative and commutative, their laws count among my equations,
and terms that are arrangements of each other count as the same term.

1. No rule says anything that my equations don't: each follows from them by recorded steps that I
   can replay.
2. Every rule makes terms smaller in my ordering, however they're arranged, so simplifying always
   comes to an end.
3. A set is only called complete when both sides of every overlap reduce to the same term.
4. None of my equations is lost. A complete set reduces both sides of each to the same term, and an
   unfinished run gives back what it hasn't turned into rules.
5. With a complete set, each term has one answer, and two terms are equal by my equations exactly
   when `simplify` gives identical results.
6. A run is never called stuck on an equation that its own rules could simplify, nor while
   `find_conflicts` would list a conflict of theirs that could be directed.
7. `find_conflicts` lists every overlap whose sides don't meet, and each conflict is real. A list that
   a limit cut short never passes for a whole one, and each conflict in it is real too.
8. A run stops when its budget is spent, however its terms grow and in however many ways they
   overlap, and gives me its progress.
9. In a complete set, no rule's sides can be simplified by the others.
10. When I ask whether an equation follows, every yes comes with steps that I can replay, from my left
    side to my right, exactly as I wrote them.
11. I'm never told no of an equation that follows. So only a set that was called complete says no.
12. One budget covers a whole question, and asking doesn't change the set.
13. A term, equation or rule that was read from text prints as text that reads back the same.
14. Among arrangements that aren't too deep as they're given, either all are too deep to simplify or
    none is.

## Other rules that a user would notice
### Input
- `complete` refuses an operator that isn't ranked or is ranked twice. It and `find_conflicts` refuse
  one that's used with different numbers of arguments, so `-` can't be both unary and binary. A refusal
  names its operator, and so does one for a slip in the declarations.
- `find_conflicts` refuses a rule whose left side is just a variable, or lacks a variable of its right.
- In a term to simplify, a declared name with other than two arguments is an ordinary operator.

### Completing
- An equation that can't be directed is set aside, and the search goes on, since a later rule may
  resolve it. A run is only stuck when nothing else is left to do. With declared operators, equations
  that differ only in their arrangement and their variables' names are set aside once.
- An equation isn't used until it's a rule. So `X + 0 = X; X + Y = Y + X` doesn't give `0 + X -> X`.
  Asking doesn't look for more rules, so a set that isn't complete can fail to answer a given equation.
- `leftover` begins with the equations that were set aside. It leaves out the overlaps that were still
  waiting, since they follow from the rules.
- An equation between two arrangements makes no rule, and is never what a run is stuck on. The declared
  laws are never rules or leftovers.
- A rule or a leftover may be in any arrangement, and `explain` accepts any arrangement of it.
- The variables of the rules that are found are renamed X, Y, Z, X4 and so on.

### Simplifying and asking
- Simplifying works from the innermost terms outward, and takes the first rule that fits. All of a
  term's arrangements simplify to the same result, even if the set isn't complete.
- Identical sides are a yes without being simplified, but they're paid for, and can't be too deep.
- A yes's steps simplify the left side, and then undo the simplifying of the right, so there may be a
  shorter way.
- Equations and lemmas are numbered from 0, in explanations too. Written out, a yes's lemma takes the
  number after the set's last.

### Conflicts
- Conflicts are listed by their outer rule, and then their inner rule. With nothing declared, they then
  go by their position.
- A conflict is listed once. Of two rules that both fit a whole term, the earlier is the outer one. A
  rule that's given twice counts as two rules, so its conflicts are listed twice. With declared
  operators, two rules don't have the same conflict twice at one position, except under other names for
  its variables. If a rule conflicts with itself, it's the same conflict whichever answer comes first,
  and the first of the two is kept.
- With declared operators, two rules don't overlap in a sum unless they share an operand, and a conflict
  has no operands at its top that neither rule uses.
- A conflict keeps the user's names for variables, and adds primes to the inner rule's until they differ
  from the outer rule's and from each other. With declared operators, its new variables are called V1,
  V2 and so on.
- The rule that a `CutShort` names may have been used for an earlier overlap. The two uses of rules that
  make an overlap don't count as simplifying.

### Work
- The budget doesn't count reading the input.
- Confirming that a run is complete or stuck is paid for from the budget too. So a run can be out of
  budget with no leftovers, or with only those that can't be directed.
- An equation's variables cost work by the square of their number, so about 1,500 different ones use up
  the default budget.
- With nothing declared, directing an equation costs the product of its sides' sizes, and is paid for in
  advance. So two sides of 3,200 symbols each are beyond the default budget. With declared operators,
  it's paid for as it goes.
- Each use of a rule pays for the terms that its variables stand for. So regrouping a product of about
  200 factors uses up the default budget.
- Arrangements cost different amounts of work, so one may run out of work where another is too deep.

### Depth
- Text can have up to 1,999 levels of parentheses, besides those that a rule's side needs for its `->`.
- A run ends with the limit `depth` as soon as any term is nested too deeply, even in one overlap.
- With declared operators, a rule's right side counts as it's arranged in the rule.
- With declared operators, a comparison that needs more than 6,000 levels counts as too deep, which
  keeps it within the stack. That takes several operands that are each very deep.
