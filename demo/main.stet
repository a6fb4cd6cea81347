// Finds the conflicts in some hand-written rules, mends them by completion, asks whether equations
// follow, shows the two ways that completion can fall short, and completes with an operator that's
// associative and commutative.
import completion { Budget, Outcome, complete, find_conflicts }
import completion { parse_equations, parse_rules, parse_term }

const groups = """
  e * X = X
  i(X) * X = e
  (X * Y) * Z = X * (Y * Z)
  """

fn print_outcome(outcome: Outcome) {
  Console.print(match outcome {
    :complete(_) => "Complete:"
    :stuck(_, equation) => "Stuck on {equation}, with these rules so far:"
    :out_of_budget(_, limit) => "Stopped because {limit}, with these rules so far:"
  })

  for rule in outcome.rule_set().rules { Console.print("  {rule}") }
}

fn main() {
  Console.print("The laws of a group, used as rules just as they're written:")
  for conflict in find_conflicts(parse_rules(groups.replace("=", "->"))) {
    Console.print("  {conflict}")
  }

  Console.print("")
  outcome = complete(parse_equations(groups), ["i", "*", "e"])
  print_outcome(outcome)

  set = outcome.rule_set()
  term = parse_term("i(i(B) * i(A)) * i(B)")
  Console.print("\n{term} simplifies to {set.simplify(term)}\n")

  rule = parse_rules("X * e -> X")[0]
  Console.print("Why {rule}?\n{set.explain(rule) else panic("groups have that rule")}")

  for question in parse_equations("e * (i(A) * A) = e * e; i(i(A)) * B = B * A") {
    Console.print(match set.ask(question) {
      :yes(lemma) => "{question} follows:\n{set.explain_lemma(lemma) else panic("a yes replays")}"
      :no(left, right) => "{question} doesn't follow: its sides come to {left} and {right}\n"
    })
  }

  print_outcome(complete(parse_equations("X + 0 = X; X + Y = Y + X"), ["+", "0"]))
  Console.print("")
  print_outcome(complete(parse_equations("f(g(f(X))) = g(f(X))"), ["f", "g"], Budget { rules: 3 }))

  Console.print("\nAbelian groups, whose + is declared associative and commutative:")
  sums = complete(parse_equations("X + 0 = X; X + n(X) = 0"), ["n", "+", "0"], ac_operators: ["+"])
  print_outcome(sums)
  sum = parse_term("n(b + n(a)) + c")
  Console.print("\n{sum} simplifies to {sums.rule_set().simplify(sum)}")
}
