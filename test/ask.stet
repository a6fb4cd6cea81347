// Asks the built package large questions, and times it on ones that are costly to work on.
import completion { Budget, Equation, Limit, RuleSet, parse_equations, replay }
import ./support/checking { Timer, check }
import ./support/texts { listed, long_sum, nested, numbered, paired_up }
import ./support/theories { completed, groups, rings }

const timer = Timer { work_per_ms: 1_000 }

type Result = yes | no | out_of(Limit)

// Also replays a yes.
fn result_of(set: RuleSet, question: Equation, budget: Budget) -> Result {
  answer = set.ask(question, budget) catch Limit(limit) { return :out_of(limit) }
  :yes(lemma) = answer else return :no
  replay(set.given, set.lemmas + [lemma])
  :yes
}

// `expected` is the result on the default budget.
fn time_question(what: Str, set: RuleSet, text: Str, expected: Result) {
  question = parse_equations(text)[0]
  var last: Result? = none
  timer.check_times(what, budget => last = result_of(set, question, budget) catch e {
    panic("{e}")
  })

  check(last == expected, what)
}

fn without_sums() {
  set = completed(groups, "i * e")
  for (count, expected) in [(100, Result.yes), (200, Result.out_of(:work))] {
    inverse = "i({paired_up("*", numbered(count, "A#"))})"
    reversed = paired_up("*", numbered(count, "i(A#)").reversed())
    time_question("the inverse of {count} factors", set, "{inverse} = {reversed}", expected)
  }

  wide = "f({listed(200_000, "e * X#")}) = f({listed(200_000, "X#")})"
  time_question("many steps and variables", set, wide, :yes)
  time_question("the deepest term", set, "{nested("i(", 1_998, "e * a")} = a", :yes)
  name = "n".repeat(1_000_000)
  time_question("a long name", set, "{nested("i(", 1_000, name)} = {name}", :out_of(:work))

  doubling = completed("d(X) = X + X", "d +")
  time_question(
    "large terms",
    doubling,
    "{nested("d(", 19, "a")} = {nested("d(", 18, "a + a")}",
    :yes,
  )
  time_question("terms that explode", doubling, "{nested("d(", 60, "a")} = a", :out_of(:work))
}

fn with_sums() {
  set = completed(rings, "* n + 1 0", "+ *")
  for (count, expected) in [(500, Result.yes), (1_500, Result.out_of(:work))] {
    operands = numbered(count, "c#")
    question = "{paired_up("+", operands)} = {paired_up("+", operands.reversed())}"
    time_question("reversing {count} operands", set, question, expected)
  }

  long = long_sum(1_000, "c#")
  time_question("a no, which records no steps", set, "(a + {long}) + n({long}) = b", :no)
  (ones, others) = (long_sum(10, "a#"), long_sum(10, "b#"))
  time_question("multiplying out", set, "{ones} * {others} = {others} * ({ones} + 0)", :yes)
  swaps = "f({listed(50_000, "b + a")}) = f({listed(50_000, "a + b")})"
  time_question("many swaps", set, swaps, :yes)
  time_question("the deepest term", set, "{nested("n(", 1_998, "b + a")} = a + b", :yes)
}

fn main() {
  without_sums()
  with_sums()
}
