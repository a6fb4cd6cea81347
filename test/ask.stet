// Asks the built package large questions, and times it on ones that are costly to work on. Work
// that isn't paid for would take many times its limit.
import completion { Budget, Equation, Limit, RuleSet, complete, parse_equations, replay }

const groups = "e * X = X; i(X) * X = e; (X * Y) * Z = X * (Y * Z)"
const rings = "X + 0 = X; X + n(X) = 0; X * 1 = X; X * (Y + Z) = (X * Y) + (X * Z)"

fn completed(laws: Str, ranking: [Text], declared: [Text] = []) -> RuleSet {
  :complete(set) = complete(parse_equations(laws), ranking, Budget {}, declared) else {
    panic("the laws weren't completed")
  }

  set
}

// The pattern `count` times, with its number in place of each `#`.
fn numbered(count: Size, pattern: Str) -> List<Text> {
  List.filled_by(count, at => pattern.replace("#", "{at}"))
}

// Groups the operands in pairs, so that the term isn't deep.
fn joined(operator: Str, take operands: List<Text>) -> Text {
  while operands.size > 1 {
    operands = operands.chunks(2).map(pair => "({pair.join(" {operator} ")})")
  }

  operands[0]
}

fn nested(operator: Str, times: Size, middle: Str) -> Text {
  "{operator}(".repeat(times) + middle + ")".repeat(times)
}

type Result = yes | no | out_of(Limit)

// Also replays a yes. Asking has about ten times what spending the budget takes.
fn timed(what: Str, set: RuleSet, question: Equation, work: Size) -> Result {
  start = Clock.monotonic()
  var result = Result.no
  {
    if set.ask(question, Budget { work }) is :yes(lemma) {
      replay(set.given, set.lemmas + [lemma])
      result = :yes
    }
  } catch Limit(limit) {
    result = :out_of(limit)
  }

  taken = Clock.monotonic() - start
  if taken > 1s + Duration.from_ms(work / 1_000) {
    panic("{what} took {taken} on a budget of {work}")
  }

  result
}

fn check(what: Str, set: RuleSet, text: Str, expected: Result) {
  question = parse_equations(text)[0]
  for work in [10, 300_000] { _ = timed(what, set, question, work) }
  result = timed(what, set, question, Budget {}.work)
  if result != expected { panic("{what} came to {result}") }
}

fn without_sums() {
  set = completed(groups, ["i", "*", "e"])
  for (count, expected) in [(100, Result.yes), (200, Result.out_of(:work))] {
    inverse = "i({joined("*", numbered(count, "A#"))})"
    reversed = joined("*", numbered(count, "i(A#)").reversed())
    check("the inverse of {count} factors", set, "{inverse} = {reversed}", expected)
  }

  wide = "f({numbered(200_000, "e * X#").join(", ")}) = f({numbered(200_000, "X#").join(", ")})"
  check("many steps and variables", set, wide, :yes)
  check("the deepest term", set, "{nested("i", 1_998, "e * a")} = a", :yes)
  name = "n".repeat(1_000_000)
  check("a long name", set, "{nested("i", 1_000, name)} = {name}", :out_of(:work))

  doubling = completed("d(X) = X + X", ["d", "+"])
  check("large terms", doubling, "{nested("d", 19, "a")} = {nested("d", 18, "a + a")}", :yes)
  check("terms that explode", doubling, "{nested("d", 60, "a")} = a", :out_of(:work))
}

fn with_sums() {
  set = completed(rings, ["*", "n", "+", "1", "0"], ["+", "*"])
  for (count, expected) in [(500, Result.yes), (1_500, Result.out_of(:work))] {
    operands = numbered(count, "c#")
    question = "{joined("+", operands)} = {joined("+", operands.reversed())}"
    check("reversing {count} operands", set, question, expected)
  }

  long = joined("+", numbered(1_000, "c#"))
  check("a no, which records no steps", set, "(a + {long}) + n({long}) = b", :no)
  (ones, others) = (joined("+", numbered(10, "a#")), joined("+", numbered(10, "b#")))
  check("multiplying out", set, "{ones} * {others} = {others} * ({ones} + 0)", :yes)
  swaps = "f({numbered(50_000, "b + a").join(", ")}) = f({numbered(50_000, "a + b").join(", ")})"
  check("many swaps", set, swaps, :yes)
  check("the deepest term", set, "{nested("n", 1_998, "b + a")} = a + b", :yes)
}

fn main() {
  without_sums()
  with_sums()
}
