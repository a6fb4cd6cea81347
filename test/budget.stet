// Times the built package on input that's costly to work on. Work that isn't paid for gives no
// wrong answer, so this is where it shows: each call would take many times its limit.
import completion { Budget, Limit, complete, find_conflicts, parse_equations, parse_rules }

// From next to nothing, up to the default.
const budgets = [10, 10_000, 300_000, 10_000_000]

// About ten times what reading the input and spending the budget take.
fn time_limit(work: Int) -> Duration { 1s + Duration.from_ms(work / 2_000) }

fn check_times(what: Str, call: fn(Budget)) {
  for work in budgets {
    start = Clock.monotonic()
    call(Budget { work })
    taken = Clock.monotonic() - start
    if taken > time_limit(work) { panic("{what} took {taken} on a budget of {work}") }
  }
}

fn time_completion(what: Str, laws: Str, ranking: [Text]) {
  given = parse_equations(laws)
  check_times(what, budget => _ = complete(given, ranking, budget) catch e { panic("{e}") })
}

fn time_conflicts(what: Str, text: Str) {
  rules = parse_rules(text)
  check_times(what, budget => _ = find_conflicts(rules, budget) catch e {
    if e is not Limit(:work) { panic("{e}") }
  })
}

// Writes the pattern `count` times, with its number in place of each `#`.
fn numbered(count: Size, pattern: Str, separator: Str = ", ") -> Text {
  List.filled_by(count, at => pattern.replace("#", "{at}")).join(separator)
}

fn many_variables() {
  variables = numbered(100_000, "X#")
  time_completion("a rule's variables", "f({variables}) = a", ["f", "a"])
  time_completion("an undirected equation's variables", "f({variables}) = Y", ["f"])
  time_conflicts("an existing rule's variables", "f({variables}) -> g({variables})")
  time_conflicts(
    "variables at many overlaps",
    "g(a, b) -> a; f({numbered(30_000, "g(X, X)")}) -> a",
  )
}

fn main() { many_variables() }
