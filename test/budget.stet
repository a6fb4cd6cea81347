// Times the built package on input that's costly to work on. Work that isn't paid for gives no
// wrong answer, so this is where it shows: each call would take many times its limit.
import completion { Budget, CutShort, complete, find_conflicts, parse_equations, parse_rules }

// From next to nothing, up to the default.
const budgets = [10, 10_000, 300_000, 10_000_000]

// About ten times what reading the input and spending the budget take.
fn time_limit(work: Int) -> Duration { 1s + Duration.from_ms(work / 2_000) }

fn check_times(what: Str, call: fn(Budget)) {
  for work in budgets {
    start = Clock.monotonic()
    call(Budget { work })
    taken = Clock.monotonic() - start
    if taken > time_limit(work) { panic("{what} took {taken} on a budget of {work}") }
  }
}

fn time_completion(what: Str, laws: Str, ranking: [Text]) {
  given = parse_equations(laws)
  check_times(what, budget => _ = complete(given, ranking, budget) catch e { panic("{e}") })
}

fn time_conflicts(what: Str, text: Str) {
  rules = parse_rules(text)
  check_times(what, budget => _ = find_conflicts(rules, budget) catch e {
    if e is not CutShort { limit: :work, .. } { panic("{e}") }
  })
}

// Writes the pattern `count` times, with its number in place of each `#`.
fn numbered(count: Size, pattern: Str, separator: Str = ", ") -> Text {
  List.filled_by(count, at => pattern.replace("#", "{at}")).join(separator)
}

fn many_variables() {
  variables = numbered(100_000, "X#")
  time_completion("a rule's variables", "f({variables}) = a", ["f", "a"])
  time_completion("an undirected equation's variables", "f({variables}) = Y", ["f"])
  time_conflicts("an existing rule's variables", "f({variables}) -> g({variables})")
  time_conflicts(
    "variables at many overlaps",
    "g(a, b) -> a; f({numbered(30_000, "g(X, X)")}) -> a",
  )
}

// Y is used about a million times, and the variables at `#` are dropped. Wherever those are, they
// mustn't slow down each use of Y, though a lemma lists them in another order than its equation.
fn reordered_variables() {
  for law in [
    "p(#, e(d(d(Y)))) = a",
    "p(e(d(d(Y))), #) = a",
    "a = p(#, e(d(d(Y))))",
    "p(#, d(d(Y))) = a",
    "# = p(Z, e(d(d(Y))))",
    "p(#, e(d(d(Y)))) = Y",
  ] {
    few = time_dropping(1, law)
    many = time_dropping(4_000, law)
    if many > 1s + few * 2 {
      panic("{law} took {many} with many variables, and {few} with few")
    }
  }
}

fn time_dropping(variables: Size, law: Str) -> Duration {
  helpers = "d(X) = w({numbered(1_200, "X")}); e(X) = a"
  given = parse_equations("{helpers}; {law.replace("#", "e(k({numbered(variables, "X#")}))")}")
  start = Clock.monotonic()
  _ = complete(given, ["p", "k", "e", "d", "w", "a"])
  taken = Clock.monotonic() - start
  if taken > time_limit(Budget {}.work) { panic("{law} took {taken}") }
  taken
}

// Each pair of a `b` and a `c` is compared, and both are at the end of a long ranking.
fn long_ranking() {
  ranking = List.filled_by(100_000, at => "unused{at}") + ["c", "f", "g", "b"]
  time_completion("a long ranking", "f({numbered(400, "b")}, c) = g({numbered(400, "c")})", ranking)
}

fn many_alike() {
  ranking = List.filled_by(3_000, at => "c{at}") + ["f", "a"]
  undirected = numbered(3_000, "f({numbered(200, "a")}, c#, X) = Y", ";")
  time_completion("undirected equations that are nearly alike", undirected, ranking)
  clashing = numbered(100, "f(X) -> h({numbered(300, "a")}, c#)", ";")
  time_conflicts("conflicting rules that are nearly alike", clashing)
  wide = "f({numbered(500_000, "X")}) -> a; {numbered(10_000, "c# -> a", ";")}"
  time_conflicts("a wide rule among many", wide)
}

// The second rule seems to fit at each level of the first, but never does.
fn failing_overlaps() {
  deep = "f(".repeat(1_900) + "g({numbered(100_000, "a")})" + ", a, b)".repeat(1_900)
  time_conflicts("overlaps that fail", "f(Y, X, X) -> a; h({deep}) -> a")
}

// Each of these compares, looks up or copies a long name over and over.
fn long_names() {
  name = "n".repeat(1_000_000)
  ranking: List<Text> = ["c", "f", "g", name]
  time_completion("ranking a long name", "f({name}, c) = g({numbered(100_000, "c")})", ranking)
  time_conflicts("building a long name", "f({name}) -> f({name})")
  time_conflicts("matching a long variable", "g(Y) -> g(f(a, b)); f(X{name}, X{name}) -> a")
  repeated = numbered(30_000, "f(X, X, X, X, X, X, X, X) -> c#", ";")
  time_conflicts("matching long names", "a -> f({numbered(7, name)}, b); {repeated}")

  // These have many names, so each is shorter.
  prefix = "n".repeat(30_000)
  alike = numbered(2_000, "f({prefix}, c#, X) = Y", ";")
  constants = List.filled_by(2_000, at => "c{at}")
  time_completion("undirected equations with a long name", alike, constants + ["f", prefix])
  time_conflicts("overlaps at a long name", alike.replace("= Y", "-> X"))
  time_conflicts("long variables that are alike", "f({numbered(2_000, "X{prefix}#")}) -> a")
}

fn main() {
  many_variables()
  reordered_variables()
  long_ranking()
  many_alike()
  failing_overlaps()
  long_names()
}
