// Times the built package on input that's costly to work on, with nothing declared.
import completion { Budget, complete, parse_equations }
import ./support/checking { Timer }
import ./support/texts { listed, numbered }

const timer = Timer { work_per_ms: 2_000 }

fn many_variables() {
  variables = listed(100_000, "X#")
  timer.time_completion("a rule's variables", "f({variables}) = a", ["f", "a"])
  timer.time_completion("an undirected equation's variables", "f({variables}) = Y", ["f"])
  timer.time_conflicts("an existing rule's variables", "f({variables}) -> g({variables})")
  timer.time_conflicts(
    "variables at many overlaps",
    "g(a, b) -> a; f({listed(30_000, "g(X, X)")}) -> a",
  )
}

// Y is used about a million times, and the variables at `#` are dropped. Wherever those are, they
// mustn't slow down each use of Y, though a lemma lists them in another order than its equation.
fn reordered_variables() {
  for law in [
    "p(#, e(d(d(Y)))) = a",
    "p(e(d(d(Y))), #) = a",
    "a = p(#, e(d(d(Y))))",
    "p(#, d(d(Y))) = a",
    "# = p(Z, e(d(d(Y))))",
    "p(#, e(d(d(Y)))) = Y",
  ] {
    few = time_dropping(1, law)
    many = time_dropping(4_000, law)
    if many > 1s + few * 2 {
      panic("{law} took {many} with many variables, and {few} with few")
    }
  }
}

fn time_dropping(variables: Size, law: Str) -> Duration {
  helpers = "d(X) = w({listed(1_200, "X")}); e(X) = a"
  given = parse_equations("{helpers}; {law.replace("#", "e(k({listed(variables, "X#")}))")}")
  timer.time_call(
    law,
    Budget {},
    budget => _ = complete(given, ["p", "k", "e", "d", "w", "a"], budget) catch e { panic("{e}") },
  )
}

// Each pair of a `b` and a `c` is compared, and both are at the end of a long ranking.
fn long_ranking() {
  ranking = numbered(100_000, "unused#") + ["c", "f", "g", "b"]
  timer.time_completion(
    "a long ranking",
    "f({listed(400, "b")}, c) = g({listed(400, "c")})",
    ranking,
  )
}

fn many_alike() {
  ranking = numbered(3_000, "c#") + ["f", "a"]
  undirected = listed(3_000, "f({listed(200, "a")}, c#, X) = Y", ";")
  timer.time_completion("undirected equations that are nearly alike", undirected, ranking)
  clashing = listed(100, "f(X) -> h({listed(300, "a")}, c#)", ";")
  timer.time_conflicts("conflicting rules that are nearly alike", clashing)
  wide = "f({listed(500_000, "X")}) -> a; {listed(10_000, "c# -> a", ";")}"
  timer.time_conflicts("a wide rule among many", wide)
}

// The second rule seems to fit at each level of the first, but never does.
fn failing_overlaps() {
  deep = "f(".repeat(1_900) + "g({listed(100_000, "a")})" + ", a, b)".repeat(1_900)
  timer.time_conflicts("overlaps that fail", "f(Y, X, X) -> a; h({deep}) -> a")
}

// Each of these compares, looks up or copies a long name over and over.
fn long_names() {
  name = "n".repeat(1_000_000)
  ranking: List<Text> = ["c", "f", "g", name]
  timer.time_completion("ranking a long name", "f({name}, c) = g({listed(100_000, "c")})", ranking)
  timer.time_conflicts("building a long name", "f({name}) -> f({name})")
  timer.time_conflicts("matching a long variable", "g(Y) -> g(f(a, b)); f(X{name}, X{name}) -> a")
  repeated = listed(30_000, "f(X, X, X, X, X, X, X, X) -> c#", ";")
  timer.time_conflicts("matching long names", "a -> f({listed(7, name)}, b); {repeated}")

  // These have many names, so each is shorter.
  prefix = "n".repeat(30_000)
  alike = listed(2_000, "f({prefix}, c#, X) = Y", ";")
  constants = numbered(2_000, "c#")
  timer.time_completion("undirected equations with a long name", alike, constants + ["f", prefix])
  timer.time_conflicts("overlaps at a long name", alike.replace("= Y", "-> X"))
  timer.time_conflicts("long variables that are alike", "f({listed(2_000, "X{prefix}#")}) -> a")
}

fn main() {
  many_variables()
  reordered_variables()
  long_ranking()
  many_alike()
  failing_overlaps()
  long_names()
}
