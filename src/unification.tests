import ./budget { Budget }
import ./samples { Sample }
import ./syntax { parse_term }
import ./terms { substitute }

fn unified(one: Str, other: Str) -> Text {
  var meter = Meter(Budget { work: 100_000 })
  bindings = unify(parse_term(one), parse_term(other), edit meter) else return "none"
  "{substitute(parse_term(one), bindings)}"
}

expect unified("f(X, g(Y))", "f(g(Z), X)") == "f(g(Z), g(Z))"
expect unified("X * X", "a * b") == "none"
expect unified("f(X)", "f(X, Y)") == "none"

test "a variable can't stand for a term that contains it" {
  expect unified("X", "f(X)") == "none"
  expect unified("X * Y", "f(Y) * f(X)") == "none"
  expect unified("X", "X") == "X"
}

test "a unifier makes both terms the same" (one: Sample, other: Sample) {
  var meter = Meter(Budget {})
  bindings = unify(one.term(), other.term(), edit meter) else return
  expect substitute(one.term(), bindings) == substitute(other.term(), bindings)
  expect might_unify(one.term(), other.term(), edit meter)
}

test "a unifier of exponential size runs out of work" {
  names = List.filled_by(60, i => "X{i}").join(", ")
  doubles = List.filled_by(60, i => "X{i + 1} * X{i + 1}").join(", ")
  expect unified("f({names})", "f({doubles})") fails Limit.work
}
