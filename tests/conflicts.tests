import completion {
  Budget, CutShort, InputError, Rule, Term, find_conflicts, makes_smaller, parse_rules,
}
import ../test/support/texts { words }

fn conflicts_in(rules: Str) -> List<Text> {
  find_conflicts(parse_rules(rules)).map(conflict => "{conflict}")
}

test "an overlap with two answers is reported, once" {
  expect conflicts_in("X / X -> 1; 0 / X -> 0")
    == ["0 / 0 comes to 1 by X / X -> 1, but to 0 by 0 / X -> 0"]
}

test "every conflict is reported, in the order of the rules" {
  expect conflicts_in("f(X) -> a; f(b) -> c; g(X) -> a; g(b) -> c") == [
    "f(b) comes to a by f(X) -> a, but to c by f(b) -> c",
    "g(b) comes to a by g(X) -> a, but to c by g(b) -> c",
  ]
}

test "a rule that's given twice has its conflict listed twice, whether or not + is declared" {
  rules = parse_rules("f(X) -> a; f(X) -> a; f(b) -> c")
  conflicts = find_conflicts(rules, ac_operators: words(each("", "+")))
  expected = "f(b) comes to a by f(X) -> a, but to c by f(b) -> c"
  expect conflicts.map(conflict => "{conflict}") == [expected, expected]
}

test "two rules that conflict in several places are reported at each" {
  places = find_conflicts(parse_rules("f(a) -> b; f(h(f(X), f(Y))) -> c; f(h(X, Y)) -> d"))
    .map(conflict => "{conflict.outer_rule.right} {conflict.inner_rule.right} {conflict.position}")
  expect places == [
    "c b [0, 0]", "c b [0, 1]", "c c [0, 0]", "c c [0, 1]", "c d []", "c d [0, 0]", "c d [0, 1]",
  ]
}

test "an overlap inside a rule is reported with its position" {
  [conflict] = find_conflicts(parse_rules("h(a, f(X)) -> X; f(b) -> c")) else panic("not just one")
  expect "{conflict.term} at {conflict.position}" == "h(a, f(b)) at [1]"
  expect "{conflict.outer_answer} or {conflict.inner_answer}" == "b or h(a, c)"
}

test "an overlap whose sides meet later isn't a conflict" {
  expect conflicts_in("(X * Y) * Z -> X * (Y * Z); e * X -> X; X * e -> X").is_empty()
  expect conflicts_in("").is_empty()
}

test "a rule can conflict with itself" { expect conflicts_in("f(f(X)) -> g(X)").size == 1 }

test "rules that loop run out of work" {
  expect find_conflicts(parse_rules("X + Y -> Y + X"), Budget { work: 10_000 }) fails CutShort {
    limit: :work,
    ..,
  }
}

test "a listing that's cut short names the rule that loops" {
  rules = parse_rules("X / X -> 1; 0 / X -> 0; f(a) -> b + c; X + Y -> Y + X")
  declared = words(each("", "+"))
  printed = ("{find_conflicts(rules, Budget { work: 10_000 }, declared)}") catch error { "{error}" }
  expect printed.contains("`work` ran out") and printed.contains("X + Y -> Y + X")
}

test "a ranking can show that existing rules don't loop" {
  rules = parse_rules("X * 2 -> X + X; X + X -> X * 2; X + Y -> Y + X")
  expect rules.map(rule => makes_smaller(rule, ["*", "+", "2"])) == [true, false, false]
  expect rules.map(rule => makes_smaller(rule, ["+", "*", "2"])) == [false, true, false]
  expect rules.map(rule => makes_smaller(rule, [])) == [false, false, false]
}

test "a rule that would fit anything, or make up a variable, is refused" {
  rules = parse_rules(each("X -> f(X)", "f(X) -> g(Y)"))
  expect find_conflicts(rules) fails InputError.not_a_rule(_)
}

expect conflicts_in("f(X) -> f(X, X)") fails InputError.mixed_arity("f")

test "a term that was built too deep is refused" {
  var term = Term.apply("a", [])
  for _ in 0..100_000 { term = :apply("f", [term]) }
  expect find_conflicts([Rule { left: term, right: :apply("a", []) }]) fails InputError.too_deep
}
