import ./budget { Budget }
import ./syntax { parse_rules, parse_term }

fn reduced(rules: Str, term: Str, budget: Budget = Budget {}) -> Reduction {
  var meter = Meter(budget)
  Rewriter(parse_rules(rules)).reduce(parse_term(term), edit meter)
}

test "rules are applied until none fits, and each use is recorded" {
  reduction = reduced("0 + Y -> Y; s(X) + Y -> s(X + Y)", "f(a, s(0) + N)")
  expect "{reduction.result}" == "f(a, s(N))"
  expect reduction.rewrites.map(rewrite => "{rewrite.rule} at {rewrite.position}")
    == ["1 at [1]", "0 at [1, 0]"]
  expect reduction.rewrites[1].bindings == [Binding { name: "Y", value: :variable("N") }]
}

test "a variable that's repeated has to stand for the same term each time" {
  expect "{reduced("X - X -> 0", "(f(Y) - f(Y)) + (f(Y) - f(X))").result}" == "0 + (f(Y) - f(X))"
}

test "a term's variables aren't confused with a rule's" {
  expect "{reduced("f(X, Y) -> g(Y, X)", "f(Y, h(X))").result}" == "g(h(X), Y)"
  expect "{reduced("f(a) -> a", "f(X)").result}" == "f(X)"
}

test "a term that keeps doubling runs out of work" {
  term = "d(".repeat(60) + "a" + ")".repeat(60)
  expect reduced("d(X) -> X + X", term, Budget { work: 10_000 }) fails Limit.work
}

test "a term that gets too deep is stopped before the stack is" {
  term = "d(".repeat(12) + "s(0)" + ")".repeat(12)
  rules = "d(s(X)) -> " + "s(".repeat(50) + "d(X)" + ")".repeat(50) + "; d(0) -> 0"
  expect reduced(rules, term) fails Limit.depth
}
