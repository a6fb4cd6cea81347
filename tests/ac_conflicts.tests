import completion { Budget, Conflict, CutShort, InputError, find_conflicts, parse_rules }

fn found_in(rules: Str) -> List<Conflict> {
  find_conflicts(parse_rules(rules), ac_operators: ["+"])
}

fn conflicts_in(rules: Str) -> List<Text> {
  found_in(rules)
    .map(each => "{each.term} at {each.position}: {each.outer_answer} or {each.inner_answer}")
}

test "two rules that share only some operands conflict" {
  rules = "a + b -> c; a + d -> e"
  expect conflicts_in(rules) == ["(a + b) + d at []: c + d or b + e"]
  expect find_conflicts(parse_rules(rules)).is_empty()
}

test "a rule can conflict with itself where two uses share only some operands" {
  expect conflicts_in("X + n(X) -> 0").has("(n(X') + n(n(X'))) + X' at []: X' + 0 or 0 + n(n(X'))")
}

test "an overlap that only appears in another arrangement is found" {
  expect conflicts_in("g(f(a + (b + c))) -> d; c + a -> e")
    == ["g(f(a + (b + c))) at [0, 0]: d or g(f(b + e))"]
}

test "rules that share no operand don't conflict, and nor do answers that are arrangements" {
  expect conflicts_in("a + b -> c; d + e -> f").is_empty()
  expect conflicts_in("f(X) -> a + (b + X); f(c) -> (c + b) + a").is_empty()
}

test "two rules can have two conflicts at one position, and one has a new variable" {
  expect conflicts_in("f(X + a) -> X; f(Y + b) -> c")
    == ["f(b + a) at []: b or c", "f((V1 + b) + a) at []: V1 + b or c"]
}

test "a conflict that comes about in two ways is listed once" {
  expect conflicts_in("f(X + Y) -> a; f(b + c) -> d").size == 1
}

test "a rule's conflict with itself is listed once, whichever answer comes first" {
  expect conflicts_in("h(X, a) + h(b, X) -> c")
    == ["(h(b, a) + h(b, b)) + h(a, a) at []: c + h(a, a) or c + h(b, b)"]
  expect conflicts_in("h(X, a) + h(b, X) -> c; h(b, b) -> d") == [
    "(h(b, a) + h(b, b)) + h(a, a) at []: c + h(a, a) or c + d",
    "h(b, a) + h(b, b) at [1]: c or d + h(b, a)",
  ]
}

test "between two rules, it matters which gives which answer" {
  found = found_in("h(X, a) + h(b, X) -> c; h(b, X) + h(X, a) -> c")
    .filter(each => each.outer_rule != each.inner_rule)
  expect found.map(each => "{each.outer_answer} or {each.inner_answer}").sorted()
    == ["c + h(a, a) or c + h(b, b)", "c + h(b, b) or c + h(a, a)"]
}

test "the conflicts of two rules are listed from the smallest term to the largest" {
  sizes = found_in("f(g(X + Y), X + a) -> X; Z + b -> c")
    .filter(each => "{each.inner_rule.right}" == "c" and "{each.outer_rule.right}" == "X")
    .map(each => "{each.term}".count("+"))
  expect sizes.is_sorted() and sizes.first() != sizes.last()
}

test "billions of overlaps use up the budget" {
  rules = "f(X + (X + (X + X))) -> a; f(Y + (Z + (U + V))) -> b"
  expect found_in(rules) fails CutShort { limit: :work, .. }
}

test "find_conflicts refuses a slip in the declarations by name" {
  rules = parse_rules("f(a + b) -> a")
  expect find_conflicts(rules, Budget { work: 0 }, ["+", "+"]) fails InputError.declared_twice("+")
  expect find_conflicts(rules, Budget { work: 0 }, ["+", "f"]) fails InputError.not_binary("f")
}
