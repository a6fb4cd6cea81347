import ./budget { Budget }
import ./syntax { parse_rules }

fn overlaps(outer: Str, inner: Str) -> List<Text> {
  var meter = Meter(Budget {})
  find_overlaps(parse_rules(outer)[0], parse_rules(inner)[0], edit meter)
    .map(found => "{found.term} gives {found.outer_result} or {found.inner_result}")
}

expect overlaps("(X * Y) * Z -> X * (Y * Z)", "i(X) * X -> e")
  == ["(i(X') * X') * Z gives i(X') * (X' * Z) or e * Z"]

test "a rule can overlap itself" {
  rule = "f(f(X)) -> g(X)"
  expect overlaps(rule, rule)
    == ["f(f(X')) gives g(X') or g(X')", "f(f(f(X'))) gives g(f(X')) or f(g(X'))"]
}

test "a rule that fits inside another's variable doesn't overlap it" {
  expect overlaps("f(X) -> X", "a -> b").is_empty()
}

test "each rule has its own variables, even where a name has a prime already" {
  expect overlaps("f(X, a) -> X", "f(b, X) -> X") == ["f(b, a) gives b or a"]
  expect overlaps("f(X, X', a, b) -> X", "f(c, d, X, X') -> X'") == ["f(c, d, a, b) gives c or b"]
}
