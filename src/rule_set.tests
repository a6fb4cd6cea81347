import ./recording { restate }
import ./syntax { parse_equations, parse_rules }

// Findings whose only lemmas are the given equations.
fn checked(equations: Str, rules: Str, leftover: Str = "") -> RuleSet? {
  given = parse_equations(equations)
  lemmas = List.filled_by(given.size, index => restate(given[index], :given(index)))
  findings = Findings { rules: parse_rules(rules), leftover: parse_equations(leftover), lemmas }
  check_findings(given, ["f", "a", "b", "c"], findings)
}

expect checked("a = b; X + Y = Y + X", "a -> b", "X + Y = Y + X") is not none

test "findings that are wrong don't pass the check" {
  expect checked("a = b", "a -> c") is none
  expect checked("a = b", "a -> b", "b = c") is none
  expect checked("b = a", "b -> a") is none

  forged = Lemma { equation: parse_equations("a = b")[0], steps: [] }
  findings = Findings { rules: parse_rules("a -> b"), leftover: [], lemmas: [forged] }
  expect check_findings([], ["a", "b"], findings) is none
}

test "a set isn't complete if it has a conflict, or has lost an equation" {
  var meter = Meter(Budget {})
  expect is_complete(try checked("a = b; b = c", "a -> b; b -> c"), edit meter)
  expect not is_complete(try checked("a = b; b = c", "a -> b"), edit meter)
  expect not is_complete(try checked("f(a) = c; a = b", "f(a) -> c; a -> b"), edit meter)
  expect not is_complete(try checked("f(f(X)) = a", "f(f(X)) -> a"), edit meter)
}
