import ./recording { restate }
import ./syntax { parse_equations }

// Findings whose only lemmas are the given equations.
fn checked(equations: Str, rules: List<Size>, leftover: List<Size> = []) -> RuleSet? {
  given = parse_equations(equations)
  lemmas = List.filled_by(given.size, index => restate(given[index], :given(index)))
  check_findings(given, ["f", "a", "b", "c"], Findings { lemmas, rules, leftover })
}

expect checked("a = b; X + Y = Y + X", [0], [1]) is not none

test "findings that are wrong don't pass the check" {
  expect checked("b = a", [0]) is none
  expect checked("", [0]) is none
  expect checked("a = b", [0], [1]) is none

  forged = Lemma { equation: parse_equations("a = b")[0], steps: [] }
  findings = Findings { lemmas: [forged], rules: [0], leftover: [] }
  expect check_findings([], ["a", "b"], findings) is none
}

test "a set isn't complete if it has a conflict, or has lost an equation" {
  var meter = Meter(Budget {})
  expect is_complete(try checked("a = b; b = c", [0, 1]), edit meter)
  expect not is_complete(try checked("a = b; b = c", [0]), edit meter)
  expect not is_complete(try checked("f(a) = c; a = b", [0, 1]), edit meter)
  expect not is_complete(try checked("f(f(X)) = a", [0]), edit meter)
}

test "a set is only stuck if none of its leftovers can be simplified or directed" {
  var meter = Meter(Budget {})
  expect is_stuck(try checked("a = b; X + Y = Y + X", [0], [1]), edit meter)
  usable = each("X + a = Y", "Y = X + a", "f(X) = X", "X = f(X)", "X = X")
  expect not is_stuck(try checked("a = b; X + Y = Y + X; {usable}", [0], [1, 2]), edit meter)
}
