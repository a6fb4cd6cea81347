import ./recording { restate }
import ./syntax { parse_equations }

// Findings whose only lemmas are the given equations. The way back takes them to be held in order.
fn checked(equations: Str, rules: List<Size>, leftover: List<Size> = []) -> RuleSet? {
  given = parse_equations(equations)
  lemmas = List.filled_by(given.size, index => restate(given[index], :given(index)))
  check_findings(given, ["f", "a", "b", "c"], Findings {
    lemmas,
    rules,
    leftover,
    way_back: lemmas,
  })
}

expect checked("a = b; X + Y = Y + X", [0], [1]) is not none

test "findings that are wrong don't pass the check" {
  expect checked("b = a", [0]) is none
  expect checked("", [0]) is none
  expect checked("a = b", [0], [1]) is none

  forged = Lemma { equation: parse_equations("a = b")[0], steps: [] }
  findings = Findings { lemmas: [forged], rules: [0], leftover: [], way_back: [] }
  expect check_findings([], ["a", "b"], findings) is none
}

test "findings that have lost an equation don't pass the check" {
  expect checked("a = b; b = c", [0]) is none

  given = parse_equations("a = b; b = c")
  first = restate(given[0], :given(0))
  way_back: List<Lemma> = each([], [first], [first, first])
  findings = Findings { lemmas: [first], rules: [0], leftover: [], way_back }
  expect check_findings(given, ["a", "b", "c"], findings) is none
}

test "a set isn't complete if it has a conflict, or an equation that its rules don't decide" {
  var meter = Meter(Budget {})
  expect is_complete(try checked("a = b; b = c", [0, 1]), edit meter)
  expect not is_complete(try checked("a = b; b = c", [0], [1]), edit meter)
  expect not is_complete(try checked("f(a) = c; a = b", [0, 1]), edit meter)
  expect not is_complete(try checked("f(f(X)) = a", [0]), edit meter)
}

test "a set is only stuck if none of its leftovers can be simplified or directed" {
  var meter = Meter(Budget {})
  expect is_stuck(try checked("a = b; X + Y = Y + X", [0], [1]), edit meter)
  usable = each("X + a = Y", "Y = X + a", "f(X) = X", "X = f(X)", "X = X")
  expect not is_stuck(try checked("a = b; X + Y = Y + X; {usable}", [0], [1, 2]), edit meter)
}

test "a set isn't stuck if one of its conflicts can be directed" {
  var meter = Meter(Budget {})
  expect not is_stuck(try checked("f(a) = c; a = b; X + Y = Y + X", [0, 1], [2]), edit meter)
  expect is_stuck(try checked("f(X, Y) = X; f(X, Y) = Y; X = Y", [0, 1], [2]), edit meter)
}
