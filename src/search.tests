import ../test/support/theories { groups }
import ./budget { Budget }
import ./lemmas { replay }
import ./syntax { parse_equations }

data Found { rules: List<Text>, leftover: List<Text> }

fn searched(equations: Str, ranking: [Text]) -> Found {
  given = parse_equations(equations)
  var meter = Meter(Budget {})
  (findings, reached) = find_rules(given, ranking, [], Budget {}.rules, edit meter)
  expect reached is none
  replay(given, findings.lemmas)
  texts = findings.lemmas.map(lemma => "{lemma.equation}")
  Found {
    rules: findings.rules.map(index => texts[index].replace("=", "->")),
    leftover: findings.leftover.map(index => texts[index]),
  }
}

test "the group axioms give Knuth and Bendix's ten rules" {
  findings = searched(groups, ["i", "*", "e"])
  expect findings.leftover.is_empty()
  expect Set.of(findings.rules) == Set.of([
    "e * X -> X",
    "X * e -> X",
    "i(X) * X -> e",
    "X * i(X) -> e",
    "i(e) -> e",
    "i(i(X)) -> X",
    "i(X) * (X * Y) -> Y",
    "X * (i(X) * Y) -> Y",
    "(X * Y) * Z -> X * (Y * Z)",
    "i(X * Y) -> i(Y) * i(X)",
  ])
}

test "an equation that can't be directed is set aside, once" {
  findings = searched("A + B = B + A; X + 0 = X; Y + X = X + Y", ["+", "0"])
  expect findings.rules == ["X + 0 -> X"]
  expect findings.leftover == ["X + Y = Y + X"]
}

test "an equation that was set aside is taken up again when a rule fits it" {
  findings = searched("X + Y = Y + X; f(f(f(f(f(a))))) = X + Y", ["+", "f", "a"])
  expect findings.rules == ["X + Y -> f(f(f(f(f(a)))))"]
  expect findings.leftover.is_empty()
}

test "a new rule simplifies both sides of the older ones" {
  findings =
    searched("g(a) = b; f(b) = c; k(k(X)) = X; k(k(k(k(b)))) = c", ["k", "g", "f", "a", "b", "c"])
  expect Set.of(findings.rules) == Set.of(["g(a) -> c", "f(c) -> c", "k(k(X)) -> X", "b -> c"])
}
