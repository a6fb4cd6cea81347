import completion { Budget, Equation, InputError, Term }
import completion { complete, parse_equations, parse_rules, parse_term }
import ../test/support/theories { completed, groups, outcome_of, rules_of, simplified }

test "a complete set decides which terms are equal" {
  set = completed(groups, "i * e")
  expect set.rules.size == 10 and set.leftover.is_empty()
  expect simplified(set, "i(i(B) * i(A * e)) * i(B)") == "A"
  expect simplified(set, "A * B") != simplified(set, "B * A")
}

test "central groupoids need two more rules" {
  expect rules_of(completed("(X * Y) * (Y * Z) = Y", "*"))
    == ["(X * (Y * Z)) * Z -> Y * Z", "(X * Y) * (Y * Z) -> Y", "X * ((X * Y) * Z) -> X * Y"]
}

test "the ranking decides which operator is rewritten away" {
  expect rules_of(completed("f(X) = g(X)", "f g")) == ["f(X) -> g(X)"]
  expect rules_of(completed("f(X) = g(X)", "g f")) == ["g(X) -> f(X)"]
}

test "implication can be written as an arrow" {
  set = completed("X -> X = t; t -> X = X", "-> t")
  expect rules_of(set) == ["(X -> X) -> t", "(t -> X) -> X"]
  expect parse_rules(set.rules.map(rule => "{rule}").join("\n")) == set.rules
  expect simplified(set, "(p -> p) -> q") == "q"
}

test "a hand-built constant named X stays a constant, though it prints like a variable" {
  constant = Term.apply("X", [])
  equation = Equation { left: :apply("f", [constant, :variable("A")]), right: constant }
  :complete(set) = complete([equation], ["f", "X"]) else panic("it isn't complete")
  expect rules_of(set) == ["f(X, X) -> X"]
  expect simplified(set, "f(a, a)") == "f(a, a)"
  expect set.simplify(:apply("f", [constant, parse_term("a")])) == constant
}

test "equations that say nothing need no rules" {
  expect completed(each("", "X = X", "f(a) = f(a)"), "f a").rules.is_empty()
}

test "commutativity comes back as the equation that can't be directed" {
  outcome = complete(parse_equations("X + 0 = X; X + Y = Y + X"), ["+", "0"])
  :stuck(set, equation) = outcome else panic("it isn't stuck")
  expect "{equation}" == "X + Y = Y + X"
  expect rules_of(set) == ["X + 0 -> X"]
}

test "equations that make all terms equal are stuck on saying so" {
  outcome = complete(parse_equations("f(X, Y) = X; f(X, Y) = Y"), ["f"])
  expect outcome is :stuck(_, equation) and "{equation}" == "X = Y"
}

test "a run isn't stuck on an equation that a later rule resolves, whichever side it fits" {
  first = each("f(X) = g(Y)", "g(Y) = f(X)")
  expect rules_of(completed("{first}; g(Y) = k(k(k(a)))", "f g k a"))
    == ["f(X) -> k(k(k(a)))", "g(X) -> k(k(k(a)))"]
}

test "a run is only stuck once it has found all the rules that it can" {
  given = parse_equations("{groups}; A + B = B + A")
  ranking: List<Text> = ["i", "*", "e", "+"]
  :stuck(set, equation) = complete(given, ranking) else panic("it isn't stuck")
  expect rules_of(set) == rules_of(completed(groups, ranking.join(" ")))
  expect "{equation}" == "X + Y = Y + X" and set.leftover == [equation]

  // If the budget runs out first, that equation is ahead of those that were still waiting.
  expect complete(given, ranking, Budget { rules: 2 }) is :out_of_budget(early, :rules)
    and early.leftover == [equation, given[2]]
}

// One overlap comes to `g(X) = g(f(a))`. Another only gives a rule once later rules reduce it.
test "a run isn't stuck while an old overlap could give it a new rule" {
  laws = "X * f(a) = (X * a) * f(Y); (X * a) * (X * X) = f(a); g(X) = (X * Y) * f(Y)"
  expect rules_of(completed(laws, "* g a f")).has("g(X) -> f(a)")
}

test "a run that's stuck anyway has the rules that its old overlaps give" {
  given = parse_equations("f(Y) = f(X * Y); g(X) * g(Y) = b * X; b = X * X")
  :stuck(set, equation) = complete(given, ["*", "g", "b", "f"]) else panic("it isn't stuck")
  expect "{equation}" == "f(X) = f(b)"
  expect rules_of(set).has("f(g(X)) -> f(b)")
}

test "the order of the equations can decide whether a run is stuck" {
  laws: List<Text> = ["f(X + a) = b", "f(f(X)) = f(X)", "f(f(X)) = f(b)"]
  expect rules_of(completed(laws.join(";"), "f b + a")) == ["f(X) -> b"]

  outcome = outcome_of(laws.reversed().join(";"), "f b + a")
  :stuck(set, equation) = outcome else panic("it isn't stuck")
  expect "{equation}" == "f(b) = f(X)"
  expect rules_of(set) == ["f(X + a) -> b", "f(f(X)) -> f(b)"]
}

test "a search that never ends returns its progress" {
  given = parse_equations("f(g(f(X))) = g(f(X))")
  :out_of_budget(set, :rules) = complete(given, ["f", "g"], Budget { rules: 3 }) else {
    panic("it didn't run out of rules")
  }

  expect set.rules.map(rule => "{rule}")
    == ["f(g(f(X))) -> g(f(X))", "f(g(g(f(X)))) -> g(g(f(X)))", "f(g(g(g(f(X))))) -> g(g(g(f(X))))"]

  expect complete(given, ["f", "g"], Budget { work: 50_000 }) is :out_of_budget(_, :work)
}

test "a set knows whether it was called complete, which having no leftovers doesn't show" {
  expect completed(groups, "i * e").is_complete
  expect not complete(parse_equations("X + Y = Y + X"), ["+"]).rule_set().is_complete

  set = complete(parse_equations("f(g(f(X))) = g(f(X))"), ["f", "g"], Budget { rules: 3 })
    .rule_set()
  expect set.leftover.is_empty() and not set.is_complete
}

test "with no budget, the equations all come back" {
  budget = each(Budget { work: 0 }, Budget { rules: 0 })
  :out_of_budget(set, _) = complete(parse_equations(groups), ["i", "*", "e"], budget) else {
    panic("it didn't run out")
  }

  expect set.rules.is_empty() and set.leftover == set.given
}

test "a slip in the input is refused" {
  given = parse_equations(groups)
  expect complete(given, ["i", "*"]) fails InputError.unranked("e")
  expect complete(given, ["i", "*", "e", "i"]) fails InputError.ranked_twice("i")
  expect complete(parse_equations("i(X) = i"), ["i"]) fails InputError.mixed_arity("i")
}

test "a great many equations come back promptly when there's no budget" {
  given = parse_equations("f(a) = b;".repeat(20_000) + "f(b) = a;".repeat(20_000))
  expect complete(given, ["f", "a", "b"], Budget { work: 0 }).rule_set().leftover == given
}

test "a rule is explained by the lemmas that it rests on, and no others" {
  set = completed(groups, "i * e")
  expect set.explain(parse_rules("i(X) * (X * Y) -> Y")[0]) == """
    lemma 0: e * X = X
        e * X
      = X   by equation 0
    lemma 1: i(X) * X = e
        i(X) * X
      = e   by equation 1
    lemma 2: (X * Y) * Z = X * (Y * Z)
        (X * Y) * Z
      = X * (Y * Z)   by equation 2
    lemma 3: i(X) * (X * Y) = Y
        i(X) * (X * Y)
      = (i(X) * X) * Y   by lemma 2, backward
      = e * Y   by lemma 1
      = Y   by lemma 0

    """
  expect set.rules.all(rule => set.explain(rule) is not none)
  expect set.explain(parse_rules("X * Y -> X")[0]) is none
}

test "the equation that a run is stuck on can be explained" {
  outcome = complete(parse_equations("f(X, Y) = X; f(X, Y) = Y"), ["f"])
  :stuck(set, equation) = outcome else panic("it isn't stuck")
  expect (try set.explain_equation(equation)).ends_with("  = Y   by equation 1\n")
}

// Between them, these retire rules, simplify right sides, and set equations aside and take them up.
test "wherever a run is cut short, it passes the check that no equation is lost" {
  given = parse_equations(
    each(
      "f(X, Y) = g(Y); g(Z) = f(Z, X); h(X, k(Y)) = h(k(Y), X); h(B, k(A)) = h(k(A), B); k(k(X)) = g(X)",
      "X + Y = Y + X; A + (B + a) = (A + a) + B; (X + a) + Y = k(Y); k(k(k(a))) = a + a",
      "g(a) = b; k(b) = c; k(k(X)) = X; k(k(k(k(b)))) = c; f(Y, X) = g(k(k(X)))",
      groups,
    )
  )

  ranking: List<Text> = ["i", "*", "e", "f", "h", "+", "k", "g", "a", "b", "c"]
  for work in 0..3_000 by 7 {
    set = complete(given, ranking, Budget { work }).rule_set()
    expect set.rules.size + set.leftover.size > 0
  }

  for rules in 0..12 {
    expect complete(given, ranking, Budget { work: 50_000, rules }).rule_set().rules.size <= rules
  }
}
