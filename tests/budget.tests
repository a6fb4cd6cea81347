// Work that takes long has to use up the budget. test/budget.stet times the same on large input.
import completion { Budget, CutShort, Limit, Outcome, find_conflicts, parse_rules, parse_term }
import ../test/support/texts { listed, nested }
import ../test/support/theories { abelian_groups, groups, outcome_of }

fn outcome_with_work(laws: Str, ranking: Str, work: Size) -> Outcome {
  outcome_of(laws, ranking, budget: Budget { work })
}

test "completing the group laws takes exactly 26,389 units of work" {
  expect outcome_with_work(groups, "i * e", 26_389) is :complete(_)
  expect outcome_with_work(groups, "i * e", 26_388) is :out_of_budget(set, :work)
    and set.rules.size == 10
    and set.leftover.is_empty()
}

test "completing the abelian group laws takes exactly 135,916 units of work" {
  expect outcome_of(abelian_groups, "n + 0", "+", Budget { work: 135_916 }) is :complete(_)
  outcome = outcome_of(abelian_groups, "n + 0", "+", Budget { work: 135_915 })
  expect outcome is :out_of_budget(set, :work) and set.rules.size == 5 and set.leftover.is_empty()
}

test "comparing two sides costs a unit for each pair of their symbols" {
  equation = "f({listed(299, "a")}) = g({listed(199, each("b", "X"))})"
  ranking = "f g a b"
  expect outcome_with_work(equation, ranking, 300 * 200) is :out_of_budget(set, :work)
    and set.rules.is_empty()
  expect outcome_with_work(equation, ranking, 300 * 200 * 2) is not :out_of_budget(_, _)
}

test "comparing a rule's sides is paid for again when a later rule makes the right side longer" {
  equations = "f({listed(299, "a")}) = c; c = g({listed(399, "b")})"
  ranking = "f c g a b"
  expect outcome_with_work(equations, ranking, 300 * 400) is :out_of_budget(set, :work)
    and "{set.rules[0].right}" == "c"
  expect outcome_with_work(equations, ranking, 300 * 400 * 2) is :complete(_)
}

test "simplifying pays for each symbol of its result" {
  set = outcome_with_work("d(X) = X + X", "d +", 1_000).rule_set()
  term = parse_term(nested("d(", 10, "a"))
  expect set.simplify(term, Budget { work: 2_046 }) fails Limit.work
  expect "{set.simplify(term, Budget { work: 20_000 })}".count("a") == 1_024
}

test "an equation's variables are paid for, even if it never becomes a rule" {
  variables = listed(2_000, "X#")
  equation = "f({variables}) = {each("a", "Y")}"
  :out_of_budget(set, :work) = outcome_with_work(equation, "f a", 100_000) else panic("it was free")
  expect set.leftover == set.given
}

test "a long name can't be copied a thousand times on a small budget" {
  set = outcome_with_work("d(X) = X + X", "d +", 1_000).rule_set()
  term = parse_term(nested("d(", 10, "a".repeat(10_000)))
  expect set.simplify(term, Budget { work: 20_000 }) fails Limit.work
}

test "whichever name is long, no call returns more than 32 bytes of it for a unit of work" {
  name = each("a", "k", "+", "Y")
  long = name.repeat(each(100, 1_000))
  work = each(1_000, 10_000, 100_000)
  doubling = "d(X) = k(X + X)".replace(name, long)
  ranking = "f d k + a".replace(name, long)
  set = outcome_with_work(doubling, ranking, 100_000).rule_set()
  for times in 0..12 {
    term = nested("d(", times, "a + Y").replace(name, long)
    rules = parse_rules("{doubling}; f({term}) = {term}; f(Z) = b".replace("=", "->"))
    returned = [
      "{outcome_with_work("{doubling}; Z = {term}", ranking, work).rule_set().leftover}",
      ("{set.simplify(parse_term(term), Budget { work })}") catch :work { "" },
      ("{find_conflicts(rules, Budget { work })}") catch CutShort { limit: :work, .. } { "" },
    ]

    for text in returned { expect text.count(long) * long.size <= 32 * work }
  }
}
