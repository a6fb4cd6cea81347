// Work that takes long has to use up the budget. test/budget.stet times the same on large input.
import completion { Budget, CutShort, Limit, Outcome, complete, find_conflicts }
import completion { parse_equations, parse_rules, parse_term }

fn completed(equations: Str, ranking: [Text], work: Size) -> Outcome {
  complete(parse_equations(equations), ranking, Budget { work })
}

// An operator with `count` arguments that are all the same.
fn wide(operator: Str, argument: Str, count: Size) -> Text {
  "{operator}({List.filled_by(count, _ => "{argument}").join(", ")})"
}

test "comparing two sides costs a unit for each pair of their symbols" {
  equation = "{wide("f", "a", 299)} = {wide("g", each("b", "X"), 199)}"
  ranking: List<Text> = ["f", "g", "a", "b"]
  expect completed(equation, ranking, 300 * 200) is :out_of_budget(set, :work)
    and set.rules.is_empty()
  expect completed(equation, ranking, 300 * 200 * 2) is not :out_of_budget(_, _)
}

test "so does comparing them again, when a later rule makes the right side longer" {
  equations = "{wide("f", "a", 299)} = c; c = {wide("g", "b", 399)}"
  ranking: List<Text> = ["f", "c", "g", "a", "b"]
  expect completed(equations, ranking, 300 * 400) is :out_of_budget(set, :work)
    and "{set.rules[0].right}" == "c"
  expect completed(equations, ranking, 300 * 400 * 2) is :complete(_)
}

test "simplifying pays for each symbol of its result" {
  set = completed("d(X) = X + X", ["d", "+"], 1_000).rule_set()
  term = parse_term("d(".repeat(10) + "a" + ")".repeat(10))
  expect set.simplify(term, Budget { work: 2_046 }) fails Limit.work
  expect "{set.simplify(term, Budget { work: 20_000 })}".count("a") == 1_024
}

test "an equation's variables are paid for, even if it never becomes a rule" {
  variables = List.filled_by(2_000, at => "X{at}").join(", ")
  equation = "f({variables}) = {each("a", "Y")}"
  :out_of_budget(set, :work) = completed(equation, ["f", "a"], 100_000) else panic("it was free")
  expect set.leftover == set.given
}

test "a long name can't be copied a thousand times on a small budget" {
  set = completed("d(X) = X + X", ["d", "+"], 1_000).rule_set()
  term = parse_term("d(".repeat(10) + "a".repeat(10_000) + ")".repeat(10))
  expect set.simplify(term, Budget { work: 20_000 }) fails Limit.work
}

test "whichever name is long, no call returns more than 32 bytes of it for a unit of work" {
  name = each("a", "k", "+", "Y")
  long = name.repeat(each(100, 1_000))
  work = each(1_000, 10_000, 100_000)
  doubling = "d(X) = k(X + X)".replace(name, long)
  ranking = ["f", "d", "k", "+", "a"].map(operator => operator.replace(name, long))
  set = completed(doubling, ranking, 100_000).rule_set()
  for times in 0..12 {
    term = ("d(".repeat(times) + "a + Y" + ")".repeat(times)).replace(name, long)
    rules = parse_rules("{doubling}; f({term}) = {term}; f(Z) = b".replace("=", "->"))
    returned = [
      "{completed("{doubling}; Z = {term}", ranking, work).rule_set().leftover}",
      ("{set.simplify(parse_term(term), Budget { work })}") catch :work { "" },
      ("{find_conflicts(rules, Budget { work })}") catch CutShort { limit: :work, .. } { "" },
    ]

    for text in returned { expect text.count(long) * long.size <= 32 * work }
  }
}
