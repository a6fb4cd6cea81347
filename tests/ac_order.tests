import completion { InputError, makes_smaller, parse_rules }
import ../test/support/texts { numbered }

fn goes_down(rule: Str, ranking: [Text], ac_operators: [Text] = ["+", "*"]) -> Bool {
  makes_smaller(parse_rules(rule)[0], ranking, ac_operators)
}

test "multiplying out makes terms smaller, and regrouping doesn't" {
  expect goes_down("X * (Y + Z) -> (X * Y) + (X * Z)", ["*", "+"])
  expect not goes_down("(X + Y) + Z -> X + (Y + Z)", ["*", "+"])
  expect goes_down("(X + Y) + Z -> X + (Y + Z)", ["*", "+"], ["*"])
}

test "a declared operator needn't be ranked, and is then neither above nor below another" {
  expect goes_down("X + (Y + 0) -> Y + X", [])
  expect not goes_down(each("X + Y -> f(X)", "f(X) -> X + X"), ["f"])
}

test "makes_smaller refuses a slip in the declarations by name" {
  expect goes_down("a -> b", [], ["+", "*", "+"]) fails InputError.declared_twice("+")
  rule = each("f(+(a)) -> a", "a -> +(a, b, c)", "f(+) -> a")
  expect goes_down(rule, []) fails InputError.not_binary("+")
}

// Each operand is added on the left, so the sum is as deep as it's long.
fn chained_sum(count: Size, pattern: Str) -> Text {
  numbered(count, pattern).reversed().join(" + (") + ")".repeat(count - 1)
}

// Trying each way to open the operands would take 2^40 comparisons or more.
test "long sums whose operands rank below them are compared promptly" {
  ranking = List.filled_by(41, at => "a{at}")
  (big, small) = each(
    (chained_sum(40, "f(X#)"), chained_sum(40, "g(X#)")),
    (chained_sum(40, "f(X#)"), chained_sum(40, "X#")),
    ("a0 + ({chained_sum(40, "X#")})", chained_sum(40, "f(X#)")),
    (chained_sum(41, "g(a#)"), chained_sum(40, "f(a#)")),
  )

  expect goes_down("{big} -> {small}", ["+", "f", "g"] + ranking)
  expect not goes_down("{small} -> {big}", ["+", "f", "g"] + ranking)
}
