import completion { Budget, Equation, InputError, Limit, RuleSet, Term }
import completion { complete, parse_equations, parse_rules, parse_term }
import random
import ../test/support/texts { nested, numbered }
import ../test/support/theories { abelian_groups, completed, distribution, outcome_of, rings }
import ../test/support/theories { simplified }

const boolean_rings = "X + 0 = X; X + X = 0; X * 1 = X; X * X = X; {distribution}"
const group_rules = "{abelian_groups}; n(0) = 0; n(n(X)) = X; n(X + Y) = n(X) + n(Y)"

// Whether the set has just these rules, in any order and arrangement.
fn has_rules(set: RuleSet, expected: Str) -> Bool {
  arranger = complete([], set.ranking, ac_operators: set.ac_operators).rule_set()
  texts = [set.rules, parse_rules(expected.replace("=", "->"))].map(
    rules => rules
      .map(rule => "{arranger.simplify(rule.left)} -> {arranger.simplify(rule.right)}")
      .sorted()
  )
  texts[0] == texts[1]
}

// The operands' sum, in an order and a grouping that the seed chooses.
fn any_sum(operands: [Text], seed: u64) -> Term {
  var rng = random.new(seed), parts = operands.map(operand => parse_term(operand))
  while parts.size > 1 {
    // Some seeds make one long chain.
    left = parts.swap_remove(if seed % 3 == 0 { parts.size - 1 } else { rng.below(parts.size) })
    right = parts.swap_remove(rng.below(parts.size))
    parts.push(:apply("+", if seed % 2 == 0 { [left, right] } else { [right, left] }))
  }

  parts[0]
}

test "abelian groups have five rules" {
  set = completed(abelian_groups, "n + 0", "+")
  expect set.given == parse_equations("{abelian_groups}; X + Y = Y + X; (X + Y) + Z = X + (Y + Z)")
  expect set.ac_operators == ["+"] and has_rules(set, group_rules)
  expect simplified(set, "(b + a) + (n(b) + Y)") == "Y + a"
  expect simplified(set, "n(b + n(a)) + c") == "a + (c + n(b))"
}

test "a long sum cancels, in any order and grouping" (seed: u64) {
  operands = List.filled_by(50, at => "a{at + 1}") + List.filled_by(49, at => "n(a{at + 2})")
  expect "{completed(abelian_groups, "n + 0", "+").simplify(any_sum(operands, seed))}" == "a1"
}

// The equations to carry on from.
fn held_by(set: RuleSet) -> List<Equation> {
  set.rules.map(rule => Equation { left: rule.left, right: rule.right }) + set.leftover
}

test "carrying on with rings stalls on 300,000 units a call, but finishes on 1,000,000" {
  (work, finishes) = each((300_000, false), (1_000_000, true))
  var set: RuleSet = outcome_of(rings, "* n + 1 0", "+ *", Budget { work }).rule_set()
  for _ in 0..2 {
    set = complete(held_by(set), set.ranking, Budget { work }, set.ac_operators).rule_set()
  }

  again = complete(held_by(set), set.ranking, Budget { work }, set.ac_operators).rule_set()
  expect held_by(again) == held_by(set)
  expect set.is_complete == finishes and again.is_complete == finishes
}

test "wherever the work runs out, carrying on gives the same rules" {
  expect outcome_of(abelian_groups, "n + 0", "+", Budget { work: 200 }) is :out_of_budget(_, :work)
  var work = 0
  while outcome_of(abelian_groups, "n + 0", "+", Budget { work }) is :out_of_budget(progress, _) {
    expect complete(held_by(progress), progress.ranking, ac_operators: ["+"]) is :complete(set)
      and has_rules(set, group_rules)
    work += if work < 200 { 10 } else { work / 4 }
  }

  expect work > 10_000
}

test "a run holds no more rules than its budget allows" {
  rules = each(0..5)
  expect outcome_of(abelian_groups, "n + 0", "+", Budget { rules }) is :out_of_budget(set, :rules)
    and set.rules.size <= rules
}

test "commutative rings have nine rules" {
  set = completed(rings, "* n + 1 0", "+ *")
  expect has_rules(set, "{group_rules}; X * 1 = X; {distribution}; X * 0 = 0; X * n(Y) = n(X * Y)")
  expect set.given[4..].map(law => "{law.right}")
    == ["Y + X", "X + (Y + Z)", "Y * X", "X * (Y * Z)"]
  expect simplified(set, "(A + B) * (A + n(B))") == "(A * A) + n(B * B)"
  expect simplified(set, "(b + 1) * (a + 1)") == "(a * b) + (1 + (a + b))"
}

test "Boolean rings have six rules" {
  set = completed(boolean_rings, "* + 1 0", "+ *")
  expect has_rules(set, "{boolean_rings}; X * 0 = 0")
  expect simplified(set, "P * (P + 1)") == "0"
  expect simplified(set, "(P + Q) * (P + 1)") == "Q + (P * Q)"

  constants = numbered(100, "c#")
  sorted = constants.sorted()
  expected = sorted[..99].join(" + (") + " + {sorted[99]}" + ")".repeat(98)
  for seed in 0..6 {
    expect "{set.simplify(any_sum(constants, u64(seed)))}" == expected
  }
}

test "an equation between two arrangements makes no rule" {
  laws = "max(X, X) = X; max(0, X) = X; max(X, Y) = max(Y, X)"
  set = completed(laws, "max 0", "max")
  expect has_rules(set, "max(X, X) = X; max(0, X) = X")
  expect simplified(set, "max(max(c, a), max(0, max(b, c)))") == "max(a, max(b, c))"
  expect outcome_of(laws, "max 0", "") is :stuck(_, equation) and equation == set.given[2]
}

test "rules that share some operands are reconciled" {
  laws = "a + b = c; a + d = e"
  expect has_rules(completed(laws, "+ a b c d e", "+"), "{laws}; b + e = c + d")
}

test "a new rule simplifies both sides of older ones, in any arrangement" {
  set = completed(
    "f(a) = c + (a + b); g(b + (c + a)) = a; k(k(k(k(k(X))))) = X; c + b = k(k(k(k(k(d)))))",
    "k f g + a b c d",
    "+",
  )
  expect has_rules(set, "f(a) = a + d; g(a + d) = a; k(k(k(k(k(X))))) = X; b + c = d")
}

test "an operator that isn't declared still can't be swapped" {
  outcome = outcome_of("X + 0 = X; f(X, Y) = f(Y, X)", "f + 0", "+")
  :stuck(set, equation) = outcome else panic("it isn't stuck")
  expect "{equation}" == "f(X, Y) = f(Y, X)" and set.leftover == [equation]
  expect has_rules(set, "X + 0 = X")
}

test "an equation is only set aside once, however it's arranged and named" {
  laws = "f(A + B, A) = f(A + B, B); f(B + A, B) = f(A + B, A); f(A + C, C) = f(C + A, A)"
  expect outcome_of(laws, "f +", "+") is :stuck(set, _) and set.leftover.size == 1
  expect outcome_of("f(A + B, A) = g(B, C); f(A + B, B) = g(A, C)", "f g +", "+", Budget {
    work: 5_000,
  }).rule_set().leftover.size == 1
}

test "complete refuses a slip in the declarations by name" {
  expect outcome_of(abelian_groups, "n + 0", "+ n") fails InputError.not_binary("n")
  expect outcome_of(abelian_groups, "n + 0", "+ +") fails InputError.declared_twice("+")
  expect outcome_of(abelian_groups, "n + 0", "+ *") fails InputError.unranked("*")
}

test "with no equations, simplifying just arranges a term" {
  set = completed("", "+", "+")
  expect set.rules.is_empty() and simplified(set, "(c + a) + (B + a)") == "B + (a + (a + c))"
}

test "the limit on depth applies to the result, however shallow the term is" {
  set = completed(boolean_rings, "* + 1 0", "+ *")
  constants = numbered(2_001, "c#")
  expect "{set.simplify(any_sum(constants[1..], 1))}".count("+") == 1_999
  expect set.simplify(any_sum(constants, 1)) fails Limit.depth
  expect "{set.simplify(any_sum(constants + constants, 1))}" == "0"
}

// The operand comes last, after this many zeros.
fn after_zeros(zeros: Size, operand: Str) -> Term {
  var term = parse_term(operand)
  for _ in 0..zeros { term = :apply("+", [:apply("0", []), term]) }
  term
}

// The same sum, with the operand first.
fn before_zeros(zeros: Size, operand: Str) -> Term {
  :apply("+", [parse_term(operand), after_zeros(zeros - 1, "0")])
}

test "an operand at the limit on depth can still be rewritten" {
  set = completed("X + 0 = X; X - Y = X + n(Y)", "- n + 0", "+")
  expect "{set.simplify(after_zeros(1_998, "a - b"))}" == "a + n(b)"
  expect "{set.simplify(before_zeros(1_998, "a - b"))}" == "a + n(b)"
  expect set.simplify(after_zeros(1_999, "a - b")) fails Limit.depth
}

test "an operand has as much room to grow at the end of its sum as at the start" {
  deep = nested("f(", 1_500, "X")
  set = completed("X + 0 = X; g(X) = {deep}", "g f + 0", "+")
  expect "{set.simplify(after_zeros(500, "g(a)"))}" == deep.replace("X", "a")
  expect "{set.simplify(before_zeros(500, "g(a)"))}" == deep.replace("X", "a")
  expect set.simplify(parse_term(each("0 + g(g(a))", "g(g(a)) + 0"))) fails Limit.depth
}

test "an explanation shows each swap and regrouping" {
  set = completed("a + b = c; a + d = e", "+ a b c d e", "+")
  expect set.explain(set.rules[2]) == """
    lemma 0: a + b = c
        a + b
      = c   by equation 0
    lemma 1: a + d = e
        a + d
      = e   by equation 1
    lemma 2: b + e = c + d
        b + e
      = e + b   by equation 2, backward
      = (a + d) + b   by lemma 1, backward
      = a + (d + b)   by equation 3
      = a + (b + d)   by equation 2
      = (a + b) + d   by equation 3, backward
      = c + d   by lemma 0

    """
}

test "a rule can be explained in any arrangement" {
  set = completed(abelian_groups, "n + 0", "+")
  expect set.explain(parse_rules("n(X) + X -> 0")[0]) == set.explain(set.rules[1])
  expect set.explain(parse_rules("n(X) + X -> X")[0]) is none
}
