// Runs the built package with `+` and `*` declared: on long sums, on input that's costly to work
// on, and on thousands of random theories. A result that fails its own check would panic, and work
// that isn't paid for would take many times its limit.
import completion {
  Budget, CutShort, Equation, Rule, Term, complete, find_conflicts, makes_smaller,
}
import completion { parse_equations, parse_rules, parse_term, replay }
import random
import ./support/checking { Timer, check }
import ./support/texts { listed, long_sum, nested, numbered }
import ./support/theories { completed, rings }

const declared: List<Text> = ["+", "*"]
const timer = Timer { work_per_ms: 1_000, declared }

fn ranking() -> List<Text> {
  ["p", "*", "n", "+", "f", "g", "1", "0", "a", "b"] + numbered(3_000, "c#")
}

fn long_sums() {
  set = completed(rings, ranking().join(" "), "+ *")
  canceled = set.simplify(parse_term("(a + {long_sum(1_000, "c#")}) + n({long_sum(1_000, "c#")})"))
  check("{canceled}" == "a", "canceling a long sum")
  product = set.simplify(parse_term("{long_sum(40, "a#")} * {long_sum(49, "b#")}"))
  check("{product}".count("*") == 40 * 49, "multiplying out")

  equation = parse_equations("{long_sum(100, "c#")} = a")
  check(complete(equation, ranking(), Budget {}, declared) is :complete(_), "a long equation")
}

fn deepest_terms() {
  for (left, right) in [
    (nested("f(", 1_998, "a + b"), nested("g(", 1_999, "b")),
    (nested("p(a + ", 999, "a"), nested("p(b + ", 999, "b")),
    ("b + (b + {nested("g(", 1_997, "a")})", "a + {nested("f(", 1_998, "b")}"),
  ] {
    rule = Rule { left: parse_term(left), right: parse_term(right) }
    check(makes_smaller(rule, ranking(), declared), "comparing the deepest terms")
    check(
      not makes_smaller(Rule { left: rule.right, right: rule.left }, ranking(), declared),
      "comparing them backward",
    )
  }
}

// A rule's right side starts at the bottom of the deepest sum, so the two depths add up on the
// stack.
fn deepest_rewriting() {
  laws = parse_equations("X + 0 = X; p(X) = {nested("f(", 1_997, "g(X)")}; g(a) = b")
  set = complete(laws, ["p", "g", "f", "+", "0", "a", "b"], ac_operators: ["+"]).rule_set()
  sum = nested("0 + (", 1_998, "p(a)")
  answer = set.simplify(parse_term(sum), Budget { work: 100_000_000 })
  check("{answer}" == nested("f(", 1_997, "b"), "rewriting at the bottom of the deepest sum")

  looping = parse_rules("p(a) -> {nested("0 + (", 1_998, "p(a)")}")
  _ = find_conflicts(looping, ac_operators: ["+"]) catch CutShort { limit: :depth, .. } { return }
  panic("a rule that loops through the deepest sum wasn't stopped")
}

fn costly_overlaps() {
  billions = "f(X + (X + (X + X))) -> a; f(Y + (Z + (U + V))) -> b"
  timer.time_conflicts("billions of overlaps", billions)
  timer.time_completion("completing them", billions.replace("->", "="), ranking())
  timer.time_conflicts("many variables", "f({long_sum(1_000, "X#")}) -> a")
  timer.time_conflicts(
    "large multiples",
    "f({long_sum(1_000, "X")} + {long_sum(999, "Y")}) -> a; f({long_sum(997, "X")}) -> a",
  )
  timer.time_conflicts(
    "many constants",
    "{long_sum(30_000, "c#")} -> a; {long_sum(30_000, "d#")} -> a",
  )
  timer.time_conflicts("operands that are alike", "{long_sum(30, "f(X#)")} -> a")
  timer.time_conflicts("many sums", "p({listed(30_000, "X# + a")}) -> a")
  timer.time_conflicts("many rules", listed(10_000, "c# + a -> b", ";"))
  name = "n".repeat(1_000_000)
  timer.time_conflicts("long names", "f(X{name}1 + (X{name}2 + {name})) -> a")
}

fn costly_matches() {
  too_few = "g({long_sum(19, "f(c#)")} + (a + b))"
  timer.time_conflicts(
    "too few operands",
    "g({long_sum(20, "f(X#)")} + Y) -> a; p -> {too_few}; p -> a",
  )
  shared = long_sum(500, "c#")
  timer.time_conflicts(
    "many shares",
    "f(X + Y, X + Y) -> a; p -> f(a + {shared}, b + {shared}); p -> a",
  )
  timer.time_conflicts("a sum that keeps growing", "a + b -> a + (b + c); a + b -> d")
}

fn costly_searches() {
  timer.time_completion("many steps", "{long_sum(1_500, "c#")} = a", ranking())
  timer.time_completion(
    "many openings",
    "{long_sum(30, "f(X#)")} + b = {long_sum(30, "g(X#)")} + a",
    ranking(),
  )
  timer.time_completion(
    "deep openings",
    "{long_sum(8, nested("f(", 1_900, "c#"))} = (a + {long_sum(7, nested("g(", 1_900, "c#"))})",
    ranking(),
  )
  timer.time_completion(
    "many undirected",
    listed(3_000, "f({listed(50, "a")}, c#, X) = Y", ";"),
    ranking(),
  )
  timer.time_completion(
    "lattices, which never settle",
    "X * (X + Y) = X; X + (X * Y) = X",
    ranking(),
  )
}

fn random_term(edit rng: random.Rng, depth: Int) -> Term {
  // allow(may-not-terminate): at depth 0 it only makes leaves.
  match rng.below(if depth == 0 { 6 } else { 16 }) {
    0 | 1 => :variable("X")
    2 => :variable("Y")
    3 | 4 => :apply("a", [])
    5 => :apply("b", [])
    6..=8 => :apply("f", [random_term(edit rng, depth - 1)])
    else => {
      operator = ["+", "+", "*", "h"][rng.below(4)]
      :apply(operator, [random_term(edit rng, depth - 1), random_term(edit rng, depth - 1)])
    }
  }
}

fn random_theories(count: Int) {
  var rng = random.new(1), order: List<Text> = ["f", "h", "+", "*", "a", "b"], grown = 0, stuck = 0
  for _ in 0..count {
    given = List.filled_by(1 + rng.below(3), _ => Equation {
      left: random_term(edit rng, 2),
      right: random_term(edit rng, 2),
    })

    rng.shuffle(edit order)
    outcome = complete(given, order, Budget { work: 200_000 }, declared)
    replay(outcome.rule_set().given, outcome.rule_set().lemmas)
    if outcome is :complete(set) and set.rules.size > given.size { grown += 1 }
    if outcome is :stuck(_, _) { stuck += 1 }

    // A run that's cut short is checked too, wherever that happens.
    small = Budget { work: rng.below(5_000), rules: rng.below(6) }
    early = complete(given, order, small, declared).rule_set()
    check(early.rules.size <= small.rules, "the limit on rules")
  }

  check(min(grown, stuck) > count / 100, "too few random theories needed new rules, or were stuck")
}

fn main() {
  long_sums()
  deepest_terms()
  deepest_rewriting()
  costly_overlaps()
  costly_matches()
  costly_searches()
  random_theories(10_000)
}
