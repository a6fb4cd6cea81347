// Runs the built package on large and hostile input: many rules, the deepest terms, terms that grow
// without end, and thousands of random theories. A result that fails its own check would panic.
import completion { Budget, Equation, Limit, Term }
import completion { complete, find_conflicts, parse_equations, parse_rules, parse_term, replay }
import random
import ./support/checking { check }

// Each letter is an operator of one argument.
fn word(letters: Str, end: Str = "X") -> Text {
  letters.chars.map(letter => "{letter}(").join("") + end + ")".repeat(letters.size)
}

// Each letter swaps two neighbors in a row. With n letters, that takes n * n - n + 1 rules.
fn symmetric_group(letters: Str) {
  var laws = ""
  for i in 0..letters.size {
    for j in i..letters.size {
      times = match j - i {
        0 => 1
        1 => 3
        else => 2
      }

      laws.add("{word((letters[i..i + 1] + letters[j..j + 1]).repeat(times))} = X\n")
    }
  }

  ranking = letters.chars.map(letter => "{letter}").reversed()
  outcome = complete(parse_equations(laws), ranking, Budget { work: 500_000_000 })
  expected = letters.size * letters.size - letters.size + 1
  check(outcome is :complete(set) and set.rules.size == expected, "a symmetric group")
}

fn deepest_terms() {
  deep = word("f".repeat(1_997), "g(h(X))")
  given = parse_equations("{deep} = {word("k".repeat(1_999))}")
  :complete(set) = complete(given, ["g", "h", "f", "k"], Budget { work: 200_000_000 }) else {
    panic("the deepest terms weren't completed")
  }

  replay(set.given, set.lemmas)
  check(set.simplify(parse_term(deep)) == given[0].right, "simplifying the deepest term")
  check(set.explain(set.rules[0]) is not none, "explaining the deepest rule")
  check(find_conflicts(parse_rules("{deep} -> X")).is_empty(), "the deepest rule's conflicts")
}

fn limit_of(laws: Str, ranking: [Text]) -> Limit? {
  :out_of_budget(_, limit) = complete(parse_equations(laws), ranking) else return none
  limit
}

fn runaway_terms() {
  doubling = "d(X) = X + X; b = {word("d".repeat(60), "a")}"
  check(limit_of(doubling, ["b", "d", "+", "a"]) == :work, "doubling")
  powers = "d(0) = 0; d(s(X)) = {word("s".repeat(50) + "d")}; b = {word("ddds", "0")}"
  check(limit_of(powers, ["b", "d", "s", "0"]) == :depth, "powers")
  check(limit_of("{word("aba")} = {word("bab")}", ["a", "b"]) == :work, "braids")
}

fn random_term(edit rng: random.Rng, depth: Int) -> Term {
  // allow(may-not-terminate): at depth 0 it only makes leaves.
  match rng.below(if depth == 0 { 5 } else { 14 }) {
    0 | 1 => :variable("X")
    2 => :variable("Y")
    3 => :apply("a", [])
    4 => :apply("b", [])
    5..=7 => :apply("f", [random_term(edit rng, depth - 1)])
    8..=9 => :apply("g", [random_term(edit rng, depth - 1)])
    else => :apply("*", [random_term(edit rng, depth - 1), random_term(edit rng, depth - 1)])
  }
}

fn random_theories(count: Int) {
  var rng = random.new(1), ranking: List<Text> = ["f", "g", "*", "a", "b"], grown = 0
  for _ in 0..count {
    var given = List<Equation>()
    for _ in 0..=rng.below(3) {
      given.push(Equation { left: random_term(edit rng, 3), right: random_term(edit rng, 2) })
    }

    rng.shuffle(edit ranking)
    outcome = complete(given, ranking, Budget { work: 100_000 })
    replay(given, outcome.rule_set().lemmas)
    if outcome is :complete(set) and set.rules.size > given.size { grown += 1 }

    // A run that's cut short is checked too, wherever that happens.
    small = Budget { work: rng.below(2_000), rules: rng.below(6) }
    check(
      complete(given, ranking, small).rule_set().rules.size <= small.rules,
      "the limit on rules",
    )
  }

  check(grown > count / 100, "too few random theories needed new rules")
}

fn main() {
  symmetric_group("abcdefghijklmnopqrstuvwx")
  deepest_terms()
  runaway_terms()
  random_theories(20_000)
}
