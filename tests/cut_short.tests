// What `find_conflicts` gives when a limit stops it, with and without `+` declared.
import completion { Budget, Conflict, CutShort, Rule, find_conflicts, parse_rules }
import random
import ../test/support/texts { listed }

const division = "X / X -> 1; 0 / X -> 0"
const at_zero = "0 / 0 comes to 1 by X / X -> 1, but to 0 by 0 / X -> 0"

fn declarations() -> List<Text> {
  if each(false, true) { ["+"] } else { [] }
}

fn cut_short(rules: [Rule], declared: [Text], budget: Budget = Budget {}) -> CutShort {
  _ = find_conflicts(rules, budget, declared) catch CutShort(cut) { return cut }
  panic("the listing wasn't stopped")
}

fn last_rule_of(cut: CutShort) -> Text? { cut.last_rule.map(rule => "{rule}") }

test "a rule that loops doesn't hide the conflicts that were found" {
  (rules, declared) = (parse_rules("{division}; f(a) -> b + c; X + Y -> Y + X"), declarations())
  cut = cut_short(rules, declared)
  expect cut.limit == :work and last_rule_of(cut) == "X + Y -> Y + X"
  expect cut.conflicts.map(conflict => "{conflict}") == [at_zero]
  expect find_conflicts(rules[..3], ac_operators: declared) == cut.conflicts
}

test "a rule that makes a term ever deeper doesn't hide the conflicts that were found" {
  cut = cut_short(parse_rules("{division}; f(X) -> g(f(X))"), declarations())
  expect cut.limit == :depth and cut.conflicts.map(conflict => "{conflict}") == [at_zero]
  expect "{cut}"
    == "a term is nested more than 2000 deep, and the last rule used was f(X) -> g(f(X))"
}

test "with no work, there's no rule and no conflict" {
  cut = cut_short(parse_rules("{division}; f(X) -> g(f(X))"), declarations(), Budget { work: 0 })
  expect cut == CutShort { limit: :work, conflicts: [], last_rule: none }
  expect "{cut}" == "the budget's `work` ran out"
}

test "the rule that's named is the last that simplified a term, wherever the work ran out" {
  wide = "w({listed(2_000, "X#")}) -> a"
  (declared, budget) = (declarations(), Budget { work: 50_000 })
  cut = cut_short(parse_rules("p -> q; r -> s; q -> r; {wide}"), declared, budget)
  expect last_rule_of(cut) == "r -> s"
  expect cut_short(parse_rules("{division}; {wide}"), declared, budget).last_rule is none
}

// They can't loop, and two of them often conflict in several places.
fn random_rules(edit rng: random.Rng) -> List<Rule> {
  lefts = ["h(f(X), f(Y))", "f(h(f(X), X))", "f(a)", "f(f(X))", "f(X) + f(b)", "a + X", "h(X, X)"]
  List.filled_by(3, at => parse_rules("{lefts[rng.below(lefts.size)]} -> c{at}")[0])
}

// How many conflicts are given on this budget. They have to be the first of the whole list, and all
// of it unless the call fails.
fn count_given(rules: [Rule], declared: [Text], whole: [Conflict], work: Size) -> Size {
  listed = find_conflicts(rules, Budget { work }, declared) catch CutShort(cut) {
    expect cut.limit == :work and cut.conflicts == whole.first_items(cut.conflicts.size)
    return cut.conflicts.size
  }

  expect listed == whole
  whole.size
}

test "wherever the work runs out, every conflict that was found is given" (seed: u64) {
  var rng = random.new(seed)
  (rules, declared) = (random_rules(edit rng), declarations())
  whole = find_conflicts(rules, ac_operators: declared)
  if whole.is_empty() { return }

  // Each conflict takes work to find, so the least budget that gives one gives none after it.
  wanted = 1 + rng.below(whole.size)
  var too_little: Size = 0, enough = Budget {}.work
  while enough - too_little > 1 {
    work = (too_little + enough) / 2
    if count_given(rules, declared, whole, work) < wanted {
      too_little = work
    } else {
      enough = work
    }
  }

  expect count_given(rules, declared, whole, enough) == wanted
}

test "a last rule that loops is named, and hides none of the others' conflicts" (seed: u64) {
  var rng = random.new(seed)
  (rules, declared) = (random_rules(edit rng), declarations())
  looping = parse_rules(["p -> p", "p -> g(p)", "p(X) -> p(k(X, X))"][rng.below(3)])
  cut = cut_short(rules + looping, declared, Budget { work: 100_000 })
  expect cut.conflicts == find_conflicts(rules, ac_operators: declared)
  expect cut.last_rule == looping[0]
}
