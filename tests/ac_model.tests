// Compares the package with slow versions that try every arrangement, when `+` and `*` are
// declared.
import completion { Budget, CutShort, Equation, Outcome, Rule, Term }
import completion { complete, find_conflicts, makes_smaller, parse_rules, replay }
import random
import ../src/ac/samples { slow_operands, slow_successors, slow_sum, slowly_arranged }
import ../src/ac/samples { random_ranking, random_term, shuffled }
import ../src/terms { Binding, part_at, substitute, symbol_count }

const declared: List<Text> = ["+", "*"]
const budget = Budget { work: 100_000 }

// The slow versions take too long on terms with more symbols than this.
const largest = 14

fn random_law(edit rng: random.Rng) -> Equation {
  leaves = 2 + rng.below(2)
  left = random_term(edit rng, leaves, "XXYab")
  Equation { left, right: random_term(edit rng, 1 + rng.below(leaves - 1), "Xaab") }
}

fn random_outcome(edit rng: random.Rng) -> Outcome {
  given = List.filled_by(1 + rng.below(3), _ => random_law(edit rng))
  outcome = complete(given, random_ranking(edit rng), budget, declared)
  replay(outcome.rule_set().given, outcome.rule_set().lemmas)
  outcome
}

// Rules that can't loop, and never make a term longer.
fn random_rules(edit rng: random.Rng) -> List<Rule> {
  ranking = random_ranking(edit rng)
  List
    .filled_by(3, _ => random_law(edit rng))
    .map(law => Rule { left: law.left, right: law.right })
    .filter(rule => makes_smaller(rule, ranking, declared) and never_grows(rule))
}

fn never_grows(rule: Rule) -> Bool {
  symbol_count(rule.right) <= symbol_count(rule.left)
    and "{rule.right}".count("X") <= "{rule.left}".count("X")
}

// A term that the rules are likely to fit in several ways: one left side inside or beside another,
// perhaps less an operand.
fn busy_term(edit rng: random.Rng, rules: [Rule]) -> Term {
  var term = random_term(edit rng, 1 + rng.below(2), "abZ")
  for _ in 0..2 {
    rule = rng.choice(rules) else break
    var values = ["X", "Y"].map(name => Binding { name, value: random_term(edit rng, 1, "abZ") })
    if rng.below(2) == 0 {
      values[rng.below(2)].value = term
      term = substitute(rule.left, values)
    } else {
      operator = declared[rng.below(2)]
      var operands = slow_operands(operator, substitute(rule.left, values))
      _ = operands.remove(rng.below(operands.size))
      term = slow_sum(operator, operands + [term])
    }
  }

  slowly_arranged(term)
}

// Every term that the rules can stop at, or none if one on the way is too large.
fn all_answers(rules: [Rule], start: Term) -> Set<Term>? {
  var seen = Set.of([slowly_arranged(start)]), answers = Set<Term>(), done = 0
  while done < seen.size {
    term = copy seen.key_at(done)
    if symbol_count(term) > largest { return none }
    nexts = slow_successors(rules, term)
    if nexts.is_empty() { answers.add(term) }
    seen.extend(nexts)
    done += 1
  }

  answers
}

test "a complete set gives each term one answer, and the same for both sides of a law" (seed: u64) {
  var rng = random.new(seed)
  :complete(set) = random_outcome(edit rng) else return
  for _ in 0..5 {
    term = busy_term(edit rng, set.rules)
    answers = all_answers(set.rules, term) else continue
    expect answers.keys() == [set.simplify(shuffled(edit rng, term))]
  }

  values = ["X", "Y", "Z"].map(name => Binding { name, value: random_term(edit rng, 2) })
  for law in set.given {
    expect set.simplify(substitute(law.left, values)) == set.simplify(substitute(law.right, values))
  }
}

test "no rule of a finished run fits the others, or what's left over" (seed: u64) {
  var rng = random.new(seed)
  outcome = random_outcome(edit rng)
  if outcome is :out_of_budget(_, _) { return }
  set = outcome.rule_set()
  for at, rule in set.rules {
    expect fits_nowhere(set.rules[..at] + set.rules[at + 1..], rule.left)
    expect fits_nowhere(set.rules, rule.right)
  }

  for law in set.leftover {
    expect fits_nowhere(set.rules, law.left) and fits_nowhere(set.rules, law.right)
    expect slowly_arranged(law.left) != slowly_arranged(law.right)
  }
}

fn fits_nowhere(rules: [Rule], term: Term) -> Bool {
  symbol_count(term) > largest or slow_successors(rules, slowly_arranged(term)).is_empty()
}

test "if some term has two answers, a conflict is found" (seed: u64) {
  var rng = random.new(seed)
  rules = random_rules(edit rng)
  conflicts = find_conflicts(rules, budget, declared) catch CutShort { limit: :work, .. } { return }
  if not conflicts.is_empty() { return }
  for _ in 0..10 {
    if all_answers(rules, busy_term(edit rng, rules)) is some(answers) { expect answers.size == 1 }
  }
}

test "with sums, a conflict's term really has both answers" (seed: u64) {
  var rng = random.new(seed)
  rules = random_rules(edit rng)
  conflicts = find_conflicts(rules, budget, declared) catch CutShort { limit: :work, .. } { return }
  for conflict in conflicts.first_items(3) {
    if symbol_count(conflict.term) > largest { continue }
    expect conflict.outer_answer != conflict.inner_answer
    expect not fits_nowhere([conflict.inner_rule], part_at(conflict.term, conflict.position))
    for (rule, answer) in [
      (conflict.outer_rule, conflict.outer_answer),
      (conflict.inner_rule, conflict.inner_answer),
    ] {
      nexts = slow_successors([rule], slowly_arranged(conflict.term))
      expect nexts.any(next => all_answers(rules, next) is some(answers) and answers.has(answer))
    }
  }
}

// A sum of operands that are alike, so that the rule overlaps with itself in many ways.
fn self_overlapping_rule(edit rng: random.Rng) -> Rule {
  leaves = List.filled_by(4, _ => ["X", "X", "Y", "a", "b"][rng.below(5)])
  sum = "h({leaves[0]}, {leaves[1]}) + h({leaves[2]}, {leaves[3]})"
  left = if rng.below(3) == 0 { "f({sum})" } else { sum }
  parse_rules("{left} -> {if rng.below(2) == 0 { "c" } else { leaves[0] }}")[0]
}

test "no conflict is listed twice" (seed: u64) {
  var rng = random.new(seed), seen = Set<(Rule, Rule, List<Size>, Term, Term, Term)>()
  rules = Set.of([self_overlapping_rule(edit rng)] + random_rules(edit rng)).keys()
  conflicts = find_conflicts(rules, budget, declared) catch CutShort { limit: :work, .. } { return }
  for each in conflicts {
    (outer, inner, term) = (each.outer_rule, each.inner_rule, slowly_arranged(each.term))
    expect seen.add((outer, inner, each.position, term, each.outer_answer, each.inner_answer))

    // Said the other way round, it's the same conflict.
    if outer == inner or each.position.is_empty() {
      expect seen.add((inner, outer, each.position, term, each.inner_answer, each.outer_answer))
    }
  }
}
