// Compares the package with slow versions that call none of its code.
import completion { Budget, Equation, Outcome, Rule, Term }
import completion { complete, find_conflicts, parse_equations }
import random
import ../src/samples { Sample }
import ../test/support/theories { groups }

type Laws = List<(Sample, Sample)> where it.size <= 3

const ranking: List<Text> = ["f", "*", "g", "b", "a"]

// Large laws hardly ever overlap, and the slow versions take long on them, so generated terms are
// cut short.
fn cut(term: Term, depth: Int) -> Term {
  :apply(f, arguments) = term else return term
  if depth == 0 and not arguments.is_empty() { return cut(arguments[0], 0) }
  :apply(f, arguments.map(argument => cut(argument, depth - 1)))
}

fn sampled_outcome(laws: Laws) -> Outcome {
  given =
    laws.map(((left, right)) => Equation { left: cut(left.term(), 3), right: cut(right.term(), 2) })
  complete(given, ranking, Budget { work: 20_000 })
}

fn fits(pattern: Term, term: Term, edit values: Map<Text, Term>) -> Bool {
  match (pattern, term) {
    (:variable(name), _) => values.get_or_insert(name, term) == term
    (:apply(f, patterns), :apply(g, terms)) if f == g => {
      for at, inner in patterns {
        if not fits(inner, terms[at], edit values) { return false }
      }

      true
    }
    else => false
  }
}

fn filled(pattern: Term, values: Map<Text, Term>) -> Term {
  match pattern {
    :variable(name) => values[name]
    :apply(f, patterns) => :apply(f, patterns.map(inner => filled(inner, values)))
  }
}

// Every term that's one step away, by any rule in any place.
fn successors(rules: [Rule], term: Term) -> List<Term> {
  var found = List<Term>()
  for rule in rules {
    var values = Map<Text, Term>()
    if fits(rule.left, term, edit values) { found.push(filled(rule.right, values)) }
  }

  :apply(f, arguments) = term else return found
  for at, argument in arguments {
    for next in successors(rules, argument) {
      var changed = copy arguments
      changed[at] = next
      found.push(:apply(f, changed))
    }
  }

  found
}

// Applies rules in an order that the seed chooses.
fn any_answer(rules: [Rule], start: Term, seed: u64) -> Term {
  var term = copy start, rng = random.new(seed)
  while rng.choice(successors(rules, term)) is some(next) { term = copy next }
  term
}

// Applies the first rule that fits, innermost terms first.
fn first_answer(rules: [Rule], start: Term) -> Term {
  :apply(f, arguments) = start else return start
  term = Term.apply(f, arguments.map(argument => first_answer(rules, argument)))
  for rule in rules {
    var values = Map<Text, Term>()
    if fits(rule.left, term, edit values) { return first_answer(rules, filled(rule.right, values)) }
  }

  term
}

test "simplifying goes on until no rule fits" (laws: Laws, sample: Sample) {
  set = sampled_outcome(laws).rule_set()
  expect successors(set.rules, set.simplify(cut(sample.term(), 4))).is_empty()
}

test "a complete set gives one answer, whichever rules go first" (
  laws: Laws,
  sample: Sample,
  seed: u64,
) {
  :complete(set) = sampled_outcome(laws) else return
  expect any_answer(set.rules, cut(sample.term(), 4), seed) == set.simplify(cut(sample.term(), 4))
  for law in set.given {
    expect any_answer(set.rules, law.left, seed) == any_answer(set.rules, law.right, seed)
  }
}

test "a complete set whose rules overlap a lot gives one answer" (sample: Sample, seed: u64) {
  laws = "a * X = X; g(X) * X = a; (X * Y) * Z = X * (Y * Z); f(X * Y) = f(X) * f(Y)"
  :complete(set) = complete(parse_equations(laws), ["f", "g", "*", "a"]) else panic("not complete")
  expect any_answer(set.rules, cut(sample.term(), 4), seed) == set.simplify(cut(sample.term(), 4))
}

test "no rule fits what a stuck run has left over" (laws: Laws) {
  :stuck(set, _) = sampled_outcome(laws) else return
  for law in set.leftover {
    expect successors(set.rules, law.left).is_empty()
      and successors(set.rules, law.right).is_empty()
  }
}

test "a conflict's term really has both answers" (laws: Laws) {
  rules =
    laws.flat_map(law => sampled_outcome([law]).rule_set().rules.first_items(2).map(rule => rule))
  for conflict in find_conflicts(rules) {
    expect conflict.outer_answer != conflict.inner_answer
    for (rule, answer) in [
      (conflict.outer_rule, conflict.outer_answer),
      (conflict.inner_rule, conflict.inner_answer),
    ] {
      expect successors(rules, answer).is_empty()
      expect successors([rule], conflict.term).any(next => first_answer(rules, next) == answer)
    }
  }
}

// Gives the operators meanings as functions on bits. The bits of `tables` are their truth tables.
fn value(term: Term, tables: Int, variables: Int) -> Int {
  match term {
    :variable(name) => (variables >> (["X", "Y", "Z"].find(name) else 3)) & 1
    :apply(operator, arguments) => {
      var row = 0
      for argument in arguments { row = row * 2 + value(argument, tables, variables) }
      start = match operator {
        "a" => 0
        "b" => 1
        "f" => 2
        "g" => 4
        else => 6
      }

      (tables >> (start + row)) & 1
    }
  }
}

fn holds(left: Term, right: Term, tables: Int) -> Bool {
  every variables in 0..16 {
    value(left, tables, variables) == value(right, tables, variables)
  }
}

test "the rules and leftovers are true in just the worlds where the equations are" (
  laws: Laws,
  pick: u8,
) {
  set = sampled_outcome(laws).rule_set()
  for tables in Int(pick % 16)..1024 by 16 {
    is_true = set.rules.all(rule => holds(rule.left, rule.right, tables))
      and set.leftover.all(law => holds(law.left, law.right, tables))
    expect is_true == set.given.all(law => holds(law.left, law.right, tables))
  }
}

test "wherever the work runs out, carrying on from the progress gives the same rules" {
  given = parse_equations(groups)
  order: List<Text> = ["i", "*", "e"]
  whole = complete(given, order).rule_set().rules
  var work = 0
  while complete(given, order, Budget { work }) is :out_of_budget(progress, limit) {
    expect limit == :work
    again = progress.rules.map(rule => Equation { left: rule.left, right: rule.right })
    expect complete(again + progress.leftover, order) is :complete(set)
      and Set.of(set.rules.map(rule => "{rule}")) == Set.of(whole.map(rule => "{rule}"))
    work += 1 + work / 25
  }

  expect work > 1_000
}
