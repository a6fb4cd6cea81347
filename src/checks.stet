// Checks what the search has found, so that the search needn't be trusted. Only this makes a
// RuleSet, or says that one is complete or stuck.
part of rule_set

// Returns none if a lemma is missing or doesn't replay, a rule doesn't make terms smaller, or an
// equation has been lost.
pub fn check_findings(
  given: [Equation],
  ranking: [Text],
  take findings: Findings,
  ac_operators: [Text] = [],
) -> RuleSet? {
  proved require every law in laws(ac_operators) { given.has(law) }
  claim if result is some(set) {
    set.given == given and set.ranking == ranking and set.ac_operators == ac_operators
  }

  claim if result is some(set) { not set.is_complete }

  replay(given, findings.lemmas) catch _ { return none }
  var rules = List<Rule>(), leftover = List<Equation>()
  for index in findings.leftover { leftover.push((try findings.lemmas.get(index)).equation) }
  for index in findings.rules {
    equation = (try findings.lemmas.get(index)).equation
    rules.push(Rule { left: equation.left, right: equation.right })
  }

  rewriting = try check_rules(Ranking(ranking), ac_operators, rules)
  held = rules.map(rule => Equation { left: rule.left, right: rule.right }) + leftover
  if not leads_back(held + laws_of(ac_operators), findings.way_back, given) { return none }
  RuleSet {
    given,
    ranking,
    ac_operators,
    rules,
    leftover,
    lemmas: take findings.lemmas,
    sources: Sources(given, ac_operators, take findings.rules),
    rewriting,
  }
}

// Returns none unless every rule makes terms smaller.
fn check_rules(order: Ranking, ac_operators: [Text], rules: [Rule]) -> Rewriting? {
  if not ac_operators.is_empty() {
    return :with_sums(try ac_checks.check_rules(order, ac_operators, rules))
  }

  if not rules.all(rule => is_greater(order, rule.left, rule.right)) { return none }
  :without_sums(Rewriter(rules))
}

// Whether the lemmas follow from the equations that are held, and end with the given ones.
fn leads_back(held: [Equation], lemmas: [Lemma], given: [Equation]) -> Bool {
  claim if result { imply(held, given) }

  replay(held, lemmas) catch _ { return false }
  proof lemmas_are_implied(held, lemmas)
  start = lemmas.size - given.size
  start >= 0 and every at in 0..given.size { lemmas[start + at].equation == given[at] }
}

// Finds out whether the set is complete, and has it remember.
pub fn check_complete(edit set: RuleSet, edit meter: Meter) fails Limit {
  set.is_complete = is_complete(set, edit meter)
}

// Whether both sides of every overlap, and of every given equation, reduce to the same term.
fn is_complete(set: RuleSet, edit meter: Meter) -> Bool fails Limit {
  claim if succeeds and result and set.ac_operators.is_empty() {
    all_reconciled(set.rules) and decides(set.rules, set.given)
  }

  match set.rewriting {
    :without_sums(rewriter) => is_complete_without_sums(set, rewriter, edit meter)
    :with_sums(rewriter) => ac_checks.is_complete(rewriter, set.given, edit meter)
  }
}

fn is_complete_without_sums(set: RuleSet, rewriter: Rewriter, edit meter: Meter) -> Bool
    fails Limit {
  claim if succeeds and result { all_reconciled(set.rules) and decides(set.rules, set.given) }

  for equation in set.given {
    left = reduce_checked(set.rules, rewriter, equation.left, edit meter).result
    right = reduce_checked(set.rules, rewriter, equation.right, edit meter).result
    if left != right { return false }
  }

  conflicts = find_conflicts(set.rules, edit meter) catch cut { fail cut.limit }
  conflicts.is_empty()
}

// The equation says something, no rule fits either of its sides, and neither side is greater.
pub spec fn RuleSet.is_stuck_on(self, equation: Equation) -> Bool {
  equation.left != equation.right
    and is_normal(@rules, equation.left)
    and is_normal(@rules, equation.right)
    and not is_above(@ranking, equation.left, equation.right)
    and not is_above(@ranking, equation.right, equation.left)
}

// A list of conflicts, which may be any size.
spec data Conflicts { items: List<Conflict> }

// The sides of each overlap reduce to the same term, or else to two answers that can't be directed.
pub spec fn RuleSet.is_stuck_on_overlaps(self) -> Bool {
  any conflicts: Conflicts {
    none_is_missed(@rules, conflicts.items) and every each in conflicts.items {
      each.is_real(@rules)
        and @is_stuck_on(Equation { left: each.outer_answer, right: each.inner_answer })
    }
  }
}

// Whether nothing can be done with any leftover or any overlap.
pub fn is_stuck(set: RuleSet, edit meter: Meter) -> Bool fails Limit {
  claim if succeeds and result and set.ac_operators.is_empty() {
    set.leftover.all(equation => set.is_stuck_on(equation)) and set.is_stuck_on_overlaps()
  }

  match set.rewriting {
    :without_sums(rewriter) => is_stuck_without_sums(set, rewriter, edit meter)
    :with_sums(rewriter) =>
      ac_checks.is_stuck(rewriter, Ranking(set.ranking), set.leftover, edit meter)
  }
}

// The search has paid for these comparisons.
fn is_stuck_without_sums(set: RuleSet, rewriter: Rewriter, edit meter: Meter) -> Bool fails Limit {
  proved require rewriter.holds(set.rules)
  claim if succeeds and result {
    set.leftover.all(equation => set.is_stuck_on(equation)) and set.is_stuck_on_overlaps()
  }

  order = Ranking(set.ranking)
  for equation in set.leftover {
    if equation.left == equation.right or direct(order, equation) is not none { return false }
    if rewriter.reduce(equation.left, edit meter).result != equation.left { return false }
    if rewriter.reduce(equation.right, edit meter).result != equation.right { return false }
  }

  conflicts = find_conflicts(set.rules, edit meter) catch cut { fail cut.limit }
  for each in conflicts {
    answers = Equation { left: each.outer_answer, right: each.inner_answer }
    if direct(order, answers) is not none { return false }
  }

  true
}
