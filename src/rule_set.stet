// The rules that a caller gets. They're checked here, so that the search needn't be trusted.
part questions

import ./ac/arranging { laws_of }
import ./ac/conflicts as ac_conflicts
import ./ac/flat { flatten, nest, are_same }
import ./ac/order as ac_order
import ./ac/rewriter as ac_rewriter
import ./budget { Budget, Limit, Meter }
import ./conflicts { Conflict, find_conflicts, none_is_missed, reduce_checked }
import ./explanation
import ./input
import ./lemmas { Lemma, Step, arrives, replay }
import ./order { Ranking, direct, is_greater }
import ./recording { steps_for, undo }
import ./rewriter { Rewriter }
import ./search { Findings }
import ./sources { Sources }
import ./terms { Equation, Rule, Term }
import ./theory/confluence { decides, is_answer }
import ./theory/derivation { all_follow, follows, lemmas_are_true }
import ./theory/ending { ends }
import ./theory/equality { are_equal, equality_is_implied, imply, lemmas_are_implied }
import ./theory/equality { as_equations, sides_are_equal }
import ./theory/laws { laws }
import ./theory/models { Model }
import ./theory/normal_forms { is_normal }
import ./theory/path_order { is_above, is_not_above_itself }
import ./theory/reduction { Move, after_moves, all_go_down, all_reconciled, moves_go_down }
import ./theory/sums { meaning }
import ./theory/termination { rewriting_ends }

pub type RuleSet {
  // The caller's equations, and then the two laws of each of `ac_operators`.
  pub readonly given: List<Equation>,
  pub readonly ranking: List<Text>,
  // The operators that are associative and commutative.
  pub readonly ac_operators: List<Text>,
  pub readonly rules: List<Rule>,
  // The equations that haven't become rules. With the rules, they say all that the given ones do.
  pub readonly leftover: List<Equation>,
  // Each rule and each leftover equation is one of these.
  pub readonly lemmas: List<Lemma>,
  // Whether `complete` called it complete. Having no leftovers isn't enough.
  pub readonly is_complete: Bool = false,
  sources: Sources,
  rewriter: Rewriter,
  // It does the rewriting instead, if any operators are declared.
  ac: ac_rewriter.Rewriter?,
}
  // Every rule and every leftover follows from the given equations, by steps that are recorded.
  claim all_follow(@given, @lemmas)
  claim every rule in @rules { has_lemma(@lemmas, rule.left, rule.right) }
  claim every equation in @leftover { has_lemma(@lemmas, equation.left, equation.right) }
  // No equation is lost: each follows from the rules, the leftovers and the laws.
  claim imply(as_equations(@rules) + @leftover + laws(@ac_operators), @given)
  claim every law in laws(@ac_operators) { @given.has(law) }
  // Every rule's left side is greater than its right.
  claim if @ac_operators.is_empty() { all_go_down(@ranking, @rules) }
  // In a complete set, the sides of each overlap and each given equation reduce to the same term.
  claim if @is_complete and @ac_operators.is_empty() {
    all_reconciled(@rules) and decides(@rules, @given)
  }
  claim (@ac is none) == @ac_operators.is_empty()
  claim @rewriter.holds(@rules)
  claim if @ac is some(ac) { ac.holds(@ac_operators, @rules) }

spec fn has_lemma(lemmas: [Lemma], left: Term, right: Term) -> Bool {
  any lemma in lemmas {
    lemma.equation.left == left and lemma.equation.right == right
  }
}

// The given equations alone make both sides of each rule and each leftover equal.
pub proof fn rules_are_implied(set: RuleSet) {
  claim every rule in set.rules { are_equal(set.given, rule.left, rule.right) }
  claim imply(set.given, set.leftover)

  lemmas_are_implied(set.given, set.lemmas)
}

proof fn rewriter_is_implied(set: RuleSet, ac: ac_rewriter.Rewriter) {
  require ac.holds(set.ac_operators, set.rules)
  claim imply(set.given, ac.equations())

  rules_are_implied(set)
  prove every law in laws(ac.declared.keys()) { are_equal(set.given, law.left, law.right) } by {
    sides_are_equal(set.given, law)
  }
}

// So the rules, the leftovers and the laws make just the same terms equal as the given equations
// do.
pub proof fn nothing_is_lost_or_added(set: RuleSet, one: Term, other: Term) {
  spec held = as_equations(set.rules) + set.leftover + laws(set.ac_operators)

  claim are_equal(held, one, other) == are_equal(set.given, one, other)

  rules_are_implied(set)
  prove every law in laws(set.ac_operators) { are_equal(set.given, law.left, law.right) } by {
    sides_are_equal(set.given, law)
  }

  if are_equal(held, one, other) { equality_is_implied(set.given, held, one, other) }

  // The other way round is RuleSet's claim that no equation is lost.
  if are_equal(set.given, one, other) { equality_is_implied(held, set.given, one, other) }
}

// Every rule is true in each structure of exactly 2^64 elements where the given equations are.
pub proof fn rules_are_true(set: RuleSet, model: Model) {
  require model.satisfies(set.given)
  claim every rule in set.rules { model.equates(rule.left, rule.right) }

  lemmas_are_true(model, set.given, set.lemmas)
}

// However the rules are used on a term, they make it smaller, and never bring it back.
pub proof fn rules_never_loop(set: RuleSet, term: Term, moves: [Move]) {
  require set.ac_operators.is_empty(), moves.size > 0
  claim if after_moves(set.rules, term, moves) is some(end) {
    is_above(set.ranking, term, end) and end != term
  }

  moves_go_down(set.ranking, set.rules, term, moves)
  is_not_above_itself(set.ranking, term)
}

// Nor can they be used forever: each term has a limit on its number of steps.
pub proof fn rules_always_end(set: RuleSet, term: Term) {
  require set.ac_operators.is_empty()
  claim ends(set.rules, term)

  rewriting_ends(set.ranking, set.rules, term)
}

// Returns none if a lemma is missing or doesn't replay, a rule doesn't make terms smaller, or an
// equation has been lost.
pub fn check_findings(
  given: [Equation],
  ranking: [Text],
  take findings: Findings,
  ac_operators: [Text] = [],
) -> RuleSet? {
  proved require every law in laws(ac_operators) { given.has(law) }
  claim if result is some(set) {
    set.given == given and set.ranking == ranking and set.ac_operators == ac_operators
  }

  claim if result is some(set) { not set.is_complete }

  replay(given, findings.lemmas) catch _ { return none }
  var rules = List<Rule>(), leftover = List<Equation>()
  for index in findings.leftover { leftover.push((try findings.lemmas.get(index)).equation) }
  for index in findings.rules {
    equation = (try findings.lemmas.get(index)).equation
    rules.push(Rule { left: equation.left, right: equation.right })
  }

  order = Ranking(ranking)
  var ac: ac_rewriter.Rewriter? = none
  if ac_operators.is_empty() {
    if not rules.all(rule => is_greater(order, rule.left, rule.right)) { return none }
  } else {
    ac = try check_ac_rules(order, ac_operators, rules)
  }

  held = rules.map(rule => Equation { left: rule.left, right: rule.right }) + leftover
  if not leads_back(held + laws_of(ac_operators), findings.way_back, given) { return none }
  rewriter = Rewriter(rules)
  RuleSet {
    given,
    ranking,
    ac_operators,
    rules,
    leftover,
    lemmas: take findings.lemmas,
    sources: Sources(given, ac_operators, take findings.rules),
    rewriter,
    ac,
  }
}

// Returns none unless every rule makes terms smaller. The search has done the same work, and paid.
fn check_ac_rules(order: Ranking, ac_operators: [Text], rules: [Rule]) -> ac_rewriter.Rewriter? {
  claim if result is some(ac) { ac.holds(ac_operators, rules) }

  declared = Set.of(ac_operators)
  var meter = Meter.unlimited()
  for rule in rules {
    goes_down = ac_order.is_greater_term(
      order,
      declared,
      rule.left,
      rule.right,
      edit meter,
    ) catch _ {
      false
    }

    if not goes_down { return none }
  }

  ac_rewriter.Rewriter(declared, rules, edit meter) catch _ { return none }
}

// Whether the lemmas follow from the equations that are held, and end with the given ones.
fn leads_back(held: [Equation], lemmas: [Lemma], given: [Equation]) -> Bool {
  claim if result { imply(held, given) }

  replay(held, lemmas) catch _ { return false }
  proof lemmas_are_implied(held, lemmas)
  start = lemmas.size - given.size
  start >= 0 and every at in 0..given.size { lemmas[start + at].equation == given[at] }
}

// Finds out whether the set is complete, and has it remember.
pub fn check_complete(edit set: RuleSet, edit meter: Meter) fails Limit {
  set.is_complete = is_complete(set, edit meter)
}

// Whether both sides of every overlap, and of every given equation, reduce to the same term.
fn is_complete(set: RuleSet, edit meter: Meter) -> Bool fails Limit {
  claim if succeeds and result and set.ac_operators.is_empty() {
    all_reconciled(set.rules) and decides(set.rules, set.given)
  }

  if set.ac is some(ac) {
    if not set.given.all(equation => ac.joins(equation, edit meter)) { return false }
    found = ac_conflicts.find_conflicts(ac, edit meter) catch cut { fail cut.limit }
    return found.is_empty()
  }

  for equation in set.given {
    left = reduce_checked(set.rules, set.rewriter, equation.left, edit meter).result
    right = reduce_checked(set.rules, set.rewriter, equation.right, edit meter).result
    if left != right { return false }
  }

  conflicts = find_conflicts(set.rules, edit meter) catch cut { fail cut.limit }
  conflicts.is_empty()
}

// The equation says something, no rule fits either of its sides, and neither side is greater.
pub spec fn RuleSet.is_stuck_on(self, equation: Equation) -> Bool {
  equation.left != equation.right
    and is_normal(@rules, equation.left)
    and is_normal(@rules, equation.right)
    and not is_above(@ranking, equation.left, equation.right)
    and not is_above(@ranking, equation.right, equation.left)
}

// A list of conflicts, which may be any size.
spec data Conflicts { items: List<Conflict> }

// The sides of each overlap reduce to the same term, or else to two answers that can't be directed.
pub spec fn RuleSet.is_stuck_on_overlaps(self) -> Bool {
  any conflicts: Conflicts {
    none_is_missed(@rules, conflicts.items) and every each in conflicts.items {
      each.is_real(@rules)
        and @is_stuck_on(Equation { left: each.outer_answer, right: each.inner_answer })
    }
  }
}

// Whether nothing can be done with any leftover or any overlap. The search has paid for comparing
// their sides.
pub fn is_stuck(set: RuleSet, edit meter: Meter) -> Bool fails Limit {
  claim if succeeds and result and set.ac_operators.is_empty() {
    set.leftover.all(equation => set.is_stuck_on(equation)) and set.is_stuck_on_overlaps()
  }

  order = Ranking(set.ranking)
  if set.ac is some(ac) { return is_ac_stuck(order, ac, set.leftover, edit meter) }
  for equation in set.leftover {
    if equation.left == equation.right or direct(order, equation) is not none { return false }
    if set.rewriter.reduce(equation.left, edit meter).result != equation.left { return false }
    if set.rewriter.reduce(equation.right, edit meter).result != equation.right { return false }
  }

  conflicts = find_conflicts(set.rules, edit meter) catch cut { fail cut.limit }
  for each in conflicts {
    answers = Equation { left: each.outer_answer, right: each.inner_answer }
    if direct(order, answers) is not none { return false }
  }

  true
}

// The same with declared operators, where each comparison is paid for as it's made.
fn is_ac_stuck(
  order: Ranking,
  ac: ac_rewriter.Rewriter,
  leftover: [Equation],
  edit meter: Meter,
) -> Bool fails Limit {
  conflicts = ac_conflicts.find_conflicts(ac, edit meter) catch cut { fail cut.limit }
  answers = conflicts.map(each => Equation { left: each.outer_answer, right: each.inner_answer })
  for equation in leftover + answers {
    left = flatten(ac.declared, equation.left, edit meter)
    right = flatten(ac.declared, equation.right, edit meter)
    is_usable = are_same(left, right, edit meter)
      or not are_same(ac.reduce(equation.left, edit meter), left, edit meter)
      or not are_same(ac.reduce(equation.right, edit meter), right, edit meter)
      or ac_order.is_greater(order, left, right, edit meter)
      or ac_order.is_greater(order, right, left, edit meter)
    if is_usable { return false }
  }

  true
}

// Applies the rules until none fits. If the set is complete, two terms come to the same result
// exactly when the given equations make them equal. Declared operators' operands come out sorted,
// and nested to the right.
pub fn RuleSet.simplify(self, term: Term, budget: Budget = Budget {}) -> Term fails Limit {
  claim if succeeds and @ac_operators.is_empty() { is_answer(@rules, term, result) }
  claim if succeeds and not @ac_operators.is_empty() { are_equal(@given, term, result) }

  var meter = Meter(budget)
  @simplify_with(term, edit meter)
}

fn RuleSet.simplify_with(self, term: Term, edit meter: Meter) -> Term fails Limit {
  claim if succeeds { @comes_to(term, result) }

  if @ac is some(ac) {
    reduced = ac.reduce(term, edit meter)
    proof rewriter_is_implied(self, ac)
    proof equality_is_implied(@given, ac.equations(), term, meaning(reduced))
    return nest(reduced, edit meter)
  }

  reduce_checked(@rules, @rewriter, term, edit meter).result
}

// Shows how one of the rules follows from the given equations, a step to a line. Equations and
// lemmas go by their indexes. Returns none for a rule that wasn't derived.
pub fn RuleSet.explain(self, rule: Rule) -> Text? {
  @explain_equation(Equation { left: rule.left, right: rule.right })
}

// The same, for a leftover equation such as the one that a run was stuck on.
pub fn RuleSet.explain_equation(self, equation: Equation) -> Text? {
  goal =
    try (@lemmas.find_where(lemma => lemma.equation == equation) else @find_arrangement(equation))
  explanation.explain(@given, @lemmas, goal)
}

// The index of a lemma whose sides are arrangements of the equation's. None has one that's too
// deep.
fn RuleSet.find_arrangement(self, equation: Equation) -> Size? {
  declared = (try @ac).declared
  var meter = Meter.unlimited()
  left = flatten(declared, equation.left, edit meter) catch _ { return none }
  right = flatten(declared, equation.right, edit meter) catch _ { return none }
  @lemmas.find_where(
    lemma => flatten(declared, lemma.equation.left, edit meter) == left
      and flatten(declared, lemma.equation.right, edit meter) == right
  ) catch _ {
    none
  }
}
