// Turns equations into terminating rewrite rules, by Knuth-Bendix completion.

pub module

import scan
import ./src/ac/arranging { laws_of }
import ./src/ac/conflicts as ac_conflicts
import ./src/ac/order as ac_order
import ./src/ac/rewriter { Rewriter }
import ./src/budget as budgets { Meter }
import ./src/conflicts
import ./src/input
import ./src/lemmas as records
import ./src/order { Ranking }
import ./src/rule_set
import ./src/search { find_rules }
import ./src/syntax
import ./src/terms
import ./src/theory/confluence { decides }
import ./src/theory/derivation { all_follow }
import ./src/theory/laws { laws }
import ./src/theory/path_order { is_above }
import ./src/theory/reduction { all_reconciled }

pub type Term = terms.Term
pub type Equation = terms.Equation
pub type Rule = terms.Rule
pub type RuleSet = rule_set.RuleSet
pub type Answer = rule_set.Answer
pub type Undecided = rule_set.Undecided
pub type Budget = budgets.Budget
pub type Limit = budgets.Limit
pub type Conflict = conflicts.Conflict
pub type CutShort = conflicts.CutShort
pub type Binding = terms.Binding
pub type Source = records.Source
pub type Step = records.Step
pub type Lemma = records.Lemma
pub type BadLemma = records.BadLemma
pub type InputError = input.InputError
pub type ParseError = scan.ParseError

pub type Outcome =
  // Each term has one answer, whichever rules are used first.
  | complete(RuleSet)
  // Neither side of the equation is greater, and the rules' overlaps give no more rules.
  // Another ranking may help, unless it's like `X + Y = Y + X`, which would loop either way. Then
  // `+` may be one to declare.
  | stuck(RuleSet, Equation)
  // The rules so far are sound and can't loop, but they may still have conflicts.
  | out_of_budget(RuleSet, Limit)

// The rules that were found, whether or not they're complete.
pub fn Outcome.rule_set(self) -> read RuleSet {
  match self {
    :complete(set) | :stuck(set, _) | :out_of_budget(set, _) => set
  }
}

// Turns equations into rules. The ranking lists every operator, from the highest to the lowest, and
// the rules rewrite the higher ones in terms of the lower. `ac_operators` are associative and
// commutative, so terms that differ only in the order and grouping of their operands count as one.
pub fn complete(
  given: [Equation],
  ranking: [Text],
  budget: Budget = Budget {},
  ac_operators: [Text] = [],
) -> Outcome fails InputError {
  spec none_declared = ac_operators.is_empty()

  // The rules are for these equations and this ranking, so RuleSet's claims are about those.
  claim if succeeds {
    result.rule_set().given == given + laws(ac_operators)
      and result.rule_set().ranking == ranking
      and result.rule_set().ac_operators == ac_operators
  }

  // Both sides of every overlap reduce to the same term, and so do those of each given equation.
  claim if succeeds and none_declared and result is :complete(set) {
    all_reconciled(set.rules) and decides(set.rules, given)
  }

  claim if succeeds and result is :complete(set) { set.leftover.is_empty() }
  claim if succeeds { result.rule_set().is_complete == (result is :complete(_)) }

  // The equation that it's stuck on can't be simplified or directed, and nor can any other
  // leftover.
  claim if succeeds and result is :stuck(set, equation) { set.leftover.has(equation) }
  claim if succeeds and none_declared and result is :stuck(set, _) {
    set.leftover.all(each => set.is_stuck_on(each))
  }

  // Nor has it given up early: no conflict between its rules would make another rule.
  claim if succeeds and none_declared and result is :stuck(set, _) { set.is_stuck_on_overlaps() }

  input.check_equations(given, ranking, ac_operators)
  with_laws = given + laws_of(ac_operators)
  var meter = Meter(budget)
  (findings, reached) = find_rules(with_laws, ranking, ac_operators, budget.rules, edit meter)
  var set = rule_set.check_findings(with_laws, ranking, findings, ac_operators)
    else panic("the search's findings fail their check")
  if reached is some(limit) { return :out_of_budget(set, limit) }

  if set.leftover.first() is some(equation) {
    is_stuck = rule_set.is_stuck(set, edit meter) catch limit { return :out_of_budget(set, limit) }
    if not is_stuck {
      panic("the search gave up on an equation that it could have used")
    }

    return :stuck(set, equation)
  }

  rule_set.check_complete(edit set, edit meter) catch limit { return :out_of_budget(set, limit) }
  if not set.is_complete { panic("the search left a conflict, or lost an equation") }
  :complete(set)
}

// Returns the overlaps where rules that you already have give two different answers. If there are
// none and the rules can't loop, then no term's answer depends on which rule is used first. With
// `ac_operators`, that covers the overlaps in every arrangement. If a limit stops it, the failure
// has the conflicts so far.
pub fn find_conflicts(
  rules: [Rule],
  budget: Budget = Budget {},
  ac_operators: [Text] = [],
) -> List<Conflict> fails InputError | CutShort {
  spec none_declared = ac_operators.is_empty()

  // Each overlap is reported, unless both of its sides reduce to the same term.
  claim if succeeds and none_declared { conflicts.none_is_missed(rules, result) }
  claim if succeeds and none_declared and result.is_empty() { all_reconciled(rules) }

  // Each conflict's term really has both of its answers.
  claim if succeeds and none_declared { result.all(conflict => conflict.is_real(rules)) }
  claim if none_declared and fails CutShort(cut) {
    cut.conflicts.all(conflict => conflict.is_real(rules))
  }

  input.check_rules(rules)
  declared = input.check_declared(ac_operators)
  for rule in rules { input.check_binary(declared, rule.left, rule.right) }
  var meter = Meter(budget)
  if ac_operators.is_empty() { return conflicts.find_conflicts(rules, edit meter) }

  rewriter = Rewriter(declared, rules, edit meter) catch limit {
    fail CutShort { limit, conflicts: [], last_rule: none }
  }

  ac_conflicts.find_conflicts(rewriter, edit meter)
}

// Whether the rule makes every term that it fits smaller. Rules that all do so, by one ranking,
// can't loop. An operator that isn't in the ranking is neither above nor below any other.
pub fn makes_smaller(rule: Rule, ranking: [Text], ac_operators: [Text] = []) -> Bool
    fails InputError {
  claim if succeeds and ac_operators.is_empty() {
    result == is_above(ranking, rule.left, rule.right)
  }

  input.check_depth(rule.left)
  input.check_depth(rule.right)
  if ac_operators.is_empty() {
    return order.is_greater(Ranking(ranking), rule.left, rule.right)
  }

  declared = input.check_declared(ac_operators)
  input.check_binary(declared, rule.left, rule.right)
  var meter = Meter.unlimited()
  ac_order.is_greater_term(Ranking(ranking), declared, rule.left, rule.right, edit meter) catch _ {
    fail InputError.too_deep
  }
}

// Checks that each lemma follows from the given equations, by taking its steps one at a time.
pub fn replay(given: [Equation], lemmas: [Lemma]) fails InputError | BadLemma {
  claim if succeeds { all_follow(given, lemmas) }
  claim if fails BadLemma(bad) {
    not all_follow(given, lemmas) and bad.is_first(given, lemmas)
  }

  input.check_lemmas(given, lemmas)
  records.replay(given, lemmas)
}

// Reads a term such as `i(X) * (X * e)`. A name that begins with a capital letter is a variable.
pub fn parse_term(text: Str) -> Term fails ParseError { syntax.parse_term(text) }

// Reads equations such as `e * X = X`, each on a line of its own or after a semicolon.
pub fn parse_equations(text: Str) -> List<Equation> fails ParseError {
  syntax.parse_equations(text)
}

// Reads rules such as `e * X -> X`, each on a line of its own or after a semicolon.
pub fn parse_rules(text: Str) -> List<Rule> fails ParseError { syntax.parse_rules(text) }
