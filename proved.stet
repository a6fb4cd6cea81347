// What's proved of every set, and of the package's calls together. The calls that are made here
// declare no operators, but a set that's passed in may have some.
import ./completion { Budget, Equation, Rule, RuleSet, Term, complete, find_conflicts }
import ./src/rule_set { rules_are_implied }
import ./src/theory/chains { reduction_is_mimicked, reductions_join }
import ./src/theory/confluence { answer_is_kept, equal_terms_share_answer, is_answer }
import ./src/theory/derivation { all_follow, lemmas_are_true }
import ./src/theory/equality { are_equal, both_ways, equality_is_symmetric, lemmas_are_implied }
import ./src/theory/equality { as_equations, equality_is_implied, sides_are_equal }
import ./src/theory/ending { ends }
import ./src/theory/laws { laws }
import ./src/theory/models { Model }
import ./src/theory/path_order { is_above, is_not_above_itself }
import ./src/theory/reduction { Move, after_moves, all_go_down, moves_go_down }
import ./src/theory/termination { rewriting_ends }

// A set's rules, leftovers and laws make just the same terms equal as its given equations do.
pub proof fn nothing_is_lost_or_added(set: RuleSet, one: Term, other: Term) {
  spec held = as_equations(set.rules) + set.leftover + laws(set.ac_operators)

  claim are_equal(held, one, other) == are_equal(set.given, one, other)

  rules_are_implied(set)
  prove every law in laws(set.ac_operators) { are_equal(set.given, law.left, law.right) } by {
    sides_are_equal(set.given, law)
  }

  if are_equal(held, one, other) { equality_is_implied(set.given, held, one, other) }

  // The other way round is RuleSet's claim that no equation is lost.
  if are_equal(set.given, one, other) { equality_is_implied(held, set.given, one, other) }
}

// Every rule is true in each structure of exactly 2^64 elements where the given equations are.
pub proof fn rules_are_true(set: RuleSet, model: Model) {
  require model.satisfies(set.given)
  claim every rule in set.rules { model.equates(rule.left, rule.right) }

  lemmas_are_true(model, set.given, set.lemmas)
}

// However the rules are used on a term, they make it smaller, and never bring it back.
pub proof fn rules_never_loop(set: RuleSet, term: Term, moves: [Move]) {
  require set.ac_operators.is_empty(), moves.size > 0
  claim if after_moves(set.rules, term, moves) is some(end) {
    is_above(set.ranking, term, end) and end != term
  }

  moves_go_down(set.ranking, set.rules, term, moves)
  is_not_above_itself(set.ranking, term)
}

// Nor can they be used forever: each term has a limit on its number of steps.
pub proof fn rules_always_end(set: RuleSet, term: Term) {
  require set.ac_operators.is_empty()
  claim ends(set.rules, term)

  rewriting_ends(set.ranking, set.rules, term)
}

// With a complete set, any way of using the rules on a term can only stop at what `simplify` gives.
pub proof fn each_term_has_one_answer(
  given: [Equation],
  ranking: [Text],
  budgets: (Budget, Budget),
  term: Term,
  answer: Term,
) {
  claim if complete(given, ranking, budgets.0) returns :complete(set)
      and set.simplify(term, budgets.1) returns simplified {
    is_answer(set.rules, term, answer) == (answer == simplified)
  }

  if complete(given, ranking, budgets.0) returns :complete(set)
      and set.simplify(term, budgets.1) returns simplified
      and is_answer(set.rules, term, answer) {
    answer_is_kept(ranking, set.rules, term, answer, simplified)
  }
}

// With any set, what `simplify` gives is equal to its term by the given
// equations.
pub proof fn simplifying_keeps_equality(set: RuleSet, term: Term, budget: Budget) {
  claim if set.simplify(term, budget) returns simplified { are_equal(set.given, term, simplified) }

  if set.ac_operators.is_empty() and set.simplify(term, budget) returns simplified {
    rules_are_implied(set)
    reduction_is_mimicked(both_ways(set.given), set.rules, term, simplified)
  }
}

// So two terms that it gives the same result for are equal, even if operators are declared.
pub proof fn same_result_means_equal(
  set: RuleSet,
  budgets: (Budget, Budget),
  one: Term,
  other: Term,
) {
  claim if set.simplify(one, budgets.0) returns first
      and set.simplify(other, budgets.1) returns second
      and first == second {
    are_equal(set.given, one, other)
  }

  if set.simplify(one, budgets.0) returns first
      and set.simplify(other, budgets.1) returns second
      and first == second {
    simplifying_keeps_equality(set, one, budgets.0)

    // The other term is equal to the same result.
    simplifying_keeps_equality(set, other, budgets.1)
    equality_is_symmetric(set.given, other, second)
    reductions_join(both_ways(set.given), one, first, other)
  }
}

// With a complete set, two terms are equal by the given equations exactly when `simplify` gives the
// same result for both.
pub proof fn simplifying_decides_equality(
  given: [Equation],
  ranking: [Text],
  budgets: (Budget, Budget, Budget),
  one: Term,
  other: Term,
) {
  claim if complete(given, ranking, budgets.0) returns :complete(set)
      and set.simplify(one, budgets.1) returns first
      and set.simplify(other, budgets.2) returns second {
    are_equal(given, one, other) == (first == second)
  }

  if complete(given, ranking, budgets.0) returns :complete(set)
      and set.simplify(one, budgets.1) returns first
      and set.simplify(other, budgets.2) returns second {
    if are_equal(given, one, other) {
      equal_terms_share_answer(ranking, set.rules, given, one, other, first)
      answer_is_kept(ranking, set.rules, other, second, first)
    } else if first == second {
      same_result_means_equal(set, (budgets.1, budgets.2), one, other)
    }
  }
}

// With any set, the lemma of a yes follows by its steps when it's put after the set's own. So the
// sides are equal by the given equations, and in each structure of exactly 2^64 elements where
// those are true.
pub proof fn yes_is_right(set: RuleSet, equation: Equation, budget: Budget, model: Model) {
  claim if set.ask(equation, budget) returns :yes(lemma) {
    all_follow(set.given, set.lemmas + [lemma])
      and are_equal(set.given, equation.left, equation.right)
  }

  claim if set.ask(equation, budget) returns :yes(_) and model.satisfies(set.given) {
    model.equates(equation.left, equation.right)
  }

  if set.ask(equation, budget) returns :yes(lemma) {
    lemmas = set.lemmas + [lemma]
    lemmas_are_implied(set.given, lemmas)
    if model.satisfies(set.given) { lemmas_are_true(model, set.given, lemmas) }
  }
}

// A set never says no of an equation that follows.
pub proof fn no_is_right(set: RuleSet, equation: Equation, budget: Budget) {
  require set.ac_operators.is_empty()
  claim if set.ask(equation, budget) returns :no(_, _) {
    not are_equal(set.given, equation.left, equation.right)
  }

  if set.ask(equation, budget) returns :no(left, right)
      and are_equal(set.given, equation.left, equation.right) {
    equal_terms_share_answer(set.ranking, set.rules, set.given, equation.left, equation.right, left)
    answer_is_kept(set.ranking, set.rules, equation.right, right, left)
  }
}

// And its two terms are what `simplify` gives for the sides.
pub proof fn no_has_simplified_sides(
  set: RuleSet,
  equation: Equation,
  budgets: (Budget, Budget, Budget),
) {
  require set.ac_operators.is_empty()
  claim if set.ask(equation, budgets.0) returns :no(left, right)
      and set.simplify(equation.left, budgets.1) returns first
      and set.simplify(equation.right, budgets.2) returns second {
    left == first and right == second
  }

  if set.ask(equation, budgets.0) returns :no(left, right)
      and set.simplify(equation.left, budgets.1) returns first
      and set.simplify(equation.right, budgets.2) returns second {
    answer_is_kept(set.ranking, set.rules, equation.left, left, first)
    answer_is_kept(set.ranking, set.rules, equation.right, right, second)
  }
}

// Rules of your own that all make terms smaller come to an end. If they also have no conflicts, no
// term has two answers.
pub proof fn no_conflicts_means_one_answer(
  rules: [Rule],
  ranking: [Text],
  budget: Budget,
  term: Term,
  one: Term,
  other: Term,
) {
  require all_go_down(ranking, rules)
  claim ends(rules, term)
  claim if find_conflicts(rules, budget) returns conflicts and conflicts.is_empty() {
    if is_answer(rules, term, one) and is_answer(rules, term, other) { one == other }
  }

  rewriting_ends(ranking, rules, term)
  if find_conflicts(rules, budget) returns conflicts
      and conflicts.is_empty()
      and is_answer(rules, term, one)
      and is_answer(rules, term, other) {
    answer_is_kept(ranking, rules, term, one, other)
  }
}
