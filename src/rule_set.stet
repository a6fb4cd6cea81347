// The rules that a caller gets, and how to simplify with them and explain them.
part checks, questions, proofs/rule_set

import ./ac/arranging { laws_of }
import ./ac/checks as ac_checks
import ./ac/flat { flatten, nest }
import ./ac/rewriter as ac_rewriter
import ./budget { Budget, Limit, Meter }
import ./conflicts { Conflict, find_conflicts, none_is_missed, reduce_checked }
import ./explanation
import ./input
import ./lemmas { Lemma, Step, arrives, replay }
import ./order { Ranking, direct, is_greater }
import ./recording { steps_for, undo }
import ./rewriter { Rewriter }
import ./search { Findings }
import ./sources { Sources }
import ./terms { Equation, Rule, Term }
import ./theory/confluence { decides, is_answer }
import ./theory/derivation { all_follow, follows }
import ./theory/equality { are_equal, equality_is_implied, imply, lemmas_are_implied }
import ./theory/equality { as_equations, sides_are_equal }
import ./theory/laws { laws }
import ./theory/normal_forms { is_normal }
import ./theory/path_order { is_above }
import ./theory/reduction { all_go_down, all_reconciled }
import ./theory/sums { meaning }

pub type RuleSet {
  // The caller's equations, and then the two laws of each of `ac_operators`.
  pub readonly given: List<Equation>,
  pub readonly ranking: List<Text>,
  // The operators that are associative and commutative.
  pub readonly ac_operators: List<Text>,
  pub readonly rules: List<Rule>,
  // The equations that haven't become rules. With the rules, they say all that the given ones do.
  pub readonly leftover: List<Equation>,
  // Each rule and each leftover equation is one of these.
  pub readonly lemmas: List<Lemma>,
  // Whether `complete` called it complete. Having no leftovers isn't enough.
  pub readonly is_complete: Bool = false,
  sources: Sources,
  rewriting: Rewriting,
}
  // Every rule and every leftover follows from the given equations, by steps that are recorded.
  claim all_follow(@given, @lemmas)
  claim every rule in @rules { has_lemma(@lemmas, rule.left, rule.right) }
  claim every equation in @leftover { has_lemma(@lemmas, equation.left, equation.right) }
  // No equation is lost: each follows from the rules, the leftovers and the laws.
  claim imply(as_equations(@rules) + @leftover + laws(@ac_operators), @given)
  claim every law in laws(@ac_operators) { @given.has(law) }
  // Every rule's left side is greater than its right.
  claim if @ac_operators.is_empty() { all_go_down(@ranking, @rules) }
  // In a complete set, the sides of each overlap and each given equation reduce to the same term.
  claim if @is_complete and @ac_operators.is_empty() {
    all_reconciled(@rules) and decides(@rules, @given)
  }
  claim (@rewriting is :without_sums(_)) == @ac_operators.is_empty()
  claim if @rewriting is :without_sums(rewriter) { rewriter.holds(@rules) }
  claim if @rewriting is :with_sums(rewriter) { rewriter.holds(@ac_operators, @rules) }

// What applies the rules, which depends on whether any operators are declared.
type Rewriting = without_sums(Rewriter) | with_sums(ac_rewriter.Rewriter)

spec fn has_lemma(lemmas: [Lemma], left: Term, right: Term) -> Bool {
  any lemma in lemmas {
    lemma.equation.left == left and lemma.equation.right == right
  }
}

// Applies the rules until none fits. If the set is complete, two terms come to the same result
// exactly when the given equations make them equal. Declared operators' operands come out sorted,
// and nested to the right.
pub fn RuleSet.simplify(self, term: Term, budget: Budget = Budget {}) -> Term fails Limit {
  claim if succeeds and @ac_operators.is_empty() { is_answer(@rules, term, result) }
  claim if succeeds and not @ac_operators.is_empty() { are_equal(@given, term, result) }

  var meter = Meter(budget)
  @simplify_with(term, edit meter)
}

fn RuleSet.simplify_with(self, term: Term, edit meter: Meter) -> Term fails Limit {
  claim if succeeds { @comes_to(term, result) }

  match @rewriting {
    :without_sums(rewriter) => reduce_checked(@rules, rewriter, term, edit meter).result
    :with_sums(rewriter) => {
      reduced = rewriter.reduce(term, edit meter)
      proof rewriter_is_implied(self, rewriter)
      proof equality_is_implied(@given, rewriter.equations(), term, meaning(reduced))
      nest(reduced, edit meter)
    }
  }
}

// Shows how one of the rules follows from the given equations, a step to a line. Equations and
// lemmas go by their indexes. Returns none for a rule that wasn't derived.
pub fn RuleSet.explain(self, rule: Rule) -> Text? {
  @explain_equation(Equation { left: rule.left, right: rule.right })
}

// The same, for a leftover equation such as the one that a run was stuck on.
pub fn RuleSet.explain_equation(self, equation: Equation) -> Text? {
  goal =
    try (@lemmas.find_where(lemma => lemma.equation == equation) else @find_arrangement(equation))
  explanation.explain(@given, @lemmas, goal)
}

// The index of a lemma whose sides are arrangements of the equation's. None has one that's too
// deep.
fn RuleSet.find_arrangement(self, equation: Equation) -> Size? {
  :with_sums(rewriter) = @rewriting else return none
  declared = rewriter.declared
  var meter = Meter.unlimited()
  left = flatten(declared, equation.left, edit meter) catch _ { return none }
  right = flatten(declared, equation.right, edit meter) catch _ { return none }
  @lemmas.find_where(
    lemma => flatten(declared, lemma.equation.left, edit meter) == left
      and flatten(declared, lemma.equation.right, edit meter) == right
  ) catch _ {
    none
  }
}
