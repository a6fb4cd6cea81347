// Turns equations into terminating rewrite rules, by Knuth-Bendix completion.

pub module

import scan
import ./src/budget as budgets { Meter }
import ./src/conflicts
import ./src/input
import ./src/lemmas as records
import ./src/syntax
import ./src/terms

pub type Term = terms.Term
pub type Equation = terms.Equation
pub type Rule = terms.Rule
pub type Budget = budgets.Budget
pub type Limit = budgets.Limit
pub type Conflict = conflicts.Conflict
pub type Binding = terms.Binding
pub type Source = records.Source
pub type Step = records.Step
pub type Lemma = records.Lemma
pub type BadLemma = records.BadLemma
pub type InputError = input.InputError
pub type ParseError = scan.ParseError

// Returns the overlaps where rules that you already have give two different answers. If there are
// none and the rules can't loop, then no term's answer depends on which rule is used first.
pub fn find_conflicts(rules: [Rule], budget: Budget = Budget {}) -> List<Conflict>
    fails InputError | Limit {
  input.check_rules(rules)
  var meter = Meter(budget)
  conflicts.find_conflicts(rules, edit meter)
}

// Checks that each lemma follows from the given equations, by taking its steps one at a time.
pub fn replay(given: [Equation], lemmas: [Lemma]) fails InputError | BadLemma {
  input.check_lemmas(given, lemmas)
  records.replay(given, lemmas)
}

// Reads a term such as `i(X) * (X * e)`. A name that begins with a capital letter is a variable.
pub fn parse_term(text: Str) -> Term fails ParseError { syntax.parse_term(text) }

// Reads equations such as `e * X = X`, each on a line of its own or after a semicolon.
pub fn parse_equations(text: Str) -> List<Equation> fails ParseError {
  syntax.parse_equations(text)
}

// Reads rules such as `e * X -> X`, each on a line of its own or after a semicolon.
pub fn parse_rules(text: Str) -> List<Rule> fails ParseError { syntax.parse_rules(text) }
