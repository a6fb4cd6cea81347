// Turns equations into terminating rewrite rules, by Knuth-Bendix completion.

pub module

import scan
import ./src/syntax
import ./src/terms

pub type Term = terms.Term
pub type Equation = terms.Equation
pub type Rule = terms.Rule
pub type ParseError = scan.ParseError

// Reads a term such as `i(X) * (X * e)`. A name that begins with a capital letter is a variable.
pub fn parse_term(text: Str) -> Term fails ParseError { syntax.parse_term(text) }

// Reads equations such as `e * X = X`, each on a line of its own or after a semicolon.
pub fn parse_equations(text: Str) -> List<Equation> fails ParseError {
  syntax.parse_equations(text)
}

// Reads rules such as `e * X -> X`, each on a line of its own or after a semicolon.
pub fn parse_rules(text: Str) -> List<Rule> fails ParseError { syntax.parse_rules(text) }
