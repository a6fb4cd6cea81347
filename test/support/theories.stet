// Known theories, and short ways to complete a theory, for the tests and the scripts.
import completion { Budget, Outcome, RuleSet, complete, parse_equations, parse_term, replay }
import ./texts { words }

pub const groups = "e * X = X; i(X) * X = e; (X * Y) * Z = X * (Y * Z)"

// These leave out the laws that come of declaring `+` and `*`.
pub const abelian_groups = "X + 0 = X; X + n(X) = 0"
pub const distribution = "X * (Y + Z) = (X * Y) + (X * Z)"
pub const rings = "{abelian_groups}; X * 1 = X; {distribution}"

// However the run ends, its lemmas have to replay. Both lists of operators are separated by spaces.
pub fn outcome_of(
  laws: Str,
  ranking: Str,
  declared: Str = "",
  budget: Budget = Budget {},
) -> Outcome {
  outcome = complete(parse_equations(laws), words(ranking), budget, words(declared))
  replay(outcome.rule_set().given, outcome.rule_set().lemmas)
  outcome
}

pub data NotCompleted { laws: Text }

// The set of a run that has to end as complete.
pub fn completed(laws: Str, ranking: Str, declared: Str = "") -> RuleSet {
  :complete(set) = outcome_of(laws, ranking, declared) else fail NotCompleted { laws }
  set
}

pub fn simplified(set: RuleSet, term: Str) -> Text { "{set.simplify(parse_term(term))}" }

pub fn rules_of(set: RuleSet) -> List<Text> { set.rules.map(rule => "{rule}").sorted() }
