// Refuses input that's probably a slip, or that the rest of the package can't work on.
import ./lemmas { Lemma }
import ./terms { Equation, Rule, Term, depth_limit }

pub type InputError =
  | too_deep
  // The operator is used with two different numbers of arguments.
  | mixed_arity(Text)
  // The ranking leaves out an operator that's used in the equations, or declared.
  | unranked(Text)
  | ranked_twice(Text)
  // The rule's left side is just a variable, or its right side has one that the left doesn't.
  | not_a_rule(Rule)
  // The operator is listed twice among those that are associative and commutative.
  | declared_twice(Text)
  // The operator is in that list, but is used with other than two arguments.
  | not_binary(Text)

InputError is Shown {
  fn text(self) -> Text {
    match self {
      :too_deep => "a term is nested more than {depth_limit} deep"
      :mixed_arity(operator) => "{operator} is used with different numbers of arguments"
      :unranked(operator) => "{operator} isn't in the ranking (a variable begins with a capital)"
      :ranked_twice(operator) => "{operator} is in the ranking twice"
      :not_a_rule(rule) => "the left side of {rule} needs an operator, and each of the variables"
      :declared_twice(operator) => "{operator} is declared associative and commutative twice"
      :not_binary(operator) =>
        "{operator} is associative and commutative, so it takes two arguments"
    }
  }
}

pub fn check_equations(given: [Equation], ranking: [Text], ac_operators: [Text]) fails InputError {
  declared = check_declared(ac_operators)
  var ranked = Set<Text>(), arities = Map<Text, Size>()
  for operator in ranking {
    if not ranked.add(operator) { fail InputError.ranked_twice(operator) }
  }

  for equation in given {
    add_operators(edit arities, equation.left)
    add_operators(edit arities, equation.right)
  }

  for operator in declared {
    if arities.get_or_insert(operator, 2) != 2 { fail InputError.not_binary(operator) }
  }

  for operator, _ in arities {
    if not ranked.has(operator) { fail InputError.unranked(operator) }
  }
}

pub fn check_rules(rules: [Rule]) fails InputError {
  var arities = Map<Text, Size>()
  for rule in rules {
    add_operators(edit arities, rule.left)
    add_operators(edit arities, rule.right)
    var bound = Set<Text>(), needed = Set<Text>()
    add_variables(edit bound, rule.left)
    add_variables(edit needed, rule.right)
    if rule.left is :variable(_) or not bound.has_all(needed) { fail InputError.not_a_rule(rule) }
  }
}

pub fn check_declared(ac_operators: [Text]) -> Set<Text> fails InputError {
  var declared = Set<Text>()
  for operator in ac_operators {
    if not declared.add(operator) { fail InputError.declared_twice(operator) }
  }

  declared
}

// The sides' depth has been checked already.
pub fn check_binary(declared: Set<Text>, left: Term, right: Term) fails InputError {
  check_uses(declared, left)
  check_uses(declared, right)
}

fn check_uses(declared: Set<Text>, term: Term) fails InputError {
  :apply(operator, arguments) = term else return
  if arguments.size != 2 and declared.has(operator) { fail InputError.not_binary(operator) }
  for argument in arguments { check_uses(declared, argument) }
}

// No budget pays for this, so it uses a set, and takes no longer than reading the term.
fn add_variables(edit names: Set<Text>, term: Term) {
  match term {
    :variable(name) => _ = names.add(name)
    :apply(_, arguments) => for argument in arguments { add_variables(edit names, argument) }
  }
}

// Anyone can write a lemma, so one that's too deep to replay is refused first.
pub fn check_lemmas(given: [Equation], lemmas: [Lemma]) fails InputError {
  for equation in given { check_sides(equation) }
  for lemma in lemmas { check_lemma(lemma) }
}

pub fn check_lemma(lemma: Lemma) fails InputError {
  check_sides(lemma.equation)
  for step in lemma.steps {
    for binding in step.bindings { check_depth(binding.value) }
    if step.position.size >= depth_limit { fail InputError.too_deep }
  }
}

fn check_sides(equation: Equation) fails InputError {
  check_depth(equation.left)
  check_depth(equation.right)
}

// `above` counts the operators above the term.
pub fn check_depth(term: Term, above: Size = 0) fails InputError {
  if above >= depth_limit { fail InputError.too_deep }
  :apply(_, arguments) = term else return
  for argument in arguments { check_depth(argument, above + 1) }
}

// Notes how many arguments each operator takes. `above` counts the operators above the term.
fn add_operators(edit arities: Map<Text, Size>, term: Term, above: Size = 0) fails InputError {
  if above >= depth_limit { fail InputError.too_deep }
  :apply(operator, arguments) = term else return
  if arities.get_or_insert(operator, arguments.size) != arguments.size {
    fail InputError.mixed_arity(operator)
  }

  for argument in arguments { add_operators(edit arities, argument, above + 1) }
}
