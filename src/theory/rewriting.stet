// What substituting and rewriting mean. The claims are written in these terms, and none of this is
// ever compiled.
import ../terms { Binding, Rule, Term }

// A variable's first binding, or else the variable itself.
pub spec fn value_of(bindings: [Binding], name: Text) -> Term {
  if bindings.size == 0 { return :variable(name) }
  if bindings[0].name == name { bindings[0].value } else { value_of(bindings[1..], name) }
}

pub spec fn instance(pattern: Term, bindings: [Binding]) -> Term {
  match pattern {
    :variable(name) => value_of(bindings, name)
    :apply(operator, arguments) =>
      :apply(operator, arguments.map(argument => instance(argument, bindings)))
  }
}

pub proof fn value_of_first(bindings: [Binding], name: Text) {
  claim match bindings.first_where(each => each.name == name) {
    some(found) => value_of(bindings, name) == found.value
    none => value_of(bindings, name) == :variable(name)
  }

  if bindings.size > 0 { value_of_first(bindings[1..], name) }
}

pub proof fn unbound_term_stays(term: Term) {
  claim instance(term, []) == term

  :apply(_, arguments) = term else return
  prove every each in arguments { instance(each, []) == each } by { unbound_term_stays(each) }
}

// The term after one step, or none if the position doesn't hold that instance of `before`.
pub spec fn rewritten(
  term: Term,
  position: [Size],
  before: Term,
  after: Term,
  bindings: [Binding],
) -> Term? {
  if position.size == 0 {
    return if term == instance(before, bindings) { instance(after, bindings) } else { none }
  }

  :apply(operator, arguments) = term else return none
  at = position[0]
  if at >= arguments.size { return none }
  inner = try rewritten(arguments[at], position[1..], before, after, bindings)
  :apply(operator, arguments.with_item_at(at, inner))
}

// The number of symbols in a term.
pub spec fn weight(term: Term) -> Int {
  claim result >= 1
  claim if term is :apply(_, arguments) {
    every argument in arguments { weight(argument) < result }
  }

  :apply(_, arguments) = term else return 1
  1 + arguments.sum(argument => weight(argument))
}

// A step can still be taken after a substitution, by any rule and bindings that make the same
// change.
pub proof fn step_survives_substitution(
  term: Term,
  position: [Size],
  rule: Rule,
  bindings: [Binding],
  substitution: [Binding],
  new_rule: Rule,
  new_bindings: [Binding],
) {
  require instance(instance(rule.left, bindings), substitution)
    == instance(new_rule.left, new_bindings)
  require instance(instance(rule.right, bindings), substitution)
    == instance(new_rule.right, new_bindings)
  claim if rewritten(term, position, rule.left, rule.right, bindings) is some(next) {
    rewritten(instance(term, substitution), position, new_rule.left, new_rule.right, new_bindings)
      == instance(next, substitution)
  }

  if position.size == 0 { return }
  :apply(_, arguments) = term else return
  at = position[0]
  if at >= arguments.size { return }
  step_survives_substitution(
    arguments[at],
    position[1..],
    rule,
    bindings,
    substitution,
    new_rule,
    new_bindings,
  )
}

// A step depends only on what its two sides come to.
pub proof fn same_step(
  term: Term,
  position: [Size],
  rule: Rule,
  bindings: [Binding],
  new_rule: Rule,
  new_bindings: [Binding],
) {
  require instance(rule.left, bindings) == instance(new_rule.left, new_bindings)
  require instance(rule.right, bindings) == instance(new_rule.right, new_bindings)
  claim rewritten(term, position, rule.left, rule.right, bindings)
    == rewritten(term, position, new_rule.left, new_rule.right, new_bindings)

  if position.size > 0 and term is :apply(_, arguments) and position[0] < arguments.size {
    same_step(arguments[position[0]], position[1..], rule, bindings, new_rule, new_bindings)
  }
}

// The same as substituting `first` and then `second`.
pub spec fn composed(first: [Binding], second: [Binding]) -> [Binding] {
  first.map(each => Binding { name: each.name, value: instance(each.value, second) }) + second
}

proof fn variable_composes(name: Text, first: [Binding], second: [Binding]) {
  claim value_of(composed(first, second), name) == instance(value_of(first, name), second)

  if first.size > 0 {
    variable_composes(name, first[1..], second)
    prove composed(first, second)[1..] == composed(first[1..], second)
  }
}

pub proof fn composes(term: Term, first: [Binding], second: [Binding]) {
  claim instance(term, composed(first, second)) == instance(instance(term, first), second)

  match term {
    :variable(name) => variable_composes(name, first, second)
    :apply(_, arguments) => {
      prove every each in arguments {
        instance(each, composed(first, second)) == instance(instance(each, first), second)
      } by {
        composes(each, first, second)
      }
    }
  }
}
