// What substituting and rewriting mean. The claims are written in these terms, and none of this is
// ever compiled.
import ../terms { Binding, Term }

// A variable's first binding, or else the variable itself.
pub spec fn value_of(bindings: [Binding], name: Text) -> Term {
  if bindings.size == 0 { return :variable(name) }
  if bindings[0].name == name { bindings[0].value } else { value_of(bindings[1..], name) }
}

pub spec fn instance(pattern: Term, bindings: [Binding]) -> Term {
  match pattern {
    :variable(name) => value_of(bindings, name)
    :apply(operator, arguments) =>
      :apply(operator, arguments.map(argument => instance(argument, bindings)))
  }
}

// The term after one step, or none if the position doesn't hold that instance of `before`.
pub spec fn rewritten(
  term: Term,
  position: [Size],
  before: Term,
  after: Term,
  bindings: [Binding],
) -> Term? {
  if position.size == 0 {
    return if term == instance(before, bindings) { instance(after, bindings) } else { none }
  }

  :apply(operator, arguments) = term else return none
  at = position[0]
  if at >= arguments.size { return none }
  inner = try rewritten(arguments[at], position[1..], before, after, bindings)
  :apply(operator, arguments.with_item_at(at, inner))
}

// The number of symbols in a term.
pub spec fn weight(term: Term) -> Int {
  claim result >= 1
  claim if term is :apply(_, arguments) {
    every argument in arguments { weight(argument) < result }
  }

  :apply(_, arguments) = term else return 1
  1 + arguments.sum(argument => weight(argument))
}
