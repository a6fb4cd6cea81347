// What it means for values to make terms the same, and for one set of values to be more general.
import ../terms { Binding, Equation, Term }
import ./rewriting { instance, value_of, weight }

// Any values for the variables. Unlike a list that code holds, it has no limit on its size.
pub spec data Values { bindings: List<Binding> }

pub spec fn Values.unify(self, one: Term, other: Term) -> Bool {
  instance(one, @bindings) == instance(other, @bindings)
}

pub spec fn Values.solve(self, goals: [Equation]) -> Bool {
  every goal in goals { @unify(goal.left, goal.right) }
}

// These values are a special case of the general ones.
pub spec fn Values.refine(self, general: [Binding]) -> Bool {
  every binding in general {
    value_of(@bindings, binding.name) == instance(binding.value, @bindings)
  }
}

pub spec fn occurs(name: Text, term: Term) -> Bool {
  match term {
    :variable(other) => other == name
    :apply(_, arguments) => any argument in arguments { occurs(name, argument) }
  }
}

proof fn refined_variable(values: Values, general: [Binding], name: Text) {
  require values.refine(general)
  claim instance(value_of(general, name), values.bindings) == value_of(values.bindings, name)

  if general.size > 0 { refined_variable(values, general[1..], name) }
}

// Substituting the general values first makes no difference to a special case.
pub proof fn refined_term(values: Values, general: [Binding], term: Term) {
  require values.refine(general)
  claim values.unify(instance(term, general), term)

  match term {
    :variable(name) => refined_variable(values, general, name)
    :apply(_, arguments) => {
      prove every argument in arguments { values.unify(instance(argument, general), argument) } by {
        refined_term(values, general, argument)
      }
    }
  }
}

// A term is larger than any variable inside it, so no values make the two the same.
pub proof fn outweighs_its_variable(values: Values, name: Text, term: Term) {
  require occurs(name, term)
  claim term == :variable(name)
    or weight(instance(term, values.bindings)) > weight(value_of(values.bindings, name))

  :apply(_, arguments) = term else return
  at = arguments.find_where(argument => occurs(name, argument)) else return
  outweighs_its_variable(values, name, arguments[at])
}

// No instance of one term is an instance of the other.
pub spec fn never_meet(one: Term, other: Term) -> Bool {
  every first: Values {
    every second: Values {
      instance(one, first.bindings) != instance(other, second.bindings)
    }
  }
}
