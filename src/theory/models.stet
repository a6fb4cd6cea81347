// What it means for an equation to be true, which has nothing to do with how it was derived.
import ../terms { Binding, Equation, Term }
import ./rewriting { instance, rewritten, value_of }

// A meaning for the operators, as a table from an operator and its arguments to its result. A
// variable ranges over every u64, so a model is a structure with exactly 2^64 elements. Some
// equations have none, such as those of abelian groups with `X + (X + X) = 0`, and then a claim
// about models says nothing.
pub spec data Model { results: SpecMap<(Text, List<u64>), u64> }

pub spec data Assignment { numbers: List<(Text, u64)> }

pub spec fn Model.result_of(self, operator: Text, arguments: List<u64>) -> u64 {
  opaque
  @results.get((operator, arguments)) else 0
}

pub spec fn number_of(numbers: [(Text, u64)], name: Text) -> u64 {
  if numbers.size == 0 { return 0 }
  if numbers[0].0 == name { numbers[0].1 } else { number_of(numbers[1..], name) }
}

pub spec fn Model.value(self, term: Term, given: Assignment) -> u64 {
  match term {
    :variable(name) => number_of(given.numbers, name)
    :apply(operator, arguments) =>
      @result_of(operator, arguments.map(argument => @value(argument, given)))
  }
}

// The two terms have the same value, whatever their variables are.
pub spec fn Model.equates(self, one: Term, other: Term) -> Bool {
  every given: Assignment { @value(one, given) == @value(other, given) }
}

pub spec fn Model.satisfies(self, equations: [Equation]) -> Bool {
  every equation in equations { @equates(equation.left, equation.right) }
}

// Gives each bound variable the value of the term that it's bound to.
spec fn Model.through(self, bindings: [Binding], given: Assignment) -> Assignment {
  Assignment {
    numbers: bindings.map(binding => (binding.name, @value(binding.value, given))) + given.numbers,
  }
}

proof fn value_of_variable(model: Model, name: Text, bindings: [Binding], given: Assignment) {
  claim model.value(value_of(bindings, name), given)
    == number_of(model.through(bindings, given).numbers, name)

  if bindings.size > 0 { value_of_variable(model, name, bindings[1..], given) }
}

proof fn value_of_instance(model: Model, term: Term, bindings: [Binding], given: Assignment) {
  claim model.value(instance(term, bindings), given)
    == model.value(term, model.through(bindings, given))

  match term {
    :variable(name) => value_of_variable(model, name, bindings, given)
    :apply(_, arguments) => {
      prove every argument in arguments {
        model.value(instance(argument, bindings), given)
          == model.value(argument, model.through(bindings, given))
      } by {
        value_of_instance(model, argument, bindings, given)
      }
    }
  }
}

// A step by a true equation doesn't change a term's value.
pub proof fn step_keeps_value(
  model: Model,
  term: Term,
  position: [Size],
  before: Term,
  after: Term,
  bindings: [Binding],
  given: Assignment,
) {
  require model.equates(before, after)
  claim if rewritten(term, position, before, after, bindings) is some(next) {
    model.value(term, given) == model.value(next, given)
  }

  if position.size == 0 {
    value_of_instance(model, before, bindings, given)

    // Both sides are valued under the same assignment, so the equation applies.
    value_of_instance(model, after, bindings, given)
  } else if term is :apply(_, arguments) and position[0] < arguments.size {
    at = position[0]
    step_keeps_value(model, arguments[at], position[1..], before, after, bindings, given)
  }
}
