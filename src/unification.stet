// Finds the most general way to make two terms the same.
import ./budget { Limit, Meter }
import ./terms { Binding, Equation, Term, has_variable }
import ./theory/unifiers { Values, never_meet, outweighs_its_variable, refined_term }

// Returns values for the variables that make the terms the same, or none if no values would.
pub fn unify(one: Term, other: Term, edit meter: Meter) -> List<Binding>? fails Limit {
  // Any values that make the terms the same are a special case of the result.
  claim if succeeds {
    every values: Values {
      if values.unify(one, other) { result is some(unifier) and values.refine(unifier) }
    }
  }

  var open: List<Equation> = [Equation { left: one, right: other }], solved = List<Binding>()
  while open.pop() is some(goal) {
    invariant every values: Values {
      if values.unify(one, other) { values.solve(open) and values.refine(solved) }
    }

    if not solve_goal(goal, edit open, edit solved, edit meter) { return none }
  }

  solved
}

// Replaces a goal with smaller ones or with a binding. Returns false if it can't be met.
fn solve_goal(
  take goal: Equation,
  edit open: List<Equation>,
  edit solved: List<Binding>,
  edit meter: Meter,
) -> Bool fails Limit {
  claim if succeeds {
    every values: Values {
      if values.unify((old goal).left, (old goal).right)
          and values.solve(old open)
          and values.refine(old solved) {
        result and values.solve(open) and values.refine(solved)
      }
    }
  }

  meter.spend(1)
  Equation { left, right } = take goal

  match take (left, right) {
    (:variable(name), value) | (value, :variable(name)) => {
      if value is :variable(same) and same == name { return true }
      if has_variable(value, name) {
        prove every values: Values { not values.unify(:variable(name), value) } by {
          outweighs_its_variable(values, name, value)
        }

        return false
      }

      eliminate(Binding { name, value }, edit open, edit solved, edit meter)
    }
    (:apply(operator, arguments), :apply(other, others)) => {
      if operator != other or arguments.size != others.size { return false }
      add_pairs(arguments, others, edit open)
    }
  }

  true
}

fn add_pairs(take lefts: List<Term>, take rights: List<Term>, edit open: List<Equation>) {
  require lefts.size == rights.size
  claim every values: Values {
    if values.solve(old open)
        and every at in 0..(old lefts).size { values.unify((old lefts)[at], (old rights)[at]) } {
      values.solve(open)
    }
  }

  while lefts.pop() is some(left) and rights.pop() is some(right) {
    invariant lefts.size == rights.size and lefts.size <= (old lefts).size
    invariant every at in 0..lefts.size {
      lefts[at] == (old lefts)[at] and rights[at] == (old rights)[at]
    }

    open.push(Equation { left, right })
  }
}

// Replaces a variable with its value everywhere, so that it's never met again.
fn eliminate(
  binding: Binding,
  edit open: List<Equation>,
  edit solved: List<Binding>,
  edit meter: Meter,
) fails Limit {
  claim if succeeds {
    every values: Values {
      if values.unify(:variable(binding.name), binding.value)
          and values.solve(old open)
          and values.refine(old solved) {
        values.solve(open) and values.refine(solved)
      }
    }
  }

  just_this: List<Binding> = [binding]
  for edit goal in open {
    goal.left = narrow(goal.left, just_this, edit meter)
    goal.right = narrow(goal.right, just_this, edit meter)
  }

  for edit earlier in solved { earlier.value = narrow(earlier.value, just_this, edit meter) }

  solved.push(binding)
}

// Substitutes a unifier, or part of one, into a term.
fn narrow(term: Term, unifier: [Binding], edit meter: Meter) -> Term fails Limit {
  claim if succeeds {
    every values: Values {
      if values.refine(unifier) { values.unify(result, term) }
    }
  }

  narrowed = meter.substitute(term, unifier)
  prove every values: Values {
    if values.refine(unifier) { values.unify(narrowed, term) }
  } by {
    refined_term(values, unifier, term)
  }

  narrowed
}

// A quick test that allocates nothing. It's false only if the terms have different operators in the
// same place.
pub fn might_unify(one: Term, other: Term, edit meter: Meter) -> Bool fails Limit {
  // Then they differ even if each has its own values for the variables.
  claim if succeeds and not result { never_meet(one, other) }

  meter.look_at(one)
  :apply(operator, arguments) = one else return true
  :apply(other_operator, others) = other else return true
  if operator != other_operator or arguments.size != others.size { return false }
  for at, argument in arguments {
    if not might_unify(argument, others[at], edit meter) { return false }
  }

  true
}
