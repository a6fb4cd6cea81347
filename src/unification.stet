// Finds the most general way to make two terms the same.
import ./budget { Limit, Meter }
import ./terms { Binding, Equation, Term, has_variable }

// Returns values for the variables that make the terms the same, or none if no values would.
// Any other values that do so are a special case of these.
pub fn unify(one: Term, other: Term, edit meter: Meter) -> List<Binding>? fails Limit {
  var open: List<Equation> = [Equation { left: one, right: other }], solved = List<Binding>()
  while open.pop() is some(goal) {
    if not solve_goal(goal, edit open, edit solved, edit meter) { return none }
  }

  solved
}

// Replaces a goal with smaller ones or with a binding. Returns false if it can't be met.
fn solve_goal(
  take goal: Equation,
  edit open: List<Equation>,
  edit solved: List<Binding>,
  edit meter: Meter,
) -> Bool fails Limit {
  meter.spend(1)
  Equation { left, right } = take goal
  match take (left, right) {
    (:variable(name), value) | (value, :variable(name)) => {
      if value is :variable(same) and same == name { return true }
      if has_variable(value, name) { return false }
      eliminate(Binding { name, value }, edit open, edit solved, edit meter)
    }
    (:apply(operator, arguments), :apply(other, others)) => {
      if operator != other or arguments.size != others.size { return false }
      var lefts = arguments, rights = others
      while lefts.pop() is some(first) and rights.pop() is some(second) {
        open.push(Equation { left: first, right: second })
      }
    }
  }

  true
}

// Replaces a variable with its value everywhere, so that it's never met again.
fn eliminate(
  binding: Binding,
  edit open: List<Equation>,
  edit solved: List<Binding>,
  edit meter: Meter,
) fails Limit {
  just_this: List<Binding> = [binding]
  for edit goal in open {
    goal.left = meter.substitute(goal.left, just_this)
    goal.right = meter.substitute(goal.right, just_this)
  }

  for edit earlier in solved { earlier.value = meter.substitute(earlier.value, just_this) }
  solved.push(binding)
}

// A quick test that allocates nothing. It's false only if the terms have different operators in the
// same place, so that no values would make them the same.
pub fn might_unify(one: Term, other: Term, edit meter: Meter) -> Bool fails Limit {
  meter.spend(1)
  :apply(operator, arguments) = one else return true
  :apply(other_operator, others) = other else return true
  if operator != other_operator or arguments.size != others.size { return false }
  for at, argument in arguments {
    if not might_unify(argument, others[at], edit meter) { return false }
  }

  true
}
