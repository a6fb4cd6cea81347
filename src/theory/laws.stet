// What it means to declare an operator associative and commutative.
import ../terms { Equation, Term }

pub spec fn pair(operator: Text, left: Term, right: Term) -> Term {
  :apply(operator, [left, right])
}

pub spec fn commutative_law(operator: Text) -> Equation {
  (x, y) = (Term.variable("X"), Term.variable("Y"))
  Equation { left: pair(operator, x, y), right: pair(operator, y, x) }
}

pub spec fn associative_law(operator: Text) -> Equation {
  (x, y, z) = (Term.variable("X"), Term.variable("Y"), Term.variable("Z"))
  Equation {
    left: pair(operator, pair(operator, x, y), z),
    right: pair(operator, x, pair(operator, y, z)),
  }
}

pub spec fn has_laws(equations: [Equation], operator: Text) -> Bool {
  equations.has(commutative_law(operator)) and equations.has(associative_law(operator))
}

pub spec fn laws_of_one(operator: Text) -> [Equation] {
  [commutative_law(operator), associative_law(operator)]
}

// The two laws of each operator in turn.
pub spec fn laws(operators: [Text]) -> [Equation] {
  claim result.size == 2 * operators.size
  claim every operator in operators { has_laws(result, operator) }
  claim every law in result {
    any operator in operators { laws_of_one(operator).has(law) }
  }

  last = operators.last() else return []
  laws(operators[..operators.size - 1]) + laws_of_one(last)
}
