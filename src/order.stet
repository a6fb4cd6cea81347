// The lexicographic path order. A ranking lists the operators from the highest to the lowest.
import ./terms { Equation, Rule, Term }
import ./theory/path_order {
  agree_before, is_above, is_above_arguments, is_not_above_itself, ranks_above,
}

// A ranking may be long, and a comparison can look up every pair of operators, so this keeps each
// one's place.
pub type Ranking { pub readonly operators: List<Text>, places: Map<Text, Size> }
  claim every operator: Text { @places.get(operator) == @operators.find(operator) }

pub fn Ranking.new(operators: [Text]) -> Ranking {
  claim result.operators == operators

  var places = Map<Text, Size>()
  for at, operator in operators {
    if not places.has(operator) { places[operator] = at }
  }

  Ranking { operators, places }
}

// Whether `big` is greater than `small`, whatever their variables stand for.
//
// The textbook's definition takes exponential time. This leaves out the comparisons that the
// order's transitivity settles, so it looks at each pair of subterms at most once.
pub fn is_greater(ranking: Ranking, big: Term, small: Term) -> Bool {
  claim result == is_above(ranking.operators, big, small)

  proof is_above_arguments(ranking.operators, big, small)
  :apply(operator, arguments) = big else return false
  :apply(other, others) = small else return has_at_least(ranking, arguments, small)
  if outranks(ranking, operator, other) { return is_above_all(ranking, big, others) }
  if operator != other or arguments.size != others.size {
    return has_at_least(ranking, arguments, small)
  }

  // An argument that's at least `small` is above small's argument in the same place.
  prove every i in 0..arguments.size {
    if arguments[i] == small or is_above(ranking.operators, arguments[i], small) {
      is_above(ranking.operators, arguments[i], others[i])
    }
  } by {
    is_above_arguments(ranking.operators, arguments[i], small)
  }

  prove every each in arguments { not is_above(ranking.operators, each, each) } by {
    is_not_above_itself(ranking.operators, each)
  }

  for at, argument in arguments {
    // This looks for the first argument that differs.
    invariant agree_before(arguments, others, at)

    if argument == others[at] { continue }
    if is_greater(ranking, argument, others[at]) {
      return is_above_all(ranking, big, others[at + 1..])
    }

    return has_at_least(ranking, arguments[at + 1..], small)
  }

  false
}

fn has_at_least(ranking: Ranking, terms: [Term], small: Term) -> Bool {
  claim result == any term in terms { term == small or is_above(ranking.operators, term, small) }

  terms.any(term => term == small or is_greater(ranking, term, small))
}

fn is_above_all(ranking: Ranking, big: Term, terms: [Term]) -> Bool {
  claim result == every term in terms { is_above(ranking.operators, big, term) }

  terms.all(term => is_greater(ranking, big, term))
}

pub fn outranks(ranking: Ranking, operator: Text, other: Text) -> Bool {
  claim result == ranks_above(ranking.operators, operator, other)

  ranking.places.get(operator) is some(high)
    and ranking.places.get(other) is some(low)
    and high < low
}

// Points an equation from its greater side to its smaller. Returns none if neither is greater.
pub fn direct(ranking: Ranking, equation: Equation) -> Rule? {
  claim (result is none)
    == not (is_above(ranking.operators, equation.left, equation.right)
      or is_above(ranking.operators, equation.right, equation.left))

  if is_greater(ranking, equation.left, equation.right) {
    Rule { left: equation.left, right: equation.right }
  } else if is_greater(ranking, equation.right, equation.left) {
    Rule { left: equation.right, right: equation.left }
  } else {
    none
  }
}
