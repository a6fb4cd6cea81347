// The lexicographic path order. A ranking lists the operators from the highest to the lowest.
import ./terms { Equation, Rule, Term }

// Whether `big` is greater than `small`, whatever their variables stand for.
//
// The textbook's definition takes exponential time. This leaves out the comparisons that the
// order's transitivity settles, so it looks at each pair of subterms at most once.
pub fn is_greater(ranking: [Text], big: Term, small: Term) -> Bool {
  :apply(operator, arguments) = big else return false
  :apply(other, others) = small else return has_at_least(ranking, arguments, small)
  if outranks(ranking, operator, other) { return is_above_all(ranking, big, others) }
  if operator != other or arguments.size != others.size {
    return has_at_least(ranking, arguments, small)
  }

  for at, argument in arguments {
    if argument == others[at] { continue }
    if is_greater(ranking, argument, others[at]) {
      return is_above_all(ranking, big, others[at + 1..])
    }

    return has_at_least(ranking, arguments[at + 1..], small)
  }

  false
}

fn has_at_least(ranking: [Text], terms: [Term], small: Term) -> Bool {
  terms.any(term => term == small or is_greater(ranking, term, small))
}

fn is_above_all(ranking: [Text], big: Term, terms: [Term]) -> Bool {
  terms.all(term => is_greater(ranking, big, term))
}

fn outranks(ranking: [Text], operator: Text, other: Text) -> Bool {
  ranking.find(operator) is some(high) and ranking.find(other) is some(low) and high < low
}

// Points an equation from its greater side to its smaller. Returns none if neither is greater.
pub fn direct(ranking: [Text], equation: Equation) -> Rule? {
  if is_greater(ranking, equation.left, equation.right) {
    Rule { left: equation.left, right: equation.right }
  } else if is_greater(ranking, equation.right, equation.left) {
    Rule { left: equation.right, right: equation.left }
  } else {
    none
  }
}
