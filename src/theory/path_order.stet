// The lexicographic path order as textbooks define it, and the laws that stop rules from looping.
import ../terms { Binding, Term }
import ./rewriting { instance, rewritten, weight }

pub spec fn ranks_above(ranking: [Text], operator: Text, other: Text) -> Bool {
  ranking.find(operator) is some(high) and ranking.find(other) is some(low) and high < low
}

// Either one of big's arguments is at least `small`, or else `big` is above all of small's
// arguments, and wins by its operator or by the first argument that differs.
pub spec fn is_above(ranking: [Text], big: Term, small: Term) -> Bool {
  decreases weight(big) + weight(small)

  :apply(operator, arguments) = big else return false
  if any argument in arguments { argument == small or is_above(ranking, argument, small) } {
    return true
  }

  :apply(other, others) = small else return false
  if not every each in others { is_above(ranking, big, each) } { return false }
  if ranks_above(ranking, operator, other) { return true }
  operator == other and arguments.size == others.size and any at in 0..arguments.size {
    agree_before(arguments, others, at) and is_above(ranking, arguments[at], others[at])
  }
}

pub spec fn agree_before(arguments: [Term], others: [Term], at: Int) -> Bool {
  at <= arguments.size and at <= others.size and every i in 0..at { arguments[i] == others[i] }
}

// What's at least a term is above each of that term's arguments.
pub proof fn is_above_arguments(ranking: [Text], big: Term, small: Term) {
  claim if small is :apply(_, others) and (big == small or is_above(ranking, big, small)) {
    every each in others { is_above(ranking, big, each) }
  }

  :apply(_, others) = small else return
  :apply(_, arguments) = big else return
  prove every argument in arguments {
    if argument == small or is_above(ranking, argument, small) {
      every each in others { is_above(ranking, argument, each) }
    }
  } by {
    is_above_arguments(ranking, argument, small)
  }
}

pub proof fn is_transitive(ranking: [Text], big: Term, middle: Term, small: Term) {
  require is_above(ranking, big, middle), is_above(ranking, middle, small)
  claim is_above(ranking, big, small)
  decreases weight(big) + weight(middle) + weight(small)

  :apply(f, bigs) = big else return
  :apply(g, middles) = middle else return
  if bigs.first_where(each => each == middle or is_above(ranking, each, middle)) is some(each) {
    if each != middle { is_transitive(ranking, each, middle, small) }
    return
  }

  if middles.first_where(each => each == small or is_above(ranking, each, small)) is some(each) {
    if each != small { is_transitive(ranking, big, each, small) }
    return
  }

  :apply(h, smalls) = small else return
  prove every each in smalls { is_above(ranking, big, each) } by {
    is_transitive(ranking, big, middle, each)
  }

  if ranks_above(ranking, f, g) or ranks_above(ranking, g, h) { return }

  i = winning_argument(ranking, bigs, middles)
  j = winning_argument(ranking, middles, smalls)
  if i == j { is_transitive(ranking, bigs[i], middles[i], smalls[i]) }
  at = min(i, j)
  prove agree_before(bigs, smalls, at) and is_above(ranking, bigs[at], smalls[at])
}

// The argument that decides between two terms with the same operator, if one does.
pub spec fn winning_argument(ranking: [Text], bigs: [Term], smalls: [Term]) -> Int {
  claim if bigs.size == smalls.size and any at in 0..bigs.size {
    agree_before(bigs, smalls, at) and is_above(ranking, bigs[at], smalls[at])
  } {
    0 <= result < bigs.size
      and agree_before(bigs, smalls, result)
      and is_above(ranking, bigs[result], smalls[result])
  }

  for at in 0..min(bigs.size, smalls.size) {
    if agree_before(bigs, smalls, at) and is_above(ranking, bigs[at], smalls[at]) { return at }
  }

  0
}

pub proof fn is_not_above_itself(ranking: [Text], term: Term) {
  claim not is_above(ranking, term, term)

  :apply(_, arguments) = term else return
  prove every argument in arguments {
    not is_above(ranking, argument, argument)
      and argument != term
      and not is_above(ranking, argument, term)
  } by {
    is_not_above_itself(ranking, argument)
    is_above_arguments(ranking, argument, term)
  }
}

// The order holds whatever the variables stand for.
proof fn survives_substitution(ranking: [Text], big: Term, small: Term, bindings: [Binding]) {
  require is_above(ranking, big, small)
  claim is_above(ranking, instance(big, bindings), instance(small, bindings))
  decreases weight(big) + weight(small)

  :apply(f, bigs) = big else return
  new_bigs = bigs.map(each => instance(each, bindings))
  if bigs.find_where(each => each == small or is_above(ranking, each, small)) is some(at) {
    if bigs[at] != small { survives_substitution(ranking, bigs[at], small, bindings) }
    return
  }

  :apply(g, smalls) = small else return
  new_smalls = smalls.map(each => instance(each, bindings))
  prove every at in 0..smalls.size {
    is_above(ranking, instance(big, bindings), new_smalls[at])
  } by {
    survives_substitution(ranking, big, smalls[at], bindings)
  }

  if ranks_above(ranking, f, g) { return }
  at = winning_argument(ranking, bigs, smalls)
  survives_substitution(ranking, bigs[at], smalls[at], bindings)
  prove agree_before(new_bigs, new_smalls, at) and is_above(ranking, new_bigs[at], new_smalls[at])
}

// Using a rule whose left side is above its right makes the whole term smaller, wherever it's used.
pub proof fn step_goes_down(
  ranking: [Text],
  term: Term,
  position: [Size],
  before: Term,
  after: Term,
  bindings: [Binding],
) {
  require is_above(ranking, before, after)
  claim if rewritten(term, position, before, after, bindings) is some(next) {
    is_above(ranking, term, next)
  }

  if position.size == 0 {
    survives_substitution(ranking, before, after, bindings)
    return
  }

  :apply(_, arguments) = term else return
  at = position[0]
  if at >= arguments.size { return }
  step_goes_down(ranking, arguments[at], position[1..], before, after, bindings)
}
