// What a flat term means, and why the order and grouping of a sum's operands make no difference.
import ../ac/flat { Flat, Value }
import ../terms { Binding, Equation, Term }
import ./equality { are_equal, equal_arguments, equality_is_symmetric }
import ./equality { equals_by_way_of, equals_itself, instances_are_equal }
import ./laws { associative_law, commutative_law, has_laws, laws_of_one, pair }
import ./rewriting { instance, value_of }

// The terms' sum, nested to the right.
pub spec fn total(operator: Text, terms: [Term]) -> Term {
  if terms.size == 0 { return :apply(operator, []) }
  if terms.size == 1 { terms[0] } else { pair(operator, terms[0], total(operator, terms[1..])) }
}

// The fixed arrangement.
pub spec fn meaning(term: Flat) -> Term {
  parts = term.parts.map(part => meaning(part))
  match term.kind {
    :variable => :variable(term.name)
    :apply => :apply(term.name, parts)
    :sum => total(term.name, parts)
  }
}

pub spec fn meanings(terms: [Flat]) -> [Term] { terms.map(term => meaning(term)) }

pub spec fn bindings_of(values: [Value]) -> [Binding] {
  values.map(each => Binding { name: each.variable.name, value: meaning(each.term) })
}

proof fn swaps(equations: [Equation], operator: Text, x: Term, y: Term) {
  require has_laws(equations, operator)
  claim are_equal(equations, pair(operator, x, y), pair(operator, y, x))

  bindings: List<Binding> = [Binding { name: "X", value: x }, Binding { name: "Y", value: y }]
  instances_are_equal(equations, commutative_law(operator), bindings)
}

proof fn regroups(equations: [Equation], operator: Text, x: Term, y: Term, z: Term) {
  require has_laws(equations, operator)
  claim are_equal(
    equations,
    pair(operator, pair(operator, x, y), z),
    pair(operator, x, pair(operator, y, z)),
  )

  bindings: List<Binding> = [
    Binding { name: "X", value: x },
    Binding { name: "Y", value: y },
    Binding { name: "Z", value: z },
  ]

  instances_are_equal(equations, associative_law(operator), bindings)
}

// Where the first is equal to a pair, it's equal to any pair of equal terms.
pub proof fn equals_pair(
  equations: [Equation],
  operator: Text,
  start: Term,
  from: (Term, Term),
  to: (Term, Term),
) {
  require are_equal(equations, start, pair(operator, from.0, from.1))
  require are_equal(equations, from.0, to.0), are_equal(equations, from.1, to.1)
  claim are_equal(equations, start, pair(operator, to.0, to.1))

  equal_arguments(equations, operator, [from.0, from.1], [to.0, to.1])
}

proof fn totals_join(equations: [Equation], operator: Text, ones: [Term], others: [Term]) {
  require has_laws(equations, operator), ones.size > 0, others.size > 0
  claim are_equal(
    equations,
    pair(operator, total(operator, ones), total(operator, others)),
    total(operator, ones + others),
  )
  decreases ones.size

  start = pair(operator, total(operator, ones), total(operator, others))
  if ones.size == 1 {
    equals_itself(equations, start)
    return
  }

  (tail, end) = (total(operator, ones[1..]), total(operator, others))
  regroups(equations, operator, ones[0], tail, end)
  totals_join(equations, operator, ones[1..], others)
  equals_pair(
    equations,
    operator,
    start,
    (ones[0], pair(operator, tail, end)),
    (ones[0], total(operator, ones[1..] + others)),
  )
}

// Any operand can be brought to the front.
proof fn comes_first(equations: [Equation], operator: Text, terms: [Term], at: Int) {
  require has_laws(equations, operator), 0 <= at < terms.size, terms.size > 1
  claim are_equal(
    equations,
    total(operator, terms),
    pair(operator, terms[at], total(operator, terms[..at] + terms[at + 1..])),
  )

  start = total(operator, terms)
  (before, after) = (terms[..at], terms[at + 1..])
  if at == 0 { return }

  // It swaps the operands before it with the rest, and then swaps them with those after it.
  (first, rest) = (total(operator, before), total(operator, terms[at..]))
  totals_join(equations, operator, before, terms[at..])
  equality_is_symmetric(equations, pair(operator, first, rest), start)
  swaps(equations, operator, first, rest)
  if after.size == 0 { return }

  last = total(operator, after)
  regroups(equations, operator, terms[at], last, first)
  swaps(equations, operator, last, first)
  totals_join(equations, operator, before, after)
  equals_pair(
    equations,
    operator,
    start,
    (terms[at], pair(operator, last, first)),
    (terms[at], total(operator, before + after)),
  )
}

proof fn order_is_ignored(equations: [Equation], operator: Text, ones: [Term], others: [Term]) {
  require has_laws(equations, operator), is_permutation(ones, others)
  claim are_equal(equations, total(operator, ones), total(operator, others))
  decreases ones.size

  equals_itself(equations, total(operator, ones))
  if ones.size == 0 { return }
  at = ones.find(others[0]) else return
  if ones.size == 1 { return }
  rest = ones[..at] + ones[at + 1..]
  comes_first(equations, operator, ones, at)
  order_is_ignored(equations, operator, rest, others[1..])
  equals_pair(
    equations,
    operator,
    total(operator, ones),
    (others[0], total(operator, rest)),
    (others[0], total(operator, others[1..])),
  )
}

// The two lists of operands have equal sums, by the operator's laws alone.
pub spec fn add_up_alike(operator: Text, ones: [Flat], others: [Flat]) -> Bool {
  are_equal(
    laws_of_one(operator),
    total(operator, meanings(ones)),
    total(operator, meanings(others)),
  )
}

// A step of a merge sort keeps the sum.
pub proof fn merging_keeps_total(
  operator: Text,
  terms: [Flat],
  half: Size,
  first: [Flat],
  second: [Flat],
  merged: [Flat],
) {
  require 0 < half < terms.size, first.size > 0, second.size > 0
  require add_up_alike(operator, terms[..half], first),
    add_up_alike(operator, terms[half..], second)
  require is_permutation(first + second, merged)
  claim add_up_alike(operator, terms, merged)

  equations = laws_of_one(operator)
  (lefts, rights) = (meanings(terms[..half]), meanings(terms[half..]))
  start = total(operator, meanings(terms))
  halves = (total(operator, lefts), total(operator, rights))
  sorted = (total(operator, meanings(first)), total(operator, meanings(second)))
  both = meanings(first) + meanings(second)
  prove lefts + rights == meanings(terms)
  totals_join(equations, operator, lefts, rights)
  equality_is_symmetric(equations, pair(operator, halves.0, halves.1), start)
  equals_pair(equations, operator, start, halves, sorted)
  totals_join(equations, operator, meanings(first), meanings(second))
  prove both == meanings(first + second)
  order_is_ignored(equations, operator, both, meanings(merged))
}
