// Why rules that all go down in the path order can't be used forever.
//
// The order itself has terms with endlessly many below them, so no number of steps bounds a descent
// in it. But a set of rules only relies on comparisons between the parts of its own sides. So this
// makes a rule of each such comparison, and shows that even that larger set ends: by induction on
// the term, then on its operator's rank, and then on its arguments from left to right.
import ../terms { Binding, Rule, Term }
import ./chains { rule_steps, steps_to }
import ./ending { Steps, ends, ends_after_step, ends_if_each_step_does, ends_within }
import ./ending { arity, step_uses_limit }
import ./path_order { agree_before, is_above, ranks_above, winning_argument }
import ./reduction { Move, Route, after_move, after_moves, all_go_down }
import ./rewriting { instance, weight }

// The list has the arguments of each of its terms.
spec fn is_closed(parts: [Term]) -> Bool {
  every part in parts {
    if part is :apply(_, arguments) {
      every argument in arguments { parts.has(argument) }
    }
  }
}

spec fn parts_of(terms: [Term]) -> [Term] {
  claim is_closed(result), every term in terms { result.has(term) }
  decreases terms.sum(term => weight(term))

  first = terms.first() else return []
  inner = if first is :apply(_, arguments) { parts_of(arguments) } else { [] }
  [first] + inner + parts_of(terms[1..])
}

// A rule from each of the first terms to each of the others that's below it.
spec fn comparisons(ranking: [Text], bigs: [Term], smalls: [Term]) -> [Rule] {
  claim every rule in result {
    bigs.has(rule.left) and smalls.has(rule.right) and is_above(ranking, rule.left, rule.right)
  }

  claim every left in bigs {
    every right in smalls {
      if is_above(ranking, left, right) { result.has(Rule { left, right }) }
    }
  }

  left = bigs.first() else return []
  smalls.filter(right => is_above(ranking, left, right)).map(right => Rule { left, right })
    + comparisons(ranking, bigs[1..], smalls)
}

// The rules are just the comparisons between the parts.
spec data Closure { ranking: List<Text>, parts: List<Term>, rules: List<Rule> }

spec fn Closure.is_valid(self) -> Bool {
  is_closed(@parts)
    and all_go_down(@ranking, @rules)
    and (every rule in @rules { @parts.has(rule.left) and @parts.has(rule.right) })
    and every left in @parts {
      every right in @parts {
        if is_above(@ranking, left, right) { @rules.has(Rule { left, right }) }
      }
    }
}

spec fn Closure.ends_inside(self, term: Term) -> Bool {
  :apply(_, arguments) = term else return true
  every argument in arguments { ends(@rules, argument) }
}

// What's known by induction of the operators below this one.
spec fn Closure.lower_operators_end(self, operator: Text) -> Bool {
  every term: Term {
    if term is :apply(other, _) and ranks_above(@ranking, operator, other) and @ends_inside(term) {
      ends(@rules, term)
    }
  }
}

// The terms first differ in this argument, by one step.
spec fn Closure.steps_at(self, term: Term, other: Term, at: Int) -> Bool {
  term is :apply(f, arguments)
    and other is :apply(g, others)
    and f == g
    and 0 <= at < arguments.size == others.size
    and agree_before(arguments, others, at)
    and steps_to(@rules, arguments[at], others[at])
}

// What's known by induction of the terms that are smaller in one of the first `count` arguments.
spec fn Closure.smaller_arguments_end(self, term: Term, count: Size) -> Bool {
  every other: Term {
    every at in 0..count {
      if @steps_at(term, other, at) and @ends_inside(other) { ends(@rules, other) }
    }
  }
}

// Everything that the order puts just below the term is known to end.
spec fn Closure.is_ready(self, term: Term, count: Size) -> Bool {
  term is :apply(operator, arguments)
    and count <= arguments.size
    and @ends_inside(term)
    and @lower_operators_end(operator)
    and @smaller_arguments_end(term, count)
}

proof fn right_side_ends(closure: Closure, big: Term, small: Term, bindings: [Binding]) {
  require closure.is_valid(), closure.parts.has(big), closure.parts.has(small)
  require is_above(closure.ranking, big, small)
  require closure.is_ready(instance(big, bindings), arity(big))
  claim ends(closure.rules, instance(small, bindings))

  Closure { ranking, rules, .. } = closure
  :apply(f, bigs) = big else return
  if bigs.find_where(each => each == small or is_above(ranking, each, small)) is some(at) {
    if bigs[at] == small { return }
    rule_steps(rules, Rule { left: bigs[at], right: small }, bindings)
    ends_after_step(rules, instance(bigs[at], bindings), instance(small, bindings))
    return
  }

  :apply(g, smalls) = small else return
  prove every each in smalls { ends(rules, instance(each, bindings)) } by {
    right_side_ends(closure, big, each, bindings)
  }

  prove closure.ends_inside(instance(small, bindings))
  if ranks_above(ranking, f, g) { return }
  at = winning_argument(ranking, bigs, smalls)
  rule_steps(rules, Rule { left: bigs[at], right: smalls[at] }, bindings)
  prove closure.steps_at(instance(big, bindings), instance(small, bindings), at)
}

proof fn ends_after_move(closure: Closure, term: Term, move: Move, next: Term) {
  require closure.is_valid(), closure.is_ready(term, arity(term))
  require after_move(closure.rules, term, move) == next
  claim ends(closure.rules, next)

  if move.position.size == 0 {
    right_side_ends(closure, move.rule.left, move.rule.right, move.bindings)
    return
  }

  :apply(_, arguments) = term else return
  at = move.position[0]
  part = after_move(closure.rules, arguments[at], move.inside()) else return
  ends_after_step(closure.rules, arguments[at], part)
}

// The first `count` arguments are dealt with, and the next has at most `limit` steps left.
proof fn ends_by_arguments(closure: Closure, term: Term, count: Size, limit: Int) {
  require closure.is_valid(), closure.is_ready(term, count), limit >= 0
  require if term is :apply(_, arguments) and count < arguments.size {
    ends_within(closure.rules, arguments[count], limit)
  }

  claim ends(closure.rules, term)
  decreases (arity(term) - count, limit)

  rules = closure.rules
  :apply(_, arguments) = term else return
  if count == arguments.size {
    prove every move: Move {
      if after_move(rules, term, move) is some(next) { ends(rules, next) }
    } by {
      if after_move(rules, term, move) is some(next) { ends_after_move(closure, term, move, next) }
    }

    ends_if_each_step_does(closure.ranking, rules, term)
    return
  }

  prove every other: Term {
    if closure.steps_at(term, other, count) and closure.ends_inside(other) { ends(rules, other) }
  } by {
    if other is :apply(_, others) {
      step_uses_limit(rules, arguments[count], others[count], limit)

      ends_by_arguments(closure, other, count, limit - 1)
    }
  }

  if count + 1 == arguments.size {
    ends_by_arguments(closure, term, count + 1, 0)
    return
  }

  prove every next: Steps {
    if ends_within(rules, arguments[count + 1], next.count) { ends(rules, term) }
  } by {
    ends_by_arguments(closure, term, count + 1, next.count)
  }
}

// How many operators are at or below the term's.
spec fn height(ranking: [Text], term: Term) -> Int {
  if term is :apply(operator, _) and ranking.find(operator) is some(at) {
    ranking.size - at
  } else {
    0
  }
}

proof fn ends_by_rank(closure: Closure, term: Term) {
  require closure.is_valid(), term is :apply(_, _), closure.ends_inside(term)
  claim ends(closure.rules, term)
  decreases height(closure.ranking, term)

  :apply(operator, arguments) = term else return
  prove every lower: Term {
    if lower is :apply(other, _)
        and ranks_above(closure.ranking, operator, other)
        and closure.ends_inside(lower) {
      ends(closure.rules, lower)
    }
  } by {
    ends_by_rank(closure, lower)
  }

  if arguments.size == 0 {
    ends_by_arguments(closure, term, 0, 0)
    return
  }

  prove every first: Steps {
    if ends_within(closure.rules, arguments[0], first.count) { ends(closure.rules, term) }
  } by {
    // The induction on the arguments starts at the first.
    ends_by_arguments(closure, term, 0, first.count)
  }
}

proof fn closure_ends(closure: Closure, term: Term) {
  require closure.is_valid()
  claim ends(closure.rules, term)

  :apply(_, arguments) = term else {
    prove every move: Move { after_move(closure.rules, term, move) is none }
    ends_if_each_step_does(closure.ranking, closure.rules, term)
    return
  }

  prove every each in arguments { ends(closure.rules, each) } by { closure_ends(closure, each) }
  ends_by_rank(closure, term)
}

proof fn more_rules_allow(rules: [Rule], more: [Rule], term: Term, moves: [Move]) {
  require every rule in rules { more.has(rule) }
  claim if after_moves(rules, term, moves) is some(end) { after_moves(more, term, moves) == end }
  decreases moves.size

  if moves.size > 0 { more_rules_allow(rules, more, term, moves[..moves.size - 1]) }
}

pub proof fn rewriting_ends(ranking: [Text], rules: [Rule], term: Term) {
  require all_go_down(ranking, rules)
  claim ends(rules, term)

  lefts = rules.map(rule => rule.left)
  rights = rules.map(rule => rule.right)
  parts = parts_of(lefts + rights)
  closure = Closure { ranking, parts, rules: comparisons(ranking, parts, parts) }
  closure_ends(closure, term)

  prove every route: Route {
    if after_moves(rules, term, route.moves) is not none {
      after_moves(closure.rules, term, route.moves) is not none
    }
  } by {
    more_rules_allow(rules, closure.rules, term, route.moves)
  }
}
