// How reductions can be joined end to end, split, and carried out inside a larger term.
import ../terms { Binding, Rule, Term }
import ./reduction { Move, Route, after_move, after_moves, one_more_move }
import ./reduction { reduces_to, reduces_to_itself, reduction_survives_substitution }
import ./rewriting { instance, rewritten }

pub spec fn steps_to(rules: [Rule], term: Term, next: Term) -> Bool {
  any move: Move { after_move(rules, term, move) == next }
}

pub proof fn step_reduces(rules: [Rule], term: Term, next: Term) {
  require steps_to(rules, term, next)
  claim reduces_to(rules, term, next)

  reduces_to_itself(rules, term)
  prove every move: Move {
    if after_move(rules, term, move) == next { reduces_to(rules, term, next) }
  } by {
    one_more_move(rules, term, term, move, next)
  }
}

pub proof fn rule_steps(rules: [Rule], rule: Rule, bindings: [Binding]) {
  require rules.has(rule)
  claim steps_to(rules, instance(rule.left, bindings), instance(rule.right, bindings))

  move = Move { rule, position: [], bindings }
  prove after_move(rules, instance(rule.left, bindings), move) == instance(rule.right, bindings)
}

proof fn moves_follow_on(rules: [Rule], start: Term, middle: Term, moves: [Move]) {
  require reduces_to(rules, start, middle)
  claim if after_moves(rules, middle, moves) is some(end) { reduces_to(rules, start, end) }
  decreases moves.size

  last = moves.last() else return
  before = after_moves(rules, middle, moves[..moves.size - 1]) else return
  end = after_move(rules, before, last) else return
  moves_follow_on(rules, start, middle, moves[..moves.size - 1])
  one_more_move(rules, start, before, last, end)
}

pub proof fn reductions_join(rules: [Rule], start: Term, middle: Term, end: Term) {
  require reduces_to(rules, start, middle), reduces_to(rules, middle, end)
  claim reduces_to(rules, start, end)

  prove every route: Route {
    if after_moves(rules, middle, route.moves) == end { reduces_to(rules, start, end) }
  } by {
    moves_follow_on(rules, start, middle, route.moves)
  }
}

// A run is its first move, and then the rest.
pub proof fn first_move(rules: [Rule], term: Term, moves: [Move]) {
  require moves.size > 0
  claim after_moves(rules, term, moves)
    == if after_move(rules, term, moves[0]) is some(next) {
      after_moves(rules, next, moves[1..])
    } else {
      none
    }

  decreases moves.size

  if moves.size > 1 { first_move(rules, term, moves[..moves.size - 1]) }
}

pub proof fn step_inside(rules: [Rule], term: Term, at: Size, next: Term) {
  claim if term is :apply(operator, arguments)
      and at < arguments.size
      and steps_to(rules, arguments[at], next) {
    steps_to(rules, term, :apply(operator, arguments.with_item_at(at, next)))
  }

  :apply(operator, arguments) = term else return
  if at >= arguments.size { return }
  changed = Term.apply(operator, arguments.with_item_at(at, next))
  prove every move: Move {
    if after_move(rules, arguments[at], move) == next { steps_to(rules, term, changed) }
  } by {
    deeper = Move { ..move, position: [at] + move.position }
    prove deeper.position[1..] == move.position
    prove after_move(rules, term, deeper) == changed
  }
}

proof fn moves_inside(rules: [Rule], term: Term, at: Size, moves: [Move]) {
  claim if term is :apply(operator, arguments)
      and at < arguments.size
      and after_moves(rules, arguments[at], moves) is some(end) {
    reduces_to(rules, term, :apply(operator, arguments.with_item_at(at, end)))
  }

  decreases moves.size

  :apply(operator, arguments) = term else return
  if at >= arguments.size { return }
  last = moves.last() else return
  before = after_moves(rules, arguments[at], moves[..moves.size - 1]) else return
  end = after_move(rules, before, last) else return
  moves_inside(rules, term, at, moves[..moves.size - 1])
  middle = Term.apply(operator, arguments.with_item_at(at, before))
  changed = Term.apply(operator, arguments.with_item_at(at, end))
  step_inside(rules, middle, at, end)
  step_reduces(rules, middle, changed)
  reductions_join(rules, term, middle, changed)
}

pub proof fn reduction_inside(rules: [Rule], term: Term, at: Size, end: Term) {
  claim if term is :apply(operator, arguments)
      and at < arguments.size
      and reduces_to(rules, arguments[at], end) {
    reduces_to(rules, term, :apply(operator, arguments.with_item_at(at, end)))
  }

  :apply(operator, arguments) = term else return
  if at >= arguments.size { return }
  prove every route: Route {
    if after_moves(rules, arguments[at], route.moves) == end {
      reduces_to(rules, term, :apply(operator, arguments.with_item_at(at, end)))
    }
  } by {
    moves_inside(rules, term, at, route.moves)
  }
}

proof fn first_arguments_reduce(rules: [Rule], term: Term, end: Term, count: Size) {
  claim if term is :apply(operator, arguments)
      and end is :apply(_, ends)
      and count <= arguments.size == ends.size
      and every at in 0..count { reduces_to(rules, arguments[at], ends[at]) } {
    reduces_to(rules, term, :apply(operator, ends[..count] + arguments[count..]))
  }

  decreases count

  :apply(operator, arguments) = term else return
  :apply(_, ends) = end else return
  if not (count <= arguments.size == ends.size) { return }
  if not every at in 0..count { reduces_to(rules, arguments[at], ends[at]) } { return }
  reduces_to_itself(rules, term)
  if count == 0 { return }
  first_arguments_reduce(rules, term, end, count - 1)
  before = ends[..count - 1] + arguments[count - 1..]
  after = ends[..count] + arguments[count..]
  reduction_inside(rules, :apply(operator, before), count - 1, ends[count - 1])
  reductions_join(rules, term, :apply(operator, before), :apply(operator, after))
}

pub spec fn arguments_reduce_to(rules: [Rule], term: Term, end: Term) -> Bool {
  term is :apply(operator, arguments)
    and end is :apply(other, ends)
    and operator == other
    and arguments.size == ends.size
    and every at in 0..ends.size { reduces_to(rules, arguments[at], ends[at]) }
}

pub proof fn reduces_by_arguments(rules: [Rule], term: Term, end: Term) {
  require arguments_reduce_to(rules, term, end)
  claim reduces_to(rules, term, end)

  :apply(_, ends) = end else return
  first_arguments_reduce(rules, term, end, ends.size)
}

// What the rules can do to a term, they can do to any instance of it, inside any other term.
pub proof fn reduction_anywhere(
  rules: [Rule],
  term: Term,
  position: [Size],
  before: Term,
  after: Term,
  bindings: [Binding],
) {
  require reduces_to(rules, before, after)
  claim if rewritten(term, position, before, after, bindings) is some(next) {
    reduces_to(rules, term, next)
  }

  if position.size == 0 {
    reduction_survives_substitution(rules, before, after, bindings)
    return
  }

  :apply(_, arguments) = term else return
  at = position[0]
  if at >= arguments.size { return }
  inner = rewritten(arguments[at], position[1..], before, after, bindings) else return
  reduction_anywhere(rules, arguments[at], position[1..], before, after, bindings)
  reduction_inside(rules, term, at, inner)
}

// The first rules can do the work of each of the others.
pub spec fn can_mimic(rules: [Rule], others: [Rule]) -> Bool {
  every other in others { reduces_to(rules, other.left, other.right) }
}

proof fn moves_are_mimicked(rules: [Rule], others: [Rule], term: Term, moves: [Move]) {
  require can_mimic(rules, others)
  claim if after_moves(others, term, moves) is some(end) { reduces_to(rules, term, end) }
  decreases moves.size

  last = moves.last() else return
  before = after_moves(others, term, moves[..moves.size - 1]) else return
  end = after_move(others, before, last) else return
  moves_are_mimicked(rules, others, term, moves[..moves.size - 1])
  reduction_anywhere(rules, before, last.position, last.rule.left, last.rule.right, last.bindings)
  reductions_join(rules, term, before, end)
}

pub proof fn reduction_is_mimicked(rules: [Rule], others: [Rule], term: Term, end: Term) {
  require can_mimic(rules, others), reduces_to(others, term, end)
  claim reduces_to(rules, term, end)

  prove every route: Route {
    if after_moves(others, term, route.moves) == end { reduces_to(rules, term, end) }
  } by {
    moves_are_mimicked(rules, others, term, route.moves)
  }
}
