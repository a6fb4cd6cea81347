// What it means for rules to reduce one term to another.
import ../terms { Binding, Rule, Term }
import ./forks { Fork }
import ./path_order { is_above, is_transitive, step_goes_down }
import ./rewriting { composed, composes, instance, rewritten, step_survives_substitution }
import ./unifiers { Values }

// One use of a rule, from left to right.
pub spec data Move { rule: Rule, position: List<Size>, bindings: List<Binding> }

// The same move, as seen from the argument that it's made in.
pub spec fn Move.inside(self) -> Move {
  Move { ..self, position: if @position.size == 0 { @position } else { @position[1..] } }
}

pub spec fn after_move(rules: [Rule], term: Term, move: Move) -> Term? {
  if not rules.has(move.rule) { return none }
  rewritten(term, move.position, move.rule.left, move.rule.right, move.bindings)
}

pub spec fn after_moves(rules: [Rule], term: Term, moves: [Move]) -> Term? {
  last = moves.last() else return term
  after_move(rules, try after_moves(rules, term, moves[..moves.size - 1]), last)
}

pub spec data Route { moves: List<Move> }

pub spec fn reduces_to(rules: [Rule], term: Term, end: Term) -> Bool {
  any route: Route { after_moves(rules, term, route.moves) == end }
}

pub spec fn reduce_alike(rules: [Rule], one: Term, other: Term) -> Bool {
  any end: Term {
    reduces_to(rules, one, end) and reduces_to(rules, other, end)
  }
}

// Both sides of every overlap of these two rules reduce to the same term.
pub spec fn are_reconciled(rules: [Rule], outer: Rule, inner: Rule) -> Bool {
  every fork: Fork {
    if fork.inner_side(outer, inner) is some(inner_side) {
      reduce_alike(rules, fork.outer_side(outer), inner_side)
    }
  }
}

pub spec fn all_reconciled(rules: [Rule]) -> Bool {
  every outer in rules {
    every inner in rules { are_reconciled(rules, outer, inner) }
  }
}

pub proof fn reduces_to_itself(rules: [Rule], term: Term) {
  claim reduces_to(rules, term, term)

  prove after_moves(rules, term, Route { moves: [] }.moves) == term
}

pub proof fn one_more_move(rules: [Rule], term: Term, middle: Term, move: Move, end: Term) {
  require reduces_to(rules, term, middle), after_move(rules, middle, move) == end
  claim reduces_to(rules, term, end)

  prove every route: Route {
    if after_moves(rules, term, route.moves) == middle { reduces_to(rules, term, end) }
  } by {
    longer = Route { moves: route.moves + [move] }
    prove longer.moves[..longer.moves.size - 1] == route.moves
    prove after_moves(rules, term, longer.moves) == end
  }
}

proof fn moves_survive_substitution(rules: [Rule], term: Term, moves: [Move], values: [Binding]) {
  claim if after_moves(rules, term, moves) is some(end) {
    reduces_to(rules, instance(term, values), instance(end, values))
  }

  decreases moves.size

  last = moves.last() else return
  middle = after_moves(rules, term, moves[..moves.size - 1]) else return
  end = after_move(rules, middle, last) else return
  moves_survive_substitution(rules, term, moves[..moves.size - 1], values)
  rule = last.rule
  both = composed(last.bindings, values)
  composes(rule.left, last.bindings, values)
  step_survives_substitution(middle, last.position, rule, last.bindings, values, rule, both)
  move = Move { rule: last.rule, position: last.position, bindings: both }
  one_more_move(
    rules,
    instance(term, values),
    instance(middle, values),
    move,
    instance(end, values),
  )
}

pub proof fn reduction_survives_substitution(
  rules: [Rule],
  term: Term,
  end: Term,
  values: [Binding],
) {
  require reduces_to(rules, term, end)
  claim reduces_to(rules, instance(term, values), instance(end, values))

  prove every route: Route {
    if after_moves(rules, term, route.moves) == end {
      reduces_to(rules, instance(term, values), instance(end, values))
    }
  } by {
    moves_survive_substitution(rules, term, route.moves, values)
  }
}

// If two sides reduce to the same term, so do the sides of each of their special cases.
pub proof fn cases_reduce_alike(
  rules: [Rule],
  outer: Rule,
  inner: Rule,
  fork: Fork,
  one: Term,
  other: Term,
  end: Term,
) {
  require fork.is_case_of(outer, inner, one, other)
  require reduces_to(rules, one, end), reduces_to(rules, other, end)
  claim fork.inner_side(outer, inner) is some(side)
    and reduce_alike(rules, fork.outer_side(outer), side)

  prove every values: Values {
    reduce_alike(rules, instance(one, values.bindings), instance(other, values.bindings))
  } by {
    reduction_survives_substitution(rules, one, end, values.bindings)

    // The other side reaches the same instance of `end`.
    reduction_survives_substitution(rules, other, end, values.bindings)
  }
}

pub spec fn all_go_down(ranking: [Text], rules: [Rule]) -> Bool {
  every rule in rules { is_above(ranking, rule.left, rule.right) }
}

pub proof fn moves_go_down(ranking: [Text], rules: [Rule], term: Term, moves: [Move]) {
  require all_go_down(ranking, rules), moves.size > 0
  claim if after_moves(rules, term, moves) is some(end) { is_above(ranking, term, end) }
  decreases moves.size

  last = moves[moves.size - 1]
  middle = after_moves(rules, term, moves[..moves.size - 1]) else return
  end = after_move(rules, middle, last) else return
  step_goes_down(ranking, middle, last.position, last.rule.left, last.rule.right, last.bindings)
  if moves.size > 1 {
    moves_go_down(ranking, rules, term, moves[..moves.size - 1])
    is_transitive(ranking, term, middle, end)
  }
}
