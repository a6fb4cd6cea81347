// Why complete rules give each term one answer (Newman's lemma), and equal terms the same one.
import ../terms { Binding, Equation, Rule, Term }
import ./chains { first_move, reduction_anywhere, reductions_join, steps_to }
import ./critical_pairs { steps_meet }
import ./ending { Steps, ends_within, step_uses_limit }
import ./equality { are_equal, both_ways, has_an_equation }
import ./normal_forms { is_normal }
import ./reduction { Move, Route, after_move, after_moves, all_go_down, all_reconciled }
import ./reduction { reduce_alike, reduces_to, reduces_to_itself }
import ./rewriting { rewritten }
import ./termination { rewriting_ends }

// Some way of using the rules on the term stops at `answer`, because no rule fits it.
pub spec fn is_answer(rules: [Rule], term: Term, answer: Term) -> Bool {
  reduces_to(rules, term, answer) and is_normal(rules, answer)
}

proof fn starts_with_step(rules: [Rule], term: Term, end: Term) {
  require reduces_to(rules, term, end), term != end
  claim any next: Term { steps_to(rules, term, next) and reduces_to(rules, next, end) }

  prove every route: Route {
    if after_moves(rules, term, route.moves) == end {
      any next: Term { steps_to(rules, term, next) and reduces_to(rules, next, end) }
    }
  } by {
    first_move(rules, term, route.moves)
  }
}

proof fn normal_term_has_no_move(rules: [Rule], term: Term, move: Move) {
  require is_normal(rules, term)
  claim after_move(rules, term, move) is none

  if move.position.size > 0 and term is :apply(_, arguments) and move.position[0] < arguments.size {
    normal_term_has_no_move(rules, arguments[move.position[0]], move.inside())
  }
}

pub proof fn normal_term_stays(rules: [Rule], term: Term, end: Term) {
  require is_normal(rules, term), reduces_to(rules, term, end)
  claim end == term

  prove every move: Move { after_move(rules, term, move) is none } by {
    normal_term_has_no_move(rules, term, move)
  }

  if term != end { starts_with_step(rules, term, end) }
}

proof fn meet_within(rules: [Rule], term: Term, one: Term, other: Term, limit: Int) {
  require all_reconciled(rules), ends_within(rules, term, limit)
  require reduces_to(rules, term, one), reduces_to(rules, term, other)
  claim reduce_alike(rules, one, other)
  decreases limit

  reduces_to_itself(rules, one)
  if term == one or term == other { return }
  starts_with_step(rules, term, one)
  starts_with_step(rules, term, other)
  prove every left: Term {
    every right: Term {
      if steps_to(rules, term, left)
          and steps_to(rules, term, right)
          and reduces_to(rules, left, one)
          and reduces_to(rules, right, other) {
        reduce_alike(rules, one, other)
      }
    }
  } by {
    // The two first steps meet at `middle`, which meets `one` at `lower`, which meets `other`.
    steps_meet(rules, term, left, right)
    step_uses_limit(rules, term, left, limit)
    prove every middle: Term {
      if reduces_to(rules, left, middle) and reduces_to(rules, right, middle) {
        reduce_alike(rules, one, other)
      }
    } by {
      meet_within(rules, left, one, middle, limit - 1)
      prove every lower: Term {
        if reduces_to(rules, one, lower) and reduces_to(rules, middle, lower) {
          reduce_alike(rules, one, other)
        }
      } by {
        reductions_join(rules, right, middle, lower)
        meet_within(rules, right, lower, other, limit - 1)
        alike_from_earlier(rules, one, lower, other)
      }
    }
  }
}

proof fn alike_from_earlier(rules: [Rule], earlier: Term, term: Term, other: Term) {
  require reduces_to(rules, earlier, term), reduce_alike(rules, term, other)
  claim reduce_alike(rules, earlier, other)

  prove every end: Term {
    if reduces_to(rules, term, end) { reduces_to(rules, earlier, end) }
  } by {
    reductions_join(rules, earlier, term, end)
  }
}

// However far two reductions of a term have gone, they can still meet.
proof fn reductions_meet(ranking: [Text], rules: [Rule], term: Term, one: Term, other: Term) {
  require all_go_down(ranking, rules), all_reconciled(rules)
  require reduces_to(rules, term, one), reduces_to(rules, term, other)
  claim reduce_alike(rules, one, other)

  rewriting_ends(ranking, rules, term)
  prove every limit: Steps {
    if ends_within(rules, term, limit.count) { reduce_alike(rules, one, other) }
  } by {
    meet_within(rules, term, one, other, limit.count)
  }
}

// So an answer is still reached after any other steps, and is the only one.
pub proof fn answer_is_kept(ranking: [Text], rules: [Rule], term: Term, later: Term, answer: Term) {
  require all_go_down(ranking, rules), all_reconciled(rules)
  require is_answer(rules, term, answer), reduces_to(rules, term, later)
  claim is_answer(rules, later, answer)
  claim if is_normal(rules, later) { later == answer }

  reductions_meet(ranking, rules, term, later, answer)
  prove every end: Term {
    if reduces_to(rules, answer, end) { end == answer }
  } by {
    // They can only meet at the answer, since no rule fits it.
    normal_term_stays(rules, answer, end)
  }

  if is_normal(rules, later) { normal_term_stays(rules, later, answer) }
}

// The rules reduce both sides of each equation to the same term.
pub spec fn decides(rules: [Rule], equations: [Equation]) -> Bool {
  every equation in equations { reduce_alike(rules, equation.left, equation.right) }
}

// A step by an equation can be split into one from each side, to a term that's between them.
proof fn step_splits(term: Term, position: [Size], rule: Rule, end: Term, bindings: [Binding]) {
  claim if rewritten(term, position, rule.left, rule.right, bindings) is some(next) {
    rewritten(term, position, rule.left, end, bindings) is some(middle)
      and rewritten(next, position, rule.right, end, bindings) == middle
  }

  if position.size > 0 and term is :apply(_, arguments) and position[0] < arguments.size {
    step_splits(arguments[position[0]], position[1..], rule, end, bindings)
  }
}

proof fn equal_moves_keep_answer(
  ranking: [Text],
  rules: [Rule],
  given: [Equation],
  term: Term,
  moves: [Move],
  answer: Term,
) {
  require all_go_down(ranking, rules), all_reconciled(rules), decides(rules, given)
  require is_answer(rules, term, answer)
  claim if after_moves(both_ways(given), term, moves) is some(end) { is_answer(rules, end, answer) }
  decreases moves.size

  last = moves.last() else return
  before = after_moves(both_ways(given), term, moves[..moves.size - 1]) else return
  after = after_move(both_ways(given), before, last) else return
  equal_moves_keep_answer(ranking, rules, given, term, moves[..moves.size - 1], answer)
  Move { rule, position, bindings } = last
  has_an_equation(given, rule)
  prove every end: Term {
    if reduces_to(rules, rule.left, end) and reduces_to(rules, rule.right, end) {
      reduces_to(rules, after, answer)
    }
  } by {
    step_splits(before, position, rule, end, bindings)
    if rewritten(before, position, rule.left, end, bindings) is some(middle) {
      reduction_anywhere(rules, before, position, rule.left, end, bindings)
      reduction_anywhere(rules, after, position, rule.right, end, bindings)
      answer_is_kept(ranking, rules, before, middle, answer)
      reductions_join(rules, after, middle, answer)
    }
  }
}

pub proof fn equal_terms_share_answer(
  ranking: [Text],
  rules: [Rule],
  given: [Equation],
  one: Term,
  other: Term,
  answer: Term,
) {
  require all_go_down(ranking, rules), all_reconciled(rules), decides(rules, given)
  require is_answer(rules, one, answer), are_equal(given, one, other)
  claim is_answer(rules, other, answer)

  prove every route: Route {
    if after_moves(both_ways(given), one, route.moves) == other { is_answer(rules, other, answer) }
  } by {
    equal_moves_keep_answer(ranking, rules, given, one, route.moves, answer)
  }
}
