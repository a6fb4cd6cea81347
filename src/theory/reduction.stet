// What it means for rules to reduce one term to another.
import ../terms { Binding, Rule, Term }
import ./path_order { is_above, is_transitive, step_goes_down }
import ./rewriting { rewritten }

// One use of a rule, from left to right.
pub spec data Move { rule: Size, position: List<Size>, bindings: List<Binding> }

pub spec fn after_move(rules: [Rule], term: Term, move: Move) -> Term? {
  if not (0 <= move.rule < rules.size) { return none }
  rewritten(term, move.position, rules[move.rule].left, rules[move.rule].right, move.bindings)
}

pub spec fn after_moves(rules: [Rule], term: Term, moves: [Move]) -> Term? {
  last = moves.last() else return term
  after_move(rules, try after_moves(rules, term, moves[..moves.size - 1]), last)
}

pub spec fn all_go_down(ranking: [Text], rules: [Rule]) -> Bool {
  every rule in rules { is_above(ranking, rule.left, rule.right) }
}

pub proof fn moves_go_down(ranking: [Text], rules: [Rule], term: Term, moves: [Move]) {
  require all_go_down(ranking, rules), moves.size > 0
  claim if after_moves(rules, term, moves) is some(end) { is_above(ranking, term, end) }
  decreases moves.size

  last = moves[moves.size - 1]
  middle = after_moves(rules, term, moves[..moves.size - 1]) else return
  end = after_move(rules, middle, last) else return
  rule = rules[last.rule]
  step_goes_down(ranking, middle, last.position, rule.left, rule.right, last.bindings)
  if moves.size > 1 {
    moves_go_down(ranking, rules, term, moves[..moves.size - 1])
    is_transitive(ranking, term, middle, end)
  }
}
