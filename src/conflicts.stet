// Finds the overlaps where a set of rules gives two different answers.
import ./budget { Limit, Meter }
import ./overlaps { find_overlaps }
import ./rewriter { Rewriter }
import ./terms { Position, Rule, Term, rewrite_at }
import ./theory/forks { Fork }
import ./theory/reduction {
  Move, all_reconciled, are_reconciled, cases_reduce_alike, one_more_move,
}
import ./theory/reduction { reduce_alike, reduces_to, reduces_to_itself }

// A term whose answer depends on which rule is used first. The outer rule fits the whole term, and
// the inner rule fits the part at `position`. No rule fits either answer.
pub data Conflict {
  term: Term,
  position: Position,
  outer_rule: Rule,
  inner_rule: Rule,
  outer_answer: Term,
  inner_answer: Term,
}

Conflict is Shown {
  fn text(self) -> Text {
    "{@term} comes to {@outer_answer} by {@outer_rule}, but to {@inner_answer} by {@inner_rule}"
  }
}

pub fn find_conflicts(rules: [Rule], edit meter: Meter) -> List<Conflict> fails Limit {
  claim if succeeds and result.is_empty() { all_reconciled(rules) }

  rewriter = Rewriter(rules)
  var conflicts = List<Conflict>()
  for i, outer in rules {
    for j, inner in rules {
      invariant if conflicts.is_empty() {
        (every done in 0..i {
          every each in rules { are_reconciled(rules, rules[done], each) }
        }) and every done in 0..j { are_reconciled(rules, outer, rules[done]) }
      }

      add_conflicts(edit conflicts, rules, rewriter, outer, inner, edit meter)
    }
  }

  conflicts
}

fn add_conflicts(
  edit conflicts: List<Conflict>,
  rules: [Rule],
  rewriter: Rewriter,
  outer: Rule,
  inner: Rule,
  edit meter: Meter,
) fails Limit {
  claim if succeeds and conflicts.is_empty() {
    (old conflicts).is_empty() and are_reconciled(rules, outer, inner)
  }

  overlaps = find_overlaps(outer, inner, edit meter)
  for at, overlap in overlaps {
    invariant every fork: Fork {
      every done in 0..at {
        if conflicts.is_empty()
            and fork.is_case_of(
              outer,
              inner,
              overlaps[done].outer_result,
              overlaps[done].inner_result,
            ) {
          fork.inner_side(outer, inner) is some(side)
            and reduce_alike(rules, fork.outer_side(outer), side)
        }
      }
    }

    outer_answer = reduce_checked(rules, rewriter, overlap.outer_result, edit meter)
    inner_answer = reduce_checked(rules, rewriter, overlap.inner_result, edit meter)
    if outer_answer == inner_answer {
      prove every fork: Fork {
        if fork.is_case_of(outer, inner, overlap.outer_result, overlap.inner_result) {
          fork.inner_side(outer, inner) is some(side)
            and reduce_alike(rules, fork.outer_side(outer), side)
        }
      } by {
        cases_reduce_alike(
          rules, outer, inner, fork, overlap.outer_result, overlap.inner_result, outer_answer,
        )
      }

      continue
    }

    conflict = Conflict {
      term: overlap.term,
      position: overlap.position,
      outer_rule: outer,
      inner_rule: inner,
      outer_answer,
      inner_answer,
    }

    if not is_mirrored(conflicts, conflict, edit meter) { conflicts.push(conflict) }
  }
}

// Two rules that both fit a whole term meet twice, with each as the outer one. Once is enough.
fn is_mirrored(earlier: [Conflict], conflict: Conflict, edit meter: Meter) -> Bool fails Limit {
  if not conflict.position.is_empty() { return false }
  meter.spend(earlier.size)
  earlier.any(each => {
    each.position.is_empty()
      and each.outer_rule == conflict.inner_rule
      and each.inner_rule == conflict.outer_rule
  })
}

// Lets the rewriter choose the steps, and then takes them again here by the rules themselves. So a
// fault in the rewriter can't make two terms seem to have the same answer.
pub fn reduce_checked(rules: [Rule], rewriter: Rewriter, start: Term, edit meter: Meter) -> Term
    fails Limit {
  claim if succeeds { reduces_to(rules, start, result) }

  var term = copy start
  proof reduces_to_itself(rules, start)
  for rewrite in rewriter.reduce(start, edit meter).rewrites {
    spec before = term
    rule = rules[rewrite.rule]
    if not rewrite_at(edit term, rewrite.position, rule.left, rule.right, rewrite.bindings) {
      panic("the rewriter used a rule where it doesn't fit")
    }

    spec move = Move { rule: rewrite.rule, position: rewrite.position, bindings: rewrite.bindings }
    proof one_more_move(rules, start, before, move, term)
  }

  term
}
