// Finds the overlaps where a set of rules gives two different answers.
import ./budget { Limit, Meter }
import ./overlaps { find_overlaps, has_case }
import ./rewriter { Reduction, Rewriter }
import ./terms { Position, Rule, Term, rewrite_at }
import ./theory/forks { Fork, turns_into }
import ./theory/normal_forms { is_normal }
import ./theory/reduction { Move, all_reconciled, cases_reduce_alike, one_more_move }
import ./theory/reduction { reduce_alike, reduces_to, reduces_to_itself }

// A term whose answer depends on which rule is used first. The outer rule fits the whole term, and
// the inner rule fits the part at `position`. No rule fits either answer. With declared operators,
// a rule may fit in another arrangement, and use only some of a sum's operands.
pub data Conflict {
  term: Term,
  position: Position,
  outer_rule: Rule,
  inner_rule: Rule,
  outer_answer: Term,
  inner_answer: Term,
}

Conflict is Shown {
  fn text(self) -> Text {
    "{@term} comes to {@outer_answer} by {@outer_rule}, but to {@inner_answer} by {@inner_rule}"
  }
}

// A limit stopped the listing, so conflicts may be missing.
pub data CutShort {
  limit: Limit,
  // Those that had been found by then, in the usual order.
  conflicts: List<Conflict>,
  // The rule that was last used to simplify a term. It may loop, or the job may just be large.
  last_rule: Rule?,
}

CutShort is Shown {
  fn text(self) -> Text {
    rule = @last_rule else return "{@limit}"
    "{@limit}, and the last rule used was {rule}"
  }
}

// Starting with its own rule, each side comes to an answer that no rule fits, and they differ.
pub spec fn Conflict.is_real(self, rules: [Rule]) -> Bool {
  @outer_answer != @inner_answer
    and leads_to(rules, @outer_rule, @term, [], @outer_answer)
    and leads_to(rules, @inner_rule, @term, @position, @inner_answer)
}

spec fn leads_to(rules: [Rule], first: Rule, term: Term, position: [Size], answer: Term) -> Bool {
  rules.has(first) and is_normal(rules, answer) and any next: Term {
    turns_into(first, term, position, next) and reduces_to(rules, next, answer)
  }
}

// One of the conflicts is between these two rules at this position. At the top of a term, either
// rule may be called the outer one.
pub spec fn is_reported(conflicts: [Conflict], outer: Rule, inner: Rule, position: [Size]) -> Bool {
  any each in conflicts {
    each.position == position
      and ((each.outer_rule == outer and each.inner_rule == inner)
        or (position.size == 0 and each.outer_rule == inner and each.inner_rule == outer))
  }
}

// If the fork is an overlap, then it's reported, or else both of its sides reduce to the same term.
pub spec fn is_covered(
  rules: [Rule],
  conflicts: [Conflict],
  outer: Rule,
  inner: Rule,
  fork: Fork,
) -> Bool {
  if fork.inner_side(outer, inner) is some(side) {
    reduce_alike(rules, fork.outer_side(outer), side)
      or is_reported(conflicts, outer, inner, fork.position)
  } else {
    true
  }
}

pub spec fn are_covered(rules: [Rule], conflicts: [Conflict], outer: Rule, inner: Rule) -> Bool {
  every fork: Fork { is_covered(rules, conflicts, outer, inner, fork) }
}

pub spec fn none_is_missed(rules: [Rule], conflicts: [Conflict]) -> Bool {
  every outer in rules {
    every inner in rules { are_covered(rules, conflicts, outer, inner) }
  }
}

pub fn find_conflicts(rules: [Rule], edit meter: Meter) -> List<Conflict> fails CutShort {
  claim if succeeds {
    none_is_missed(rules, result) and result.all(each => each.is_real(rules))
  }

  claim if succeeds and result.is_empty() { all_reconciled(rules) }
  claim if fails CutShort(cut) { cut.conflicts.all(each => each.is_real(rules)) }

  var conflicts = List<Conflict>(), last_rule: Size? = none
  rewriter = Rewriter(rules)
  for i, outer in rules {
    for j, inner in rules {
      invariant every done in 0..i {
        every each in rules { are_covered(rules, conflicts, rules[done], each) }
      }

      // Two rules that both fit a whole term meet twice, with each as the outer one. Once is
      // enough.
      have_met = j < i and inner.left is :apply(_, _)
      spec earlier = conflicts
      add_conflicts_between(
        rules,
        rewriter,
        outer,
        inner,
        have_met,
        edit conflicts,
        edit last_rule,
        edit meter,
      ) catch limit {
        fail CutShort { limit, conflicts, last_rule: last_rule.map(number => rules[number]) }
      }

      proof covers_pair(rules, earlier, conflicts, outer, inner, have_met)
    }
  }

  conflicts
}

proof fn covers_pair(
  rules: [Rule],
  earlier: [Conflict],
  later: [Conflict],
  outer: Rule,
  inner: Rule,
  have_met: Bool,
) {
  require earlier.is_prefix_of(later)
  require if have_met {
    inner.left is :apply(_, _) and are_covered(rules, earlier, inner, outer)
  }

  require every fork: Fork {
    (have_met and fork.position.size == 0) or is_covered(rules, later, outer, inner, fork)
  }

  claim are_covered(rules, later, outer, inner)

  prove every fork: Fork { is_covered(rules, later, outer, inner, fork) } by {
    prove if have_met { is_covered(rules, earlier, inner, outer, fork.mirrored()) }
  }
}

fn add_conflicts_between(
  rules: [Rule],
  rewriter: Rewriter,
  outer: Rule,
  inner: Rule,
  skips_top: Bool,
  edit conflicts: List<Conflict>,
  edit last_rule: Size?,
  edit meter: Meter,
) fails Limit {
  proved require rewriter.holds(rules), rules.has(outer), rules.has(inner)
  proved require conflicts.all(each => each.is_real(rules))
  claim conflicts.all(each => each.is_real(rules))
  claim (old conflicts).is_prefix_of(conflicts)
  claim if succeeds {
    every fork: Fork {
      (skips_top and fork.position.size == 0) or is_covered(rules, conflicts, outer, inner, fork)
    }
  }

  overlaps = find_overlaps(outer, inner, edit meter)
  for at, overlap in overlaps {
    invariant every fork: Fork {
      if has_case(overlaps[..at], outer, inner, fork) {
        (skips_top and fork.position.size == 0) or is_covered(rules, conflicts, outer, inner, fork)
      }
    }

    if skips_top and overlap.position.is_empty() { continue }
    outer_answer = answer_of(rules, rewriter, overlap.outer_result, edit last_rule, edit meter)
    inner_answer = answer_of(rules, rewriter, overlap.inner_result, edit last_rule, edit meter)
    if outer_answer == inner_answer {
      prove every fork: Fork {
        if fork.is_case_of(outer, inner, overlap.outer_result, overlap.inner_result) {
          fork.inner_side(outer, inner) is some(side)
            and reduce_alike(rules, fork.outer_side(outer), side)
        }
      } by {
        cases_reduce_alike(
          rules, outer, inner, fork, overlap.outer_result, overlap.inner_result, outer_answer,
        )
      }

      continue
    }

    conflicts.push(Conflict {
      term: overlap.term,
      position: overlap.position,
      outer_rule: outer,
      inner_rule: inner,
      outer_answer,
      inner_answer,
    })
  }
}

// What one side of an overlap comes to.
fn answer_of(
  rules: [Rule],
  rewriter: Rewriter,
  side: Term,
  edit last_rule: Size?,
  edit meter: Meter,
) -> Term fails Limit {
  claim if succeeds { reduces_to(rules, side, result) }
  claim if succeeds and rewriter.holds(rules) { is_normal(rules, result) }

  reduction = rewriter.reduce_noting(side, edit last_rule, edit meter)
  check_reduction(rules, side, reduction)
  reduction.result
}

// Lets the rewriter choose the steps, and then checks them.
pub fn reduce_checked(
  rules: [Rule],
  rewriter: Rewriter,
  start: Term,
  edit meter: Meter,
) -> Reduction fails Limit {
  claim if succeeds { reduces_to(rules, start, result.result) }
  claim if succeeds and rewriter.holds(rules) { is_normal(rules, result.result) }

  reduction = rewriter.reduce(start, edit meter)
  check_reduction(rules, start, reduction)
  reduction
}

// Takes the rewriter's steps again by the rules themselves. So a fault in the rewriter can't make
// two terms seem to have the same answer.
fn check_reduction(rules: [Rule], start: Term, reduction: Reduction) {
  claim reduces_to(rules, start, reduction.result)

  var term = copy start
  proof reduces_to_itself(rules, start)
  for rewrite in reduction.rewrites {
    spec before = term
    rule = rules[rewrite.rule]
    if not rewrite_at(edit term, rewrite.position, rule.left, rule.right, rewrite.bindings) {
      panic("the rewriter used a rule where it doesn't fit")
    }

    spec move = Move { rule, position: rewrite.position, bindings: rewrite.bindings }
    proof one_more_move(rules, start, before, move, term)
  }

  if term != reduction.result { panic("the rewriter's steps don't lead to its result") }
}
