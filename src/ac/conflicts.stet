// Finds the overlaps where a set of rules gives two answers that aren't arrangements of each other.
import ../budget { Limit, Meter }
import ../conflicts { Conflict, CutShort }
import ../terms { Position }
import ./flat { Flat, are_same, flatten, nest }
import ./rewriter { Notes, Rewriter }

// None of the rewriter's rules may have been retired.
pub fn find_conflicts(rewriter: Rewriter, edit meter: Meter) -> List<Conflict> fails CutShort {
  var conflicts = List<Conflict>(), notes = Notes()
  for outer in 0..rewriter.rules.size {
    for inner in 0..rewriter.rules.size {
      add_conflicts_between(
        rewriter,
        outer,
        inner,
        edit conflicts,
        edit notes,
        edit meter,
      ) catch limit {
        last_rule = notes.last_rule.map(number => rewriter.rules[number])
        fail CutShort { limit, conflicts, last_rule }
      }
    }
  }

  conflicts
}

fn add_conflicts_between(
  rewriter: Rewriter,
  outer: Size,
  inner: Size,
  edit conflicts: List<Conflict>,
  edit notes: Notes,
  edit meter: Meter,
) fails Limit {
  (outer_rule, inner_rule) = (rewriter.rules[outer], rewriter.rules[inner])
  var seen = Set<(Position, Flat, Flat, Flat)>()
  for overlap in rewriter.overlaps(outer, inner, edit meter) {
    one = rewriter.reduce_noting(overlap.outer.after, edit notes, edit meter)
    other = rewriter.reduce_noting(overlap.inner_result, edit notes, edit meter)
    if are_same(one, other, edit meter) { continue }

    // Different values for the variables can give the same conflict. If a rule conflicts with
    // itself, they can give it with the answers swapped.
    term = flatten(rewriter.declared, overlap.outer.before, edit meter)
    if outer == inner and seen.has((overlap.position, term, other, one)) { continue }
    if not seen.add((overlap.position, term, one, other)) { continue }
    conflicts.push(Conflict {
      term: overlap.outer.before,
      position: overlap.position,
      outer_rule,
      inner_rule,
      outer_answer: nest(one, edit meter),
      inner_answer: nest(other, edit meter),
    })
  }
}
