// Finds the terms that two rules both fit, where using one may spoil the other's match.
import ./budget { Limit, Meter }
import ./terms { Binding, Position, Rule, Term, part_at, rewrite_at }
import ./theory/forks {
  Fork, is_fresh, keeps_apart, might_meet_at, overlap_is_covered, overlap_meets, overlap_unifies,
}
import ./theory/forks { renamed_step, turns_into }
import ./theory/rewriting { rewritten }
import ./theory/unifiers { Values }
import ./unification { might_unify, unify }

// The outer rule fits the whole of `term`, and the inner rule fits the part at `position`. Each
// rule has its own values for its variables, and its own result.
pub data Overlap {
  term: Term,
  position: Position,
  outer_bindings: List<Binding>,
  inner_bindings: List<Binding>,
  outer_result: Term,
  inner_result: Term,
}

pub spec fn Overlap.is_of(self, outer: Rule, inner: Rule) -> Bool {
  turns_into(outer, @term, [], @outer_result) and turns_into(inner, @term, @position, @inner_result)
}

// Returns the most general overlap at each operator of the outer rule's left side that has one.
// The two rules may be the same.
pub fn find_overlaps(outer: Rule, inner: Rule, edit meter: Meter) -> List<Overlap> fails Limit {
  // No overlap is missed: each is a special case of one of these.
  claim if succeeds {
    every fork: Fork {
      if fork.inner_side(outer, inner) is not none { has_case(result, outer, inner, fork) }
    }
  }

  // And none is made up.
  claim if succeeds {
    every overlap in result { overlap.is_of(outer, inner) }
  }

  var position = Position(), positions = List<Position>(), overlaps = List<Overlap>()
  add_likely_positions(outer.left, inner.left, edit position, edit positions, edit meter)
  prove every fork: Fork {
    if fork.inner_side(outer, inner) is not none {
      any likely in positions { likely == fork.position }
    }
  } by {
    overlap_meets(fork, outer, inner)
  }

  if positions.is_empty() { return overlaps }
  outer_names = meter.variables_of(outer.left, outer.right)
  inner_names = meter.variables_of(inner.left, inner.right)
  renaming = fresh_names(inner_names, outer_names, edit meter)
  names = Names { outer: outer_names, inner: inner_names, renaming }
  for at, likely in positions {
    invariant every fork: Fork {
      every done in 0..at {
        if positions[done] == fork.position and fork.inner_side(outer, inner) is not none {
          has_case(overlaps, outer, inner, fork)
        }
      }
    }

    if overlap_at(outer, inner, names, likely, edit meter) is some(overlap) {
      overlaps.push(overlap)
    }
  }

  overlaps
}

pub spec fn has_case(overlaps: [Overlap], outer: Rule, inner: Rule, fork: Fork) -> Bool {
  any overlap in overlaps {
    overlap.position == fork.position
      and fork.is_case_of(outer, inner, overlap.outer_result, overlap.inner_result)
  }
}

// Adds the position of each part that isn't a variable, if it might unify with `pattern`.
fn add_likely_positions(
  part: Term,
  pattern: Term,
  edit position: Position,
  edit positions: List<Position>,
  edit meter: Meter,
) fails Limit {
  claim if succeeds { position == old position }
  claim every earlier in old positions { positions.has(earlier) }
  claim if succeeds {
    every fork: Fork {
      if leads_to_meeting(fork.position, position, part, pattern) {
        any likely in positions { likely == fork.position }
      }
    }
  }

  :apply(_, arguments) = part else return

  // This pays for passing over the arguments that are variables.
  meter.spend(arguments.size / 8)
  if might_unify(part, pattern, edit meter) {
    meter.spend(position.size)
    positions.push(position)
  }

  for at, argument in arguments {
    invariant every fork: Fork {
      if leads_to_meeting(fork.position, position, part, pattern)
          and (fork.position.size == position.size or fork.position[position.size] < at) {
        any likely in positions { likely == fork.position }
      }
    }

    position.push(at)
    add_likely_positions(argument, pattern, edit position, edit positions, edit meter)
    _ = position.pop()
  }
}

// `whole` goes through `start`, where `part` is, to an operator that the pattern might fit.
spec fn leads_to_meeting(whole: [Size], start: [Size], part: Term, pattern: Term) -> Bool {
  start.is_prefix_of(whole) and might_meet_at(part, whole[start.size..], pattern)
}

// Each rule's variables, and the new names that keep the inner rule's apart from the outer rule's.
data Names { outer: List<Text>, inner: List<Text>, renaming: List<Binding> }

fn overlap_at(
  outer: Rule,
  inner: Rule,
  names: Names,
  position: Position,
  edit meter: Meter,
) -> Overlap? fails Limit {
  proved require keeps_apart(names.renaming, outer, inner, names.outer, names.inner)
  claim if succeeds and result is some(overlap) { overlap.is_of(outer, inner) }
  claim if succeeds {
    every fork: Fork {
      if fork.position == position and fork.inner_side(outer, inner) is not none {
        result is some(overlap)
          and overlap.position == position
          and fork.is_case_of(outer, inner, overlap.outer_result, overlap.inner_result)
      }
    }
  }

  renaming = names.renaming
  part = part_at(outer.left, position)
  inner_left = meter.substitute(inner.left, renaming)
  prove every fork: Fork {
    if fork.position == position and fork.inner_side(outer, inner) is not none {
      fork.merged(renaming).unify(part, inner_left)
    }
  } by {
    overlap_unifies(fork, outer, inner, renaming, names.outer, names.inner)
  }

  unifier = try unify(part, inner_left, edit meter)

  var outer_bindings = List<Binding>(), inner_bindings = List<Binding>()
  for name in names.outer {
    outer_bindings.push(Binding { name, value: meter.substitute(:variable(name), unifier) })
  }

  for each in renaming {
    inner_bindings.push(Binding { name: each.name, value: meter.substitute(each.value, unifier) })
  }

  term = meter.substitute(outer.left, unifier)
  outer_result = meter.substitute(outer.right, unifier)
  inner_right = meter.substitute(inner.right, renaming)
  _ = meter.measure_instance(inner_right, unifier, position.size)
  var inner_result = copy term
  if not rewrite_at(edit inner_result, position, inner_left, inner_right, unifier) {
    panic("a unifier didn't make its terms the same")
  }

  prove every fork: Fork {
    if fork.position == position and fork.inner_side(outer, inner) is not none {
      fork.is_case_of(outer, inner, outer_result, inner_result)
    }
  } by {
    overlap_is_covered(
      fork, outer, inner, renaming, names.outer, names.inner, unifier, inner_result,
    )
  }

  prove rewritten(term, [], outer.left, outer.right, Values { bindings: unifier }.bindings)
    == outer_result
  proof renamed_step(inner, renaming, unifier, term, position, inner_result)
  Overlap { term, position, outer_bindings, inner_bindings, outer_result, inner_result }
}

// Gives each variable a name of its own that isn't taken, since one rule's X isn't the other's.
pub fn fresh_names(names: [Text], taken: [Text], edit meter: Meter) -> List<Binding> fails Limit {
  claim if succeeds { is_fresh(result, names, taken) }

  var used = copy taken, renaming = List<Binding>()
  for name in names {
    invariant every each in renaming { each.value is :variable(given) and used.has(given) }

    var fresh = copy name
    while used.has(fresh) {
      meter.pay_to_look_up(fresh, used.size)
      fresh.push('\'')
    }

    used.push(fresh)
    renaming.push(Binding { name, value: :variable(fresh) })
  }

  renaming
}
