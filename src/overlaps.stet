// Finds the terms that two rules both fit, where using one may spoil the other's match.
import ./budget { Limit, Meter }
import ./terms { Binding, Position, Rule, Term, part_at, rewrite_at, variables_of }
import ./unification { might_unify, unify }

// The outer rule fits the whole of `term`, and the inner rule fits the part at `position`. Each
// rule has its own values for its variables, and its own result.
pub data Overlap {
  term: Term,
  position: Position,
  outer_bindings: List<Binding>,
  inner_bindings: List<Binding>,
  outer_result: Term,
  inner_result: Term,
}

// Returns the most general overlap at each operator of the outer rule's left side that has one.
// The two rules may be the same.
pub fn find_overlaps(outer: Rule, inner: Rule, edit meter: Meter) -> List<Overlap> fails Limit {
  var position = Position(), positions = List<Position>(), overlaps = List<Overlap>()
  add_likely_positions(outer.left, inner.left, edit position, edit positions, edit meter)
  for likely in positions {
    if overlap_at(outer, inner, likely, edit meter) is some(overlap) { overlaps.push(overlap) }
  }

  overlaps
}

// Adds the position of each part that isn't a variable, unless it plainly can't fit `pattern`.
fn add_likely_positions(
  part: Term,
  pattern: Term,
  edit position: Position,
  edit positions: List<Position>,
  edit meter: Meter,
) fails Limit {
  :apply(_, arguments) = part else return
  if might_unify(part, pattern, edit meter) {
    meter.spend(position.size)
    positions.push(position)
  }

  for at, argument in arguments {
    position.push(at)
    add_likely_positions(argument, pattern, edit position, edit positions, edit meter)
    _ = position.pop()
  }
}

fn overlap_at(outer: Rule, inner: Rule, position: Position, edit meter: Meter) -> Overlap?
    fails Limit {
  outer_names = variables_of(outer.left, outer.right)
  renaming = fresh_names(variables_of(inner.left, inner.right), outer_names)
  inner_left = meter.substitute(inner.left, renaming)
  unifier = try unify(part_at(outer.left, position), inner_left, edit meter)

  var outer_bindings = List<Binding>(), inner_bindings = List<Binding>()
  for name in outer_names {
    outer_bindings.push(Binding { name, value: meter.substitute(:variable(name), unifier) })
  }

  for each in renaming {
    inner_bindings.push(Binding { name: each.name, value: meter.substitute(each.value, unifier) })
  }

  term = meter.substitute(outer.left, unifier)
  outer_result = meter.substitute(outer.right, unifier)
  _ = meter.measure_instance(inner.right, inner_bindings, position.size)
  var inner_result = copy term
  if not rewrite_at(edit inner_result, position, inner.left, inner.right, inner_bindings) {
    panic("a unifier didn't make its terms the same")
  }

  Overlap { term, position, outer_bindings, inner_bindings, outer_result, inner_result }
}

// Gives each variable a name of its own that isn't taken, since one rule's X isn't the other's.
fn fresh_names(names: [Text], taken: [Text]) -> List<Binding> {
  var used = copy taken, renaming = List<Binding>()
  for name in names {
    var fresh = copy name
    while used.has(fresh) { fresh.push('\'') }
    used.push(fresh)
    renaming.push(Binding { name, value: :variable(fresh) })
  }

  renaming
}
