// What it means for two rules to overlap, and why the most general overlaps cover all the others.
import ../terms { Binding, Rule, Term }
import ./rewriting {
  composed, composes, instance, rewritten, same_step, step_survives_substitution, value_of,
}
import ./unifiers { Values, never_meet, occurs, refined_term }

pub spec fn subterm(term: Term, position: [Size]) -> Term? {
  if position.size == 0 { return term }
  :apply(_, arguments) = term else return none
  if position[0] < arguments.size { subterm(arguments[position[0]], position[1..]) } else { none }
}

// A way in which two rules might overlap: a position in the outer rule's left side, and any values
// at all for each rule's variables.
pub spec data Fork { position: List<Size>, outer: Values, inner: Values }

// What the outer rule makes of the fork's term.
pub spec fn Fork.outer_side(self, outer: Rule) -> Term { instance(outer.right, @outer.bindings) }

// What the inner rule makes of it. This is none if the fork isn't an overlap, because the outer
// rule has no operator at that position, or the inner rule doesn't fit there.
pub spec fn Fork.inner_side(self, outer: Rule, inner: Rule) -> Term? {
  if subterm(outer.left, @position) is not some(:apply(_, _)) { return none }
  term = instance(outer.left, @outer.bindings)
  rewritten(term, @position, inner.left, inner.right, @inner.bindings)
}

// The fork's sides are a special case of these two.
pub spec fn Fork.is_case_of(
  self,
  outer: Rule,
  inner: Rule,
  outer_side: Term,
  inner_side: Term,
) -> Bool {
  any values: Values {
    instance(outer_side, values.bindings) == @outer_side(outer)
      and @inner_side(outer, inner) == instance(inner_side, values.bindings)
  }
}

// Using the rule at this position turns the term into `next`.
pub spec fn turns_into(rule: Rule, term: Term, position: [Size], next: Term) -> Bool {
  any values: Values {
    rewritten(term, position, rule.left, rule.right, values.bindings) == next
  }
}

// A step by a rule whose variables have been renamed is a step by the rule itself.
pub proof fn renamed_step(
  rule: Rule,
  renaming: [Binding],
  bindings: [Binding],
  term: Term,
  position: [Size],
  next: Term,
) {
  require rewritten(
    term,
    position,
    instance(rule.left, renaming),
    instance(rule.right, renaming),
    bindings,
  ) == next
  claim turns_into(rule, term, position, next)

  renamed = Rule { left: instance(rule.left, renaming), right: instance(rule.right, renaming) }
  values = Values { bindings: composed(renaming, bindings) }
  composes(rule.left, renaming, bindings)
  same_step(term, position, renamed, bindings, rule, values.bindings)
}

// The same overlap with the two rules swapped, if it's at the top of both.
pub spec fn Fork.mirrored(self) -> Fork {
  Fork { position: @position, outer: @inner, inner: @outer }
}

pub spec fn names_all(names: [Text], term: Term) -> Bool {
  every name: Text {
    if occurs(name, term) { names.has(name) }
  }
}

// The renaming takes each of the names to a variable of its own, which isn't taken.
pub spec fn is_fresh(renaming: [Binding], names: [Text], taken: [Text]) -> Bool {
  renaming.size == names.size and every at in 0..names.size {
    renaming[at].name == names[at]
      and renaming[at].value is :variable(fresh)
      and not taken.has(fresh)
      and every earlier in 0..at { renaming[earlier].value != renaming[at].value }
  }
}

// The renaming keeps the inner rule's variables apart from the outer rule's.
pub spec fn keeps_apart(
  renaming: [Binding],
  outer: Rule,
  inner: Rule,
  taken: [Text],
  names: [Text],
) -> Bool {
  names_all(taken, outer.left)
    and names_all(taken, outer.right)
    and names_all(names, inner.left)
    and names_all(names, inner.right)
    and is_fresh(renaming, names, taken)
}

spec fn name_of(term: Term) -> Text {
  match term {
    :variable(name) | :apply(name, _) => name
  }
}

// Both rules' values together, with the inner rule's under their new names.
pub spec fn Fork.merged(self, renaming: [Binding]) -> Values {
  renamed = renaming.map(each => Binding {
    name: name_of(each.value),
    value: value_of(@inner.bindings, each.name),
  })

  Values { bindings: renamed + @outer.bindings }
}

proof fn skips_other_names(bindings: [Binding], name: Text, count: Int) {
  require 0 <= count <= bindings.size, every at in 0..count { bindings[at].name != name }
  claim value_of(bindings, name) == value_of(bindings[count..], name)
  decreases count

  if count > 0 { skips_other_names(bindings[1..], name, count - 1) }
}

proof fn outer_term_is_kept(
  fork: Fork,
  renaming: [Binding],
  names: [Text],
  taken: [Text],
  term: Term,
) {
  require is_fresh(renaming, names, taken), names_all(taken, term)
  claim instance(term, fork.merged(renaming).bindings) == instance(term, fork.outer.bindings)

  merged = fork.merged(renaming).bindings
  match term {
    :variable(name) => skips_other_names(merged, name, renaming.size)
    :apply(_, arguments) => {
      prove every each in arguments {
        instance(each, merged) == instance(each, fork.outer.bindings)
      } by {
        outer_term_is_kept(fork, renaming, names, taken, each)
      }
    }
  }
}

proof fn inner_term_is_kept(
  fork: Fork,
  renaming: [Binding],
  names: [Text],
  taken: [Text],
  term: Term,
) {
  require is_fresh(renaming, names, taken), names_all(names, term)
  claim instance(instance(term, renaming), fork.merged(renaming).bindings)
    == instance(term, fork.inner.bindings)

  merged = fork.merged(renaming).bindings
  match term {
    :variable(name) => {
      prove occurs(name, term)
      at = names.find(name) else return
      skips_other_names(renaming, name, at)
      skips_other_names(merged, name_of(renaming[at].value), at)
    }
    :apply(_, arguments) => {
      prove every each in arguments {
        instance(instance(each, renaming), merged) == instance(each, fork.inner.bindings)
      } by {
        inner_term_is_kept(fork, renaming, names, taken, each)
      }
    }
  }
}

// Where a step is taken in an instance of a term, that part of the term fits the step's rule.
proof fn part_fits(term: Term, position: [Size], inner: Rule, fork: Fork) {
  require rewritten(
    instance(term, fork.outer.bindings),
    position,
    inner.left,
    inner.right,
    fork.inner.bindings,
  ) is not none
  claim if subterm(term, position) is some(part) {
    instance(part, fork.outer.bindings) == instance(inner.left, fork.inner.bindings)
      and every name: Text {
        if occurs(name, part) { occurs(name, term) }
      }
  }

  if position.size > 0 and term is :apply(_, arguments) and position[0] < arguments.size {
    part_fits(arguments[position[0]], position[1..], inner, fork)
  }
}

// Whether the pattern might fit the term's operator at a position.
pub spec fn might_meet_at(term: Term, position: [Size], pattern: Term) -> Bool {
  subterm(term, position) is some(part) and part is :apply(_, _) and not never_meet(part, pattern)
}

pub proof fn overlap_meets(fork: Fork, outer: Rule, inner: Rule) {
  require fork.inner_side(outer, inner) is not none
  claim might_meet_at(outer.left, fork.position, inner.left)

  part_fits(outer.left, fork.position, inner, fork)
}

// An overlap's values are a unifier of the outer rule's part and the renamed inner rule.
pub proof fn overlap_unifies(
  fork: Fork,
  outer: Rule,
  inner: Rule,
  renaming: [Binding],
  taken: [Text],
  names: [Text],
) {
  require fork.inner_side(outer, inner) is not none,
    keeps_apart(renaming, outer, inner, taken, names)
  claim subterm(outer.left, fork.position) is some(part)
    and fork.merged(renaming).unify(part, instance(inner.left, renaming))

  part_fits(outer.left, fork.position, inner, fork)
  part = subterm(outer.left, fork.position) else return
  outer_term_is_kept(fork, renaming, names, taken, part)
  inner_term_is_kept(fork, renaming, names, taken, inner.left)
}

// So the sides that come from a more general unifier cover the overlap's.
pub proof fn overlap_is_covered(
  fork: Fork,
  outer: Rule,
  inner: Rule,
  renaming: [Binding],
  taken: [Text],
  names: [Text],
  unifier: [Binding],
  inner_side: Term,
) {
  require keeps_apart(renaming, outer, inner, taken, names), fork.merged(renaming).refine(unifier)
  require subterm(outer.left, fork.position) is some(:apply(_, _))
  require rewritten(
    instance(outer.left, unifier),
    fork.position,
    instance(inner.left, renaming),
    instance(inner.right, renaming),
    unifier,
  ) == inner_side
  claim fork.is_case_of(outer, inner, instance(outer.right, unifier), inner_side)

  values = fork.merged(renaming)
  before = instance(inner.left, renaming)
  after = instance(inner.right, renaming)

  // The merged values do to each side what its own rule's values did.
  outer_term_is_kept(fork, renaming, names, taken, outer.left)
  inner_term_is_kept(fork, renaming, names, taken, inner.left)

  // They refine the unifier, so substituting that first changes nothing.
  refined_term(values, unifier, outer.left)
  refined_term(values, unifier, before)
  step_survives_substitution(
    instance(outer.left, unifier),
    fork.position,
    Rule { left: before, right: after },
    unifier,
    values.bindings,
    inner,
    fork.inner.bindings,
  )
}
