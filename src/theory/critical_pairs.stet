// The critical pair lemma: if every overlap is reconciled, then so is any choice of two steps.
import ../terms { Binding, Rule, Term }
import ./chains { reduces_by_arguments, reduction_inside, rule_steps }
import ./chains { reductions_join, step_reduces, steps_to }
import ./forks { Fork, subterm }
import ./reduction { Move, after_move, all_reconciled, reduce_alike, reduces_to, reduces_to_itself }
import ./rewriting { instance, value_of }
import ./unifiers { Values }

// Each variable's first value reduces to its second.
spec fn values_reduce(rules: [Rule], first: [Binding], second: [Binding]) -> Bool {
  every name: Text {
    reduces_to(rules, value_of(first, name), value_of(second, name))
  }
}

proof fn instance_reduces(rules: [Rule], pattern: Term, first: [Binding], second: [Binding]) {
  require values_reduce(rules, first, second)
  claim reduces_to(rules, instance(pattern, first), instance(pattern, second))

  :apply(_, patterns) = pattern else return
  prove every each in patterns {
    reduces_to(rules, instance(each, first), instance(each, second))
  } by {
    instance_reduces(rules, each, first, second)
  }

  reduces_by_arguments(rules, instance(pattern, first), instance(pattern, second))
}

// The term reduces to an instance of the pattern, by values that these ones reduce to.
spec fn fits_again(rules: [Rule], pattern: Term, bindings: [Binding], term: Term) -> Bool {
  any values: Values {
    values_reduce(rules, bindings, values.bindings)
      and reduces_to(rules, term, instance(pattern, values.bindings))
  }
}

// A step inside a variable's value may spoil a match, if the variable is repeated. The same step at
// each of the other places mends it.
proof fn match_can_be_mended(
  rules: [Rule],
  pattern: Term,
  bindings: [Binding],
  move: Move,
  next: Term,
) {
  require after_move(rules, instance(pattern, bindings), move) == next
  require subterm(pattern, move.position) is not some(:apply(_, _))
  claim fits_again(rules, pattern, bindings, next)

  match pattern {
    :variable(name) => {
      values = Values { bindings: [Binding { name, value: next }] + bindings }
      step_reduces(rules, instance(pattern, bindings), next)
      prove every other: Text {
        reduces_to(rules, value_of(bindings, other), value_of(values.bindings, other))
      } by {
        reduces_to_itself(rules, value_of(bindings, other))
      }

      reduces_to_itself(rules, next)
    }
    :apply(_, patterns) => {
      at = move.position[0]
      inner = after_move(rules, instance(patterns[at], bindings), move.inside()) else return
      match_can_be_mended(rules, patterns[at], bindings, move.inside(), inner)
      prove every values: Values {
        if values_reduce(rules, bindings, values.bindings)
            and reduces_to(rules, inner, instance(patterns[at], values.bindings)) {
          reduces_to(rules, next, instance(pattern, values.bindings))
        }
      } by {
        prove every each in patterns {
          reduces_to(rules, instance(each, bindings), instance(each, values.bindings))
        } by {
          instance_reduces(rules, each, bindings, values.bindings)
        }

        reduces_by_arguments(rules, next, instance(pattern, values.bindings))
      }
    }
  }
}

// One of the steps is at the top. The other overlaps it, or else is inside a variable's value.
proof fn top_step_meets(rules: [Rule], term: Term, top: Move, move: Move, one: Term, other: Term) {
  require all_reconciled(rules), top.position.size == 0
  require after_move(rules, term, top) == one, after_move(rules, term, move) == other
  claim reduce_alike(rules, one, other)

  rule = top.rule
  if subterm(rule.left, move.position) is some(:apply(_, _)) {
    fork = Fork {
      position: move.position,
      outer: Values { bindings: top.bindings },
      inner: Values { bindings: move.bindings },
    }

    prove fork.inner_side(rule, move.rule) == other
    return
  }

  match_can_be_mended(rules, rule.left, top.bindings, move, other)
  prove every values: Values {
    if values_reduce(rules, top.bindings, values.bindings)
        and reduces_to(rules, other, instance(rule.left, values.bindings)) {
      reduce_alike(rules, one, other)
    }
  } by {
    before = instance(rule.left, values.bindings)
    after = instance(rule.right, values.bindings)
    instance_reduces(rules, rule.right, top.bindings, values.bindings)
    rule_steps(rules, rule, values.bindings)
    step_reduces(rules, before, after)
    reductions_join(rules, other, before, after)
  }
}

proof fn moves_meet(rules: [Rule], term: Term, first: Move, second: Move, one: Term, other: Term) {
  require all_reconciled(rules)
  require after_move(rules, term, first) == one, after_move(rules, term, second) == other
  claim reduce_alike(rules, one, other)

  if first.position.size == 0 {
    top_step_meets(rules, term, first, second, one, other)
    return
  }

  if second.position.size == 0 {
    top_step_meets(rules, term, second, first, other, one)
    return
  }

  :apply(operator, arguments) = term else return
  i = first.position[0]
  j = second.position[0]
  one_part = after_move(rules, arguments[i], first.inside()) else return
  other_part = after_move(rules, arguments[j], second.inside()) else return
  ones = arguments.with_item_at(i, one_part)
  others = arguments.with_item_at(j, other_part)

  // Steps in different arguments can be taken in either order.
  if i != j {
    step_reduces(rules, arguments[i], one_part)
    step_reduces(rules, arguments[j], other_part)
    reduction_inside(rules, one, j, other_part)
    reduction_inside(rules, other, i, one_part)
    prove ones.with_item_at(j, other_part) == others.with_item_at(i, one_part)
    prove reduces_to(rules, other, :apply(operator, ones.with_item_at(j, other_part)))
    return
  }

  moves_meet(rules, arguments[i], first.inside(), second.inside(), one_part, other_part)
  prove every end: Term {
    if reduces_to(rules, one_part, end) and reduces_to(rules, other_part, end) {
      reduce_alike(rules, one, other)
    }
  } by {
    reduction_inside(rules, one, i, end)
    reduction_inside(rules, other, i, end)
    prove ones.with_item_at(i, end) == others.with_item_at(i, end)
    prove reduces_to(rules, other, :apply(operator, ones.with_item_at(i, end)))
  }
}

pub proof fn steps_meet(rules: [Rule], term: Term, one: Term, other: Term) {
  require all_reconciled(rules), steps_to(rules, term, one), steps_to(rules, term, other)
  claim reduce_alike(rules, one, other)

  prove every first: Move {
    every second: Move {
      if after_move(rules, term, first) == one and after_move(rules, term, second) == other {
        reduce_alike(rules, one, other)
      }
    }
  } by {
    moves_meet(rules, term, first, second, one, other)
  }
}
