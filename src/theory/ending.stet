// What it means for rewriting to come to an end, and why it does if it does after each first step.
import ../terms { Binding, Rule, Term }
import ./chains { first_move, steps_to }
import ./path_order { is_above }
import ./reduction { Move, Route, after_move, after_moves, all_go_down }
import ./rewriting { instance, value_of, weight }
import ./unifiers { Values, occurs }

// No run of the rules on this term is longer than `limit` steps.
pub spec fn ends_within(rules: [Rule], term: Term, limit: Int) -> Bool {
  limit >= 0 and every route: Route {
    if after_moves(rules, term, route.moves) is not none { route.moves.size <= limit }
  }
}

// A number of steps, which may be any size.
pub spec data Steps { count: Int }

pub spec fn ends(rules: [Rule], term: Term) -> Bool {
  any limit: Steps { ends_within(rules, term, limit.count) }
}

pub proof fn step_uses_limit(rules: [Rule], term: Term, next: Term, limit: Int) {
  require ends_within(rules, term, limit), steps_to(rules, term, next)
  claim limit > 0 and ends_within(rules, next, limit - 1)

  prove every move: Move {
    every route: Route {
      if after_move(rules, term, move) == next
          and after_moves(rules, next, route.moves) is not none {
        route.moves.size < limit
      }
    }
  } by {
    longer = Route { moves: [move] + route.moves }
    first_move(rules, term, longer.moves)
  }

  prove after_moves(rules, next, Route { moves: [] }.moves) == next
}

proof fn one_more_than_each_step(rules: [Rule], term: Term, limit: Int) {
  require limit >= 0,
    every next: Term {
      if steps_to(rules, term, next) { ends_within(rules, next, limit) }
    }

  claim ends_within(rules, term, limit + 1)

  prove every route: Route {
    if after_moves(rules, term, route.moves) is not none and route.moves.size > 0 {
      route.moves.size <= limit + 1
    }
  } by {
    first_move(rules, term, route.moves)
  }
}

pub proof fn ends_after_step(rules: [Rule], term: Term, next: Term) {
  require ends(rules, term), steps_to(rules, term, next)
  claim ends(rules, next)

  prove every limit: Steps {
    if ends_within(rules, term, limit.count) { ends(rules, next) }
  } by {
    step_uses_limit(rules, term, next, limit.count)
  }
}

// A smaller term has no variable of its own.
proof fn keeps_variables(ranking: [Text], big: Term, small: Term, name: Text) {
  require is_above(ranking, big, small), occurs(name, small)
  claim occurs(name, big)
  decreases weight(big) + weight(small)

  :apply(_, bigs) = big else return
  if bigs.find_where(each => each == small or is_above(ranking, each, small)) is some(at) {
    if bigs[at] != small { keeps_variables(ranking, bigs[at], small, name) }
    return
  }

  :apply(_, smalls) = small else return
  at = smalls.find_where(each => occurs(name, each)) else return
  keeps_variables(ranking, big, smalls[at], name)
}

proof fn same_instance(pattern: Term, first: [Binding], second: [Binding]) {
  claim (instance(pattern, first) == instance(pattern, second)) == every name: Text {
    if occurs(name, pattern) { value_of(first, name) == value_of(second, name) }
  }

  match pattern {
    :variable(name) => prove occurs(name, pattern)
    :apply(_, arguments) => {
      prove every each in arguments {
        (instance(each, first) == instance(each, second)) == every name: Text {
          if occurs(name, each) { value_of(first, name) == value_of(second, name) }
        }
      } by {
        same_instance(each, first, second)
      }
    }
  }
}

// So a rule has only one result in each place.
proof fn has_one_result(ranking: [Text], rule: Rule, first: [Binding], second: [Binding]) {
  require is_above(ranking, rule.left, rule.right)
  require instance(rule.left, first) == instance(rule.left, second)
  claim instance(rule.right, first) == instance(rule.right, second)

  prove every name: Text {
    if occurs(name, rule.right) { occurs(name, rule.left) }
  } by {
    keeps_variables(ranking, rule.left, rule.right, name)
  }

  same_instance(rule.left, first, second)
  same_instance(rule.right, first, second)
}

// A list of terms, which may be any size.
spec data Terms { items: List<Term> }

// The list has all that the rules make of the term at its top.
spec fn has_top_results(terms: Terms, rules: [Rule], term: Term) -> Bool {
  every rule in rules {
    every values: Values {
      if instance(rule.left, values.bindings) == term {
        terms.items.has(instance(rule.right, values.bindings))
      }
    }
  }
}

proof fn top_results_are_few(ranking: [Text], rules: [Rule], term: Term) {
  require all_go_down(ranking, rules)
  claim any terms: Terms { has_top_results(terms, rules, term) }
  decreases rules.size

  if rules.size == 0 { return }

  rule = rules[0]
  top_results_are_few(ranking, rules[1..], term)
  prove every rest: Terms {
    every values: Values {
      if has_top_results(rest, rules[1..], term) and instance(rule.left, values.bindings) == term {
        any terms: Terms { has_top_results(terms, rules, term) }
      }
    }
  } by {
    outcome = instance(rule.right, values.bindings)
    prove every others: Values {
      if instance(rule.left, others.bindings) == term {
        instance(rule.right, others.bindings) == outcome
      }
    } by {
      has_one_result(ranking, rule, values.bindings, others.bindings)
    }

    prove has_top_results(Terms { items: [outcome] + rest.items }, rules, term)
  }
}

// The list has the result of each move at the top of the term, or in its first `count` arguments.
spec fn has_results(terms: Terms, rules: [Rule], term: Term, count: Int) -> Bool {
  every move: Move {
    if after_move(rules, term, move) is some(next)
        and (move.position.size == 0 or move.position[0] < count) {
      terms.items.has(next)
    }
  }
}

pub spec fn arity(term: Term) -> Size {
  if term is :apply(_, arguments) { arguments.size } else { 0 }
}

proof fn results_are_few(ranking: [Text], rules: [Rule], term: Term, count: Size) {
  require all_go_down(ranking, rules), count <= arity(term)
  claim any terms: Terms { has_results(terms, rules, term, count) }
  decreases (weight(term), count)

  if count == 0 {
    top_results_are_few(ranking, rules, term)
    return
  }

  :apply(operator, arguments) = term else return
  at = count - 1
  results_are_few(ranking, rules, term, at)
  results_are_few(ranking, rules, arguments[at], arity(arguments[at]))
  prove every earlier: Terms {
    every inner: Terms {
      if has_results(earlier, rules, term, at)
          and has_results(inner, rules, arguments[at], arity(arguments[at])) {
        any terms: Terms { has_results(terms, rules, term, count) }
      }
    }
  } by {
    added = inner.items.map(each => Term.apply(operator, arguments.with_item_at(at, each)))
    prove every move: Move {
      if after_move(rules, term, move) is some(next)
          and move.position.size > 0
          and move.position[0] == at {
        added.has(next)
      }
    } by {
      prove after_move(rules, arguments[at], move.inside()) is some(part) and inner.items.has(part)
    }

    prove has_results(Terms { items: earlier.items + added }, rules, term, count)
  }
}

spec fn share_limit(rules: [Rule], terms: [Term], limit: Steps) -> Bool {
  limit.count >= 0 and every term in terms {
    if ends(rules, term) { ends_within(rules, term, limit.count) }
  }
}

proof fn have_one_limit(rules: [Rule], terms: [Term]) {
  claim any limit: Steps { share_limit(rules, terms, limit) }
  decreases terms.size

  if terms.size == 0 { return }

  have_one_limit(rules, terms[1..])
}

// A term has only so many next steps, so the longest of their runs gives it a limit of its own.
pub proof fn ends_if_each_step_does(ranking: [Text], rules: [Rule], term: Term) {
  require all_go_down(ranking, rules)
  require every next: Term {
    if steps_to(rules, term, next) { ends(rules, next) }
  }

  claim ends(rules, term)

  results_are_few(ranking, rules, term, arity(term))
  prove every terms: Terms {
    if has_results(terms, rules, term, arity(term)) { ends(rules, term) }
  } by {
    have_one_limit(rules, terms.items)

    prove every limit: Steps {
      if share_limit(rules, terms.items, limit) { ends(rules, term) }
    } by {
      one_more_than_each_step(rules, term, limit.count)
    }
  }
}
