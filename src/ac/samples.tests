// Generated terms with two declared operators, and slow ways to work with arrangements.
import random
import ../budget { Budget, Meter }
import ../syntax { parse_term }
import ../terms { Binding, Rule, Term, substitute }
import ./flat { Flat, flatten }

pub fn declared() -> Set<Text> { Set.of(["+", "*"]) }

pub fn flat_of(term: Term) -> Flat {
  var meter = Meter(Budget {})
  flatten(declared(), term, edit meter)
}

pub fn parse_flat(text: Str) -> Flat { flat_of(parse_term(text)) }

// A term with this many leaves. There are few different ones, so that terms often match.
pub fn random_term(edit rng: random.Rng, leaves: Int, names: Str = "XYZab") -> Term {
  // allow(may-not-terminate): only one call in six has as many leaves as its caller.
  if rng.below(6) == 0 {
    return :apply(if rng.below(2) == 0 { "f" } else { "g" }, [random_term(edit rng, leaves, names)])
  }

  if leaves == 1 {
    at = rng.below(names.size)
    return parse_term(names[at..at + 1])
  }

  left = 1 + rng.below(leaves - 1)
  operator = ["+", "+", "+", "*", "*", "h"][rng.below(6)]
  :apply(operator, [
    random_term(edit rng, left, names),
    random_term(edit rng, leaves - left, names),
  ])
}

// All of those terms' operators, in any order.
pub fn random_ranking(edit rng: random.Rng) -> List<Text> {
  var ranking: List<Text> = ["+", "*", "f", "g", "h", "a", "b"]
  rng.shuffle(edit ranking)
  ranking
}

pub fn slow_operands(operator: Text, term: Term) -> List<Term> {
  if term is :apply(name, [left, right]) and name == operator {
    slow_operands(operator, left) + slow_operands(operator, right)
  } else {
    [term]
  }
}

pub fn slow_sum(operator: Text, operands: [Term]) -> Term {
  if operands.size == 1 { return operands[0] }
  :apply(operator, [operands[0], slow_sum(operator, operands[1..])])
}

// The arrangement that README.md says simplifying gives.
pub fn slowly_arranged(term: Term) -> Term {
  :apply(operator, arguments) = term else return term
  inner = Term.apply(operator, arguments.map(argument => slowly_arranged(argument)))
  if not declared().has(operator) or arguments.size != 2 { return inner }
  var operands = slow_operands(operator, inner)
  operands.sort_with(comes_before)
  slow_sum(operator, operands)
}

fn comes_before(one: Term, other: Term) -> Bool {
  match (one, other) {
    (:variable(x), :variable(y)) => x < y
    (:variable(_), _) => true
    (_, :variable(_)) => false
    (:apply(f, ones), :apply(g, others)) => {
      if f != g { return f < g }
      for at in 0..min(ones.size, others.size) {
        if ones[at] != others[at] { return comes_before(ones[at], others[at]) }
      }

      ones.size < others.size
    }
  }
}

// Another arrangement, chosen at random.
pub fn shuffled(edit rng: random.Rng, term: Term) -> Term {
  :apply(operator, arguments) = term else return term
  if not declared().has(operator) or arguments.size != 2 {
    return :apply(operator, arguments.map(argument => shuffled(edit rng, argument)))
  }

  // allow(may-not-terminate): a sum's operands are smaller than it is.
  var parts = slow_operands(operator, term).map(operand => shuffled(edit rng, operand))
  while parts.size > 1 {
    left = parts.remove(rng.below(parts.size))
    right = parts.remove(rng.below(parts.size))
    parts.push(:apply(operator, [left, right]))
  }

  parts[0]
}

// The ways to write the term as `left operator right`, where each side is some of its operands.
pub fn slow_splits(operator: Text, term: Term) -> List<(Term, Term)> {
  operands = slow_operands(operator, term)
  var splits = List<(Term, Term)>()
  for mask in 1..(1 << operands.size) - 1 {
    var lefts = List<Term>(), rights = List<Term>()
    for at, operand in operands {
      if ((mask >> at) & 1) == 1 { lefts.push(operand) } else { rights.push(operand) }
    }

    splits.push_unique((slow_sum(operator, lefts), slow_sum(operator, rights)))
  }

  splits
}

// Every way to add to `known` so that the pattern is an arrangement of the term. The term has to be
// in its fixed arrangement.
pub fn slow_matches(pattern: Term, term: Term, known: List<Binding> = []) -> List<List<Binding>> {
  match (pattern, term) {
    (:variable(name), _) => {
      earlier = known.first_where(each => each.name == name)
        else return [known + [Binding { name, value: term }]]

      if earlier.value == term { [known] } else { [] }
    }
    (:apply(f, [left, right]), :apply(g, _)) if f == g and declared().has(f) => slow_splits(f, term)
      .flat_map(
        ((one, other)) => slow_matches(left, one, known)
          .flat_map(more => slow_matches(right, other, more))
      )
    (:apply(f, patterns), :apply(g, terms)) if f == g => {
      var ways: List<List<Binding>> = [known]
      for at, inner in patterns {
        ways = ways.flat_map(way => slow_matches(inner, terms[at], way))
      }

      ways
    }
    else => []
  }
}

// Every term that's one step away, by any rule in any place of any arrangement. The term and the
// results are in their fixed arrangements.
pub fn slow_successors(rules: [Rule], term: Term) -> List<Term> {
  var found = List<Term>()
  for rule in rules {
    for way in slow_matches(rule.left, term) { found.push(substitute(rule.right, way)) }
  }

  :apply(operator, arguments) = term else return found
  if declared().has(operator) {
    for (part, rest) in slow_splits(operator, term) {
      // allow(may-not-terminate): it only goes into single operands, which are smaller.
      nexts = if slow_operands(operator, part).size == 1 {
        slow_successors(rules, part)
      } else {
        rules.flat_map(
          rule => slow_matches(rule.left, part).map(way => substitute(rule.right, way))
        )
      }

      for next in nexts { found.push(:apply(operator, [next, rest])) }
    }
  } else {
    for at, argument in arguments {
      for next in slow_successors(rules, argument) {
        found.push(:apply(operator, arguments[..at] + [next] + arguments[at + 1..]))
      }
    }
  }

  Set.of(found.map(each => slowly_arranged(each))).keys()
}
