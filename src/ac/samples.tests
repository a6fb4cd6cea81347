// Generated terms with two declared operators, and slow, plain ways to work with arrangements.
import random
import ../budget { Budget, Meter }
import ../syntax { parse_term }
import ../terms { Term }
import ./flat { Flat, flatten }

pub fn declared() -> Set<Text> { Set.of(["+", "*"]) }

pub fn flat_of(term: Term) -> Flat {
  var meter = Meter(Budget {})
  flatten(declared(), term, edit meter)
}

pub fn parse_flat(text: Str) -> Flat { flat_of(parse_term(text)) }

// A term with this many leaves. There are few different ones, so that terms often match.
pub fn random_term(edit rng: random.Rng, leaves: Int, names: Str = "XYZab") -> Term {
  // allow(may-not-terminate): only one call in six has as many leaves as its caller.
  if rng.below(6) == 0 {
    return :apply(if rng.below(2) == 0 { "f" } else { "g" }, [random_term(edit rng, leaves, names)])
  }

  if leaves == 1 {
    at = rng.below(names.size)
    return parse_term(names[at..at + 1])
  }

  left = 1 + rng.below(leaves - 1)
  operator = ["+", "+", "+", "*", "*", "h"][rng.below(6)]
  :apply(operator, [
    random_term(edit rng, left, names),
    random_term(edit rng, leaves - left, names),
  ])
}

pub fn plain_operands(operator: Text, term: Term) -> List<Term> {
  if term is :apply(name, [left, right]) and name == operator {
    plain_operands(operator, left) + plain_operands(operator, right)
  } else {
    [term]
  }
}

pub fn plain_sum(operator: Text, operands: [Term]) -> Term {
  if operands.size == 1 { return operands[0] }
  :apply(operator, [operands[0], plain_sum(operator, operands[1..])])
}

// The arrangement that README.md says simplifying gives.
pub fn plainly_arranged(term: Term) -> Term {
  :apply(operator, arguments) = term else return term
  inner = Term.apply(operator, arguments.map(argument => plainly_arranged(argument)))
  if not declared().has(operator) or arguments.size != 2 { return inner }
  var operands = plain_operands(operator, inner)
  operands.sort_with(comes_before)
  plain_sum(operator, operands)
}

fn comes_before(one: Term, other: Term) -> Bool {
  match (one, other) {
    (:variable(x), :variable(y)) => x < y
    (:variable(_), _) => true
    (_, :variable(_)) => false
    (:apply(f, ones), :apply(g, others)) => {
      if f != g { return f < g }
      for at in 0..min(ones.size, others.size) {
        if ones[at] != others[at] { return comes_before(ones[at], others[at]) }
      }

      ones.size < others.size
    }
  }
}

// Another arrangement, chosen at random.
pub fn shuffled(edit rng: random.Rng, term: Term) -> Term {
  :apply(operator, arguments) = term else return term
  if not declared().has(operator) or arguments.size != 2 {
    return :apply(operator, arguments.map(argument => shuffled(edit rng, argument)))
  }

  // allow(may-not-terminate): a sum's operands are smaller than it is.
  var parts = plain_operands(operator, term).map(operand => shuffled(edit rng, operand))
  while parts.size > 1 {
    left = parts.remove(rng.below(parts.size))
    right = parts.remove(rng.below(parts.size))
    parts.push(:apply(operator, [left, right]))
  }

  parts[0]
}
