// Whether a rule's left side fits a term.
import ./budget { Limit, Meter }
import ./terms { Binding, Term }
import ./theory/normal_forms { fits, is_part_of }
import ./theory/rewriting { instance, value_of }
import ./theory/unifiers { Values }

// Returns the values of the pattern's variables that turn it into `term`, if there are any.
pub fn match_pattern(pattern: Term, term: Term, edit meter: Meter) -> List<Binding>? fails Limit {
  claim if succeeds and fits(pattern, term) { result is not none }
  claim if succeeds and result is some(bindings) {
    every binding in bindings { is_part_of(binding.value, term) }
  }

  var found = List<Found>()
  if not extend_match(pattern, term, edit found, edit meter) { return none }
  for each in found { _ = meter.measure(each.value) }
  found.map(each => Binding { name: each.name, value: each.value })
}

// Whether the pattern fits the term or any part of it.
pub fn fits_within(pattern: Term, term: Term, edit meter: Meter) -> Bool fails Limit {
  var found = List<Found>()
  if extend_match(pattern, term, edit found, edit meter) { return true }
  :apply(_, arguments) = term else return false
  for argument in arguments {
    if fits_within(pattern, argument, edit meter) { return true }
  }

  false
}

// Most matches fail, so a value is only borrowed until the whole pattern has matched.
data Found { name: Str, value: read Term }

spec fn agree(values: Values, found: [Found]) -> Bool {
  every each in found { value_of(values.bindings, each.name) == each.value }
}

fn extend_match(pattern: Term, term: Term, edit found: List<Found>, edit meter: Meter) -> Bool
    fails Limit {
  from pattern, term

  // It never gives up on values that would make the pattern fit.
  claim if succeeds {
    every values: Values {
      if instance(pattern, values.bindings) == term and agree(values, old found) {
        result and agree(values, found)
      }
    }
  }

  claim (old found).size <= found.size
  claim every at in 0..found.size {
    if at < (old found).size {
      found[at] == (old found)[at]
    } else {
      is_part_of(found[at].value, term)
    }
  }

  meter.look_at(pattern)
  match pattern {
    :variable(name) => {
      meter.pay_to_look_up(name, found.size)
      if found.first_where(each => each.name == name) is some(earlier) {
        return are_same(earlier.value, term, edit meter)
      }

      found.push(Found { name, value: term })
      true
    }
    :apply(operator, patterns) => {
      :apply(other, arguments) = term else return false
      if operator != other or patterns.size != arguments.size { return false }
      for at, inner in patterns {
        invariant every values: Values {
          if instance(pattern, values.bindings) == term and agree(values, old found) {
            agree(values, found)
          }
        }

        if not extend_match(inner, arguments[at], edit found, edit meter) { return false }
      }

      true
    }
  }
}

// This is `==`, but it pays for what it looks at.
fn are_same(one: Term, other: Term, edit meter: Meter) -> Bool fails Limit {
  claim if succeeds { result == (one == other) }

  meter.look_at(one)
  (:apply(operator, arguments), :apply(other_operator, others)) =
    (one, other) else return one == other

  if operator != other_operator or arguments.size != others.size { return false }
  for at, argument in arguments {
    invariant arguments[..at] == others[..at]

    if not are_same(argument, others[at], edit meter) { return false }
  }

  true
}
