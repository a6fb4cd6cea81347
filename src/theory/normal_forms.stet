// What it means for a rule to fit a term, and for a term to be one that no rule fits.
import ../terms { Rule, Term }
import ./rewriting { instance }
import ./unifiers { Values }

pub spec fn fits(pattern: Term, term: Term) -> Bool {
  any values: Values { instance(pattern, values.bindings) == term }
}

// No rule fits the term, or any part of it.
pub spec fn is_normal(rules: [Rule], term: Term) -> Bool {
  if any rule in rules { fits(rule.left, term) } { return false }
  :apply(_, arguments) = term else return true
  every argument in arguments { is_normal(rules, argument) }
}

pub spec fn is_normal_inside(rules: [Rule], term: Term) -> Bool {
  :apply(_, arguments) = term else return true
  every argument in arguments { is_normal(rules, argument) }
}

pub spec fn is_part_of(part: Term, term: Term) -> Bool {
  part == term
    or (term is :apply(_, arguments) and any argument in arguments { is_part_of(part, argument) })
}

pub proof fn parts_are_normal_inside(rules: [Rule], part: Term, term: Term) {
  require is_normal_inside(rules, term), is_part_of(part, term)
  claim is_normal_inside(rules, part)

  if part == term { return }
  :apply(_, arguments) = term else return
  at = arguments.find_where(argument => is_part_of(part, argument)) else return
  parts_are_normal_inside(rules, part, arguments[at])
}
