// What it means for a rule to fit a term.
import ../terms { Term }
import ./rewriting { instance }
import ./unifiers { Values }

pub spec fn fits(pattern: Term, term: Term) -> Bool {
  any values: Values { instance(pattern, values.bindings) == term }
}

pub proof fn arguments_fit(pattern: Term, term: Term) {
  require fits(pattern, term)
  claim if pattern is :apply(operator, patterns) {
    term is :apply(other, arguments)
      and other == operator
      and arguments.size == patterns.size
      and every at in 0..patterns.size { fits(patterns[at], arguments[at]) }
  }
}
