// The checks of ../checks.stet, as they're made when operators are declared. What they find is only
// tested, and they share the search's code for overlaps and comparisons.
import ../budget { Limit, Meter }
import ../order { Ranking }
import ../terms { Equation, Rule }
import ./conflicts { find_conflicts }
import ./flat { are_same, flatten }
import ./order as ac_order
import ./rewriter { Rewriter }

// Returns none unless every rule makes terms smaller. The search has done the same work, and paid.
pub fn check_rules(order: Ranking, ac_operators: [Text], rules: [Rule]) -> Rewriter? {
  claim if result is some(rewriter) { rewriter.holds(ac_operators, rules) }

  declared = Set.of(ac_operators)
  var meter = Meter.unlimited()
  for rule in rules {
    goes_down = ac_order.is_greater_term(
      order,
      declared,
      rule.left,
      rule.right,
      edit meter,
    ) catch _ {
      false
    }

    if not goes_down { return none }
  }

  Rewriter(declared, rules, edit meter) catch _ { return none }
}

// Whether both sides of every given equation, and of every overlap, reduce to the same term.
pub fn is_complete(rewriter: Rewriter, given: [Equation], edit meter: Meter) -> Bool fails Limit {
  if not given.all(equation => rewriter.joins(equation, edit meter)) { return false }
  conflicts = find_conflicts(rewriter, edit meter) catch cut { fail cut.limit }
  conflicts.is_empty()
}

// Whether nothing can be done with any leftover or any overlap. Each comparison is paid for as it's
// made.
pub fn is_stuck(rewriter: Rewriter, order: Ranking, leftover: [Equation], edit meter: Meter) -> Bool
    fails Limit {
  conflicts = find_conflicts(rewriter, edit meter) catch cut { fail cut.limit }
  answers = conflicts.map(each => Equation { left: each.outer_answer, right: each.inner_answer })
  for equation in leftover + answers {
    left = flatten(rewriter.declared, equation.left, edit meter)
    right = flatten(rewriter.declared, equation.right, edit meter)
    is_usable = are_same(left, right, edit meter)
      or not are_same(rewriter.reduce(equation.left, edit meter), left, edit meter)
      or not are_same(rewriter.reduce(equation.right, edit meter), right, edit meter)
      or ac_order.is_greater(order, left, right, edit meter)
      or ac_order.is_greater(order, right, left, edit meter)
    if is_usable { return false }
  }

  true
}
