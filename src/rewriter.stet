// Applies rules to a term until none of them fits.
import ./budget { Limit, Meter }
import ./index { Index }
import ./matching { match_pattern }
import ./terms { Binding, Position, Rule, Term, substitute }
import ./theory/normal_forms {
  fits, is_normal, is_normal_inside, is_part_of, parts_are_normal_inside,
}

// One use of a rule: its number, where it was applied, and what its variables stood for.
pub data Rewrite { rule: Size, position: Position, bindings: List<Binding> }

// What a term came to, and how.
pub data Reduction { result: Term, rewrites: List<Rewrite> }

// A rule's number is its place in `rules`, which it keeps after it's been retired.
pub type Rewriter { pub readonly rules: List<Rule>, index: Index }

// It has just these rules, and none of them has been retired.
pub spec fn Rewriter.holds(self, rules: [Rule]) -> Bool {
  @rules == rules and every number in 0..@rules.size { @index.files(@rules[number].left, number) }
}

pub fn Rewriter.new(rules: [Rule]) -> Rewriter {
  claim result.holds(rules)

  var rewriter = Rewriter { rules: [], index: Index() }
  for rule in rules { rewriter.add(rule) }
  rewriter
}

pub fn Rewriter.add(edit self, take rule: Rule) {
  @index.add(rule.left, @rules.size)
  @rules.push(rule)
}

pub fn Rewriter.retire(edit self, number: Size) { @index.remove(@rules[number].left, number) }

pub fn Rewriter.set_right(edit self, number: Size, take right: Term) {
  @rules[number].right = right
}

// Rewrites innermost terms first, from left to right. If several rules fit, it takes the first.
pub fn Rewriter.reduce(self, term: Term, edit meter: Meter) -> Reduction fails Limit {
  claim if succeeds and @holds(@rules) { is_normal(@rules, result.result) }

  var last_rule: Size? = none
  @reduce_noting(term, edit last_rule, edit meter)
}

// The same, but it notes the number of each rule as it's used, so the caller has the last one even
// if a limit is reached.
pub fn Rewriter.reduce_noting(
  self,
  term: Term,
  edit last_rule: Size?,
  edit meter: Meter,
) -> Reduction fails Limit {
  claim if succeeds and @holds(@rules) { is_normal(@rules, result.result) }

  var trail = Trail {}
  result = @reduce_instance(term, [], edit trail, edit last_rule, edit meter)
  Reduction { result, rewrites: take trail.rewrites }
}

// Where a reduction is in the whole term, and what it has done so far.
data Trail { position: Position = [], rewrites: List<Rewrite> = [] }

spec fn are_reduced(rules: [Rule], bindings: [Binding]) -> Bool {
  every binding in bindings { is_normal_inside(rules, binding.value) }
}

// Substitutes and reduces in one pass. The bindings' values are reduced already, so they aren't
// searched again.
fn Rewriter.reduce_instance(
  self,
  pattern: Term,
  bindings: [Binding],
  edit trail: Trail,
  edit last_rule: Size?,
  edit meter: Meter,
) -> Term fails Limit {
  claim if succeeds and @holds(@rules) and are_reduced(@rules, bindings) {
    is_normal(@rules, result)
  }

  // allow(may-not-terminate): each level spends work, and fails at depth_limit.
  var term = @reduce_arguments(pattern, bindings, edit trail, edit last_rule, edit meter)
  while @find_match(term, edit meter) is some((rule, values)) {
    prove if is_normal_inside(@rules, term) { are_reduced(@rules, values) } by {
      prove every each in values { is_normal_inside(@rules, each.value) } by {
        parts_are_normal_inside(@rules, each.value, term)
      }
    }

    meter.spend(trail.position.size)
    last_rule = rule
    trail.rewrites.push(Rewrite { rule, position: trail.position, bindings: values })
    term = @reduce_arguments(@rules[rule].right, values, edit trail, edit last_rule, edit meter)
  }

  term
}

fn Rewriter.reduce_arguments(
  self,
  pattern: Term,
  bindings: [Binding],
  edit trail: Trail,
  edit last_rule: Size?,
  edit meter: Meter,
) -> Term fails Limit {
  claim if succeeds and @holds(@rules) and are_reduced(@rules, bindings) {
    is_normal_inside(@rules, result)
  }

  :apply(operator, patterns) = pattern else {
    _ = meter.measure_instance(pattern, bindings, trail.position.size)
    return substitute(pattern, bindings)
  }

  meter.visit(pattern, trail.position.size)
  var arguments = List<Term>()
  for at, inner in patterns {
    trail.position.push(at)
    arguments.push(@reduce_instance(inner, bindings, edit trail, edit last_rule, edit meter))
    _ = trail.position.pop()
  }

  :apply(operator, arguments)
}

// Finds the first rule that fits the whole term.
fn Rewriter.find_match(self, term: Term, edit meter: Meter) -> (Size, List<Binding>)? fails Limit {
  claim if succeeds and @holds(@rules) and result is none {
    every rule in @rules { not fits(rule.left, term) }
  }

  claim if succeeds and result is some((_, values)) {
    every binding in values { is_part_of(binding.value, term) }
  }

  for number in @index.find(term, edit meter) {
    if match_pattern(@rules[number].left, term, edit meter) is some(bindings) {
      return (number, bindings)
    }
  }

  none
}
