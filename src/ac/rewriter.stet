// Applies rules to a term until none of them fits any of its arrangements.
import ../budget { Limit, Meter }
import ../recording { Derivation }
import ../sources { Sources }
import ../terms { Equation, Rule, Term }
import ../theory/equality { are_equal, as_equations, equal_arguments, equality_is_symmetric }
import ../theory/equality { equals_by_way_of, equals_itself, instances_are_equal, more_equations }
import ../theory/laws { laws, pair }
import ../theory/rewriting { instance, unbound_term_stays }
import ../theory/sums { bindings_of, equals_pair, meaning, meanings }
import ./arranging { Trail }
import ./depth { Depth }
import ./flat { Flat, Value, apply, are_same, as_bindings, flatten, flatten_instance, is_sum }
import ./flat { nest, value_of }
import ./matching { Match, match_pattern }
import ./overlaps { Overlap, find_overlaps }

// A rule's number is its place in `rules`, which it keeps after it's been retired.
pub type Rewriter {
  pub readonly declared: Set<Text>,
  pub readonly rules: List<Rule> = [],
  pub readonly lefts: List<Flat> = [],
  // The numbers of the rules in use, in rising order, by the operator at the top of the left side.
  by_operator: Map<Text, List<Size>> = Map(),
}

// It has just these rules, and takes no other operators to be declared.
pub spec fn Rewriter.holds(self, operators: [Text], rules: [Rule]) -> Bool {
  @rules == rules and every operator in @declared.keys() { operators.has(operator) }
}

pub spec fn Rewriter.equations(self) -> [Equation] { laws(@declared.keys()) + as_equations(@rules) }

// The terms are equal by the laws and the rules.
pub spec fn Rewriter.equates(self, one: Term, other: Term) -> Bool {
  are_equal(@equations(), one, other)
}

pub fn Rewriter.empty(declared: Set<Text>) -> Rewriter { Rewriter { declared } }

pub fn Rewriter.new(declared: Set<Text>, rules: [Rule], edit meter: Meter) -> Rewriter fails Limit {
  claim if succeeds {
    result.rules == rules and identical(result.declared, declared)
  }

  var rewriter = Rewriter { declared }
  for rule in rules { rewriter.add(rule, edit meter) }
  rewriter
}

// If this fails, nothing has changed.
pub fn Rewriter.add(edit self, take rule: Rule, edit meter: Meter) fails Limit {
  left = flatten(@declared, rule.left, edit meter)
  @by_operator.get_or_insert(left.name, []).push(@rules.size)
  @rules.push(rule)
  @lefts.push(left)
}

pub fn Rewriter.retire(edit self, number: Size) {
  @by_operator[@lefts[number].name].retain(other => other != number)
}

pub fn Rewriter.set_right(edit self, number: Size, take right: Term) {
  @rules[number].right = right
}

// What a reduction writes down as it goes.
pub type Notes {
  // The number of the rule that was used last.
  pub readonly last_rule: Size? = none,
  // Steps cost far more than their results, so only `derive` records them.
  trail: Trail? = none,
}

pub fn Notes.new() -> Notes { Notes {} }

// Rewrites innermost terms first. If several rules fit, it takes the first. All of a term's
// arrangements come to the same result, even if the rules have conflicts.
pub fn Rewriter.reduce(self, term: Term, edit meter: Meter) -> Flat fails Limit {
  claim if succeeds { @equates(term, meaning(result)) }

  var notes = Notes()
  @reduce_noting(term, edit notes, edit meter)
}

// The same, but the caller has the notes even if a limit is reached.
pub fn Rewriter.reduce_noting(self, term: Term, edit notes: Notes, edit meter: Meter) -> Flat
    fails Limit {
  claim if succeeds { @equates(term, meaning(result)) }

  proof unbound_term_stays(term)
  @reduce_instance(term, [], Depth.excusing_groups(), edit notes, edit meter)
}

// Whether both sides come to the same result.
pub fn Rewriter.joins(self, equation: Equation, edit meter: Meter) -> Bool fails Limit {
  are_same(@reduce(equation.left, edit meter), @reduce(equation.right, edit meter), edit meter)
}

// The overlaps of the rules with these numbers. Two rules that both fit a whole term would meet
// twice, with each as the outer one. Once is enough.
pub fn Rewriter.overlaps(self, outer: Size, inner: Size, edit meter: Meter) -> List<Overlap>
    fails Limit {
  find_overlaps(@declared, @rules[outer], @rules[inner], inner < outer, edit meter)
}

// What `reduce` gives, in its fixed arrangement, and the steps that lead there.
pub fn Rewriter.derive(self, term: Term, sources: Sources, edit meter: Meter) -> Derivation
    fails Limit {
  var notes = Notes { trail: Trail { declared: @declared, sources } }
  result = @reduce_instance(term, [], Depth.as_arranged(), edit notes, edit meter)
  trail = notes.trail.take() else panic("the trail has gone")
  (nest(result, edit meter), take trail.steps)
}

// Substitutes and reduces in one pass. The values were parts of a term whose arguments had been
// reduced, so only one that's a sum can still be rewritten.
fn Rewriter.reduce_instance(
  self,
  pattern: Term,
  values: [Value],
  depth: Depth,
  edit notes: Notes,
  edit meter: Meter,
) -> Flat fails Limit {
  claim if succeeds {
    @equates(instance(pattern, bindings_of(values)), meaning(result))
  }

  spec start = instance(pattern, bindings_of(values))

  // allow(may-not-terminate): each level spends work, and fails at depth_limit.
  var term = @reduce_arguments(pattern, values, depth, edit notes, edit meter)
  if pattern is :variable(_) and term.kind != :sum { return term }
  while @find_match(term, edit meter) is some((number, found)) {
    invariant @equates(start, meaning(term))

    next = @rewrite(term, number, found, depth.of_right_side(), edit notes, edit meter)
    proof equals_by_way_of(@equations(), start, meaning(term), meaning(next))
    term = next
  }

  term
}

// Uses a rule, and reduces all but the top of the result.
fn Rewriter.rewrite(
  self,
  term: Flat,
  number: Size,
  found: Match,
  depth: Depth,
  edit notes: Notes,
  edit meter: Meter,
) -> Flat fails Limit {
  claim if succeeds { @equates(meaning(term), meaning(result)) }

  rule = @rules[number]
  spec left = instance(rule.left, bindings_of(found.values))
  proof instances_are_equal(
    @equations(),
    Equation { left: rule.left, right: rule.right },
    bindings_of(found.values),
  )
  @check_match(term, rule.left, found, edit meter)
  notes.last_rule = number
  if edit notes.trail is some(trail) { @record(number, found, term.name, edit trail, edit meter) }
  rest = found.rest else {
    whole = @reduce_arguments(rule.right, found.values, depth, edit notes, edit meter)
    return whole
  }

  replaced = @reduce_argument(term.name, 0, rule.right, found.values, depth, edit notes, edit meter)
  spec parts = (meaning(replaced), meaning(rest))
  if edit notes.trail is some(trail) { trail.arrange_top(term.name, [replaced, rest], edit meter) }
  next = @apply(term.name, [replaced, rest], edit meter)
  proof equals_pair(@equations(), term.name, meaning(term), (left, parts.1), parts)
  proof equals_by_way_of(
    @equations(),
    meaning(term),
    pair(term.name, parts.0, parts.1),
    meaning(next),
  )
  next
}

// Builds the term again from a match, so that a fault in matching can't give a wrong answer.
fn Rewriter.check_match(self, term: Flat, pattern: Term, found: Match, edit meter: Meter)
    fails Limit {
  spec left = instance(pattern, bindings_of(found.values))
  spec whole = if found.rest is some(rest) { pair(term.name, left, meaning(rest)) } else { left }

  claim if succeeds { @equates(meaning(term), whole) }

  var rebuilt = flatten_instance(@declared, pattern, found.values, edit meter)
  proof more_equations(laws(@declared.keys()), @equations(), left, meaning(rebuilt))
  if found.rest is some(rest) {
    spec parts = meanings([rebuilt, rest])
    proof equals_itself(@equations(), meaning(rest))
    proof equal_arguments(@equations(), term.name, [left, meaning(rest)], parts)
    rebuilt = @apply(term.name, [rebuilt, rest], edit meter)
    proof equals_by_way_of(@equations(), whole, :apply(term.name, parts), meaning(rebuilt))
  }

  meter.spend(term.price / 8)
  if rebuilt != term { panic("the rewriter used a rule where it doesn't fit") }
  proof equality_is_symmetric(@equations(), whole, meaning(term))
}

fn Rewriter.apply(self, operator: Text, take arguments: List<Flat>, edit meter: Meter) -> Flat
    fails Limit {
  spec start = Term.apply(operator, meanings(old arguments))

  claim if succeeds { @equates(start, meaning(result)) }

  term = apply(@declared, operator, arguments, edit meter)
  proof more_equations(laws(@declared.keys()), @equations(), start, meaning(term))
  term
}

fn Rewriter.reduce_arguments(
  self,
  pattern: Term,
  values: [Value],
  depth: Depth,
  edit notes: Notes,
  edit meter: Meter,
) -> Flat fails Limit {
  claim if succeeds {
    @equates(instance(pattern, bindings_of(values)), meaning(result))
  }

  spec start = instance(pattern, bindings_of(values))
  meter.visit(pattern, depth.levels)
  match pattern {
    :variable(name) => {
      proof equals_itself(@equations(), start)
      value_of(values, name, edit meter)
    }
    :apply(operator, patterns) => {
      spec filled = patterns.map(each => instance(each, bindings_of(values)))
      sum: Str? = if is_sum(@declared, operator, patterns.size) { operator } else { none }
      var arguments = List<Flat>()
      for at, inner in patterns {
        invariant arguments.size == at
          and every done in 0..at { @equates(filled[done], meaning(arguments[done])) }

        arguments.push(@reduce_argument(sum, at, inner, values, depth, edit notes, edit meter))
      }

      spec reduced = meanings(arguments)
      if edit notes.trail is some(trail) { trail.arrange_top(operator, arguments, edit meter) }
      term = @apply(operator, arguments, edit meter)
      proof equal_arguments(@equations(), operator, filled, reduced)
      proof equals_by_way_of(@equations(), start, :apply(operator, reduced), meaning(term))
      term
    }
  }
}

// `sum` is the operator above the argument, if that's declared. Rules are only tried on a whole
// sum, and not on its groups, so that the grouping makes no difference.
fn Rewriter.reduce_argument(
  self,
  sum: Str?,
  at: Size,
  pattern: Term,
  values: [Value],
  depth: Depth,
  edit notes: Notes,
  edit meter: Meter,
) -> Flat fails Limit {
  claim if succeeds {
    @equates(instance(pattern, bindings_of(values)), meaning(result))
  }

  is_group = pattern is :apply(operator, [_, _]) and sum == operator
  below = depth.below(is_group)
  if edit notes.trail is some(trail) { trail.position.push(at) }
  term = if is_group {
    @reduce_arguments(pattern, values, below, edit notes, edit meter)
  } else {
    @reduce_instance(pattern, values, below, edit notes, edit meter)
  }

  if edit notes.trail is some(trail) { _ = trail.position.pop() }
  term
}

// Finds the first rule that fits the whole term, or some of its operands.
fn Rewriter.find_match(self, term: Flat, edit meter: Meter) -> (Size, Match)? fails Limit {
  meter.look_at_name(term.name)
  for number in try @by_operator.get(term.name) {
    if match_pattern(@lefts[number], term, edit meter) is some(found) { return (number, found) }
  }

  none
}

// Arranges the term as the rule's left side, followed by any other operands, and uses the rule.
fn Rewriter.record(
  self,
  number: Size,
  found: Match,
  operator: Text,
  edit trail: Trail,
  edit meter: Meter,
) fails Limit {
  source = trail.sources.rule(number)
  bindings = as_bindings(found.values, edit meter)
  left = meter.substitute(@rules[number].left, bindings)
  rest = found.rest else {
    trail.disarrange(left, edit meter)
    return trail.record(source, bindings, edit meter)
  }

  trail.disarrange(:apply(operator, [left, nest(rest, edit meter)]), edit meter)
  trail.position.push(0)
  trail.record(source, bindings, edit meter)
  _ = trail.position.pop()
}
