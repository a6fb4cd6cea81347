// Applies rules to a term until none of them fits any of its arrangements.
import ../budget { Limit, Meter }
import ../lemmas { Step }
import ../terms { Equation, Rule, Term }
import ./arranging { Trail }
import ./flat { Flat, Value, are_same, as_bindings, flatten, is_sum, nest, value_of }
import ./matching { Match, match_pattern }
import ./overlaps { Overlap, find_overlaps }

// A rule's number is its place in `rules`, which it keeps after it's been retired.
pub type Rewriter {
  pub readonly declared: Set<Text>,
  pub readonly rules: List<Rule> = [],
  pub readonly lefts: List<Flat> = [],
  // The numbers of the rules in use, in rising order, by the operator at the top of the left side.
  by_operator: Map<Text, List<Size>> = Map(),
}

pub fn Rewriter.empty(declared: Set<Text>) -> Rewriter { Rewriter { declared } }

pub fn Rewriter.new(declared: Set<Text>, rules: [Rule], edit meter: Meter) -> Rewriter fails Limit {
  var rewriter = Rewriter { declared }
  for rule in rules { rewriter.add(rule, edit meter) }
  rewriter
}

// If this fails, nothing has changed.
pub fn Rewriter.add(edit self, take rule: Rule, edit meter: Meter) fails Limit {
  left = flatten(@declared, rule.left, edit meter)
  @by_operator.get_or_insert(left.name, []).push(@rules.size)
  @rules.push(rule)
  @lefts.push(left)
}

pub fn Rewriter.retire(edit self, number: Size) {
  @by_operator[@lefts[number].name].retain(other => other != number)
}

pub fn Rewriter.set_right(edit self, number: Size, take right: Term) {
  @rules[number].right = right
}

// Rewrites innermost terms first. If several rules fit, it takes the first. All of a term's
// arrangements come to the same result, even if the rules have conflicts.
pub fn Rewriter.reduce(self, term: Term, edit meter: Meter) -> Flat fails Limit {
  var trail = Trail { declared: @declared, is_recording: false }
  @reduce_instance(term, [], edit trail, edit meter)
}

// Whether both sides come to the same result.
pub fn Rewriter.joins(self, equation: Equation, edit meter: Meter) -> Bool fails Limit {
  are_same(@reduce(equation.left, edit meter), @reduce(equation.right, edit meter), edit meter)
}

// The overlaps of the rules with these numbers. Two rules that both fit a whole term would meet
// twice, with each as the outer one. Once is enough.
pub fn Rewriter.overlaps(self, outer: Size, inner: Size, edit meter: Meter) -> List<Overlap>
    fails Limit {
  find_overlaps(@declared, @rules[outer], @rules[inner], inner < outer, edit meter)
}

// What `reduce` gives, in its fixed arrangement, and the steps that lead there. A step's `:lemma`
// source is the number of a rule.
pub fn Rewriter.derive(self, term: Term, edit meter: Meter) -> (Term, List<Step>) fails Limit {
  var trail = Trail { declared: @declared, is_recording: true }
  result = @reduce_instance(term, [], edit trail, edit meter)
  (nest(result, edit meter), take trail.steps)
}

// Substitutes and reduces in one pass. The values were parts of a term whose arguments had been
// reduced, so only one that's a sum can still be rewritten.
fn Rewriter.reduce_instance(
  self,
  pattern: Term,
  values: [Value],
  edit trail: Trail,
  edit meter: Meter,
) -> Flat fails Limit {
  // allow(may-not-terminate): each level spends work, and fails at depth_limit.
  var term = @reduce_arguments(pattern, values, edit trail, edit meter)
  if pattern is :variable(_) and term.kind != :sum { return term }
  while @find_match(term, edit meter) is some((number, found)) {
    if trail.is_recording { @record(number, found, term.name, edit trail, edit meter) }
    right = @rules[number].right
    if found.rest is some(rest) {
      replaced = @reduce_argument(term.name, 0, right, found.values, edit trail, edit meter)
      term = trail.apply(term.name, [replaced, rest], edit meter)
    } else {
      term = @reduce_arguments(right, found.values, edit trail, edit meter)
    }
  }

  term
}

fn Rewriter.reduce_arguments(
  self,
  pattern: Term,
  values: [Value],
  edit trail: Trail,
  edit meter: Meter,
) -> Flat fails Limit {
  meter.visit(pattern, trail.position.size)
  match pattern {
    :variable(name) => value_of(values, name, edit meter)
    :apply(operator, patterns) => {
      sum: Str? = if is_sum(@declared, operator, patterns.size) { operator } else { none }
      var arguments = List<Flat>()
      for at, inner in patterns {
        arguments.push(@reduce_argument(sum, at, inner, values, edit trail, edit meter))
      }

      trail.apply(operator, arguments, edit meter)
    }
  }
}

// `sum` is the operator above the argument, if that's declared. Rules are only tried on a whole
// sum, and not on its groups, so that the grouping makes no difference.
fn Rewriter.reduce_argument(
  self,
  sum: Str?,
  at: Size,
  pattern: Term,
  values: [Value],
  edit trail: Trail,
  edit meter: Meter,
) -> Flat fails Limit {
  trail.position.push(at)
  term = if pattern is :apply(operator, [_, _]) and sum == operator {
    @reduce_arguments(pattern, values, edit trail, edit meter)
  } else {
    @reduce_instance(pattern, values, edit trail, edit meter)
  }

  _ = trail.position.pop()
  term
}

// Finds the first rule that fits the whole term, or some of its operands.
fn Rewriter.find_match(self, term: Flat, edit meter: Meter) -> (Size, Match)? fails Limit {
  meter.look_at_name(term.name)
  for number in try @by_operator.get(term.name) {
    if match_pattern(@lefts[number], term, edit meter) is some(found) { return (number, found) }
  }

  none
}

// Arranges the term as the rule's left side, followed by any other operands, and uses the rule.
fn Rewriter.record(
  self,
  number: Size,
  found: Match,
  operator: Text,
  edit trail: Trail,
  edit meter: Meter,
) fails Limit {
  bindings = as_bindings(found.values, edit meter)
  instance = meter.substitute(@rules[number].left, bindings)
  rest = found.rest else {
    trail.disarrange(instance, edit meter)
    return trail.record(:lemma(number), bindings, edit meter)
  }

  trail.disarrange(:apply(operator, [instance, nest(rest, edit meter)]), edit meter)
  trail.position.push(0)
  trail.record(:lemma(number), bindings, edit meter)
  _ = trail.position.pop()
}
