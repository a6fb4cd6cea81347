// Whether a rule's left side fits some arrangement of a term.
//
// A sum can fit in exponentially many ways, so this does all that's forced before it makes each
// choice, and stops at the first way that works.
import ../budget { Limit, Meter }
import ../terms { Binding }
import ./flat { Flat, Value, are_same, cancel, compare_symbols, count_before, find_value }
import ./flat { as_bindings, operands_of, sorted_sum, variables_of }

// `rest` is the sum of the operands that a pattern leaves, if it only fits part of a longer sum.
pub data Match { values: List<Value>, rest: Flat? }

pub fn match_pattern(pattern: Flat, term: Flat, edit meter: Meter) -> Match? fails Limit {
  var attempt = Attempt {}, choices = List<Choice>()
  if pattern.kind == :sum {
    if not might_fit(pattern, term, edit meter) { return none }
    attempt.goals.push(Goal.new(pattern, term, true, edit meter))
  } else if not attempt.fit(pattern, term, edit meter) {
    return none
  }

  loop {
    if attempt.take_known(edit meter) {
      (open, owner, options) = attempt.choose(edit meter) else return attempt.finish(edit meter)
      choices.push(Choice { attempt, pattern: open, owner, options })
    }

    attempt = try next_attempt(edit choices, edit meter)
  }
}

// Whether the pattern fits the term or any part of it.
pub fn fits_within(pattern: Flat, term: Flat, edit meter: Meter) -> Bool fails Limit {
  match_pattern(pattern, term, edit meter) is not none
    or term.parts.any(part => fits_within(pattern, part, edit meter))
}

// New names for the variables of one term that make it the other, if there are any.
pub fn find_renaming(one: Flat, other: Flat, edit meter: Meter) -> List<Binding>? fails Limit {
  if one.size != other.size { return none }
  if variables_of(one, edit meter).size != variables_of(other, edit meter).size { return none }

  // So if it fits, each variable stands for a single symbol, and those are all the other's
  // variables.
  as_bindings((try match_pattern(one, other, edit meter)).values, edit meter)
}

fn might_fit(pattern: Flat, term: Flat, edit meter: Meter) -> Bool fails Limit {
  compare_symbols(pattern, term, edit meter) == 0
    and pattern.kind == term.kind
    and pattern.size <= term.size
}

// The patterns have to share out the operands of `sum` that aren't taken yet.
data Goal { sum: Flat, patterns: List<Flat>, is_taken: List<Bool>, free: Size, may_leave: Bool }

fn Goal.new(pattern: Flat, sum: Flat, may_leave: Bool, edit meter: Meter) -> Goal fails Limit {
  free = sum.parts.size
  meter.pay_to_list(pattern.parts.size + free / 8)
  Goal { sum, patterns: pattern.parts, is_taken: List.filled(free, false), free, may_leave }
}

// Takes each of the term's operands, and returns false if one isn't there.
fn Goal.take_operands(edit self, term: Flat, edit meter: Meter) -> Bool fails Limit {
  var at: Size = 0
  for operand in operands_of(@sum.name, term, edit meter) {
    at += count_before(@sum.parts[at..], operand, edit meter)
    skipped = @is_taken[at..].find(false) else return false
    meter.spend(skipped / 64)
    at += skipped
    if not are_same(@sum.parts[at], operand, edit meter) { return false }
    @is_taken[at] = true
    @free -= 1
  }

  true
}

fn Goal.free_between(self, start: Size, end: Size, edit meter: Meter) -> List<Flat> fails Limit {
  meter.pay_to_list(end - start)
  var operands = List<Flat>()
  for at in start..end {
    if not @is_taken[at] { operands.push(@sum.parts[at]) }
  }

  operands
}

fn Goal.free_operands(self, edit meter: Meter) -> List<Flat> fails Limit {
  @free_between(0, @sum.parts.size, edit meter)
}

// The free operands that have the same operator as the pattern.
fn Goal.candidates_for(self, pattern: Flat, edit meter: Meter) -> List<Flat> fails Limit {
  start = @sum.parts.partition_point(each => compare_symbols(each, pattern, edit meter) < 0)
  end = @sum.parts.partition_point(each => compare_symbols(each, pattern, edit meter) <= 0)
  @free_between(start, end, edit meter)
}

// The most that a variable can stand for, if it's here this many times.
fn Goal.largest_share(self, times: Size, edit meter: Meter) -> List<Flat> fails Limit {
  operands = @free_operands(edit meter)
  var share = List<Flat>(), at: Size = 0
  while at + times <= operands.size {
    if times == 1 or are_same(operands[at], operands[at + times - 1], edit meter) {
      share.push(operands[at])
      at += times
    } else {
      at += 1
    }
  }

  share
}

data Attempt { values: List<Value> = [], goals: List<Goal> = [] }

// Matches all but the sums, which become goals.
fn Attempt.fit(edit self, pattern: Flat, term: Flat, edit meter: Meter) -> Bool fails Limit {
  if known_value(@values, pattern, edit meter) is some(known) {
    return are_same(known, term, edit meter)
  }

  if pattern.kind == :variable {
    @values.push(Value { variable: pattern, term })
    return true
  }

  if not might_fit(pattern, term, edit meter) { return false }
  if pattern.kind == :sum {
    @goals.push(Goal.new(pattern, term, false, edit meter))
    return true
  }

  if pattern.parts.size != term.parts.size { return false }
  for at, inner in pattern.parts {
    if not @fit(inner, term.parts[at], edit meter) { return false }
  }

  true
}

fn known_value(values: [Value], pattern: Flat, edit meter: Meter) -> Flat? fails Limit {
  meter.spend(1)
  if pattern.kind == :variable { return find_value(values, pattern.name, edit meter) }
  if pattern.has_variables { none } else { pattern }
}

// Takes the operands of each pattern that can only stand for one term. Returns false if that leaves
// a goal that can't be met.
fn Attempt.take_known(edit self, edit meter: Meter) -> Bool fails Limit {
  for edit goal in @goals {
    meter.spend(1)
    for pattern in replace(edit goal.patterns, []) {
      if known_value(@values, pattern, edit meter) is some(known) {
        if not goal.take_operands(known, edit meter) { return false }
      } else {
        goal.patterns.push(pattern)
      }
    }

    if goal.free < goal.patterns.size { return false }
    if goal.free > 0 and goal.patterns.is_empty() and not goal.may_leave { return false }
  }

  @goals.retain(goal => goal.may_leave or not goal.patterns.is_empty())
  true
}

// A pattern with the terms that it may yet stand for, and the attempt to go on from for each. If
// the pattern isn't a variable, it has been removed from the goal `owner`, which has to give up the
// term.
data Choice { attempt: Attempt, pattern: Flat, owner: Size?, options: Options }

type Options =
  // These are tried from the last to the first.
  | listed(List<Flat>)
  // Each sum of some of the operands, starting with all of them. The marked ones are next.
  | sums(Text, List<Flat>, List<Bool>)

// Returns none if all that's left are variables that appear once, since any shares will do for
// them.
fn Attempt.choose(edit self, edit meter: Meter) -> (Flat, Size?, Options)? fails Limit {
  for owner, edit goal in @goals {
    meter.pay_to_list(goal.patterns.size)
    var best: (Size, List<Flat>)? = none
    for at, pattern in goal.patterns {
      if pattern.kind == :variable { continue }
      candidates = goal.candidates_for(pattern, edit meter)
      if best is not some((_, fewest)) or candidates.size < fewest.size { best = (at, candidates) }
    }

    if best is some((at, candidates)) {
      return (goal.patterns.remove(at), owner, :listed(candidates.reversed()))
    }
  }

  var counts = Map<Text, Size>()
  for goal in @goals {
    for variable in goal.patterns {
      meter.spend(variable.price)
      counts.get_or_insert(variable.name, 0) += 1
    }
  }

  // A variable that's alone in a goal has to stand for all that's there.
  for goal in @goals {
    variable = goal.patterns.first() else continue
    if goal.may_leave or not goal.patterns.all(each => each.name == variable.name) { continue }
    share = goal.largest_share(goal.patterns.size, edit meter)
    if share.is_empty() { return (variable, none, :listed([])) }
    return (variable, none, :listed([sorted_sum(goal.sum.name, share, edit meter)]))
  }

  variable = try @goals.flat_map(goal => goal.patterns).max_by(each => counts[each.name])
  if counts[variable.name] == 1 { return none }
  (variable, none, @options_for(variable, edit meter))
}

fn Attempt.options_for(self, variable: Flat, edit meter: Meter) -> Options fails Limit {
  var operator: Text? = none, pool = List<Flat>()
  for goal in @goals {
    times = goal.patterns.count(each => each.name == variable.name)
    if times == 0 { continue }
    share = goal.largest_share(times, edit meter)
    if operator is none {
      operator = goal.sum.name
      pool = share
    } else if operator == goal.sum.name {
      pool = cancel(pool, cancel(pool, share, edit meter).0, edit meter).0
    } else {
      // No term is a sum of two operators, so it's a single operand in one place or the other.
      return :listed(pool + share)
    }
  }

  :sums(operator else panic("no goal has the variable"), pool, List.filled(pool.size, true))
}

fn Options.next(edit self, edit meter: Meter) -> Flat? fails Limit {
  match edit self {
    :listed(terms) => {
      term = try terms.pop()
      while terms.last() is some(twin) and are_same(twin, term, edit meter) { _ = terms.pop() }
      term
    }
    :sums(operator, pool, marks) => {
      meter.pay_to_list(pool.size)
      last = try marks.find_last_where(is_marked => is_marked)
      var operands = List<Flat>()
      for at in 0..=last {
        if marks[at] { operands.push(pool[at]) }
      }

      // The marks count down like digits. Of operands that are the same, the first are marked.
      marks[last] = false
      for at in last + 1..pool.size { marks[at] = not are_same(pool[at], pool[last], edit meter) }
      sorted_sum(operator, operands, edit meter)
    }
  }
}

// Goes back to the latest choice that has another option.
fn next_attempt(edit choices: List<Choice>, edit meter: Meter) -> Attempt? fails Limit {
  while not choices.is_empty() {
    edit choice = choices[choices.size - 1]
    term = choice.options.next(edit meter) else {
      _ = choices.pop()
      continue
    }

    var attempt = choice.attempt.paid_copy(edit meter)
    if choice.owner is some(owner) and not attempt.goals[owner].take_operands(term, edit meter) {
      continue
    }

    if attempt.fit(choice.pattern, term, edit meter) { return attempt }
  }

  none
}

fn Attempt.paid_copy(self, edit meter: Meter) -> Attempt fails Limit {
  meter.pay_to_list(2 * @values.size)
  for goal in @goals {
    meter.pay_to_list(8 + goal.patterns.size + goal.is_taken.size / 8)
  }

  self
}

// Deals out the free operands. Even shares mean that a rule like `n(X + Y) -> n(X) + n(Y)` halves a
// sum at each step. Where some may be left, each variable just takes one, which costs the least.
fn Attempt.finish(take self, edit meter: Meter) -> Match fails Limit {
  var values = take @values, rest: Flat? = none
  for goal in @goals {
    operands = goal.free_operands(edit meter)
    count = goal.patterns.size
    dealt = if goal.may_leave { count } else { operands.size }
    for at, variable in goal.patterns {
      share = operands[at * dealt / count..(at + 1) * dealt / count]
      values.push(Value { variable, term: sorted_sum(goal.sum.name, share, edit meter) })
    }

    if dealt < operands.size {
      rest = sorted_sum(goal.sum.name, operands[dealt..], edit meter)
    }
  }

  Match { values, rest }
}
