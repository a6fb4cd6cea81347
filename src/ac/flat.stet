// Terms in a form that's the same for all of their arrangements.
//
// Whatever a declared operator is called, its uses are *sums* here. A sum lists its operands in
// order, and none of them is a sum of the same operator.
import ../budget { Limit, Meter, surcharge }
import ../terms { Binding, Term, depth_limit }
import ../theory/equality { are_equal, equal_arguments, equals_by_way_of, equals_itself }
import ../theory/equality { more_equations }
import ../theory/laws { laws, laws_of_one }
import ../theory/rewriting { instance, value_of_first }
import ../theory/sums { add_up_alike, bindings_of, meaning, meanings, merging_keeps_total, total }

// Flat terms share their parts, so copying one takes no time.
pub type Flat = Frozen<Node>

pub type Kind = variable | apply | sum

pub data Node {
  kind: Kind,
  name: Text,
  // The arguments, or a sum's two or more operands.
  parts: List<Flat>,
  // The number of symbols in any arrangement.
  size: Size,
  // What it costs to look at all of it.
  price: Size,
  // No arrangement is nested less deeply than this.
  height: Size,
  has_variables: Bool,
} where kind != :sum or parts.size >= 2

pub fn build(kind: Kind, name: Text, take parts: List<Flat>, edit meter: Meter) -> Flat
    fails Limit {
  meter.look_at_name(name)
  meter.pay_to_list(parts.size)
  var size: Size = if kind == :sum { parts.size - 1 } else { 1 }
  var price: Size = 1 + surcharge(name), height: Size = 1, has_variables = kind == :variable
  for part in parts {
    size += part.size
    price += part.price
    height = max(height, part.height + 1)
    has_variables = has_variables or part.has_variables
  }

  if height > depth_limit { fail Limit.depth }
  Frozen.of(Node { kind, name, parts, size, price, height, has_variables })
}

pub fn is_sum_of(operator: Text, term: Flat) -> Bool { term.kind == :sum and term.name == operator }

// What the term adds to a sum of this operator.
pub fn operands_of(operator: Text, term: Flat, edit meter: Meter) -> List<Flat> fails Limit {
  meter.look_at_name(operator)
  if not is_sum_of(operator, term) { return [term] }
  meter.pay_to_list(term.parts.size)
  term.parts
}

// The sum of one or more operands that are in order already.
pub fn sorted_sum(operator: Text, take operands: List<Flat>, edit meter: Meter) -> Flat
    fails Limit {
  require not operands.is_empty()
  claim if succeeds { meaning(result) == total(operator, meanings(old operands)) }

  if operands.size == 1 { operands[0] } else { build(:sum, operator, operands, edit meter) }
}

// The sum of any one or more terms.
pub fn sum(operator: Text, terms: [Flat], edit meter: Meter) -> Flat fails Limit {
  claim if succeeds {
    are_equal(laws_of_one(operator), total(operator, meanings(terms)), meaning(result))
  }

  sorted_sum(operator, sort_operands(operator, terms, edit meter), edit meter)
}

fn sort_operands(operator: Text, terms: [Flat], edit meter: Meter) -> List<Flat> fails Limit {
  require not terms.is_empty()
  claim if succeeds { result.size > 0 and add_up_alike(operator, terms, result) }

  proof equals_itself(laws_of_one(operator), total(operator, meanings(terms)))
  if terms.size == 1 { return operands_of(operator, terms[0], edit meter) }
  first = sort_operands(operator, terms[..terms.size / 2], edit meter)
  second = sort_operands(operator, terms[terms.size / 2..], edit meter)
  merged = if first.size < second.size {
    merge(first, second, edit meter)
  } else {
    merge(second, first, edit meter)
  }

  proof merging_keeps_total(operator, terms, terms.size / 2, first, second, merged)
  merged
}

fn merge(few: [Flat], many: [Flat], edit meter: Meter) -> List<Flat> fails Limit {
  claim if succeeds { is_permutation(few + many, result) }

  meter.pay_to_list(few.size + many.size)
  var merged = List<Flat>(), done: Size = 0
  for at, operand in few {
    invariant done <= many.size and is_permutation(few[..at] + many[..done], merged)

    end = done + count_before(many[done..], operand, edit meter)
    merged.extend(many[done..end])
    merged.push(operand)
    done = end
  }

  merged.extend(many[done..])
  merged
}

// What's left of two sorted lists without the operands that they share.
pub fn cancel(ones: [Flat], others: [Flat], edit meter: Meter) -> (List<Flat>, List<Flat>)
    fails Limit {
  meter.pay_to_list(ones.size + others.size)
  var firsts = List<Flat>(), seconds = List<Flat>(), i: Size = 0, j: Size = 0
  while i < ones.size and j < others.size {
    order = compare(ones[i], others[j], edit meter)
    if order < 0 { firsts.push(ones[i]) }
    if order > 0 { seconds.push(others[j]) }
    if order <= 0 { i += 1 }
    if order >= 0 { j += 1 }
  }

  (firsts + ones[i..], seconds + others[j..])
}

// How many of the sorted operands come before the term.
pub fn count_before(operands: [Flat], term: Flat, edit meter: Meter) -> Size fails Limit {
  operands.partition_point(operand => compare(operand, term, edit meter) < 0)
}

pub fn are_same(one: Flat, other: Flat, edit meter: Meter) -> Bool fails Limit {
  meter.spend(1)
  one.size == other.size and compare(one, other, edit meter) == 0
}

// The order of operands: negative if `one` comes first, and 0 if they're the same. Variables come
// first, and then it goes by name, and then by the arguments that they have once they're nested.
pub fn compare(one: Flat, other: Flat, edit meter: Meter) -> Int fails Limit {
  by_symbol = compare_symbols(one, other, edit meter)
  if by_symbol != 0 { return by_symbol }

  // Nested sums have the same shape as far as the last operand of the shorter one.
  are_sums = one.kind == :sum and other.kind == :sum
  last = if are_sums { min(one.parts.size, other.parts.size) - 1 } else { 1 }
  (count, other_count) = (argument_count(one, last), argument_count(other, last))
  for at in 0..min(count, other_count) {
    first = argument(one, at, last, edit meter)
    second = argument(other, at, last, edit meter)

    // allow(may-not-terminate): each level spends work, and compares smaller terms.
    by_argument = compare(first, second, edit meter)
    if by_argument != 0 { return by_argument }
  }

  count - other_count
}

// The same, for just the symbols at the top.
pub fn compare_symbols(one: Flat, other: Flat, edit meter: Meter) -> Int fails Limit {
  meter.look_at_name(one.name)
  if (one.kind == :variable) != (other.kind == :variable) {
    return if one.kind == :variable { -1 } else { 1 }
  }

  if one.name == other.name { 0 } else if one.name < other.name { -1 } else { 1 }
}

// These two take a sum's operands from `last` on to be a single argument.
fn argument_count(term: Flat, last: Int) -> Int {
  if term.kind == :sum { last + 1 } else { term.parts.size }
}

fn argument(term: Flat, at: Size, last: Int, edit meter: Meter) -> Flat fails Limit {
  if term.kind == :sum and at == last {
    sorted_sum(term.name, term.parts[at..], edit meter)
  } else {
    term.parts[at]
  }
}

pub fn variables_of(term: Flat, edit meter: Meter) -> Set<Text> fails Limit {
  meter.spend(term.price)
  var names = Set<Text>()
  add_variables(edit names, term)
  names
}

fn add_variables(edit names: Set<Text>, term: Flat) {
  if term.kind == :variable { _ = names.add(term.name) }
  for part in term.parts { add_variables(edit names, part) }
}

// A set may be asked to simplify any term, so a declared name only makes a sum of two arguments.
pub fn is_sum(declared: Set<Text>, operator: Text, arity: Size) -> Bool {
  arity == 2 and declared.has(operator)
}

pub fn apply(
  declared: Set<Text>,
  operator: Text,
  take arguments: List<Flat>,
  edit meter: Meter,
) -> Flat fails Limit {
  spec start = Term.apply(operator, meanings(old arguments))

  claim if succeeds { are_equal(laws(declared.keys()), start, meaning(result)) }

  proof equals_itself(laws(declared.keys()), start)
  if not is_sum(declared, operator, arguments.size) {
    return build(:apply, operator, arguments, edit meter)
  }

  term = sum(operator, arguments, edit meter)
  proof more_equations(laws_of_one(operator), laws(declared.keys()), start, meaning(term))
  term
}

pub fn flatten(declared: Set<Text>, term: Term, edit meter: Meter) -> Flat fails Limit {
  flatten_instance(declared, term, [], edit meter)
}

// Substitutes and flattens in one pass. `above` counts the operators above the pattern.
pub fn flatten_instance(
  declared: Set<Text>,
  pattern: Term,
  values: [Value],
  edit meter: Meter,
  above: Size = 0,
) -> Flat fails Limit {
  claim if succeeds {
    are_equal(laws(declared.keys()), instance(pattern, bindings_of(values)), meaning(result))
  }

  spec equations = laws(declared.keys())
  spec start = instance(pattern, bindings_of(values))
  meter.visit(pattern, above)
  match pattern {
    :variable(name) => {
      proof equals_itself(equations, start)
      value_of(values, name, edit meter)
    }
    :apply(operator, patterns) => {
      spec filled = patterns.map(each => instance(each, bindings_of(values)))
      var parts = List<Flat>()
      for at, inner in patterns {
        invariant parts.size == at
          and every done in 0..at { are_equal(equations, filled[done], meaning(parts[done])) }

        parts.push(flatten_instance(declared, inner, values, edit meter, above + 1))
      }

      spec flattened = meanings(parts)
      term = apply(declared, operator, parts, edit meter)
      proof equal_arguments(equations, operator, filled, flattened)
      proof equals_by_way_of(equations, start, :apply(operator, flattened), meaning(term))
      term
    }
  }
}

// The fixed arrangement, whose operands are sorted and nested to the right.
pub fn nest(term: Flat, edit meter: Meter, above: Size = 0) -> Term fails Limit {
  claim if succeeds { result == meaning(term) }

  if term.kind == :sum {
    return nest_operands(term.name, term.parts, edit meter, above)
  }

  if above >= depth_limit { fail Limit.depth }
  meter.look_at_name(term.name)
  if term.kind == :variable { return :variable(term.name) }

  // allow(may-not-terminate): each level spends work, and fails at depth_limit.
  :apply(term.name, term.parts.map(part => nest(part, edit meter, above + 1)))
}

pub fn nest_operands(operator: Text, operands: [Flat], edit meter: Meter, above: Size) -> Term
    fails Limit {
  require not operands.is_empty()
  claim if succeeds { result == total(operator, meanings(operands)) }

  last = operands.size - 1
  var nested = nest(operands[last], edit meter, above + last)
  for at in reverse 0..last {
    invariant nested == total(operator, meanings(operands)[at..])

    meter.look_at_name(operator)
    nested = :apply(operator, [nest(operands[at], edit meter, above + at + 1), nested])
  }

  nested
}

// What a variable stands for.
pub data Value { variable: Flat, term: Flat }

pub fn find_value(values: [Value], name: Text, edit meter: Meter) -> Flat? fails Limit {
  meter.pay_to_look_up(name, values.size)
  (try values.first_where(each => each.variable.name == name)).term
}

// A variable with no value stands for itself. A value is paid for in full, though it's shared, so
// that no term is ever larger than the work that made it.
pub fn value_of(values: [Value], name: Text, edit meter: Meter) -> Flat fails Limit {
  claim if succeeds {
    meaning(result) == instance(:variable(name), bindings_of(values))
  }

  proof value_of_first(bindings_of(values), name)
  term = find_value(values, name, edit meter) else return build(:variable, name, [], edit meter)
  meter.spend(term.price)
  term
}

pub fn as_bindings(values: [Value], edit meter: Meter) -> List<Binding> fails Limit {
  values.map(each => {
    meter.look_at_name(each.variable.name)
    Binding { name: each.variable.name, value: nest(each.term, edit meter) }
  })
}
