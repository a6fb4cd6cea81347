// What a call may spend, and the meter that counts it.
import ./terms { Binding, Term, depth_limit, symbol_count }
import ./theory/forks { names_all }
import ./theory/rewriting { instance, unbound_term_stays, value_of_first, weight }

pub data Budget {
  // A unit is about one operator or variable that's built or looked at, or 32 bytes of a long name.
  // This limits both time and memory, and is counted the same on every machine.
  work: Size = 10_000_000,
  // The most rules that completion may hold at once.
  rules: Size = 1_000,
}

// What ran out. `depth` means that a term was nested more deeply than `depth_limit`.
pub type Limit = work | rules | depth

Limit is Shown {
  fn text(self) -> Text {
    match self {
      :work => "the budget's `work` ran out"
      :rules => "the budget's `rules` ran out"
      :depth => "a term is nested more than {depth_limit} deep"
    }
  }
}

// What a name costs on top of its symbol's unit. Each use copies, hashes or compares all of it.
pub fn surcharge(name: Str) -> Size { name.size / 32 }

fn all_surcharges(term: Term) -> Size {
  match term {
    :variable(name) => surcharge(name)
    :apply(operator, arguments) => surcharge(operator) + arguments.sum(each => all_surcharges(each))
  }
}

// What it costs to look at all of a term.
pub fn price_of(term: Term) -> Size { symbol_count(term) + all_surcharges(term) }

pub type Meter { work_left: Size }
  // Work is never given back.
  claim every method { @work_left <= old @work_left }

pub fn Meter.new(budget: Budget) -> Meter {
  claim result.work_left == budget.work

  Meter { work_left: budget.work }
}

// For work that takes no budget, or that has been paid for already.
pub fn Meter.unlimited() -> Meter { Meter { work_left: Size.largest() } }

pub fn Meter.spend(edit self, work: Size) fails Limit {
  claim succeeds == (work <= old @work_left)
  claim if succeeds { @work_left == old @work_left - work }

  if work > @work_left { fail Limit.work }
  @work_left -= work
}

// Pays for the symbol at the top of a term.
pub fn Meter.look_at(edit self, term: Term) fails Limit {
  match term {
    :variable(name) | :apply(name, _) => @spend(1 + surcharge(name))
  }
}

// The same, given the symbol's name.
pub fn Meter.look_at_name(edit self, name: Str) fails Limit { @spend(1 + surcharge(name)) }

// Pays for making a list of numbers or of shared terms, which cost far less to copy than symbols.
pub fn Meter.pay_to_list(edit self, count: Size) fails Limit { @spend(1 + count / 8) }

// The same as `look_at`, for a symbol that has `above` operators above it.
pub fn Meter.visit(edit self, term: Term, above: Size) fails Limit {
  if above >= depth_limit { fail Limit.depth }
  @look_at(term)
}

// Pays for finding a variable in a list, where a name costs far less to pass over than a symbol.
pub fn Meter.pay_to_look_up(edit self, name: Str, among: Size) fails Limit {
  @spend(among / 8)
  @spend(total(surcharge(name), times: 1 + among / 8))
}

// Pays for comparing two terms by the order, which may look at each pair of their symbols.
pub fn Meter.pay_to_compare(edit self, one: Term, other: Term) fails Limit {
  spec price = max(price_of(one) * weight(other), price_of(other) * weight(one))

  claim succeeds == (price <= old @work_left)
  claim if succeeds { @work_left == old @work_left - price }
  claim if succeeds { @work_left <= old @work_left - weight(one) * weight(other) }

  for_one = total(price_of(one), times: symbol_count(other))
  for_other = total(price_of(other), times: symbol_count(one))
  @spend(max(for_one, for_other))
}

// No budget covers a total that's too large to count.
fn total(price: Size, times: Size) -> Size fails Limit {
  Size.of(price.checked_mul(times) else fail Limit.work) else fail Limit.work
}

// Pays for a term that has `above` operators above it, and returns its number of symbols.
pub fn Meter.measure(edit self, term: Term, above: Size = 0) -> Size fails Limit {
  claim if succeeds {
    result == weight(term) and @work_left <= old @work_left - result
  }

  claim if succeeds { name_bytes(term) <= 32 * (old @work_left - @work_left) }

  proof unbound_term_stays(term)

  // allow(may-not-terminate): each level spends work, and fails at depth_limit.
  @measure_instance(term, [], above)
}

// The same, for the term that substituting would build. A term can double in size with each
// substitution, so it has to be paid for before it's built.
pub fn Meter.measure_instance(
  edit self,
  pattern: Term,
  bindings: [Binding],
  above: Size = 0,
) -> Size fails Limit {
  claim if succeeds { result == weight(instance(pattern, bindings)) }
  claim if succeeds { @work_left <= old @work_left - result }
  claim if succeeds {
    name_bytes(instance(pattern, bindings)) <= 32 * (old @work_left - @work_left)
  }

  if pattern is :variable(name) {
    @pay_to_look_up(name, bindings.size)
    proof value_of_first(bindings, name)
    if bindings.first_where(each => each.name == name) is some(found) {
      return @measure(found.value, above)
    }
  }

  @visit(pattern, above)
  var size: Size = 1
  if pattern is :apply(operator, arguments) {
    spec filled = arguments.map(argument => instance(argument, bindings))
    for at, argument in arguments {
      invariant filled[..at].sum(each => name_bytes(each)) + operator.size
        <= 32 * (old @work_left - @work_left)

      size += @measure_instance(argument, bindings, above + 1)
    }
  }

  size
}

// The length of all of a term's names together.
spec fn name_bytes(term: Term) -> Int {
  match term {
    :variable(name) => name.size
    :apply(operator, arguments) => operator.size + arguments.sum(argument => name_bytes(argument))
  }
}

// Pays for a substitution, and then makes it.
pub fn Meter.substitute(edit self, pattern: Term, bindings: [Binding]) -> Term fails Limit {
  claim if succeeds { @work_left <= old @work_left - weight(result) }
  claim if succeeds { name_bytes(result) <= 32 * (old @work_left - @work_left) }

  _ = @measure_instance(pattern, bindings)
  terms.substitute(pattern, bindings)
}

// Adds the term's variables that `names` doesn't have yet, from left to right. Finding each one
// among the others costs as much as it later does to substitute for it, so this pays for both.
pub fn Meter.add_variables(edit self, edit names: List<Text>, term: Term) fails Limit {
  claim if succeeds { names_all(names, term) }
  claim every name in old names { names.has(name) }

  @spend(1)
  match term {
    :variable(name) => {
      @pay_to_look_up(name, names.size)
      if not names.has(name) { names.push(name) }
    }
    :apply(_, arguments) => for argument in arguments { @add_variables(edit names, argument) }
  }
}

// The variables of two sides, each once, from left to right.
pub fn Meter.variables_of(edit self, left: Term, right: Term) -> List<Text> fails Limit {
  claim if succeeds { names_all(result, left) and names_all(result, right) }

  var names = List<Text>()
  @add_variables(edit names, left)
  @add_variables(edit names, right)
  names
}
