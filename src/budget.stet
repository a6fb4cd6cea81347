// What a call may spend, and the meter that counts it.
import ./terms { Binding, Term, depth_limit }

pub data Budget {
  // A unit is about one operator or variable that's built or looked at. This limits both time and
  // memory, and is counted the same on every machine.
  work: Size = 10_000_000,
  // The most rules that completion may hold at once.
  rules: Size = 1_000,
}

// What ran out. `depth` means that a term was nested more deeply than `depth_limit`.
pub type Limit = work | rules | depth

Limit is Shown {
  fn text(self) -> Text {
    match self {
      :work => "the budget's `work` ran out"
      :rules => "the budget's `rules` ran out"
      :depth => "a term is nested more than {depth_limit} deep"
    }
  }
}

pub type Meter { work_left: Size }

pub fn Meter.new(budget: Budget) -> Meter { Meter { work_left: budget.work } }

pub fn Meter.spend(edit self, work: Size) fails Limit {
  if work > @work_left { fail Limit.work }
  @work_left -= work
}

// Pays for one symbol that has `above` operators above it.
pub fn Meter.visit(edit self, above: Size) fails Limit {
  if above >= depth_limit { fail Limit.depth }
  @spend(1)
}

// Pays for finding a variable in a list, where a name costs far less to pass over than a symbol.
pub fn Meter.pay_to_look_up(edit self, among: Size) fails Limit { @spend(among / 8) }

// Pays for a term that has `above` operators above it, and returns its number of symbols.
pub fn Meter.measure(edit self, term: Term, above: Size = 0) -> Size fails Limit {
  // allow(may-not-terminate): each level spends work, and fails at depth_limit.
  @measure_instance(term, [], above)
}

// The same, for the term that substituting would build. A term can double in size with each
// substitution, so it has to be paid for before it's built.
pub fn Meter.measure_instance(
  edit self,
  pattern: Term,
  bindings: [Binding],
  above: Size = 0,
) -> Size fails Limit {
  if pattern is :variable(name) {
    @pay_to_look_up(bindings.size)
    if bindings.first_where(each => each.name == name) is some(found) {
      return @measure(found.value, above)
    }
  }

  @visit(above)
  var size: Size = 1
  if pattern is :apply(_, arguments) {
    for argument in arguments { size += @measure_instance(argument, bindings, above + 1) }
  }

  size
}

// Pays for a substitution, and then makes it.
pub fn Meter.substitute(edit self, pattern: Term, bindings: [Binding]) -> Term fails Limit {
  _ = @measure_instance(pattern, bindings)
  terms.substitute(pattern, bindings)
}
