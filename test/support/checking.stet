// How the scripts check answers and times. Work that isn't paid for gives no wrong answer, so it
// only shows as a call that takes many times its limit.
import completion { Budget, CutShort, complete, find_conflicts, parse_equations, parse_rules }

pub fn check(is_right: Bool, what: Str) {
  if not is_right { panic("wrong: {what}") }
}

pub data Timer {
  // The slowest that a call may spend its budget, after a second to read its input. Each script
  // allows about ten times what its calls take.
  work_per_ms: Int,
  // The operators that it declares in the calls that it makes.
  declared: List<Text> = [],
}

// Returns how long the call took.
pub fn Timer.time_call(self, what: Str, budget: Budget, call: fn(Budget)) -> Duration {
  start = Clock.monotonic()
  call(budget)
  taken = Clock.monotonic() - start
  if taken > 1s + Duration.from_ms(budget.work / @work_per_ms) {
    panic("{what} took {taken} on a budget of {budget.work}")
  }

  taken
}

// Times the call on budgets from next to nothing up to the default, which comes last.
pub fn Timer.check_times(self, what: Str, call: fn(Budget)) {
  for work in [10, 10_000, 300_000, Budget {}.work] { _ = @time_call(what, Budget { work }, call) }
}

pub fn Timer.time_completion(self, what: Str, laws: Str, ranking: [Text]) {
  given = parse_equations(laws)
  @check_times(what, budget => _ = complete(given, ranking, budget, @declared) catch e {
    panic("{e}")
  })
}

pub fn Timer.time_conflicts(self, what: Str, text: Str) {
  rules = parse_rules(text)
  @check_times(what, budget => _ = find_conflicts(rules, budget, @declared) catch e {
    if e is not CutShort { limit: :work, .. } { panic("{e}") }
  })
}
