// The completion procedure. It takes the smallest equation that's waiting, reduces it, directs it,
// uses the new rule to simplify the others, and queues that rule's overlaps.
//
// The budget can run out at any call of the meter, so an equation only leaves one place once the
// work of putting it in the next has been paid for.
import ./ac/engine as ac_engine { EngineWithSums }
import ./budget { Limit, Meter, price_of }
import ./engine { Engine, EngineWithoutSums, Pair }
import ./lemmas { Lemma, Source }
import ./recording { flip, join, keep_needed, restate, restate_in_full, tidy_names }
import ./sources { Sources }
import ./terms { Equation, Rule, Term, symbol_count }
import ./trades { Trades }

// Returns what was found, and the limit that stopped the search, if one did. `given` ends with the
// declared operators' laws.
pub fn find_rules(
  given: [Equation],
  ranking: [Text],
  ac_operators: [Text],
  max_rules: Size,
  edit meter: Meter,
) -> (Findings, Limit?) {
  sources = Sources(given, ac_operators)
  if ac_operators.is_empty() {
    Search { engine: EngineWithoutSums(ranking), max_rules, sources }.run(given, edit meter)
  } else {
    engine = EngineWithSums(ranking, ac_operators)
    Search { engine, max_rules, sources }.run(given, edit meter)
  }
}

type Search<E: Engine> {
  engine: E,
  max_rules: Size,
  // The numbers of the rules that haven't been retired.
  active: Set<Size> = Set(),
  lemmas: List<Lemma> = [],
  sources: Sources,
  // The lemmas that can't be directed. A later rule may yet change that.
  undirected: List<Size> = [],
  queue: Heap<Candidate> = Heap(),
  arrivals: Size = 0,
  trades: Trades = Trades(),
}

// An equation that's waiting.
data Candidate { lemma: Lemma, origin: Origin, size: Size, arrival: Size }

// It's either known already, or comes from an overlap of two rules.
type Origin = known(Source) | overlap(Pair)

// There are only so many equations of each size, so every one gets its turn.
fn is_sooner(one: Candidate, other: Candidate) -> Bool {
  (one.size, one.arrival) < (other.size, other.arrival)
}

fn Search.run(take self, given: [Equation], edit meter: Meter) -> (Findings, Limit?) {
  for index, equation in given[..@sources.first_law] { @enqueue_known(equation, :given(index)) }
  var reached: Limit? = none
  @saturate(edit meter) catch limit { reached = limit }
  (@into_findings(given), reached)
}

// Goes on until there are no more rules to find.
fn Search.saturate(edit self, edit meter: Meter) fails Limit {
  @settle_all(edit meter)

  // Taking each overlap once is only enough if every equation gets directed. Otherwise the rules
  // still disagree, and later ones may reduce an old overlap to something new.
  var rules_seen: Size = 0
  while not @undirected.is_empty() and rules_seen < @rule_count() {
    rules_seen = @rule_count()
    numbers = @active.keys()
    for outer in numbers {
      for inner in numbers { @enqueue_overlaps(outer, inner, edit meter) }
    }

    @settle_all(edit meter)
  }
}

fn Search.settle_all(edit self, edit meter: Meter) fails Limit {
  @empty_queue(edit meter)

  // Each is settled before the next is looked at, since one new rule often reconciles many.
  while @engine.next_put_off(@active, @sources, edit meter) is some((pair, lemma)) {
    @enqueue(lemma, :overlap(pair))
    @empty_queue(edit meter)
  }
}

// This includes the rules that have been retired.
fn Search.rule_count(self) -> Size { @sources.lemma_of_rule.size }

fn Search.empty_queue(edit self, edit meter: Meter) fails Limit {
  while @queue.peek() is some(next) {
    match next.origin {
      :known(source) => {
        lemma = restate_in_full(next.lemma.equation, source, edit meter)
        @settle(@simplify(lemma, edit meter), edit meter)
      }
      // Only the overlaps of rules that last have to be reconciled.
      :overlap(pair) if pair.is_among(@active) =>
        @settle(@simplify(next.lemma, edit meter), edit meter)
      :overlap(_) => _ = @queue.pop(is_sooner)
    }
  }
}

// Replaces the first equation in the queue with `lemma`, as a rule if it can be directed.
fn Search.settle(edit self, take lemma: Lemma, edit meter: Meter) fails Limit {
  if lemma.equation.left == lemma.equation.right {
    @trade_first(lemma, none)
    return
  }

  match @engine.greater_side(lemma.equation, edit meter) {
    :left => @adopt(tidy_names(lemma, edit meter), edit meter)
    :right => @adopt(tidy_names(flip(lemma), edit meter), edit meter)
    :neither => @set_aside(tidy_names(lemma, edit meter), edit meter)
  }
}

fn Search.set_aside(edit self, take lemma: Lemma, edit meter: Meter) fails Limit {
  price = price_of(lemma.equation.left) + price_of(lemma.equation.right)
  meter.spend(@undirected.size * (1 + price / 8))
  for version in [lemma, tidy_names(flip(lemma), edit meter)] {
    if @undirected.find_where(index => @lemmas[index].equation == version.equation) is some(at) {
      @trade_first(version, @undirected[at])
      return
    }

    rearranged = @engine.find_rearranged(version, @undirected, @lemmas, @sources, edit meter)
    if rearranged is some((twin, reworded)) {
      @trade_first(reworded, twin)
      return
    }
  }

  index = @record(lemma)
  @trade_first(lemma, index)
  @undirected.push(index)
}

// Takes the first equation off the queue, now that it has been simplified to `simpler`.
fn Search.trade_first(edit self, simpler: Lemma, replacement: Size?) {
  first = @queue.pop(is_sooner) else panic("no equation is waiting")
  if first.origin is :known(source) {
    @trades.add(source, first.lemma.equation, simpler, replacement)
  }
}

fn Search.adopt(edit self, take lemma: Lemma, edit meter: Meter) fails Limit {
  rule = Rule { left: lemma.equation.left, right: lemma.equation.right }
  var outdated = List<Size>()
  for number in @active {
    if @engine.fits_within(rule.left, @engine.rule(number).left, edit meter) {
      outdated.push(number)
    }
  }

  if @active.size - outdated.size >= @max_rules { fail Limit.rules }
  @engine.add(rule, edit meter)

  index = @record(lemma)
  @trade_first(lemma, index)
  for number in outdated {
    @engine.retire(number)
    @active.retain(other => other != number)
    @reconsider(@sources.lemma_of_rule[number])
  }

  newest = @rule_count()
  @active.add(newest)
  @sources.lemma_of_rule.push(index)
  @reconsider_undirected(rule.left, edit meter)
  for number in @active.keys() {
    if @engine.fits_within(rule.left, @engine.rule(number).right, edit meter) {
      @reduce_right_side(number, edit meter)
    }
  }

  for number in @active.keys() {
    @enqueue_overlaps(newest, number, edit meter)
    if number != newest { @enqueue_overlaps(number, newest, edit meter) }
  }
}

// Queues the undirected equations that a new rule's left side fits.
fn Search.reconsider_undirected(edit self, pattern: Term, edit meter: Meter) fails Limit {
  for at in reverse 0..@undirected.size {
    equation = @lemmas[@undirected[at]].equation
    if @engine.fits_within(pattern, equation.left, edit meter)
        or @engine.fits_within(pattern, equation.right, edit meter) {
      @reconsider(@undirected.remove(at))
    }
  }
}

fn Search.reduce_right_side(edit self, number: Size, edit meter: Meter) fails Limit {
  index = @sources.lemma_of_rule[number]
  var lemma = restate_in_full(@lemmas[index].equation, :lemma(index), edit meter)
  (right, steps) = @engine.derive(lemma.equation.right, @sources, edit meter)
  @engine.set_right(number, right, edit meter)
  lemma.equation.right = right
  lemma.steps.append(steps)
  simpler = tidy_names(lemma, edit meter)
  @sources.lemma_of_rule[number] = @record(simpler)
  @trades.add(:lemma(index), @lemmas[index].equation, simpler, @sources.lemma_of_rule[number])
}

fn Search.enqueue_overlaps(edit self, outer: Size, inner: Size, edit meter: Meter) fails Limit {
  pair = Pair { outer, inner }
  lemmas = @engine.take_overlaps(pair, @sources, edit meter)
  for lemma in take lemmas { @enqueue(lemma, :overlap(pair)) }
}

// Reduces both sides.
fn Search.simplify(self, lemma: Lemma, edit meter: Meter) -> Lemma fails Limit {
  left = @engine.derive(lemma.equation.left, @sources, edit meter)
  right = @engine.derive(lemma.equation.right, @sources, edit meter)
  join(left, lemma.steps, right)
}

// Returns the lemma's index.
fn Search.record(edit self, take lemma: Lemma) -> Size {
  @lemmas.push(lemma)
  @lemmas.size - 1
}

fn Search.reconsider(edit self, index: Size) {
  @enqueue_known(@lemmas[index].equation, :lemma(index))
}

// This isn't paid for, so it leaves the equation's variables to be listed when its turn comes.
fn Search.enqueue_known(edit self, equation: Equation, source: Source) {
  @enqueue(restate(equation, source), :known(source))
}

fn Search.enqueue(edit self, take lemma: Lemma, origin: Origin) {
  size = symbol_count(lemma.equation.left) + symbol_count(lemma.equation.right)
  @queue.push(Candidate { lemma, origin, size, arrival: @arrivals }, is_sooner)
  @arrivals += 1
}

// What a search has found. `rules` and `leftover` are indexes into `lemmas`, and together they say
// all that the given equations do. `way_back` shows that: it takes the rules, the leftovers and
// then any declared operators' laws as its given equations, and its last lemmas are the set's.
pub data Findings {
  lemmas: List<Lemma>,
  rules: List<Size>,
  leftover: List<Size>,
  way_back: List<Lemma>,
}

// The undirected equations come first among the leftovers. Waiting overlaps are left out, since
// they can be found again from the rules. The rules are read from their lemmas, since a limit may
// have left the engine with a right side that no lemma states yet.
fn Search.into_findings(take self, given: [Equation]) -> Findings {
  rules = @active.map(number => @sources.lemma_of_rule[number])
  var leftover = copy @undirected, held = (rules + leftover).map(index => Source.lemma(index))
  while @queue.pop(is_sooner) is some(candidate) {
    :known(source) = candidate.origin else continue
    held.push(source)
    leftover.push(@record(candidate.lemma))
  }

  for index in @sources.first_law..given.size { held.push(:given(index)) }
  way_back = (take @trades).way_back(given, held)
  (lemmas, new_indexes) = keep_needed(take @lemmas, rules + leftover)
  Findings {
    lemmas,
    rules: rules.map(index => new_indexes[index]),
    leftover: leftover.map(index => new_indexes[index]),
    way_back,
  }
}
