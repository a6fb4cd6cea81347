// The completion procedure. It takes the smallest equation that's waiting, reduces it, directs it,
// uses the new rule to simplify the others, and queues that rule's overlaps.
//
// The budget can run out at any call of the meter, so an equation only leaves one place once the
// work of putting it in the next has been paid for.
part ac/search

import ./ac/arranging { rearrange }
import ./ac/flat { Flat }
import ./ac/matching as ac_matching
import ./ac/order as ac_order
import ./ac/rewriter as ac_rewriter
import ./budget { Budget, Limit, Meter, price_of }
import ./lemmas { Lemma, Source, Step }
import ./matching { fits_within }
import ./order { Ranking, is_greater }
import ./overlaps { find_overlaps }
import ./recording { flip, keep_needed, rename_steps, restate, restate_in_full, steps_for }
import ./recording { tidy_names, undo }
import ./rewriter { Reduction, Rewrite, Rewriter }
import ./sources { Sources }
import ./terms { Equation, Rule, Term, symbol_count }
import ./trades { Trades }

pub type Search {
  ranking: Ranking,
  max_rules: Size,
  lemmas: List<Lemma> = [],
  rewriter: Rewriter = Rewriter([]),
  sources: Sources,
  // The lemmas that can't be directed. A later rule may yet change that.
  undirected: List<Size> = [],
  queue: Heap<Candidate> = Heap(),
  arrivals: Size = 0,
  trades: Trades = Trades(),
  // If any operators are declared, this has the same rules as `rewriter`, and does its work.
  ac: ac_rewriter.Rewriter,
  pairs: Heap<Pair> = Heap(),
  // The flat forms of the undirected equations, by their lemmas' indexes.
  shapes: Map<Size, Flat> = Map(),
}

// An equation that's waiting.
data Candidate { lemma: Lemma, origin: Origin, size: Size, arrival: Size }

// It's either known already, or comes from an overlap of the rules with these two numbers.
type Origin = known(Source) | overlap(Size, Size)

// There are only so many equations of each size, so every one gets its turn.
fn is_sooner(one: Candidate, other: Candidate) -> Bool {
  (one.size, one.arrival) < (other.size, other.arrival)
}

// `given` ends with the declared operators' laws.
pub fn Search.new(
  given: [Equation],
  ranking: [Text],
  budget: Budget,
  ac_operators: [Text] = [],
) -> Search {
  var search = Search {
    ranking: Ranking(ranking),
    max_rules: budget.rules,
    ac: ac_rewriter.Rewriter.empty(Set.of(ac_operators)),
    sources: Sources(given, ac_operators),
  }

  for index, equation in given[..search.sources.first_law] {
    search.enqueue_known(equation, :given(index))
  }

  search
}

// Goes on until there are no more rules to find.
pub fn Search.run(edit self, edit meter: Meter) fails Limit {
  @settle_all(edit meter)

  // Taking each overlap once is only enough if every equation gets directed. Otherwise the rules
  // still disagree, and later ones may reduce an old overlap to something new.
  var rules_seen: Size = 0
  while not @undirected.is_empty() and rules_seen < @rewriter.rules.size {
    rules_seen = @rewriter.rules.size
    numbers = @rewriter.active.keys()
    for outer in numbers {
      for inner in numbers { @enqueue_overlaps(outer, inner, edit meter) }
    }

    @settle_all(edit meter)
  }
}

fn Search.settle_all(edit self, edit meter: Meter) fails Limit {
  @empty_queue(edit meter)
  while @pairs.pop(is_sooner_pair) is some(pair) { @settle_overlaps(pair, edit meter) }
}

fn Search.are_active(self, outer: Size, inner: Size) -> Bool {
  @rewriter.active.has(outer) and @rewriter.active.has(inner)
}

fn Search.empty_queue(edit self, edit meter: Meter) fails Limit {
  while @queue.peek() is some(next) {
    match next.origin {
      :known(source) => {
        lemma = restate_in_full(next.lemma.equation, source, edit meter)
        @settle(@simplify(lemma, edit meter), edit meter)
      }
      // Only the overlaps of rules that last have to be reconciled.
      :overlap(outer, inner) if @are_active(outer, inner) =>
        @settle(@simplify(next.lemma, edit meter), edit meter)
      :overlap(_, _) => _ = @queue.pop(is_sooner)
    }
  }
}

// Replaces the first equation in the queue with `lemma`, as a rule if it can be directed.
fn Search.settle(edit self, take lemma: Lemma, edit meter: Meter) fails Limit {
  if lemma.equation.left == lemma.equation.right {
    @trade_first(lemma, none)
    return
  }

  if not @has_sums() {
    meter.pay_to_compare(lemma.equation.left, lemma.equation.right)
  }

  if @is_greater(lemma.equation.left, lemma.equation.right, edit meter) {
    @adopt(tidy_names(lemma, edit meter), edit meter)
  } else if @is_greater(lemma.equation.right, lemma.equation.left, edit meter) {
    @adopt(tidy_names(flip(lemma), edit meter), edit meter)
  } else {
    @set_aside(tidy_names(lemma, edit meter), edit meter)
  }
}

// Without sums, the caller pays for this in advance.
fn Search.is_greater(self, big: Term, small: Term, edit meter: Meter) -> Bool fails Limit {
  if not @has_sums() { return is_greater(@ranking, big, small) }
  ac_order.is_greater_term(@ranking, @ac.declared, big, small, edit meter)
}

// Pays for comparing a rule's sides when it's checked, at the end.
fn Search.pay_to_check(self, left: Term, right: Term, edit meter: Meter) fails Limit {
  if @has_sums() {
    _ = @is_greater(left, right, edit meter)
  } else {
    meter.pay_to_compare(left, right)
  }
}

fn Search.fits_within(self, pattern: Term, term: Term, edit meter: Meter) -> Bool fails Limit {
  if not @has_sums() { return fits_within(pattern, term, edit meter) }
  ac_matching.fits_within(@flatten(pattern, edit meter), @flatten(term, edit meter), edit meter)
}

fn Search.set_aside(edit self, take lemma: Lemma, edit meter: Meter) fails Limit {
  price = price_of(lemma.equation.left) + price_of(lemma.equation.right)
  meter.spend(@undirected.size * (1 + price / 8))
  for version in [lemma, tidy_names(flip(lemma), edit meter)] {
    if @undirected.find_where(index => @lemmas[index].equation == version.equation) is some(at) {
      @trade_first(version, @undirected[at])
      return
    }

    if @has_sums() and @find_twin(version, edit meter) is some((twin, reworded)) {
      @trade_first(reworded, twin)
      return
    }
  }

  index = @record(lemma)
  @trade_first(lemma, index)
  @undirected.push(index)
}

// Takes the first equation off the queue, now that it has been simplified to `simpler`.
fn Search.trade_first(edit self, simpler: Lemma, replacement: Size?) {
  first = @queue.pop(is_sooner) else panic("no equation is waiting")
  if first.origin is :known(source) {
    @trades.add(source, first.lemma.equation, simpler, replacement)
  }
}

fn Search.adopt(edit self, take lemma: Lemma, edit meter: Meter) fails Limit {
  rule = Rule { left: lemma.equation.left, right: lemma.equation.right }
  var outdated = List<Size>()
  for number in @rewriter.active {
    if @fits_within(rule.left, @rewriter.rules[number].left, edit meter) { outdated.push(number) }
  }

  if @rewriter.active.size - outdated.size >= @max_rules { fail Limit.rules }
  if @has_sums() {
    // Renaming the variables may have changed what it costs to compare the sides.
    @pay_to_check(rule.left, rule.right, edit meter)
    @ac.add(rule, edit meter)
    for number in outdated { @ac.retire(number) }
  }

  index = @record(lemma)
  @trade_first(lemma, index)
  for number in outdated {
    @rewriter.retire(number)
    @reconsider(@sources.lemma_of_rule[number])
  }

  newest = @rewriter.add(rule)
  @sources.lemma_of_rule.push(index)
  @reconsider_undirected(rule.left, edit meter)
  for number in @rewriter.active.keys() {
    if @fits_within(rule.left, @rewriter.rules[number].right, edit meter) {
      @reduce_right_side(number, edit meter)
    }
  }

  for number in @rewriter.active.keys() {
    @enqueue_overlaps(newest, number, edit meter)
    if number != newest { @enqueue_overlaps(number, newest, edit meter) }
  }
}

// Queues the undirected equations that a new rule's left side fits.
fn Search.reconsider_undirected(edit self, pattern: Term, edit meter: Meter) fails Limit {
  for at in reverse 0..@undirected.size {
    equation = @lemmas[@undirected[at]].equation
    if @fits_within(pattern, equation.left, edit meter)
        or @fits_within(pattern, equation.right, edit meter) {
      @reconsider(@undirected.remove(at))
    }
  }
}

fn Search.reduce_right_side(edit self, number: Size, edit meter: Meter) fails Limit {
  index = @sources.lemma_of_rule[number]
  var lemma = restate_in_full(@lemmas[index].equation, :lemma(index), edit meter)
  (right, steps) = @derive(lemma.equation.right, edit meter)
  @pay_to_check(lemma.equation.left, right, edit meter)
  lemma.equation.right = right
  lemma.steps.append(steps)
  simpler = tidy_names(lemma, edit meter)
  @sources.lemma_of_rule[number] = @record(simpler)
  @trades.add(:lemma(index), @lemmas[index].equation, simpler, @sources.lemma_of_rule[number])
  if @has_sums() { @ac.set_right(number, right) }
  @rewriter.set_right(number, right)
}

fn Search.enqueue_overlaps(edit self, outer: Size, inner: Size, edit meter: Meter) fails Limit {
  if @has_sums() { return @enqueue_pair(outer, inner, edit meter) }
  overlaps = find_overlaps(@rewriter.rules[outer], @rewriter.rules[inner], edit meter)
  for overlap in take overlaps {
    left = @rewriter.reduce(overlap.outer_result, edit meter)
    right = @rewriter.reduce(overlap.inner_result, edit meter)
    if left.result == right.result { continue }
    up = Rewrite { rule: outer, position: [], bindings: overlap.outer_bindings }
    down = Rewrite { rule: inner, position: overlap.position, bindings: overlap.inner_bindings }
    steps = undo(steps_for([up], @sources)) + steps_for([down], @sources)
    @enqueue(join(@derivation(left), steps, @derivation(right)), :overlap(outer, inner))
  }
}

// Reduces both sides.
fn Search.simplify(self, lemma: Lemma, edit meter: Meter) -> Lemma fails Limit {
  left = @derive(lemma.equation.left, edit meter)
  right = @derive(lemma.equation.right, edit meter)
  join(left, lemma.steps, right)
}

// What a term has come to, and the steps that led there.
type Derivation = (Term, List<Step>)

fn Search.derive(self, term: Term, edit meter: Meter) -> Derivation fails Limit {
  if not @has_sums() { return @derivation(@rewriter.reduce(term, edit meter)) }
  @ac.derive(term, @sources, edit meter)
}

fn Search.derivation(self, take reduction: Reduction) -> Derivation {
  (take reduction.result, steps_for(take reduction.rewrites, @sources))
}

// Equates what two terms have come to, given the steps that lead from one to the other.
fn join(take left: Derivation, steps: [Step], take right: Derivation) -> Lemma {
  Lemma {
    equation: Equation { left: left.0, right: right.0 },
    steps: undo(left.1) + steps + right.1,
  }
}

// Returns the lemma's index.
fn Search.record(edit self, take lemma: Lemma) -> Size {
  @lemmas.push(lemma)
  @lemmas.size - 1
}

fn Search.reconsider(edit self, index: Size) {
  @enqueue_known(@lemmas[index].equation, :lemma(index))
}

// This isn't paid for, so it leaves the equation's variables to be listed when its turn comes.
fn Search.enqueue_known(edit self, equation: Equation, source: Source) {
  @enqueue(restate(equation, source), :known(source))
}

fn Search.enqueue(edit self, take lemma: Lemma, origin: Origin) {
  size = symbol_count(lemma.equation.left) + symbol_count(lemma.equation.right)
  @queue.push(Candidate { lemma, origin, size, arrival: @arrivals }, is_sooner)
  @arrivals += 1
}

// What a search has found. `rules` and `leftover` are indexes into `lemmas`, and together they say
// all that the given equations do. `way_back` shows that: it takes the rules, the leftovers and
// then any declared operators' laws as its given equations, and its last lemmas are the set's.
pub data Findings {
  lemmas: List<Lemma>,
  rules: List<Size>,
  leftover: List<Size>,
  way_back: List<Lemma>,
}

// The undirected equations come first among the leftovers. Waiting overlaps are left out, since
// they can be found again from the rules. `given` ends with the declared operators' laws.
pub fn Search.into_findings(take self, given: [Equation]) -> Findings {
  rules = @rewriter.active.map(number => @sources.lemma_of_rule[number])
  var leftover = copy @undirected, held = (rules + leftover).map(index => Source.lemma(index))
  while @queue.pop(is_sooner) is some(candidate) {
    :known(source) = candidate.origin else continue
    held.push(source)
    leftover.push(@record(candidate.lemma))
  }

  for index in @sources.first_law..given.size { held.push(:given(index)) }
  way_back = (take @trades).way_back(given, held)
  (lemmas, new_indexes) = keep_needed(take @lemmas, rules + leftover)
  Findings {
    lemmas,
    rules: rules.map(index => new_indexes[index]),
    leftover: leftover.map(index => new_indexes[index]),
    way_back,
  }
}
