// What the search does differently when operators are declared.
//
// Two rules can overlap in very many ways, and recording steps is costly. So a pair of rules waits
// for its turn, by which time one of them has often been retired, and steps are only recorded for
// an overlap whose sides don't meet.
import ../budget { Limit, Meter }
import ../engine { Engine, Pair, Side }
import ../lemmas { Lemma, Source }
import ../order { Ranking }
import ../recording { Derivation, rename_steps }
import ../sources { Sources }
import ../terms { Equation, Rule, Term }
import ./arranging { rearrange }
import ./flat { Flat }
import ./matching
import ./order as ac_order
import ./overlaps { Overlap }
import ./rewriter { Rewriter }

// What a comparison costs isn't known in advance, so it's paid for as it goes.
pub type EngineWithSums {
  ranking: Ranking,
  rewriter: Rewriter,
  pairs: Heap<WaitingPair> = Heap(),
  arrivals: Size = 0,
  // What's left of the pair whose turn it is. The next one is last.
  overlaps: List<WaitingOverlap> = [],
  // The flat forms of the equations that `find_rearranged` has looked at, by their lemmas' indexes.
  shapes: Map<Size, Flat> = Map(),
}

// `size` is that of the two left sides.
data WaitingPair { pair: Pair, size: Size, arrival: Size }

fn is_sooner(one: WaitingPair, other: WaitingPair) -> Bool {
  (one.size, one.arrival) < (other.size, other.arrival)
}

// A new rule may change the pair's right sides, so an overlap keeps the sources of the old ones.
data WaitingOverlap { overlap: Overlap, pair: Pair, outer: Source, inner: Source }

pub fn EngineWithSums.new(ranking: [Text], ac_operators: [Text]) -> EngineWithSums {
  EngineWithSums { ranking: Ranking(ranking), rewriter: Rewriter.empty(Set.of(ac_operators)) }
}

pub EngineWithSums is Engine {
  fn rule(self, number: Size) -> read Rule { @rewriter.rules[number] }

  fn add(edit self, rule: Rule, edit meter: Meter) {
    @pay_for_final_check(rule.left, rule.right, edit meter)
    @rewriter.add(rule, edit meter)
  }

  fn set_right(edit self, number: Size, right: Term, edit meter: Meter) {
    @pay_for_final_check(@rewriter.rules[number].left, right, edit meter)
    @rewriter.set_right(number, right)
  }

  fn retire(edit self, number: Size) { @rewriter.retire(number) }

  fn greater_side(self, equation: Equation, edit meter: Meter) -> Side {
    if @is_greater(equation.left, equation.right, edit meter) { return :left }
    if @is_greater(equation.right, equation.left, edit meter) { :right } else { :neither }
  }

  fn fits_within(self, pattern: Term, term: Term, edit meter: Meter) -> Bool {
    matching.fits_within(@flatten(pattern, edit meter), @flatten(term, edit meter), edit meter)
  }

  fn derive(self, term: Term, sources: Sources, edit meter: Meter) -> Derivation {
    @rewriter.derive(term, sources, edit meter)
  }

  fn take_overlaps(edit self, pair: Pair, _sources: Sources, edit meter: Meter) -> List<Lemma> {
    meter.spend(1)
    size = @rewriter.lefts[pair.outer].size + @rewriter.lefts[pair.inner].size
    @pairs.push(WaitingPair { pair, size, arrival: @arrivals }, is_sooner)
    @arrivals += 1
    []
  }

  fn next_put_off(
    edit self,
    active: Set<Size>,
    sources: Sources,
    edit meter: Meter,
  ) -> (Pair, Lemma)? {
    while @next_overlap(active, sources, edit meter) is some(next) {
      WaitingOverlap { overlap, pair, outer, inner } = next
      equation = Equation { left: overlap.outer.after, right: overlap.inner_result }
      if @rewriter.joins(equation, edit meter) { continue }
      steps = overlap.steps(@rewriter.declared, sources, outer, inner, edit meter)
      return (pair, Lemma { equation, steps })
    }

    none
  }

  fn find_rearranged(
    edit self,
    lemma: Lemma,
    indexes: [Size],
    lemmas: [Lemma],
    sources: Sources,
    edit meter: Meter,
  ) -> (Size, Lemma)? {
    shape = @shape_of(lemma.equation, edit meter)
    for index in indexes {
      meter.spend(1)
      equation = lemmas[index].equation
      if not @shapes.has(index) { @shapes[index] = @shape_of(equation, edit meter) }
      renaming = matching.find_renaming(shape, @shapes[index], edit meter) else continue
      left = meter.substitute(lemma.equation.left, renaming)
      right = meter.substitute(lemma.equation.right, renaming)
      before = rearrange(@rewriter.declared, sources, equation.left, left, edit meter)
      after = rearrange(@rewriter.declared, sources, right, equation.right, edit meter)
      var steps = copy lemma.steps
      rename_steps(edit steps, renaming)
      return (index, Lemma { equation, steps: before + steps + after })
    }

    none
  }
}

// The next overlap of two rules that are still active.
fn EngineWithSums.next_overlap(
  edit self,
  active: Set<Size>,
  sources: Sources,
  edit meter: Meter,
) -> WaitingOverlap? fails Limit {
  if @overlaps.last() is some(next) and not next.pair.is_among(active) { @overlaps.clear() }
  while @overlaps.is_empty() {
    pair = (try @pairs.pop(is_sooner)).pair
    if not pair.is_among(active) { continue }
    (outer, inner) = (sources.rule(pair.outer), sources.rule(pair.inner))
    var found = @rewriter.overlaps(pair.outer, pair.inner, edit meter)
    while found.pop() is some(overlap) {
      @overlaps.push(WaitingOverlap { overlap, pair, outer, inner })
    }
  }

  @overlaps.pop()
}

// Makes the comparison that the check will. Directing the equation may have cost something else,
// since its variables had other names then.
fn EngineWithSums.pay_for_final_check(self, left: Term, right: Term, edit meter: Meter)
    fails Limit {
  _ = @is_greater(left, right, edit meter)
}

fn EngineWithSums.is_greater(self, big: Term, small: Term, edit meter: Meter) -> Bool fails Limit {
  ac_order.is_greater_term(@ranking, @rewriter.declared, big, small, edit meter)
}

fn EngineWithSums.flatten(self, term: Term, edit meter: Meter) -> Flat fails Limit {
  flat.flatten(@rewriter.declared, term, edit meter)
}

// Both sides as one term.
fn EngineWithSums.shape_of(self, equation: Equation, edit meter: Meter) -> Flat fails Limit {
  sides = [equation.left, equation.right].map(side => @flatten(side, edit meter))
  flat.build(:apply, "=", sides, edit meter)
}
