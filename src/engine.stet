// The part of the search that depends on whether operators are declared, and how it's done when
// none is. ac/engine.stet has the other way.
import ./budget { Limit, Meter }
import ./lemmas { Lemma }
import ./matching
import ./order { Ranking, is_greater }
import ./overlaps { find_overlaps }
import ./recording { Derivation, join, steps_for, undo }
import ./rewriter { Reduction, Rewrite, Rewriter }
import ./sources { Sources }
import ./terms { Equation, Rule, Term }

// Holds the search's rules, which are numbered in the order that they're added.
//
// The engine pays for every comparison. That includes the one of each rule's sides when the
// findings are checked, which can't use the meter, since the budget may have run out by then.
pub trait Engine {
  rule(self, number: Size) -> read Rule
  add(edit self, rule: Rule, edit meter: Meter) fails Limit
  set_right(edit self, number: Size, right: Term, edit meter: Meter) fails Limit
  retire(edit self, number: Size)

  greater_side(self, equation: Equation, edit meter: Meter) -> Side fails Limit

  // Whether the pattern fits the term or any part of it.
  fits_within(self, pattern: Term, term: Term, edit meter: Meter) -> Bool fails Limit

  // Applies the rules until none fits.
  derive(self, term: Term, sources: Sources, edit meter: Meter) -> Derivation fails Limit

  // Takes on the overlaps of two rules. Each one whose sides don't meet gives an equation, which is
  // either returned now or put off until `next_put_off`.
  take_overlaps(edit self, pair: Pair, sources: Sources, edit meter: Meter) -> List<Lemma>
    fails Limit

  // The next of those that were put off, among the rules that are still active.
  next_put_off(edit self, active: Set<Size>, sources: Sources, edit meter: Meter) -> (Pair, Lemma)?
    fails Limit

  // Looks among the lemmas with these indexes for one that only differs from `lemma` in its
  // arrangement and its variables' names. Returns its index, and `lemma` in that form.
  find_rearranged(
    edit self,
    lemma: Lemma,
    indexes: [Size],
    lemmas: [Lemma],
    sources: Sources,
    edit meter: Meter,
  ) -> (Size, Lemma)? fails Limit
}

pub type Side = left | right | neither

// The numbers of two rules that may overlap.
pub data Pair { outer: Size, inner: Size }

pub fn Pair.is_among(self, numbers: Set<Size>) -> Bool {
  numbers.has(@outer) and numbers.has(@inner)
}

// A comparison is paid for in advance, at a price that covers both directions and the final check.
pub type EngineWithoutSums { ranking: Ranking, rewriter: Rewriter }

pub fn EngineWithoutSums.new(ranking: [Text]) -> EngineWithoutSums {
  EngineWithoutSums { ranking: Ranking(ranking), rewriter: Rewriter([]) }
}

pub EngineWithoutSums is Engine {
  fn rule(self, number: Size) -> read Rule { @rewriter.rules[number] }

  // `greater_side` has paid for these sides.
  fn add(edit self, rule: Rule, edit _meter: Meter) { @rewriter.add(rule) }

  fn set_right(edit self, number: Size, right: Term, edit meter: Meter) {
    meter.pay_to_compare(@rewriter.rules[number].left, right)
    @rewriter.set_right(number, right)
  }

  fn retire(edit self, number: Size) { @rewriter.retire(number) }

  fn greater_side(self, equation: Equation, edit meter: Meter) -> Side {
    meter.pay_to_compare(equation.left, equation.right)
    if is_greater(@ranking, equation.left, equation.right) { return :left }
    if is_greater(@ranking, equation.right, equation.left) { :right } else { :neither }
  }

  fn fits_within(self, pattern: Term, term: Term, edit meter: Meter) -> Bool {
    matching.fits_within(pattern, term, edit meter)
  }

  fn derive(self, term: Term, sources: Sources, edit meter: Meter) -> Derivation {
    derivation(@rewriter.reduce(term, edit meter), sources)
  }

  fn take_overlaps(edit self, pair: Pair, sources: Sources, edit meter: Meter) -> List<Lemma> {
    Pair { outer, inner } = pair
    var lemmas = List<Lemma>()
    overlaps = find_overlaps(@rewriter.rules[outer], @rewriter.rules[inner], edit meter)
    for overlap in take overlaps {
      left = @rewriter.reduce(overlap.outer_result, edit meter)
      right = @rewriter.reduce(overlap.inner_result, edit meter)
      if left.result == right.result { continue }
      up = Rewrite { rule: outer, position: [], bindings: overlap.outer_bindings }
      down = Rewrite { rule: inner, position: overlap.position, bindings: overlap.inner_bindings }
      steps = undo(steps_for([up], sources)) + steps_for([down], sources)
      lemmas.push(join(derivation(left, sources), steps, derivation(right, sources)))
    }

    lemmas
  }

  // Two rules have few overlaps, so none is put off.
  fn next_put_off(
    edit self,
    _active: Set<Size>,
    _sources: Sources,
    edit _meter: Meter,
  ) -> (Pair, Lemma)? {
    none
  }

  // A term has no other arrangements.
  fn find_rearranged(
    edit self,
    _lemma: Lemma,
    _indexes: [Size],
    _lemmas: [Lemma],
    _sources: Sources,
    edit _meter: Meter,
  ) -> (Size, Lemma)? {
    none
  }
}

fn derivation(take reduction: Reduction, sources: Sources) -> Derivation {
  (take reduction.result, steps_for(take reduction.rewrites, sources))
}
