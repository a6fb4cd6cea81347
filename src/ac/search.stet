// What the search does differently when operators are declared.
//
// Two rules can overlap in very many ways, and recording steps is costly. So a pair of rules waits
// for its turn, by which time one of them has often been retired, and steps are only recorded for
// an overlap whose sides don't meet.
part of search

// The numbers of two rules whose overlaps are waiting, and the size of their left sides.
data Pair { outer: Size, inner: Size, size: Size, arrival: Size }

fn is_sooner_pair(one: Pair, other: Pair) -> Bool {
  (one.size, one.arrival) < (other.size, other.arrival)
}

fn Search.has_sums(self) -> Bool { not @ac.declared.is_empty() }

fn Search.flatten(self, term: Term, edit meter: Meter) -> Flat fails Limit {
  flat.flatten(@ac.declared, term, edit meter)
}

fn Search.enqueue_pair(edit self, outer: Size, inner: Size, edit meter: Meter) fails Limit {
  meter.spend(1)
  size = @ac.lefts[outer].size + @ac.lefts[inner].size
  @pairs.push(Pair { outer, inner, size, arrival: @arrivals }, is_sooner_pair)
  @arrivals += 1
}

// Settles each overlap before it looks at the next, since one new rule often reconciles many.
fn Search.settle_overlaps(edit self, pair: Pair, edit meter: Meter) fails Limit {
  Pair { outer, inner, .. } = pair
  if not @are_active(outer, inner) { return }

  // A new rule may change these rules' right sides, but the overlaps keep the old ones.
  (outer_source, inner_source) = (@sources.rule(outer), @sources.rule(inner))
  for overlap in @ac.overlaps(outer, inner, edit meter) {
    if not @are_active(outer, inner) { return }
    equation = Equation { left: overlap.outer.after, right: overlap.inner_result }
    if @ac.joins(equation, edit meter) { continue }
    steps = overlap.steps(@ac.declared, @sources, outer_source, inner_source, edit meter)
    @enqueue(Lemma { equation, steps }, :overlap(outer, inner))
    @empty_queue(edit meter)
  }
}

// If an equation that's been set aside only differs from the lemma's in its arrangement and its
// variables' names, returns its index, and the lemma in that form.
fn Search.find_twin(edit self, lemma: Lemma, edit meter: Meter) -> (Size, Lemma)? fails Limit {
  shape = @shape_of(lemma.equation, edit meter)
  for index in @undirected {
    meter.spend(1)
    if not @shapes.has(index) {
      @shapes[index] = @shape_of(@lemmas[index].equation, edit meter)
    }

    renaming = ac_matching.find_renaming(shape, @shapes[index], edit meter) else continue
    equation = @lemmas[index].equation
    left = meter.substitute(lemma.equation.left, renaming)
    right = meter.substitute(lemma.equation.right, renaming)
    before = rearrange(@ac.declared, @sources, equation.left, left, edit meter)
    after = rearrange(@ac.declared, @sources, right, equation.right, edit meter)
    var steps = copy lemma.steps
    rename_steps(edit steps, renaming)
    return (index, Lemma { equation, steps: before + steps + after })
  }

  none
}

// Both sides as one term.
fn Search.shape_of(self, equation: Equation, edit meter: Meter) -> Flat fails Limit {
  sides = [equation.left, equation.right].map(side => @flatten(side, edit meter))
  flat.build(:apply, "=", sides, edit meter)
}
