// Remembers how to get back each equation that the search lets go of, so that a check can tell that
// none was lost. Like the other lemmas, these are replayed, and needn't be trusted.
import ./lemmas { Lemma, Source, Step }
import ./recording { keep_needed, old_names, rename_steps, restate, undo }
import ./terms { Equation }

pub type Trades { list: List<Trade> = [] }

// The lemma states the source's equation, and only uses what the search still held afterward.
data Trade { source: Source, lemma: Lemma }

pub fn Trades.new() -> Trades { Trades {} }

// Notes that an equation has been simplified, and then let go. `simpler` uses it in one step, and
// otherwise only uses rules. `replacement` is the index of a lemma that says the same as `simpler`,
// or none if its two sides are the same.
pub fn Trades.add(
  edit self,
  source: Source,
  equation: Equation,
  simpler: Lemma,
  replacement: Size?,
) {
  at = simpler.steps.find_where(step => step.source == source) else panic("the source isn't used")
  middle = simpler.steps[at]

  // Both sides are simplified, and the replacement joins what they come to.
  var down = undo(simpler.steps[..at]), up = undo(simpler.steps[at + 1..])
  if replacement is some(index) {
    bindings = old_names(middle.bindings)
    rename_steps(edit down, bindings)
    rename_steps(edit up, bindings)
    down.push(Step { source: :lemma(index), is_reversed: false, position: [], bindings })
  }

  steps = if middle.is_reversed { undo(down + up) } else { down + up }
  @list.push(Trade { source, lemma: Lemma { equation, steps } })
}

// Returns lemmas that start from the equations in `held`, and end with the given ones, in order.
pub fn Trades.way_back(take self, given: [Equation], held: [Source]) -> List<Lemma> {
  var lemmas = List<Lemma>(), new_sources = Map<Source, Source>(), goals = List<Size>()
  for index, source in held { new_sources[source] = :given(index) }

  // What a trade rests on was either held to the end, or traded later.
  while @list.pop() is some(trade) {
    var lemma = take trade.lemma
    for edit step in lemma.steps { step.source = new_source(new_sources, step.source) }
    new_sources[trade.source] = :lemma(lemmas.size)
    lemmas.push(lemma)
  }

  for index, equation in given {
    goals.push(lemmas.size)
    lemmas.push(restate(equation, new_source(new_sources, :given(index))))
  }

  keep_needed(lemmas, goals).0
}

fn new_source(new_sources: Map<Source, Source>, source: Source) -> Source {
  new_sources.get(source) else panic("the search lost an equation")
}
