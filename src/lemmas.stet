// The record of how one equation follows from others, and the code that replays it.
import ./terms { Binding, Equation, Position, Term, rewrite_at }
import ./theory/derivation { after_step, after_steps, all_follow, follows }

// An index into the given equations, or into the lemmas.
pub type Source = given(Size) | lemma(Size)

// One use of an equation: it replaces its left side with its right, or the other way round.
pub data Step { source: Source, is_reversed: Bool, position: Position, bindings: List<Binding> }

// The steps lead from the equation's left side to its right. They may only use the given equations
// and earlier lemmas.
pub data Lemma { equation: Equation, steps: List<Step> }

// The index of a lemma whose steps don't lead from one side to the other.
pub data BadLemma { index: Size }

BadLemma is Shown {
  fn text(self) -> Text { "lemma {@index} doesn't follow by its steps" }
}

// That lemma doesn't follow, and all those before it do.
pub spec fn BadLemma.is_first(self, given: [Equation], lemmas: [Lemma]) -> Bool {
  @index < lemmas.size
    and all_follow(given, lemmas[..@index])
    and not follows(given, lemmas[..@index], lemmas[@index])
}

// Takes every step of every lemma, and fails at the first lemma that doesn't work out.
pub fn replay(given: [Equation], lemmas: [Lemma]) fails BadLemma {
  claim succeeds == all_follow(given, lemmas)
  claim if fails BadLemma(bad) { bad.is_first(given, lemmas) }

  for index, lemma in lemmas {
    if not arrives(given, lemmas[..index], lemma) { fail BadLemma { index } }
  }
}

// Whether the lemma's steps lead from its left side to its right.
pub fn arrives(given: [Equation], earlier: [Lemma], lemma: Lemma) -> Bool {
  claim result == follows(given, earlier, lemma)

  var term = copy lemma.equation.left
  for at, step in lemma.steps {
    invariant after_steps(given, earlier, term, lemma.steps[at..])
      == after_steps(given, earlier, lemma.equation.left, lemma.steps)

    if not take_step(edit term, given, earlier, step) { return false }
  }

  term == lemma.equation.right
}

// Returns false if the step doesn't fit the term, or its source doesn't exist.
pub fn take_step(edit term: Term, given: [Equation], earlier: [Lemma], step: Step) -> Bool {
  claim result == (after_step(given, earlier, old term, step) is not none)
  claim if result { after_step(given, earlier, old term, step) == term }

  equation = cited(given, earlier, step.source) else return false
  if step.is_reversed {
    rewrite_at(edit term, step.position, equation.right, equation.left, step.bindings)
  } else {
    rewrite_at(edit term, step.position, equation.left, equation.right, step.bindings)
  }
}

fn cited(given: [Equation], earlier: [Lemma], source: Source) -> read Equation? {
  match source {
    :given(index) => given.get(index)
    :lemma(index) => (try earlier.get(index)).equation
  }
}
