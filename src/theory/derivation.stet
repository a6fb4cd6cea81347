// What it means for a lemma to follow by its steps, and why such a lemma is true.
import ../lemmas { Lemma, Source, Step }
import ../terms { Equation, Term }
import ./models { Assignment, Model, step_keeps_value }
import ./rewriting { rewritten }

pub spec fn equation_of(given: [Equation], earlier: [Lemma], source: Source) -> Equation? {
  match source {
    :given(index) => if index < given.size { given[index] } else { none }
    :lemma(index) => if index < earlier.size { earlier[index].equation } else { none }
  }
}

pub spec fn after_step(given: [Equation], earlier: [Lemma], term: Term, step: Step) -> Term? {
  used = try equation_of(given, earlier, step.source)
  if step.is_reversed {
    rewritten(term, step.position, used.right, used.left, step.bindings)
  } else {
    rewritten(term, step.position, used.left, used.right, step.bindings)
  }
}

pub spec fn after_steps(given: [Equation], earlier: [Lemma], term: Term, steps: [Step]) -> Term? {
  if steps.size == 0 { return term }
  after_steps(given, earlier, try after_step(given, earlier, term, steps[0]), steps[1..])
}

pub spec fn follows(given: [Equation], earlier: [Lemma], lemma: Lemma) -> Bool {
  after_steps(given, earlier, lemma.equation.left, lemma.steps) is some(end)
    and end == lemma.equation.right
}

// Each lemma follows from the given equations and the lemmas before it.
pub spec fn all_follow(given: [Equation], lemmas: [Lemma]) -> Bool {
  every index in 0..lemmas.size { follows(given, lemmas[..index], lemmas[index]) }
}

pub spec fn are_true(model: Model, lemmas: [Lemma]) -> Bool {
  every lemma in lemmas { model.equates(lemma.equation.left, lemma.equation.right) }
}

proof fn steps_keep_value(
  model: Model,
  given: [Equation],
  earlier: [Lemma],
  term: Term,
  steps: [Step],
  numbers: Assignment,
) {
  require model.satisfies(given), are_true(model, earlier)
  claim if after_steps(given, earlier, term, steps) is some(end) {
    model.value(term, numbers) == model.value(end, numbers)
  }

  decreases steps.size

  if steps.size == 0 { return }
  step = steps[0]
  used = equation_of(given, earlier, step.source) else return
  next = after_step(given, earlier, term, step) else return
  if step.is_reversed {
    step_keeps_value(model, term, step.position, used.right, used.left, step.bindings, numbers)
  } else {
    step_keeps_value(model, term, step.position, used.left, used.right, step.bindings, numbers)
  }

  steps_keep_value(model, given, earlier, next, steps[1..], numbers)
}

// In a model where the given equations are true, so is every lemma that follows from them.
pub proof fn lemmas_are_true(model: Model, given: [Equation], lemmas: [Lemma]) {
  require model.satisfies(given), all_follow(given, lemmas)
  claim are_true(model, lemmas)
  decreases lemmas.size

  if lemmas.size == 0 { return }
  earlier = lemmas[..lemmas.size - 1]
  last = lemmas[lemmas.size - 1]
  lemmas_are_true(model, given, earlier)
  prove every numbers: Assignment {
    model.value(last.equation.left, numbers) == model.value(last.equation.right, numbers)
  } by {
    steps_keep_value(model, given, earlier, last.equation.left, last.steps, numbers)
  }
}
