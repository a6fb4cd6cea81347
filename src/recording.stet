// Builds lemmas. Nothing here has to be trusted, since every lemma is replayed before it's
// returned.
import ./budget { Limit, Meter }
import ./lemmas { Lemma, Source, Step }
import ./rewriter { Rewrite }
import ./sources { Sources }
import ./terms { Binding, Equation, Term, substitute }

// An equation that's known already, as a lemma of one step.
pub fn restate(equation: Equation, source: Source, take bindings: List<Binding> = []) -> Lemma {
  Lemma { equation, steps: [Step { source, is_reversed: false, position: [], bindings }] }
}

// The same, for a lemma that will be renamed, so that its step has to name every variable.
pub fn restate_in_full(equation: Equation, source: Source, edit meter: Meter) -> Lemma fails Limit {
  names = meter.variables_of(equation.left, equation.right)
  restate(equation, source, names.map(name => Binding { name, value: :variable(name) }))
}

// Each use of a rule as a step.
pub fn steps_for(take rewrites: List<Rewrite>, sources: Sources) -> List<Step> {
  var steps = List<Step>()
  for rewrite in take rewrites {
    Rewrite { rule, position, bindings } = take rewrite
    steps.push(Step { source: sources.rule(rule), is_reversed: false, position, bindings })
  }

  steps
}

// The way back.
pub fn undo(take steps: List<Step>) -> List<Step> {
  steps.reverse()
  for edit step in steps { step.is_reversed = not step.is_reversed }
  steps
}

// What a term has come to, and the steps that led there.
pub type Derivation = (Term, List<Step>)

// Equates what two terms have come to, given the steps that lead from one to the other.
pub fn join(take left: Derivation, steps: [Step], take right: Derivation) -> Lemma {
  Lemma {
    equation: Equation { left: left.0, right: right.0 },
    steps: undo(left.1) + steps + right.1,
  }
}

pub fn flip(take lemma: Lemma) -> Lemma {
  Lemma { equation, steps } = take lemma
  Lemma { equation: Equation { left: equation.right, right: equation.left }, steps: undo(steps) }
}

// Calls the variables X, Y, Z, X4 and so on, in the order that they appear. Each step has to give a
// value to every variable of its source, or the ones that it leaves out would keep their names.
pub fn tidy_names(take lemma: Lemma, edit meter: Meter) -> Lemma fails Limit {
  var names = meter.variables_of(lemma.equation.left, lemma.equation.right)
  for step in lemma.steps {
    for binding in step.bindings { meter.add_variables(edit names, binding.value) }
  }

  renaming =
    List.filled_by(names.size, at => Binding { name: names[at], value: :variable(nth(at)) })
  lemma.equation.left = substitute(lemma.equation.left, renaming)
  lemma.equation.right = substitute(lemma.equation.right, renaming)
  rename_steps(edit lemma.steps, renaming)
  lemma
}

// Undoes the renaming that `tidy_names` made. The result is in its order, X, Y, Z, X4 and so on, so
// that finding a name takes no longer than was paid for there.
pub fn old_names(renaming: [Binding]) -> List<Binding> {
  var bindings = renaming.map(each => {
    :variable(name) = each.value else panic("that isn't a renaming")
    Binding { name, value: :variable(each.name) }
  })

  bindings.sort_by(each => (each.name.size, each.name[..]))
  bindings
}

pub fn rename_steps(edit steps: List<Step>, renaming: [Binding]) {
  for edit step in steps {
    for edit binding in step.bindings { binding.value = substitute(binding.value, renaming) }
  }
}

fn nth(at: Int) -> Text {
  match at {
    0 => "X"
    1 => "Y"
    2 => "Z"
    else => "X{at + 1}"
  }
}

// Says of each lemma whether it's one of the goals, or one that they rest on.
pub fn find_needed(lemmas: [Lemma], goals: [Size]) -> List<Bool> {
  var is_needed = List.filled(lemmas.size, false)
  for goal in goals { is_needed[goal] = true }
  for index, lemma in reverse lemmas {
    if not is_needed[index] { continue }
    for step in lemma.steps {
      if step.source is :lemma(used) { is_needed[used] = true }
    }
  }

  is_needed
}

// Drops the lemmas that the goals don't rest on, and renumbers the rest. Also returns the new index
// of each lemma that's kept, by its old index.
pub fn keep_needed(take lemmas: List<Lemma>, goals: [Size]) -> (List<Lemma>, List<Size>) {
  is_needed = find_needed(lemmas, goals)
  var kept = List<Lemma>(), new_indexes = List<Size>()
  for index, lemma in take lemmas {
    new_indexes.push(kept.size)
    if is_needed[index] { kept.push(lemma) }
  }

  for edit lemma in kept {
    for edit step in lemma.steps {
      if step.source is :lemma(used) { step.source = :lemma(new_indexes[used]) }
    }
  }

  (kept, new_indexes)
}
