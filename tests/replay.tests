import completion { BadLemma, Binding, Equation, InputError, Lemma, Source, Step, Term }
import completion { parse_equations, parse_term, replay }

fn given() -> List<Equation> { parse_equations("f(X) = g(X); g(a) = b") }

fn step(source: Source, position: List<Size> = [], is_reversed: Bool = false) -> Step {
  Step { source, is_reversed, position, bindings: [Binding { name: "X", value: parse_term("a") }] }
}

fn lemma(equation: Str, steps: List<Step>) -> Lemma {
  Lemma { equation: parse_equations(equation)[0], steps }
}

fn sound_lemmas() -> List<Lemma> {
  [
    lemma("f(a) = b", [step(:given(0)), step(:given(1))]),
    lemma("c + b = c + f(a)", [step(:lemma(0), [1], is_reversed: true)]),
  ]
}

test "steps may use equations and earlier lemmas, in either direction" {
  replay(given(), sound_lemmas())
}

test "a step that's been tampered with is caught" {
  var lemmas = sound_lemmas()
  edit last = lemmas[1].steps[0]
  match each(0..7) {
    0 => last.is_reversed = false
    1 => last.position = [0]
    2 => last.position = [2]
    3 => last.position = [1, 0]
    4 => last.source = :given(1)
    5 => last.source = :given(2)
    else => last.source = :lemma(2)
  }

  expect replay(given(), lemmas) fails BadLemma { index: 1 }
}

test "steps have to arrive at the other side" {
  expect replay(given(), [lemma("f(a) = b", [step(:given(0))])]) fails BadLemma { index: 0 }
  expect replay(given(), [lemma("a = b", [])]) fails BadLemma { index: 0 }
}

test "what holds of one term isn't accepted for every term" {
  steps = [step(:given(0)), step(:given(1))]
  expect replay(given(), [lemma("f(X) = b", steps)]) fails BadLemma { index: 0 }
}

test "a lemma can't rest on itself, or on a later one" {
  circular = lemma("a = b", [step(:lemma(each(0, 1)))])
  expect replay(given(), [circular, circular]) fails BadLemma { index: 0 }
}

test "a step that's too deep to take is refused" {
  var lemmas = sound_lemmas(), deep = Term.apply("a", [])
  for _ in 0..100_000 { deep = :apply("f", [deep]) }
  lemmas[0].steps[0].bindings[0].value = deep
  expect replay(given(), lemmas) fails InputError.too_deep
}
