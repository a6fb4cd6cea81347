// Writes out a lemma's derivation for a person to read.
import ./lemmas { Lemma, take_step }
import ./recording { find_needed }
import ./terms { Equation }

// Shows the goal last, after the lemmas that it rests on. They all have to replay.
pub fn explain(given: [Equation], lemmas: [Lemma], goal: Size) -> Text {
  var out = ""
  for index, is_needed in find_needed(lemmas, [goal]) {
    if not is_needed { continue }
    lemma = lemmas[index]
    var term = copy lemma.equation.left
    out.add("lemma {index}: {lemma.equation}\n    {term}\n")
    for step in lemma.steps {
      if not take_step(edit term, given, lemmas[..index], step) { panic("a lemma doesn't replay") }
      source = match step.source {
        :given(at) => "equation {at}"
        :lemma(at) => "lemma {at}"
      }

      out.add("  = {term}   by {source}{if step.is_reversed { ", backward" } else { "" }}\n")
    }
  }

  out
}
