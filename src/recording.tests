import ./budget { Budget }
import ./lemmas { replay }
import ./samples { Sample }
import ./syntax { parse_equations }

test "a lemma still replays when it's flipped and renamed" (left: Sample, right: Sample) {
  equation = Equation { left: left.term(), right: right.term() }
  var meter = Meter(Budget {})
  lemma = flip(restate_in_full(equation, :given(0), edit meter))
  replay([equation], [tidy_names(lemma, edit meter)])
}

test "variables are named in order" {
  lemma = restate(parse_equations("f(B, X, B, A) = g(Y, A)")[0], :given(0))
  var meter = Meter(Budget {})
  expect "{tidy_names(lemma, edit meter).equation}" == "f(X, Y, X, Z) = g(X4, Z)"
}

test "only the lemmas that a goal rests on are kept" {
  given = parse_equations("a = b; c = d")
  lemmas: List<Lemma> = [
    restate(given[0], :given(0)),
    restate(given[1], :given(1)),
    flip(restate(given[1], :lemma(1))),
    flip(restate(given[0], :lemma(0))),
  ]

  (kept, new_indexes) = keep_needed(lemmas, [2])
  expect new_indexes[2] == 1
  expect kept.map(lemma => "{lemma.equation}") == ["c = d", "d = c"]
  replay(given, kept)
}
