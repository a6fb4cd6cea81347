import random
import ../budget { Budget }
import ../lemmas { Lemma, replay }
import ../syntax { parse_term }
import ./samples { declared, random_term, shuffled }

expect laws_of(["+", "max"]).map(law => "{law}") == [
  "X + Y = Y + X",
  "(X + Y) + Z = X + (Y + Z)",
  "max(X, Y) = max(Y, X)",
  "max(max(X, Y), Z) = max(X, max(Y, Z))",
]

fn just_laws() -> Sources { Sources(laws_of(declared().keys()), declared().keys()) }

fn steps_between(left: Term, right: Term) -> List<Step> {
  var meter = Meter(Budget {})
  steps = rearrange(declared(), just_laws(), left, right, edit meter)
  replay(laws_of(declared().keys()), [Lemma { equation: Equation { left, right }, steps }])
  steps
}

test "the steps between two arrangements replay" (seed: u64) {
  var rng = random.new(seed)
  term = random_term(edit rng, 1 + rng.below(20))
  _ = steps_between(term, shuffled(edit rng, term))
  expect steps_between(term, term).is_empty()
}

test "one swap or regrouping takes one step" {
  (left, right) = each(("b * a", "a * b"), ("f(a + (b + c))", "f((a + b) + c)"))
  expect steps_between(parse_term(left), parse_term(right)).size == 1
}

test "no step is recorded that's too deep to replay" {
  var meter = Meter(Budget {})
  start = parse_term("((a + b) + (c + d)) + ((e + f) + (g + h))")
  end = parse_term("((a + c) + (b + d)) + ((e + g) + (f + h))")

  // Both fit at this position, but the arrangements on the way don't.
  expect rearrange(
    declared(),
    just_laws(),
    start,
    end,
    edit meter,
    List.filled(1_996, 0),
  ) fails Limit.depth
  expect not rearrange(declared(), just_laws(), start, end, edit meter, List.filled(1_990, 0))
    .is_empty()
}
