// Asks random questions of random sets, finished or not, with and without declared operators.
import completion { Budget, Equation, RuleSet, Term, Undecided, complete, replay }
import random
import ../src/ac/samples { random_ranking, random_term }
import ../src/terms { Binding, substitute }

fn random_set(edit rng: random.Rng) -> RuleSet {
  given = List.filled_by(1 + rng.below(3), _ => Equation {
    left: random_term(edit rng, 2 + rng.below(2), "XXYab"),
    right: random_term(edit rng, 1 + rng.below(2), "Xaab"),
  })

  ranking = random_ranking(edit rng)
  declared: List<Text> = ["+", "*"]
  budget = Budget { work: [2_000, 50_000, 50_000][rng.below(3)] }
  complete(given, ranking, budget, declared[..rng.below(3)]).rule_set()
}

// An equation that follows by how it's built: it puts instances of the given equations, each facing
// either way, into the same surroundings. Those have operators that the set has never seen.
fn consequence(edit rng: random.Rng, given: [Equation], depth: Int) -> Equation {
  if depth == 0 {
    law = given[rng.below(given.size)]
    values = ["X", "Y", "Z"].map(name => Binding { name, value: random_term(edit rng, 2, "XYac") })
    (left, right) = (substitute(law.left, values), substitute(law.right, values))
    return if rng.below(2) == 0 {
      Equation { left, right }
    } else {
      Equation { left: right, right: left }
    }
  }

  // allow(may-not-terminate): the depth goes down to 0.
  parts =
    List.filled_by([1, 2, 2, 2, 3][rng.below(5)], _ => consequence(edit rng, given, depth - 1))
  operator = ["+", "+", "*", "h", "k"][rng.below(5)]
  Equation {
    left: :apply(operator, parts.map(part => part.left)),
    right: :apply(operator, parts.map(part => part.right)),
  }
}

// Whether the answer is yes, or none if it's undecided. Whichever it is, it has to agree with
// simplifying both sides.
fn checked_answer(set: RuleSet, question: Equation) -> Bool? {
  sides = (set.simplify(question.left), set.simplify(question.right))
  answer = set.ask(question) catch Undecided(undecided) {
    expect not set.is_complete and sides.0 != sides.1 and sides == (undecided.left, undecided.right)
    return none
  }

  match answer {
    :yes(lemma) => {
      expect sides.0 == sides.1 and lemma.equation == question
      replay(set.given, set.lemmas + [lemma])
      expect set.explain_lemma(lemma) is some(text)
        and text.contains("lemma {set.lemmas.size}: {question}\n")
    }
    :no(left, right) => expect set.is_complete and left != right and sides == (left, right)
  }

  answer is :yes(_)
}

test "an equation that follows never gets a no, and a complete set says yes" (seed: u64) {
  var rng = random.new(seed)
  set = random_set(edit rng)
  for depth in 0..3 {
    answer = checked_answer(set, consequence(edit rng, set.given, depth))
    expect answer == true or (answer is none and not set.is_complete)
  }
}

test "any question is answered as simplifying both sides would" (seed: u64) {
  var rng = random.new(seed)
  set = random_set(edit rng)
  for leaves in 1..6 {
    left = random_term(edit rng, leaves)
    _ = checked_answer(set, Equation { left, right: random_term(edit rng, leaves) })
    expect checked_answer(set, Equation { left: set.simplify(left), right: left }) == true
  }
}
