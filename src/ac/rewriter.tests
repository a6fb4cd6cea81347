import random
import ../budget { Budget }
import ../lemmas { Lemma, replay }
import ../recording { restate }
import ../syntax { parse_rules, parse_term }
import ../terms { depth_limit }
import ./arranging { laws_of }
import ./samples { declared, slow_successors, random_term, shuffled }

// Checks that the steps replay, and that recording them doesn't change the result.
fn reduced(text: Str, term: Term) -> Term {
  var meter = Meter(Budget {})
  rules = parse_rules(text)
  rewriter = Rewriter(declared(), rules, edit meter)
  equations = rules.map(rule => Equation { left: rule.left, right: rule.right })
  given = equations + laws_of(declared().keys())
  stated = List.filled_by(rules.size, at => restate(equations[at], :given(at)))
  sources = Sources(given, declared().keys(), List.filled_by(rules.size, at => at))

  (result, steps) = rewriter.derive(term, sources, edit meter)
  expect nest(rewriter.reduce(term, edit meter), edit meter) == result
  replay(given, stated + [Lemma { equation: Equation { left: term, right: result }, steps }])
  result
}

test "a rule fits part of a longer sum" {
  expect "{reduced("X + n(X) -> 0", parse_term("a + (b + n(a))"))}" == "0 + b"
}

test "operands that a variable takes from a sum are reduced in their new place" {
  expect "{reduced("X + g(Y) -> f(X); a + b -> c", parse_term("a + (g(a) + b)"))}" == "b + f(a)"
  expect "{reduced("X + (X + c) -> f(X); a + b -> c", parse_term("((a + b) + (a + b)) + c"))}"
    == "f(c)"
}

test "a rule that only rearranges runs out of work" {
  var meter = Meter(Budget { work: 10_000 })
  rewriter = Rewriter(declared(), parse_rules("X + Y -> Y + X"), edit meter)
  expect rewriter.reduce(parse_term("a + b"), edit meter) fails Limit.work
}

// The rules make terms shorter, and have many conflicts.
test "reducing goes on until no rule fits, and the arrangement makes no difference" (seed: u64) {
  rules = "a + b -> f(a); X + f(X) -> b; X * X -> g(X); X * (X + Y) -> Y; h(X + Y, X) -> X * Y"
  var rng = random.new(seed)
  term = random_term(edit rng, 1 + rng.below(9), "Xab")
  result = reduced(rules, term)
  expect slow_successors(parse_rules(rules), result).is_empty()
  expect reduced(rules, shuffled(edit rng, term)) == result
}

// Returns none if the term is too deep to simplify.
fn answer_of(rewriter: Rewriter, term: Term) -> Flat? {
  var meter = Meter(Budget {})
  rewriter.reduce(term, edit meter) catch :depth { return none }
}

// Each `g` is rewritten to a term that only fits a few levels down, and then to a shallow one.
test "all arrangements are too deep to simplify, or none is" (seed: u64) {
  var rng = random.new(seed), meter = Meter(Budget {})
  room = 2 + rng.below(4)
  deep = "k(".repeat(depth_limit - room - 2) + "a" + ")".repeat(depth_limit - room - 2)
  rules = parse_rules("g(X) -> drop({deep}); drop(X) -> a * b; a + b -> g(a); X * X -> X")
  rewriter = Rewriter(declared(), rules, edit meter)
  term = random_term(edit rng, 3 + rng.below(5), "Xab")
  answer = answer_of(rewriter, term)
  for _ in 0..3 {
    expect answer_of(rewriter, shuffled(edit rng, term)) == answer
  }

  // However long a sum is, its operands are one level down.
  var sum = parse_term("g(c)")
  for _ in 0..8 { sum = :apply("+", [:apply("c", []), sum]) }
  for _ in 1..room { sum = :apply("f", [sum]) }
  expect answer_of(rewriter, shuffled(edit rng, sum)) is not none
  expect answer_of(rewriter, shuffled(edit rng, :apply("f", [sum]))) is none
}
