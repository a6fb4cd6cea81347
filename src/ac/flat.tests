import random
import ../budget { Budget }
import ../syntax { parse_term }
import ../terms { symbol_count }
import ./samples { flat_of, slowly_arranged, random_term, shuffled }

fn fixed(term: Term) -> Term {
  var meter = Meter(Budget {})
  nest(flat_of(term), edit meter)
}

fn arranged(text: Str) -> Text { "{fixed(parse_term(text))}" }

test "operands are sorted and nested to the right, at every level" {
  expect arranged("(c + a) + (B + a)") == "B + (a + (a + c))"
  expect arranged("(1 + Z) + f((b * a) - (b + a))") == "Z + (1 + f((a * b) - (a + b)))"
  expect arranged("(f(b) + f(a, c)) + (f(a) + f)") == "f + (f(a) + (f(a, c) + f(b)))"
}

test "a product is sorted by the two arguments that it has in the result" {
  expect arranged("(a * b) + (c * (b * a))") == "(a * (b * c)) + (a * b)"
  expect arranged("(C * (B * A)) + (A * B)") == "(A * B) + (A * (B * C))"
}

test "a declared name with other than two arguments is an ordinary operator" {
  expect arranged("+(c, b, a) + +(b)") == "+(b) + +(c, b, a)"
  expect arranged("(*(a, b * c, a) + *(a)) + (a * (b * c))")
    == "*(a) + ((a * (b * c)) + *(a, b * c, a))"
}

test "all of a term's arrangements have one flat form" (seed: u64) {
  var rng = random.new(seed)
  term = random_term(edit rng, 1 + rng.below(30))
  expect flat_of(shuffled(edit rng, term)) == flat_of(term)
  expect flat_of(term).size == symbol_count(term)
  expect fixed(term) == slowly_arranged(term)
}

test "a sum is only too deep once it's nested" {
  var meter = Meter(Budget {})
  a = flat_of(parse_term("a"))
  longest = sum("+", List.filled(depth_limit, a), edit meter)
  expect symbol_count(nest(longest, edit meter)) == 2 * depth_limit - 1
  too_long = sum("+", [longest, a], edit meter)
  expect nest(too_long, edit meter) fails Limit.depth
}
