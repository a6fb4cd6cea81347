import random
import ../budget { Budget }
import ../syntax { parse_term }
import ../terms { Binding, Term, substitute, symbol_count }
import ./flat { as_bindings, nest }
import ./samples { flat_of, parse_flat, slow_matches, slowly_arranged, random_term, shuffled }

fn names() -> Set<Text> { Set.of(["X", "Y", "Z", "V1"]) }

// The terms that the first one comes to, each with what it leaves.
fn unified(one: Str, other: Str, leaving: Leaving = :neither) -> List<Text> {
  var meter = Meter(Budget {})
  unify(parse_flat(one), parse_flat(other), leaving, names(), edit meter)
    .map(unifier => {
      term = slowly_arranged(substitute(parse_term(one), as_bindings(unifier.values, edit meter)))
      if unifier.one_rest is some(rest) { "{term} and {nest(rest, edit meter)}" } else { "{term}" }
    })
    .sorted()
}

test "two sums can be made the same in several ways" {
  expect unified("X + a", "Y + b") == ["V2 + (a + b)", "a + b"]
  expect unified("X + X", "a + b").is_empty()
  expect unified("f(X) + Y", "f(a) + f(b)") == ["f(a) + f(b)", "f(a) + f(b)"]
}

test "with sums, a variable can't stand for a term that contains it" {
  expect unified("X", "X + a").is_empty()
  expect unified("X + Y", "f(X) + f(Y)").is_empty()
}

test "sums that may leave operands have to share one, and don't leave the same ones" {
  expect unified("a + b", "a + c", :both) == ["a + b and c"]
  expect unified("a + b", "c + d", :both).is_empty()
  expect unified("a + b", "a + c", :other).is_empty()
  expect unified("a + (b + c)", "a + c", :other) == ["a + (b + c)"]
}

// Puts variables in place of some parts of a term, and notes what they stand for.
fn generalized(edit rng: random.Rng, term: Term, edit values: List<Binding>) -> Term {
  if rng.below(3) == 0 {
    if values.first_where(each => flat_of(each.value) == flat_of(term)) is some(earlier) {
      return :variable(earlier.name)
    }

    if names().keys().get(values.size) is some(name) {
      values.push(Binding { name, value: term })
      return :variable(name)
    }
  }

  :apply(operator, arguments) = term else return term
  :apply(operator, arguments.map(argument => generalized(edit rng, argument, edit values)))
}

test "each unifier is right, and any values that work are a special case of one" (seed: u64) {
  var rng = random.new(seed)
  for _ in 0..10 {
    var values = List<Binding>(), meter = Meter(Budget {})
    common = random_term(edit rng, 2 + rng.below(5), "aab")
    one = generalized(edit rng, shuffled(edit rng, common), edit values)
    other = generalized(edit rng, shuffled(edit rng, common), edit values)
    variables = Term.apply("all", values.map(each => Term.variable(each.name)))
    special = slowly_arranged(substitute(variables, values))
    var is_covered = false
    for unifier in unify(flat_of(one), flat_of(other), :neither, names(), edit meter) {
      bindings = as_bindings(unifier.values, edit meter)
      expect flat_of(substitute(one, bindings)) == flat_of(substitute(other, bindings))
      general = substitute(variables, bindings)
      if not is_covered and symbol_count(general) <= symbol_count(special) {
        is_covered = not slow_matches(general, special).is_empty()
      }
    }

    expect is_covered
  }
}
