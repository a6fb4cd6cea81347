import random
import ../../test/support/texts { long_sum }
import ../budget { Budget }
import ../terms { Term, substitute, symbol_count }
import ./flat { nest, sum }
import ./samples { flat_of, parse_flat, slow_matches, slow_splits }
import ./samples { slowly_arranged, random_term }

fn matched(pattern: Str, term: Str) -> Text {
  var meter = Meter(Budget { work: 50_000 })
  found = match_pattern(parse_flat(pattern), parse_flat(term), edit meter) else return "none"
  values = found.values.map(each => "{each.variable.name} = {nest(each.term, edit meter)}").sorted()
  values.join(", ")
    + if found.rest is some(rest) { " leaving {nest(rest, edit meter)}" } else { "" }
}

test "a sum fits part of a longer one, but only at the top" {
  expect matched("X + n(X)", "a + (b + n(a))") == "X = a leaving b"
  expect matched("X + n(X)", "(a + n(b + a)) + b") == "X = a + b"
  expect matched("f(X + n(X))", "f(a + (b + n(a)))") == "none"
}

test "a variable that's repeated has to stand for the same operands each time" {
  expect matched("X + X", "(a + b) + (c + (b + a))") == "X = a + b leaving c"
  expect matched("X * (X + Y)", "(a * b) * (c + (b * a))") == "X = a * b, Y = c"
  expect matched("f(X + Y, X)", "f(a + b, c)") == "none"
}

test "a pattern that doesn't fit a long sum isn't tried on each part of it" {
  (one, other) = (long_sum(60, "a#"), long_sum(60, "b#"))
  expect matched("f(X) + (f(Y) + (f(Z) + g(U)))", long_sum(60, "f(a#)")) == "none"
  expect matched("X + X", one) == "none"
  expect matched("X * (X + Y)", "c * ({one})") == "none"
  expect matched("f(X + Y, X + Z)", "f({one}, {other})") == "none"
  expect matched("f(X + Y, Z + (Z + U))", "f({one}, {other})") == "none"
}

test "matching sums finds a match exactly when trying every way would" (seed: u64) {
  var rng = random.new(seed), meter = Meter(Budget {})
  for _ in 0..30 {
    pattern = random_term(edit rng, 2 + rng.below(4), "XXYYZa")

    // Most terms are near misses or instances of the pattern.
    values = ["X", "Y", "Z"].map(name => Binding {
      name,
      value: random_term(edit rng, 1 + rng.below(2), "abX"),
    })

    shape = if rng.below(2) == 0 {
      pattern
    } else {
      random_term(edit rng, 2 + rng.below(4), "XYZa")
    }

    var term = substitute(shape, values)
    if rng.below(3) == 0 { term = :apply("+", [term, values[0].value]) }
    term = slowly_arranged(term)
    if symbol_count(term) > 17 { continue }

    var parts: List<Term> = [term]
    if pattern is :apply("+" | "*", _) and pattern is :apply(operator, _) {
      parts.append(slow_splits(operator, term).map(split => split.0))
    }

    found = match_pattern(flat_of(pattern), flat_of(term), edit meter)
    expect (found is not none) == parts.any(part => not slow_matches(pattern, part).is_empty())
    way = found else continue
    instance = flat_of(substitute(pattern, as_bindings(way.values, edit meter)))
    expect flat_of(term)
      == if way.rest is some(rest) {
        sum(instance.name, [instance, rest], edit meter)
      } else {
        instance
      }
  }
}
