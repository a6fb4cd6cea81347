import ./budget { Budget }
import ./matching { match_pattern }
import ./samples { Sample }
import ./syntax { parse_term }

test "only patterns with the same operators are found" {
  var index = Index(), meter = Meter(Budget {})
  for at, pattern in ["X * a", "f(X) * Y", "X * b", "f(X)", "X * X", "g(X) * a"] {
    index.add(parse_term(pattern), at)
  }

  expect index.find(parse_term("f(b) * a"), edit meter) == [0, 1, 4]
  index.remove(parse_term("f(X) * Y"), 1)
  expect index.find(parse_term("f(b) * a"), edit meter) == [0, 4]
}

test "no pattern that fits is missed" (patterns: List<Sample>, sample: Sample) {
  var index = Index(), meter = Meter(Budget {})
  for at, pattern in patterns { index.add(pattern.term(), at) }
  for term in patterns.map(pattern => pattern.term()) + [sample.term()] {
    found = index.find(term, edit meter)
    for at, pattern in patterns {
      if match_pattern(pattern.term(), term, edit meter) is not none { expect found.has(at) }
    }
  }
}

test "a pattern that's longer than a key is found" {
  var index = Index(), meter = Meter(Budget {})
  index.add(parse_term("f(".repeat(100) + "X" + ")".repeat(100)), 7)
  expect index.find(parse_term("f(".repeat(101) + "a" + ")".repeat(101)), edit meter) == [7]
}
