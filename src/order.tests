import ./samples { Sample }
import ./syntax { parse_equations, parse_term }

fn directed(ranking: [Text], equation: Str) -> Text {
  if direct(Ranking(ranking), parse_equations(equation)[0]) is some(rule) {
    "{rule}"
  } else {
    "neither"
  }
}

test "the ranking decides which way an equation points" {
  law = "X * (Y + Z) = (X * Y) + (X * Z)"
  expect directed(["*", "+"], law) == "X * (Y + Z) -> (X * Y) + (X * Z)"
  expect directed(["+", "*"], law) == "(X * Y) + (X * Z) -> X * (Y + Z)"
}

expect directed(["*"], "X * (Y * Z) = (X * Y) * Z") == "(X * Y) * Z -> X * (Y * Z)"
expect directed(["f"], "X = f(X)") == "f(X) -> X"

test "an equation that could loop isn't directed" {
  equation = each("X * Y = Y * X", "f(X) = g(Y)", "f(X) = f(X)", "X = Y", "X = a")
  expect directed(["f", "g", "*", "a"], equation) == "neither"
}

// The textbook's definition.
fn by_the_textbook(ranking: [Text], big: Term, small: Term) -> Bool {
  :apply(f, ss) = big else return false
  if ss.any(s => s == small or by_the_textbook(ranking, s, small)) { return true }
  :apply(g, ts) = small else return false
  if not ts.all(t => by_the_textbook(ranking, big, t)) { return false }
  if f != g {
    return ranking.find(f) is some(high) and ranking[high..].has(g)
  }

  for at, s in ss {
    if s != ts[at] { return by_the_textbook(ranking, s, ts[at]) }
  }

  false
}

test "the path order agrees with the textbook" (
  one: Sample,
  other: Sample,
  is_times_highest: Bool,
) {
  ranking: List<Text> = if is_times_highest {
    ["*", "f", "g", "a", "b"]
  } else {
    ["b", "g", "f", "*", "a"]
  }

  expect is_greater(Ranking(ranking), one.term(), other.term())
    == by_the_textbook(ranking, one.term(), other.term())
}

test "long terms that are nearly alike are compared quickly" {
  one = parse_term("f(g(".repeat(50) + "X" + "))".repeat(50))
  other = parse_term("g(f(".repeat(50) + "Y" + "))".repeat(50))
  expect direct(Ranking(["f", "g"]), Equation { left: one, right: other }) is none
}
