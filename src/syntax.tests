import random
import ../test/support/texts { nested }
import ./samples { Sample }

test "capitals are variables, and other names are operators" {
  zero = Term.apply("0", [])
  expect parse_term("max(Size, 0 + x')")
    == :apply("max", [:variable("Size"), :apply("+", [zero, :apply("x'", [])])])
}

test "a term prints as it's written" {
  text = each("(X * Y) * -(Z + 1)", "if(X < Y, a, f(b))", "+(a, b, c)", "X - -(Y)")
  expect "{parse_term(text)}" == text
}

test "a printed term reads back" (sample: Sample) {
  expect parse_term("{sample.term()}") == sample.term()
}

test "equations are separated by lines or semicolons, and may have comments" {
  text = "# Signs\nX * 1 = a  # A unit\n(X * Y) = Y; a = b\r\n-(X) =\n  f(X,\n    a)\n"
  expect parse_equations(text).map(equation => "{equation}")
    == ["X * 1 = a", "X * Y = Y", "a = b", "-(X) = f(X, a)"]
  expect parse_equations(" # Nothing\n").is_empty()
}

expect parse_rules("X - 0 -> X; a->b").map(rule => "{rule}") == ["X - 0 -> X", "a -> b"]

test "in a term or an equation, the arrow is an operator like any other" {
  implication = Term.apply("->", [:variable("X"), :variable("X")])
  expect parse_equations(each("X -> X = t", "(X -> X) = t", "->(X, X) = t"))
    == [Equation { left: implication, right: parse_term("t") }]
  expect parse_term("X -> X") == implication
  expect parse_term("X->X") fails ParseError { line: 1, column: 2, .. }
}

test "in a rule, the arrow is only an operator inside parentheses" {
  text = each(
    "f(p -> q) -> r",
    "(p -> q) * r -> (q -> r)",
    "(->(p)) -> (->)",
    "(p + ->(q)) -> (-> * q)",
    "p --> q -> -(->)",
  )
  expect parse_rules(text).map(rule => "{rule}") == [text]
  expect parse_rules(
    each("p -> q -> r", "->(p, q) -> r", "p -> ->", "p + -> -> q", "f(p->q) -> r")
  ) fails ParseError { .. }
}

test "a rule's arrow is only split from the symbols that touch it if it begins a line" {
  expect parse_rules("a\n->-(b)").map(rule => "{rule}") == ["a -> -(b)"]
  expect parse_rules("a ->-(b)") fails ParseError { line: 1, column: 3, .. }
}

test "precedence is never guessed" {
  expect parse_equations("a = b\nX + Y * Z = a") fails ParseError {
    message: "add parentheses to say which operator applies first",
    line: 2,
    ..,
  }
}

test "an operator of several symbols can't touch its right argument" {
  message = "add a space after `*-`, or inside it if it's meant as two operators"
  expect parse_equations(each("A*-(B) = -(A*B)", "A*-B = -(A*B)")) fails ParseError(error)
    and (error.message[..], error.line, error.column) == (message, 1, 2)
  expect parse_term("p&&q") fails ParseError { line: 1, column: 2, .. }
  expect parse_term("A *-(B)") fails ParseError { line: 1, column: 3, .. }
  expect parse_rules("a -> b\nf(X) -> g(X <->0)") fails ParseError { line: 2, column: 13, .. }
}

test "a single symbol, a prefix and a rule's arrow can touch what follows them" {
  expect parse_term(each("A *- B", "A*- B", "A *-\nB", "A *-# Why\nB")) == parse_term("*-(A, B)")
  expect "{parse_term("A*(B+C)")}" == "A * (B + C)"
  expect "{parse_term("p && q")}" == "p && q"
  expect "{parse_rules("f(X)->X")[0]}" == "f(X) -> X"
}

// Any of the symbols may be a prefix or go between two arguments.
fn random_term(edit rng: random.Rng, depth: Int, symbols: [Text], leaves: [Text]) -> Term {
  if depth <= 0 or rng.below(4) == 0 { return parse_term(leaves[rng.below(leaves.size)]) }
  operator = symbols[rng.below(symbols.size)]
  count = [1, 2, 2, 2, 3][rng.below(5)]
  :apply(operator, List.filled_by(count, _ => random_term(edit rng, depth - 1, symbols, leaves)))
}

test "leaving out spaces never makes one equation or rule read as another" (seed: u64) {
  var rng = random.new(seed)
  left = random_term(edit rng, 2, ["*", "-", "*-", "&&", ">"], ["X", "a", "0"])
  right = random_term(edit rng, 2, ["*", "-", "*-", "&&", ">"], ["X", "a", "0"])
  for _ in 0..10 {
    text =
      "{left} = {right}".chars.filter(c => c != ' ' or rng.below(3) > 0).map(c => "{c}").join("")
    if parse_equations(text) returns equations { expect equations == [Equation { left, right }] }
    if parse_rules(text.replace("=", "->")) returns rules { expect rules == [Rule { left, right }] }
  }
}

fn expect_to_read_back(left: Term, right: Term) {
  (equation, rule) = (Equation { left, right }, Rule { left, right })
  expect parse_term("{left}") == left
  expect parse_equations("{equation}\n{equation}") == [equation, equation]
  expect parse_rules("{rule}\n{rule}") == [rule, rule]

  // A rule has no parentheses that it can do without.
  if parse_rules("{left} -> {right}") returns _ { expect "{rule}" == "{left} -> {right}" }
}

test "any one or two symbols are an operator, with any number of arguments" {
  symbols = `+-*/\^&|~!<>@%$?:.`.chars.map(symbol => "{symbol}")
  for operator in symbols + symbols.flat_map(first => symbols.map(second => first + second)) {
    for count in 0..=3 {
      term = Term.apply(operator, List.filled(count, parse_term("X")))
      expect_to_read_back(term, term)
    }
  }
}

test "whatever is printed reads back, wherever its arrows are" (seed: u64) {
  var rng = random.new(seed)
  sides = [0, 1].map(_ => random_term(edit rng, 3, ["->", "-", ">", "->>"], ["X", "a", "-", "->"]))
  expect_to_read_back(sides[0], sides[1])
}

test "a printed rule reads back, even if its sides are as deep as a term can be" {
  deep = "f(".repeat(depth_limit - 2) + "a" + ")".repeat(depth_limit - 2)
  side = parse_term(each("->({deep})", "(->) + f({deep})", "p -> f({deep})", "f({deep})"))
  expect_to_read_back(side, side)
  expect parse_rules(each("(f({side})) -> a", "({side}) + a -> a")) fails ParseError { .. }
}

test "a rule's side that's too deep is refused where it passes the limit, whatever follows" {
  deep = nested("f(", depth_limit - 1, each("a", "f(a)", "a b"))
  side = each("({deep})", "({deep} -> a) + b", "({deep} -> a b)")
  expect parse_rules("{side} -> a") fails ParseError(error)
    and error.message == "a term can only be nested 2000 deep"
    and error.column == 2 * depth_limit
}

test "text that isn't a list of equations is refused" {
  text = each("a", "a =", "a = b c = d", "f() = a", "F(X) = a", "f(a = b", "a -> b", "é = a")
  expect parse_equations(text) fails ParseError { .. }
}

test "nesting is accepted up to the limit" {
  deepest = "f(".repeat(depth_limit - 1) + "a" + ")".repeat(depth_limit - 1)
  expect "{parse_term(deepest)}" == deepest
  expect parse_term("f({deepest})") fails ParseError { .. }
}

test "any text is read or refused" (text: Text) {
  equations = parse_equations(text) catch _ { return }
  expect parse_equations(equations.map(equation => "{equation}").join("\n")) == equations
}
