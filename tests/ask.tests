import completion { Budget, Equation, Lemma, Limit, ParseError, RuleSet, Term, Undecided }
import completion { parse_equations, parse_term, replay }
import ../test/support/texts { nested }
import ../test/support/theories { completed, groups, outcome_of, rings, simplified }

fn group_set() -> RuleSet { completed(groups, "i * e") }

fn ring_set() -> RuleSet { completed(rings, "* n + 1 0", "+ *") }

fn equation(text: Str) -> Equation { parse_equations(text)[0] }

// The lemma of a yes. It has to state what was asked, and replay after the set's lemmas.
fn yes(set: RuleSet, question: Str, budget: Budget = Budget {}) -> Lemma {
  :yes(lemma) = set.ask(equation(question), budget) else panic("{question} got a no")
  expect lemma.equation == equation(question)
  replay(set.given, set.lemmas + [lemma])
  lemma
}

// The two terms of a no.
fn no(set: RuleSet, question: Str, budget: Budget = Budget {}) -> Text {
  :no(left, right) = set.ask(equation(question), budget) else panic("{question} got a yes")
  "{left} and {right}"
}

test "an identity follows, whether or not its sides are simplified" {
  _ = yes(group_set(), each("i(A * B) = i(B) * i(A)", "A * (i(A) * B) = B * e"))
}

test "a no comes with what each side simplifies to" {
  expect no(group_set(), "A * B = B * A") == "A * B and B * A"
  expect no(group_set(), "i(i(a)) * e = i(a * e)") == "a and i(a)"
  expect no(group_set(), "X = Y") == "X and Y"
}

test "a question keeps its variables' names, and may have new operators" {
  question = each("f(Y * e, X) = f(Y, i(i(X)))", "i(e * Z, X) = i(Z, X)")
  expect "{yes(group_set(), question).equation}" == question
}

test "identical sides need no steps, however costly they'd be to simplify" {
  expect yes(group_set(), "e * a = e * a").steps.is_empty()

  huge = nested("d(", 60, "a")
  expect yes(completed("d(X) = X + X", "d +", each("", "+")), "{huge} = {huge}").steps.is_empty()
}

test "commutative rings say yes to a difference of squares, and no to a wrong square" {
  set = ring_set()
  _ = yes(set, "(A + B) * (A + n(B)) = n(B * B) + (A * A)")
  expect no(set, "(a + b) * (a + b) = (b * b) + (a * a)")
    == "(a * a) + ((a * b) + ((a * b) + (b * b))) and (a * a) + (b * b)"
}

test "a missing space doesn't turn a yes into a no" {
  set = completed(rings.replace("n(", "-("), "* - + 1 0", "+ *")
  _ = yes(set, "A * -(B) = -(A*B)")
  expect equation("A*-(B) = -(A*B)") fails ParseError { .. }
}

test "with no equations, only the declared laws are used" {
  set = completed("", "+", "+")
  steps = yes(set, "(c + a) + b = b + (a + c)").steps
  expect not steps.is_empty() and steps.all(step => step.source is :given(0) | :given(1))
  expect no(set, "a + a = a") == "a + a and a"
}

test "a declared name with other than two arguments is an ordinary operator" {
  _ = yes(ring_set(), "+(b + a, 0, c * 1) + +(0) = +(0) + +(a + b, 0, c)")
  expect no(ring_set(), "+(a, b, c) = +(c, b, a)") == "+(a, b, c) and +(c, b, a)"
}

test "a stuck set can say yes, but never no" {
  set = outcome_of("X + 0 = X; f(X, Y) = f(Y, X)", "f + 0", each("", "+")).rule_set()
  _ = yes(set, "f(a + 0, b) = f(a, b + 0)")
  expect set.ask(equation("f(a + 0, b) = f(b, a)")) fails Undecided { left, right }
    and "{Undecided { left, right }}"
      == "the sides simplify to f(a, b) and f(b, a), but the set isn't complete, so they may be equal"
}

test "a stuck set doesn't use the equation that it's stuck on, even to confirm it" {
  :stuck(set, _) = outcome_of("X + 0 = X; X + Y = Y + X", "+ 0") else panic("it isn't stuck")
  expect simplified(set, "0 + a") == "0 + a"
  expect set.ask(equation("X + Y = Y + X")) fails Undecided { left, right }
    and "{left} and {right}" == "X + Y and Y + X"
}

test "a set that ran out of budget never says no, even if it has no leftovers" {
  set = outcome_of("f(g(f(X))) = g(f(X))", "f g", "", Budget { rules: 2 }).rule_set()
  expect set.leftover.is_empty()
  _ = yes(set, "f(g(g(f(a)))) = g(g(f(a)))")

  // This follows too, by the rule that it would have found next.
  expect set.ask(equation("f(g(g(g(f(a))))) = g(g(g(f(a))))")) fails Undecided { .. }
}

test "a question that runs out of work can be asked again" {
  set = group_set()
  question = "A * (i(A) * B) = B * e"
  expect set.ask(equation(question), Budget { work: 1 }) fails Limit.work
  _ = yes(set, question)
}

// The least work for which a call doesn't run out.
fn least_work(call: fn(Budget) fails Limit | Undecided) -> Size {
  var work: Size = 0
  loop {
    call(Budget { work }) catch Limit(:work) {
      work += 1
      continue
    }

    return work
  }
}

test "one budget pays for both sides" {
  set = if each(true, false) { group_set() } else { ring_set() }
  left = parse_term("(a * b) * (e * c)")
  right = parse_term(each("(a * e) * (b * c)", "(b * e) * (a * a)"))
  expect least_work(budget => _ = set.ask(Equation { left, right }, budget))
    >= least_work(budget => _ = set.simplify(left, budget))
      + least_work(budget => _ = set.simplify(right, budget))
}

// It has one more level than text can.
fn too_deep_term() -> Term { :apply("g", [parse_term(nested("g(", 1_999, "a"))]) }

test "a term that's too deep to replay gets no answer, even if the sides are identical" {
  set = completed("f(X) = g(g(X))", "f g +", each("", "+"))
  (deep, a) = (too_deep_term(), parse_term("a"))
  (left, right) =
    each((deep, deep), (deep, a), (a, deep), (parse_term(nested("f(", 1_000, "a")), a))
  expect set.ask(Equation { left, right }) fails Limit.depth
}

test "a yes about the deepest terms replays" {
  set = completed("a = b; f(X) = g(X)", "f g + a b", each("", "+"))
  _ = yes(set, "{nested("g(", 1_999, "a")} = f({nested("g(", 1_998, "b")})")
  _ = yes(set, "{nested("g(", 1_998, "a + b")} = {nested("g(", 1_998, "b + a")}")
}

test "a side that simplifies can get a no, though the steps of a yes would be too deep" {
  set = completed("g(X) = {nested("f(", 1_990, "k(X)")}; k(a) = b; X + 0 = X", "g k f + a b 0", "+")
  (sum, answer) = (nested("0 + (", 20, "g(a)"), nested("f(", 1_990, "b"))
  expect no(set, "{sum} = a") == "{answer} and a"
  expect set.ask(equation("{sum} = {answer}")) fails Limit.depth
}

test "a yes is written out after just the lemmas that it rests on" {
  set = completed("f(X) = X; g(X) = X", "f g")
  expect set.explain_lemma(yes(set, "f(f(a)) = a")) == """
    lemma 0: f(X) = X
        f(X)
      = X   by equation 0
    lemma 2: f(f(a)) = a
        f(f(a))
      = f(a)   by lemma 0
      = a   by lemma 0

    """
  expect set.explain_lemma(yes(set, "g(a) = g(a)")) == "lemma 2: g(a) = g(a)\n    g(a)\n"
}

test "each swap and regrouping of a yes is written out" {
  set = completed("X + 0 = X", "+ 0", "+")
  expect set.explain_lemma(yes(set, "(a + 0) + (b + c) = (b + a) + c")) == """
    lemma 0: X + 0 = X
        X + 0
      = X   by equation 0
    lemma 1: (a + 0) + (b + c) = (b + a) + c
        (a + 0) + (b + c)
      = a + (b + c)   by lemma 0
      = (a + b) + c   by equation 2, backward
      = (b + a) + c   by equation 1, backward

    """
}

test "a lemma that doesn't replay isn't written out" {
  set = completed("f(X) = X", "f")
  deep = too_deep_term()
  lemma = each(
    Lemma { ..yes(set, "f(a) = a"), equation: equation("f(a) = b") },
    yes(group_set(), "i(i(a)) = a"),
    Lemma { equation: Equation { left: deep, right: deep }, steps: [] },
  )
  expect set.explain_lemma(lemma) is none
}
