// Says whether an equation follows from a set's given equations, and why.
part of rule_set

pub type Answer =
  // The lemma's equation is the one that was asked. It replays after the set's own lemmas.
  | yes(Lemma)
  // What the left side and the right side simplify to.
  | no(Term, Term)

// What the sides simplify to. They differ, but the set isn't complete, so they may still be equal.
pub data Undecided { left: Term, right: Term }

Undecided is Shown {
  fn text(self) -> Text {
    "the sides simplify to {@left} and {@right}, but the set isn't complete, so they may be equal"
  }
}

// Whether the equation follows from the given ones, whatever its variables stand for. Any set can
// say yes, but only a complete one can say no.
pub fn RuleSet.ask(self, equation: Equation, budget: Budget = Budget {}) -> Answer
    fails Limit | Undecided {
  // A yes has steps from the left side to the right, and needs none if those are the same.
  claim if succeeds and result is :yes(lemma) {
    lemma.equation == equation and follows(@given, @lemmas, lemma)
  }

  claim if succeeds and equation.left == equation.right {
    result is :yes(lemma) and lemma.steps.is_empty()
  }

  // A no comes from a complete set, with what each side came to.
  claim if succeeds and result is :no(left, right) {
    @is_complete
      and left != right
      and @comes_to(equation.left, left)
      and @comes_to(equation.right, right)
  }

  // Only a limit keeps a complete set from answering.
  claim if fails Undecided(_) { not @is_complete }

  var meter = Meter(budget)
  _ = meter.measure(equation.left)
  _ = meter.measure(equation.right)
  if equation.left == equation.right { return @say_yes(equation, []) }
  match @rewriting {
    :without_sums(rewriter) => @ask_without_sums(rewriter, equation, edit meter)
    :with_sums(rewriter) => @ask_with_sums(rewriter, equation, edit meter)
  }
}

// What `simplify` claims of its result.
pub spec fn RuleSet.comes_to(self, term: Term, end: Term) -> Bool {
  if @ac_operators.is_empty() { is_answer(@rules, term, end) } else { are_equal(@given, term, end) }
}

fn RuleSet.ask_without_sums(
  self,
  rewriter: Rewriter,
  equation: Equation,
  edit meter: Meter,
) -> Answer fails Limit | Undecided {
  left = reduce_checked(@rules, rewriter, equation.left, edit meter)
  right = reduce_checked(@rules, rewriter, equation.right, edit meter)
  if left.result != right.result { return @say_no(take left.result, take right.result) }
  down = steps_for(take left.rewrites, @sources)
  up = undo(steps_for(take right.rewrites, @sources))
  @say_yes(equation, down + up)
}

// Recording swaps and regroupings costs far more than simplifying, so it's only done for a yes.
fn RuleSet.ask_with_sums(
  self,
  rewriter: ac_rewriter.Rewriter,
  equation: Equation,
  edit meter: Meter,
) -> Answer fails Limit | Undecided {
  left = @simplify_with(equation.left, edit meter)
  right = @simplify_with(equation.right, edit meter)
  if left != right { return @say_no(left, right) }

  (_, down) = rewriter.derive(equation.left, @sources, edit meter)
  (_, up) = rewriter.derive(equation.right, @sources, edit meter)
  @say_yes(equation, down + undo(up))
}

// Taking the steps again costs about what was paid to find them.
fn RuleSet.say_yes(self, equation: Equation, take steps: List<Step>) -> Answer {
  lemma = Lemma { equation, steps }
  if not @can_replay(lemma) { panic("the steps of a yes don't replay") }
  :yes(lemma)
}

fn RuleSet.say_no(self, take left: Term, take right: Term) -> Answer fails Undecided {
  if not @is_complete { fail Undecided { left, right } }
  :no(left, right)
}

// Writes out the lemma of a yes, after those of the set's that it rests on. Returns none for a
// lemma that doesn't replay after the set's own.
pub fn RuleSet.explain_lemma(self, lemma: Lemma) -> Text? {
  claim if result is not none { follows(@given, @lemmas, lemma) }

  if not @can_replay(lemma) { return none }
  explanation.explain(@given, @lemmas + [lemma], @lemmas.size)
}

// Whether `replay` would accept the lemma after the set's own.
fn RuleSet.can_replay(self, lemma: Lemma) -> Bool {
  claim if result { follows(@given, @lemmas, lemma) }

  input.check_lemma(lemma) catch _ { return false }
  arrives(@given, @lemmas, lemma)
}
