// What it means for equations to make two terms equal.
import ../lemmas { Lemma, Step }
import ../terms { Binding, Equation, Rule, Term }
import ./chains { reduction_anywhere, reduction_is_mimicked, reductions_join }
import ./chains { reduces_by_arguments, rule_steps, step_reduces }
import ./derivation { after_step, after_steps, all_follow, equation_of }
import ./reduction { Move, Route, after_move, after_moves, reduces_to, reduces_to_itself }
import ./rewriting { instance, rewritten, unbound_term_stays }

// Some steps lead from one term to the other, each using an equation in either direction.
pub spec fn are_equal(equations: [Equation], one: Term, other: Term) -> Bool {
  reduces_to(both_ways(equations), one, other)
}

pub spec fn both_ways(equations: [Equation]) -> [Rule] {
  equations.map(each => Rule { left: each.left, right: each.right })
    + equations.map(each => Rule { left: each.right, right: each.left })
}

pub spec fn as_equations(rules: [Rule]) -> [Equation] {
  rules.map(rule => Equation { left: rule.left, right: rule.right })
}

// The first equations say all that the others do.
pub spec fn imply(equations: [Equation], others: [Equation]) -> Bool {
  every other in others { are_equal(equations, other.left, other.right) }
}

pub proof fn step_can_be_undone(
  term: Term,
  position: [Size],
  before: Term,
  after: Term,
  bindings: [Binding],
) {
  claim if rewritten(term, position, before, after, bindings) is some(next) {
    rewritten(next, position, after, before, bindings) == term
  }

  if position.size > 0 and term is :apply(_, arguments) and position[0] < arguments.size {
    step_can_be_undone(arguments[position[0]], position[1..], before, after, bindings)
  }
}

pub proof fn has_an_equation(equations: [Equation], rule: Rule) {
  require both_ways(equations).has(rule)
  claim equations.has(Equation { left: rule.left, right: rule.right })
    or equations.has(Equation { left: rule.right, right: rule.left })
}

proof fn moves_can_be_undone(equations: [Equation], term: Term, moves: [Move]) {
  claim if after_moves(both_ways(equations), term, moves) is some(end) {
    are_equal(equations, end, term)
  }

  decreases moves.size

  rules = both_ways(equations)
  last = moves.last() else return
  before = after_moves(rules, term, moves[..moves.size - 1]) else return
  end = after_move(rules, before, last) else return
  moves_can_be_undone(equations, term, moves[..moves.size - 1])
  Rule { left, right } = last.rule

  step_can_be_undone(before, last.position, left, right, last.bindings)
  prove after_move(rules, end, Move { ..last, rule: Rule { left: right, right: left } }) == before
  step_reduces(rules, end, before)
  reductions_join(rules, end, before, term)
}

pub proof fn equality_is_symmetric(equations: [Equation], one: Term, other: Term) {
  require are_equal(equations, one, other)
  claim are_equal(equations, other, one)

  prove every route: Route {
    if after_moves(both_ways(equations), one, route.moves) == other {
      are_equal(equations, other, one)
    }
  } by {
    moves_can_be_undone(equations, one, route.moves)
  }
}

pub proof fn sides_are_equal(equations: [Equation], equation: Equation) {
  require equations.has(equation)
  claim are_equal(equations, equation.left, equation.right)

  rule_steps(both_ways(equations), Rule { left: equation.left, right: equation.right }, [])
  unbound_term_stays(equation.left)
  step_reduces(both_ways(equations), equation.left, equation.right)
}

// Terms that are equal by some equations are equal by any that imply them.
pub proof fn equality_is_implied(
  equations: [Equation],
  others: [Equation],
  one: Term,
  other: Term,
) {
  require imply(equations, others), are_equal(others, one, other)
  claim are_equal(equations, one, other)

  prove every rule in both_ways(others) { are_equal(equations, rule.left, rule.right) } by {
    if others.has(Equation { left: rule.right, right: rule.left }) {
      equality_is_symmetric(equations, rule.right, rule.left)
    }
  }

  reduction_is_mimicked(both_ways(equations), both_ways(others), one, other)
}

pub proof fn equals_itself(equations: [Equation], term: Term) {
  claim are_equal(equations, term, term)

  reduces_to_itself(both_ways(equations), term)
}

pub proof fn equals_by_way_of(equations: [Equation], start: Term, middle: Term, end: Term) {
  require are_equal(equations, start, middle), are_equal(equations, middle, end)
  claim are_equal(equations, start, end)

  reductions_join(both_ways(equations), start, middle, end)
}

pub proof fn equal_arguments(equations: [Equation], operator: Text, ones: [Term], others: [Term]) {
  require ones.size == others.size
  require every at in 0..ones.size { are_equal(equations, ones[at], others[at]) }
  claim are_equal(equations, :apply(operator, ones), :apply(operator, others))

  reduces_by_arguments(both_ways(equations), :apply(operator, ones), :apply(operator, others))
}

pub proof fn instances_are_equal(equations: [Equation], equation: Equation, bindings: [Binding]) {
  require equations.has(equation)
  claim are_equal(equations, instance(equation.left, bindings), instance(equation.right, bindings))

  sides_are_equal(equations, equation)
  start = instance(equation.left, bindings)
  reduction_anywhere(both_ways(equations), start, [], equation.left, equation.right, bindings)
}

pub proof fn more_equations(few: [Equation], many: [Equation], one: Term, other: Term) {
  require are_equal(few, one, other), every each in few { many.has(each) }
  claim are_equal(many, one, other)

  prove every each in few { are_equal(many, each.left, each.right) } by {
    sides_are_equal(many, each)
  }

  equality_is_implied(many, few, one, other)
}

pub spec fn all_are_implied(given: [Equation], lemmas: [Lemma]) -> Bool {
  every lemma in lemmas { are_equal(given, lemma.equation.left, lemma.equation.right) }
}

proof fn steps_keep_equality(given: [Equation], earlier: [Lemma], term: Term, steps: [Step]) {
  require all_are_implied(given, earlier)
  claim if after_steps(given, earlier, term, steps) is some(end) { are_equal(given, term, end) }
  decreases steps.size

  rules = both_ways(given)
  reduces_to_itself(rules, term)
  step = steps.first() else return
  used = equation_of(given, earlier, step.source) else return
  next = after_step(given, earlier, term, step) else return
  end = after_steps(given, earlier, next, steps[1..]) else return
  if step.source is :given(_) { sides_are_equal(given, used) }
  if step.is_reversed {
    equality_is_symmetric(given, used.left, used.right)
    reduction_anywhere(rules, term, step.position, used.right, used.left, step.bindings)
  } else {
    reduction_anywhere(rules, term, step.position, used.left, used.right, step.bindings)
  }

  steps_keep_equality(given, earlier, next, steps[1..])
  reductions_join(rules, term, next, end)
}

// A lemma may use earlier ones, but the given equations alone would do.
pub proof fn lemmas_are_implied(given: [Equation], lemmas: [Lemma]) {
  require all_follow(given, lemmas)
  claim all_are_implied(given, lemmas)
  decreases lemmas.size

  last = lemmas.last() else return
  earlier = lemmas[..lemmas.size - 1]
  lemmas_are_implied(given, earlier)
  steps_keep_equality(given, earlier, last.equation.left, last.steps)
}
