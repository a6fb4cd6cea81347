import random
import ../../test/support/texts { words }
import ../budget { Budget }
import ../order as path_order
import ../terms { Binding, substitute }
import ./samples { declared, flat_of, parse_flat, slow_operands, slow_sum, slowly_arranged }
import ./samples { random_ranking, random_term }

fn above(ranking: [Text], big: Term, small: Term) -> Bool {
  var meter = Meter.unlimited()
  is_greater(Ranking(ranking), flat_of(big), flat_of(small), edit meter)
}

fn compared(ranking: Str, one: Str, other: Str) -> Text {
  var meter = Meter(Budget {})
  order = Ranking(words(ranking))
  if is_greater(order, parse_flat(one), parse_flat(other), edit meter) { return ">" }
  if is_greater(order, parse_flat(other), parse_flat(one), edit meter) { "<" } else { "neither" }
}

test "the ranking decides between operators, whether or not they're declared" {
  expect compared("* +", "X * (Y + Z)", "(X * Y) + (X * Z)") == ">"
  expect compared("+ *", "X * (Y + Z)", "(X * Y) + (X * Z)") == "<"
  expect compared("* n +", "X * n(Y)", "n(X * Y)") == ">"
  expect compared("* n +", "n(X + Y)", "n(X) + n(Y)") == ">"
  expect compared("+ s", "X + s(Y)", "s(X + Y)") == ">"
}

test "high operands count first, then the number of operands, and then the low ones" {
  expect compared("a + b c", "a + c", "b + (b + b)") == ">"
  expect compared("+ a b c", "a + c", "b + (b + b)") == "<"
  expect compared("+ a b c", "a + c", "b + b") == ">"
  expect compared("+ f a", "f(a + a) + a", "a + (a + a)") == ">"
  expect compared("+", "X + X", "X + Y") == "neither"
  expect compared("+", "(X + Y) + Z", "X + (Z + Y)") == "neither"
}

// The order as Rubio defines it, for terms in their fixed arrangement.
fn by_the_paper(ranking: [Text], big: Term, small: Term) -> Bool {
  :apply(f, _) = big else return false
  (bigs, smalls) = (parts(big), parts(small))
  if bigs.any(each => each == small or by_the_paper(ranking, each, small)) { return true }
  :apply(g, _) = small else return false
  if f != g {
    return is_higher(ranking, big, small) and smalls.all(each => by_the_paper(ranking, big, each))
  }

  if not declared().has(f) {
    at = List.filled_by(bigs.size, i => bigs[i] == smalls[i]).find(false) else return false
    return by_the_paper(ranking, bigs[at], smalls[at])
      and smalls.all(each => by_the_paper(ranking, big, each))
  }

  if embedded(ranking, big).any(each => each == small or by_the_paper(ranking, each, small)) {
    return true
  }

  not_small = [bigs, smalls].map(terms => terms.filter(each => not is_higher(ranking, big, each)))
  high = [bigs, smalls].map(terms => terms.filter(each => is_higher(ranking, each, big)))
  has_enough = without(smalls, bigs).all(each => each is :apply(_, _))
  without(not_small[1], not_small[0]).all(
    t => without(not_small[0], not_small[1]).any(
      s => (is_higher(ranking, s, big) or is_higher(ranking, s, t) or symbol(s) == symbol(t))
        and by_the_paper(ranking, s, t)
    )
  )
    and (exceeds(ranking, high[0], high[1])
      or (has_enough and bigs.size > smalls.size)
      or (has_enough and bigs.size == smalls.size and exceeds(ranking, bigs, smalls)))
    and embedded(ranking, small).all(each => by_the_paper(ranking, big, each))
}

fn symbol(term: Term) -> Text? {
  if term is :apply(operator, _) { operator } else { none }
}

fn parts(term: Term) -> List<Term> {
  :apply(operator, arguments) = term else return []
  if declared().has(operator) { slow_operands(operator, term) } else { arguments }
}

fn is_higher(ranking: [Text], one: Term, other: Term) -> Bool {
  symbol(one) is some(f)
    and symbol(other) is some(g)
    and ranking.find(f) is some(at)
    and ranking[at + 1..].has(g)
}

fn embedded(ranking: [Text], whole: Term) -> List<Term> {
  :apply(operator, _) = whole else return []
  parts(whole)
    .filter(operand => not is_higher(ranking, operand, whole))
    .flat_map(
      operand => parts(operand).map(
        inner => slowly_arranged(slow_sum(operator, without(parts(whole), [operand]) + [inner]))
      )
    )
}

fn without(terms: [Term], others: [Term]) -> List<Term> {
  var left = copy terms
  for other in others {
    if left.find(other) is some(at) { _ = left.remove(at) }
  }

  left
}

fn exceeds(ranking: [Text], bigs: [Term], smalls: [Term]) -> Bool {
  extra = without(bigs, smalls)
  not extra.is_empty()
    and without(smalls, bigs).all(t => extra.any(s => by_the_paper(ranking, s, t)))
}

// One time in three, it leaves out some of the operators.
fn partial_ranking(edit rng: random.Rng) -> List<Text> {
  var ranking = random_ranking(edit rng)
  if rng.below(3) == 0 { ranking.truncate(rng.below(7)) }
  ranking
}

fn small_term(edit rng: random.Rng, names: Str = "XYab") -> Term {
  slowly_arranged(random_term(edit rng, 1 + rng.below(5), names))
}

const rounds = 30

test "the order on sums agrees with Rubio's definition" (seed: u64) {
  var rng = random.new(seed)
  for _ in 0..rounds {
    ranking = partial_ranking(edit rng)
    (one, other) = (small_term(edit rng), small_term(edit rng))
    expect above(ranking, one, other) == by_the_paper(ranking, one, other)
  }
}

test "Rubio's order is the path order on terms that have no sums" (seed: u64) {
  var rng = random.new(seed), meter = Meter(Budget {})
  for _ in 0..rounds {
    order = Ranking(partial_ranking(edit rng))
    (one, other) = (small_term(edit rng), small_term(edit rng))
    flat = [one, other].map(term => flatten(Set(), term, edit meter))
    expect is_greater(order, flat[0], flat[1], edit meter)
      == path_order.is_greater(order, one, other)
  }
}

// These are what stop rules from looping.
test "a greater term stays greater in any place, and whatever its variables stand for" (seed: u64) {
  var rng = random.new(seed)
  for _ in 0..rounds {
    ranking = partial_ranking(edit rng)
    (big, small, third) = (small_term(edit rng), small_term(edit rng), small_term(edit rng))
    expect not above(ranking, big, big)
    if not above(ranking, big, small) { continue }
    expect not above(ranking, small, big)
    if above(ranking, small, third) { expect above(ranking, big, third) }
    values = ["X", "Y"].map(name => Binding { name, value: small_term(edit rng) })
    expect above(ranking, substitute(big, values), substitute(small, values))
    for operator in ["+", "*", "h"] {
      around = Term.apply(operator, [third, big])
      expect above(ranking, around, big)
        and above(ranking, around, :apply(operator, [third, small]))
    }
  }
}

test "ranking more operators never takes a comparison back" (seed: u64) {
  var rng = random.new(seed)
  for _ in 0..rounds {
    ranking = random_ranking(edit rng)
    (one, other) = (small_term(edit rng), small_term(edit rng))
    if above(ranking.filter(_ => rng.below(3) > 0), one, other) {
      expect above(ranking, one, other)
    }
  }
}

test "of two different terms without variables, one is greater" (seed: u64) {
  var rng = random.new(seed)
  for _ in 0..rounds {
    ranking = random_ranking(edit rng)
    (one, other) = (small_term(edit rng, "ab"), small_term(edit rng, "ab"))
    expect one == other or above(ranking, one, other) or above(ranking, other, one)
  }
}
