// The path order for terms with sums: Rubio's "fully syntactic AC-RPO" (2002). README.md defines
// it.
//
// Within a sum, an operand is *high* if its operator outranks the sum's, and *low* if the sum's
// outranks it. To *open* an operand that isn't high is to replace it with one of its arguments.
import ../budget { Limit, Meter }
import ../order { Ranking, outranks }
import ../terms { Term, depth_limit }
import ./flat { Flat, are_same, cancel, flatten, sorted_sum, sum, variables_of }

// Whether `big` is greater than `small`, whatever their variables stand for.
pub fn is_greater(ranking: Ranking, big: Flat, small: Flat, edit meter: Meter) -> Bool fails Limit {
  var comparison = Comparison { ranking }
  comparison.is_greater(big, small, edit meter)
}

// The same, for terms in any arrangement.
pub fn is_greater_term(
  ranking: Ranking,
  declared: Set<Text>,
  big: Term,
  small: Term,
  edit meter: Meter,
) -> Bool fails Limit {
  is_greater(
    ranking,
    flatten(declared, big, edit meter),
    flatten(declared, small, edit meter),
    edit meter,
  )
}

// Going down both terms takes up to twice depth_limit, and each operand that's opened adds a level.
const deepest_comparison = 3 * depth_limit

// Opening operands in different orders leads to the same sums, so their answers are kept.
data Comparison { ranking: read Ranking, known: Map<(Flat, Flat), Bool> = Map(), depth: Size = 0 }

fn Comparison.is_greater(edit self, big: Flat, small: Flat, edit meter: Meter) -> Bool fails Limit {
  if @depth >= deepest_comparison { fail Limit.depth }
  @depth += 1

  // allow(may-not-terminate): each level spends work, and fails at deepest_comparison.
  answer = @by_operators(big, small, edit meter)
  @depth -= 1
  answer
}

// Apart from two sums of one operator, this is the order of ../order.stet.
fn Comparison.by_operators(edit self, big: Flat, small: Flat, edit meter: Meter) -> Bool
    fails Limit {
  meter.look_at_name(big.name)
  if big.kind == :variable { return false }
  if small.kind == :variable { return @has_at_least(big.parts, small, edit meter) }
  if @outranks(big.name, small.name, edit meter) {
    return @is_greater_than_all(big, small.parts, edit meter)
  }

  if big.name != small.name { return @has_at_least(big.parts, small, edit meter) }
  if big.kind == :sum { return @by_operands(big, small, edit meter) }
  if big.parts.size != small.parts.size { return @has_at_least(big.parts, small, edit meter) }
  for at, argument in big.parts {
    if are_same(argument, small.parts[at], edit meter) { continue }
    if @is_greater(argument, small.parts[at], edit meter) {
      return @is_greater_than_all(big, small.parts[at + 1..], edit meter)
    }

    return @has_at_least(big.parts[at + 1..], small, edit meter)
  }

  false
}

fn Comparison.has_at_least(edit self, terms: [Flat], small: Flat, edit meter: Meter) -> Bool
    fails Limit {
  terms.any(term => are_same(term, small, edit meter) or @is_greater(term, small, edit meter))
}

fn Comparison.is_greater_than_all(edit self, big: Flat, terms: [Flat], edit meter: Meter) -> Bool
    fails Limit {
  terms.all(term => @is_greater(big, term, edit meter))
}

fn Comparison.outranks(self, operator: Text, other: Text, edit meter: Meter) -> Bool fails Limit {
  meter.look_at_name(operator)
  meter.look_at_name(other)
  outranks(@ranking, operator, other)
}

// The operands that two sums share make no difference.
fn Comparison.by_operands(edit self, big: Flat, small: Flat, edit meter: Meter) -> Bool
    fails Limit {
  (bigs, smalls) = cancel(big.parts, small.parts, edit meter)
  if bigs.is_empty() or smalls.is_empty() { return not bigs.is_empty() }
  pair = (sorted_sum(big.name, bigs, edit meter), sorted_sum(big.name, smalls, edit meter))
  if bigs.size == 1 or smalls.size == 1 { return @is_greater(pair.0, pair.1, edit meter) }
  meter.spend(pair.0.price + pair.1.price)
  if @known.get(pair) is some(answer) { return answer }
  answer = @by_different_operands(pair.0, pair.1, edit meter)
  @known[pair] = answer
  answer
}

// The definition has two ways for a sum to be greater. The order is transitive, so where the one
// that outweighs applies, it succeeds whenever the other would.
fn Comparison.by_different_operands(edit self, big: Flat, small: Flat, edit meter: Meter) -> Bool
    fails Limit {
  // These save trying each of the ways to open a long sum, which can be exponentially many.
  if not variables_of(big, edit meter).has_all(variables_of(small, edit meter)) { return false }
  if @pairs_off(big.parts, small.parts, edit meter) { return true }
  if @pairs_off(small.parts, big.parts, edit meter) { return false }
  if @stays_heavier(big, small, edit meter) { return true }
  if @stays_heavier(small, big, edit meter) { return false }

  if @outweighs(big, small, edit meter) {
    @is_greater_than_all(big, @openings(small, edit meter), edit meter)
  } else {
    @has_at_least(@openings(big, edit meter), small, edit meter)
  }
}

// Whether a quick search gives each of the small operands a greater one all to itself.
fn Comparison.pairs_off(edit self, bigs: [Flat], smalls: [Flat], edit meter: Meter) -> Bool
    fails Limit {
  if bigs.size < smalls.size { return false }
  meter.pay_to_list(bigs.size)
  var unused = copy bigs
  for small in smalls {
    at = unused.find_where(big => @is_greater(big, small, edit meter)) else return false
    meter.pay_to_list(unused.size)
    _ = unused.remove(at)
  }

  true
}

// Whether one way of opening `big` in full is heavier than `small` could be, however that's opened.
fn Comparison.stays_heavier(edit self, big: Flat, small: Flat, edit meter: Meter) -> Bool
    fails Limit {
  var least = List<Flat>(), most = List<Flat>()
  if not @open_fully(big.name, big.parts, false, edit least, edit meter) { return false }
  if not @open_fully(big.name, small.parts, true, edit most, edit meter) { return false }
  (bigs, smalls) = cancel(
    sum(big.name, least, edit meter).parts,
    sum(big.name, most, edit meter).parts,
    edit meter,
  )
  @weigh(big.name, bigs, smalls, edit meter) == :heavier
}

// Adds what's left once each low operand is replaced by its first argument, or by all of them.
// Returns false if it meets one that's neither high nor low.
fn Comparison.open_fully(
  self,
  operator: Text,
  operands: [Flat],
  takes_all: Bool,
  edit opened: List<Flat>,
  edit meter: Meter,
) -> Bool fails Limit {
  for operand in operands {
    if @is_high(operator, operand, edit meter) or operand.parts.is_empty() {
      opened.push(operand)
      continue
    }

    is_group = operand.name == operator
    if not is_group and not @outranks(operator, operand.name, edit meter) { return false }
    arguments = if is_group or takes_all { operand.parts[..] } else { operand.parts[..1] }
    if not @open_fully(operator, arguments, takes_all, edit opened, edit meter) { return false }
  }

  true
}

fn Comparison.outweighs(edit self, big: Flat, small: Flat, edit meter: Meter) -> Bool fails Limit {
  match @weigh(big.name, big.parts, small.parts, edit meter) {
    :heavier => true
    :tied => small.parts.all(operand => @has_at_least(big.parts, operand, edit meter))
    :neither => false
  }
}

type Weight = heavier | tied | neither

// Goes by the operands that aren't low, and then by the number of operands. None may be shared.
fn Comparison.weigh(
  edit self,
  operator: Text,
  bigs: [Flat],
  smalls: [Flat],
  edit meter: Meter,
) -> Weight fails Limit {
  for operand in smalls {
    if operand.kind != :variable and @outranks(operator, operand.name, edit meter) { continue }
    if not bigs.any(each => @covers(operator, each, operand, edit meter)) { return :neither }
  }

  if bigs.size > smalls.size or bigs.any(each => @is_high(operator, each, edit meter)) {
    return :heavier
  }

  if bigs.size == smalls.size { :tied } else { :neither }
}

// An operator that isn't ranked might be low, and so can only cover those that would be low too.
fn Comparison.covers(edit self, operator: Text, big: Flat, small: Flat, edit meter: Meter) -> Bool
    fails Limit {
  is_high_enough = @is_high(operator, big, edit meter)
    or (small.kind != :variable
      and (big.name == small.name or @outranks(big.name, small.name, edit meter)))
  is_high_enough and @is_greater(big, small, edit meter)
}

fn Comparison.is_high(self, operator: Text, operand: Flat, edit meter: Meter) -> Bool fails Limit {
  @outranks(operand.name, operator, edit meter) and operand.kind != :variable
}

// The sums that come of opening one operand, without any that's below another. So if there are no
// variables, and every operator is ranked, there's at most one.
fn Comparison.openings(edit self, whole: Flat, edit meter: Meter) -> List<Flat> fails Limit {
  var greatest = List<Flat>()
  for at, operand in whole.parts {
    if @is_high(whole.name, operand, edit meter) or operand.parts.is_empty() { continue }
    others = sorted_sum(whole.name, whole.parts[..at] + whole.parts[at + 1..], edit meter)
    for argument in operand.parts {
      opened = sum(whole.name, [others, argument], edit meter)
      if @has_at_least(greatest, opened, edit meter) { continue }
      greatest.retain(earlier => not @is_greater(opened, earlier, edit meter))
      greatest.push(opened)
    }
  }

  greatest
}
