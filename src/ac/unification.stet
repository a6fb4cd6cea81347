// Finds the ways to make two terms arrangements of each other, by Stickel's method.
//
// Any values that do so are a special case of one of the results. There can be billions of those,
// and some may be special cases of others.
import ../budget { Limit, Meter }
import ./flat { Flat, Value, are_same, build, cancel, compare_symbols, find_value, sum }
import ./sharing { Operand, Piece, find_pieces, select_pieces }

// A term that's a sum may be allowed to cover only part of a longer one. Its `rest` is what it
// leaves.
pub data Unifier { values: List<Value>, one_rest: Flat?, other_rest: Flat? }

// Which of the two terms may leave some operands. Those that both would leave aren't added, and nor
// are the ways for the terms to have no operand in common.
pub type Leaving = neither | other | both

// New variables get names that aren't `taken`, which has to include those in the terms.
pub fn unify(
  one: Flat,
  other: Flat,
  leaving: Leaving,
  taken: Set<Text>,
  edit meter: Meter,
) -> List<Unifier> fails Limit {
  if one.kind != :sum or other.kind != :sum or one.name != other.name or leaving == :neither {
    solutions = solve([Problem { goals: [(one, other)] }], taken, edit meter)
    return solutions.map(values => Unifier { values, one_rest: none, other_rest: none })
  }

  var count: Size = 0
  rests = [0, 1].map(_ => fresh_variable("Rest", edit count, taken, edit meter))
  one_rest: Flat? = if leaving == :both { rests[0] } else { none }
  problems = Problem {}.split((one, other), (one_rest, rests[1]), taken, edit meter)
  solve(problems, taken, edit meter).map(values => Unifier {
    one_rest: find_value(values, rests[0].name, edit meter),
    other_rest: find_value(values, rests[1].name, edit meter),
    values,
  })
}

// The pairs in `goals` and `sums` have yet to be made the same. No variable in `solved` is used
// anywhere else. `fresh` counts the new variables.
data Problem {
  goals: List<(Flat, Flat)> = [],
  sums: List<(Flat, Flat)> = [],
  solved: List<Value> = [],
  fresh: Size = 0,
}

fn solve(take problems: List<Problem>, taken: Set<Text>, edit meter: Meter) -> List<List<Value>>
    fails Limit {
  var solutions = List<List<Value>>()
  while problems.pop() is some(next) {
    var problem = next
    if not problem.solve_goals(edit meter) { continue }
    if problem.sums.pop() is some(pair) {
      problems.append(problem.split(pair, (none, none), taken, edit meter))
    } else {
      solutions.push(take problem.solved)
    }
  }

  solutions
}

// Does all that takes no choices, and puts pairs of sums aside. Returns false if a goal can't be
// met.
fn Problem.solve_goals(edit self, edit meter: Meter) -> Bool fails Limit {
  while @goals.pop() is some((one, other)) {
    if are_same(one, other, edit meter) { continue }
    if other.kind == :variable {
      if not @eliminate(Value { variable: other, term: one }, edit meter) { return false }
    } else if one.kind == :variable {
      if not @eliminate(Value { variable: one, term: other }, edit meter) { return false }
    } else if compare_symbols(one, other, edit meter) != 0 {
      return false
    } else if one.kind == :sum {
      @sums.push((one, other))
    } else {
      if one.parts.size != other.parts.size { return false }
      for at, argument in reverse one.parts { @goals.push((argument, other.parts[at])) }
    }
  }

  true
}

// Replaces a variable with its value everywhere. Returns false if the value contains it.
fn Problem.eliminate(edit self, value: Value, edit meter: Meter) -> Bool fails Limit {
  if narrow(value.term, value, edit meter) is not none { return false }
  for edit pair in @goals { narrow_pair(edit pair, value, edit meter) }
  for edit pair in @sums { narrow_pair(edit pair, value, edit meter) }
  for edit earlier in @solved {
    if narrow(earlier.term, value, edit meter) is some(term) { earlier.term = term }
  }

  @solved.push(value)
  true
}

fn narrow_pair(edit pair: (Flat, Flat), value: Value, edit meter: Meter) fails Limit {
  if narrow(pair.0, value, edit meter) is some(term) { pair.0 = term }
  if narrow(pair.1, value, edit meter) is some(term) { pair.1 = term }
}

// Substitutes one value. Returns none if the term doesn't have that variable.
fn narrow(term: Flat, value: Value, edit meter: Meter) -> Flat? fails Limit {
  meter.look_at_name(term.name)
  if not term.has_variables { return none }
  if term.kind == :variable {
    if term.name != value.variable.name { return none }
    meter.spend(value.term.price)
    return value.term
  }

  var parts = List<Flat>()
  for at, part in term.parts {
    narrowed = narrow(part, value, edit meter) else continue
    if parts.is_empty() { parts = term.parts }
    parts[at] = narrowed
  }

  if parts.is_empty() { return none }
  if term.kind == :sum {
    sum(term.name, parts, edit meter)
  } else {
    build(:apply, term.name, parts, edit meter)
  }
}

// The different operands of two sums. `terms` has each one's term.
data Table { operands: List<Operand> = [], terms: List<Flat> = [] }

fn Table.add_side(edit self, is_left: Bool, terms: [Flat], rest: Flat?, edit meter: Meter)
    fails Limit {
  for at, term in terms {
    if at > 0 and are_same(terms[at - 1], term, edit meter) {
      @operands[@operands.size - 1].times += 1
      continue
    }

    @operands.push(Operand {
      is_left,
      times: 1,
      room: if term.kind == :variable { :one_or_more } else { :one },
    })

    @terms.push(term)
  }

  if rest is some(variable) {
    @operands.push(Operand { is_left, times: 1, room: :any_number })
    @terms.push(variable)
  }
}

// Leaves out the piece that would only be in the two rests.
fn Table.pieces(self, edit meter: Meter) -> List<Piece> fails Limit {
  var firsts = Map<Text, Size>(), symbols = List<Size>()
  for at, term in @terms {
    meter.look_at_name(term.name)
    symbols.push(firsts.get_or_insert(term.name, at))
  }

  find_pieces(
    @operands,
    edit meter,
    (i, j) => symbols[i] == symbols[j] and (@terms[i].has_variables or @terms[j].has_variables),
  ).filter(piece => piece.any(at => @operands[at].room != :any_number))
}

// Whether a piece is in both sums, and not just in their rests.
fn Table.is_shared(self, piece: Piece) -> Bool {
  [true, false].all(
    is_left => piece.any(
      at => @operands[at].is_left == is_left and @operands[at].room != :any_number
    )
  )
}

// Returns a problem for each way to make two sums of the same pieces. A rest is a variable that
// stands for any further operands, and gets no value if there are none.
fn Problem.split(
  self,
  sums: (Flat, Flat),
  rests: (Flat?, Flat?),
  taken: Set<Text>,
  edit meter: Meter,
) -> List<Problem> fails Limit {
  (lefts, rights) = cancel(sums.0.parts, sums.1.parts, edit meter)
  var table = Table {}, problems = List<Problem>()
  table.add_side(true, lefts, rests.0, edit meter)
  table.add_side(false, rights, rests.1, edit meter)
  pieces = table.pieces(edit meter)
  have_met = lefts.size < sums.0.parts.size
  for selection in select_pieces(table.operands, pieces, edit meter) {
    if not have_met and not selection.any(index => table.is_shared(pieces[index])) { continue }
    meter.pay_to_list(2 * (@sums.size + @solved.size + table.terms.size))
    var problem = copy self
    problem.add_goals(sums.0.name, table, selection.map(index => pieces[index]), taken, edit meter)
    problems.push(problem)
  }

  problems
}

// Requires each operand to be the sum of its pieces.
fn Problem.add_goals(
  edit self,
  operator: Text,
  table: Table,
  pieces: [Piece],
  taken: Set<Text>,
  edit meter: Meter,
) fails Limit {
  var counts: List<Size> = List.filled(table.terms.size, 0)
  var shares = List.filled(table.terms.size, List<Flat>())
  for piece in pieces {
    for at in piece { counts[at] += 1 }
  }

  for piece in pieces {
    // An operand that's made of just this piece can stand for it, which keeps the user's names.
    whole = piece.first_where(at => table.operands[at].room == :one)
      else piece.first_where(at => table.operands[at].room == :one_or_more and counts[at] == 1)
    term = if whole is some(at) {
      table.terms[at]
    } else {
      fresh_variable("V", edit @fresh, taken, edit meter)
    }

    for at in piece {
      meter.spend(term.price)
      shares[at].push(term)
    }
  }

  for at, share in shares {
    if not share.is_empty() {
      @goals.push((sum(operator, share, edit meter), table.terms[at]))
    }
  }
}

fn fresh_variable(stem: Str, edit count: Size, taken: Set<Text>, edit meter: Meter) -> Flat
    fails Limit {
  loop {
    meter.spend(1)
    count += 1
    name = "{stem}{count}"
    if not taken.has(name) { return build(:variable, name, [], edit meter) }
  }
}
