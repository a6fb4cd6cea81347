import ../budget { Budget }

// Operands that are all variables, given the number of times that each is in its sum.
fn variables(lefts: [Size], rights: [Size]) -> List<Operand> {
  lefts.map(times => Operand { is_left: true, times, room: :one_or_more })
    + rights.map(times => Operand { is_left: false, times, room: :one_or_more })
}

fn count_ways(operands: [Operand]) -> Size {
  var meter = Meter(Budget {})
  pieces = find_pieces(operands, edit meter, (_, _) => true)
  select_pieces(operands, pieces, edit meter).size
}

test "2x + y = 3z has three pieces" {
  var meter = Meter(Budget {})
  pieces = find_pieces(variables([2, 1], [3]), edit meter, (_, _) => true)
  expect pieces.sorted() == [[0, 0, 0, 2, 2], [0, 1, 2], [1, 1, 1, 2]]
}

// These are the published counts of the most general unifiers.
test "sums of variables are made the same in the known numbers of ways" {
  expect count_ways(variables([1, 1], [1, 1])) == 7
  expect count_ways(variables([1, 1, 1], [1, 1, 1])) == 265
  expect count_ways(variables([3], [1, 1, 1])) == 981
  expect count_ways(variables([4], [1, 1, 1, 1])) fails Limit.work
}

test "an operand with room for one piece gets exactly one" {
  constant = Operand { is_left: false, times: 1, room: :one }
  expect count_ways(variables([1, 1], []) + [constant, constant, constant]) == 6
  expect count_ways(variables([2], []) + [constant]) == 0
}
