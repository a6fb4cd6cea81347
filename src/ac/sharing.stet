// The ways in which two sums can be made of the same pieces. This is the arithmetic of Stickel's
// unification: the minimal solutions of a linear equation in whole numbers, and their useful sets.
import ../budget { Limit, Meter }

// How many pieces an operand can be made of.
pub type Room = one | one_or_more | any_number

// One of the different operands, and the number of times that it's in its sum.
pub data Operand { is_left: Bool, times: Size, room: Room }

// The indexes of the operands that a piece goes into, in rising order, and as often as it goes into
// each. That has to put it in both sums equally often.
pub type Piece = List<Size>

// Finds the pieces that can't be split into others, by Fortenbacher's method: start with one
// operand, and keep adding to whichever sum has the piece less often. Two operands that have room
// for one piece can only share it if `can_meet` says so.
pub fn find_pieces(
  operands: [Operand],
  edit meter: Meter,
  can_meet: fn(Size, Size) -> Bool,
) -> List<Piece> fails Limit {
  var pieces = List<Piece>(), drafts = Map<Piece, Int>()
  for at, operand in operands {
    if operand.is_left { drafts[[at]] = operand.times }
  }

  // Each draft has the number of times by which it's in the left sum more than in the right.
  while not drafts.is_empty() {
    var longer = Map<Piece, Int>()
    for draft, surplus in drafts {
      if surplus == 0 { continue }
      meter.pay_to_list(operands.size)
      for at, operand in operands {
        if operand.is_left == (surplus > 0) { continue }
        meter.pay_to_list(draft.size)
        if operand.room == :one
            and draft.any(
              other => operands[other].room == :one and (other == at or not can_meet(other, at))
            ) {
          continue
        }

        var next = copy draft
        next.insert(draft.partition_point(other => other < at), at)
        meter.pay_to_list(pieces.size * next.size)
        if pieces.any(piece => is_within(piece, next)) { continue }
        longer[next] = if operand.is_left {
          surplus + operand.times
        } else {
          surplus - operand.times
        }
      }
    }

    for draft, surplus in longer {
      if surplus == 0 { pieces.push(draft) }
    }

    drafts = longer
  }

  pieces
}

fn is_within(small: [Size], large: [Size]) -> Bool {
  var found: Size = 0
  for each in large {
    if found < small.size and small[found] == each { found += 1 }
  }

  found == small.size
}

// The indexes of some pieces, and whether each operand has one yet.
data Selection { pieces: List<Size>, is_filled: List<Bool> }

// Finds each set of the pieces that gives every operand as many as it has room for.
pub fn select_pieces(operands: [Operand], pieces: [Piece], edit meter: Meter) -> List<List<Size>>
    fails Limit {
  var last_chance: List<Size?> = List.filled(operands.size, none)
  for index, piece in pieces {
    for at in piece { last_chance[at] = index }
  }

  for at, operand in operands {
    if operand.room != :any_number and last_chance[at] is none { return [] }
  }

  var selections: List<Selection> = [
    Selection { pieces: [], is_filled: List.filled(operands.size, false) },
  ]

  for index, piece in pieces {
    for selection in replace(edit selections, []) {
      meter.spend(2)
      meter.pay_to_list(piece.size + selection.pieces.size + operands.size / 8)
      is_filled = selection.is_filled
      is_needed = piece.any(
        at => last_chance[at] == index and operands[at].room != :any_number and not is_filled[at]
      )
      if not is_needed { selections.push(selection) }
      if piece.any(at => operands[at].room == :one and is_filled[at]) { continue }
      var larger = copy selection
      larger.pieces.push(index)
      for at in piece { larger.is_filled[at] = true }
      selections.push(larger)
    }
  }

  selections.map(selection => selection.pieces)
}
