// How far down a reduction has gone, as that counts toward the limit on depth.

pub type Depth {
  pub readonly levels: Size = 0,
  // How many of those a rule's right side leaves out, or none if it counts them all.
  excused: Size? = none,
}

// The top of a term to simplify. The term itself counts as it's arranged. What a rule builds leaves
// out the groups within that term's sums, so that they can't decide whether it's too deep.
pub fn Depth.excusing_groups() -> Depth { Depth { excused: 0 } }

// The top of a term whose steps are recorded. A step is replayed at its position, so every level
// of that counts.
pub fn Depth.as_arranged() -> Depth { Depth {} }

// The depth of an argument. A group is a sum that's an argument of the same operator.
pub fn Depth.below(self, is_group: Bool) -> Depth {
  Depth { levels: @levels + 1, excused: if is_group { @excused.map(n => n + 1) } else { @excused } }
}

// Where a rule's right side starts. Its own groups count, or a rule that loops through them could
// fill the stack.
pub fn Depth.of_right_side(self) -> Depth { Depth { levels: @levels - (@excused else 0) } }
