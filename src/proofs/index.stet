// Why a lookup passes the node of every pattern that fits.
part of index

spec fn has_entry(nodes: [Node], at: Size, entry: Size) -> Bool {
  at < nodes.size and nodes[at].entries.has(entry)
}

// Where the first symbol of a pattern's part leads.
spec fn child(nodes: [Node], at: Size, part: Term) -> Size? {
  if at >= nodes.size { return none }
  match part {
    :variable(_) => nodes[at].by_variable
    :apply(operator, _) => nodes[at].by_operator.get(operator)
  }
}

// The stack after the first symbol of its top part has been read.
spec fn after_symbol(pending: [Term]) -> [Term] {
  top = pending.last() else return pending
  rest = pending[..pending.size - 1]
  if top is :apply(_, arguments) { rest + arguments.reversed() } else { rest }
}

// Where the first `length` symbols of a stack of patterns lead.
spec fn node_at(nodes: [Node], at: Size, pending: [Term], length: Int) -> Size? {
  decreases max(length, 0)

  if length <= 0 or pending.size == 0 { return at }
  next = try child(nodes, at, pending[pending.size - 1])
  node_at(nodes, next, after_symbol(pending), length - 1)
}

// Whether a lookup of a stack of terms comes to the entry, within `length` levels.
spec fn is_reached(nodes: [Node], at: Size, pending: [Term], length: Size, entry: Size) -> Bool {
  decreases length

  if has_entry(nodes, at, entry) { return true }
  if length == 0 or pending.size == 0 or at >= nodes.size { return false }
  rest = pending[..pending.size - 1]
  if nodes[at].by_variable is some(next) and is_reached(nodes, next, rest, length - 1, entry) {
    return true
  }

  child(nodes, at, pending[pending.size - 1]) is some(next)
    and pending[pending.size - 1] is :apply(_, _)
    and is_reached(nodes, next, after_symbol(pending), length - 1, entry)
}

// No link and no entry has been changed or removed.
spec fn grows_into(before: [Node], after: [Node]) -> Bool {
  before.size <= after.size and every at in 0..before.size {
    (every entry in before[at].entries { after[at].entries.has(entry) })
      and (before[at].by_variable is none or after[at].by_variable == before[at].by_variable)
      and every operator: Text {
        if before[at].by_operator.get(operator) is some(next) {
          after[at].by_operator.get(operator) == next
        }
      }
  }
}

proof fn keys_are_kept(before: [Node], after: [Node], at: Size, pending: [Term], length: Int) {
  require grows_into(before, after)
  claim if node_at(before, at, pending, length) is some(end) {
    node_at(after, at, pending, length) == end
  }

  decreases max(length, 0)

  if length <= 0 or pending.size == 0 { return }
  next = child(before, at, pending[pending.size - 1]) else return
  keys_are_kept(before, after, next, after_symbol(pending), length - 1)
}

proof fn fitting_key_is_reached(
  nodes: [Node],
  at: Size,
  patterns: [Term],
  terms: [Term],
  length: Size,
  entry: Size,
) {
  require patterns.size == terms.size, every i in 0..terms.size { fits(patterns[i], terms[i]) }
  require node_at(nodes, at, patterns, length) is some(end) and has_entry(nodes, end, entry)
  claim is_reached(nodes, at, terms, length, entry)
  decreases length

  if length == 0 or patterns.size == 0 { return }
  top = patterns.size - 1
  next = child(nodes, at, patterns[top]) else return
  rest = if patterns[top] is :variable(_) { terms[..top] } else { after_symbol(terms) }
  fitting_key_is_reached(nodes, next, after_symbol(patterns), rest, length - 1, entry)
}
