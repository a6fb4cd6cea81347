// A discrimination tree, which finds the few patterns that might fit a term without trying them
// all.
//
// A pattern is filed under its symbols from left to right, with every variable counted as the same
// symbol. So a pattern that's found still has to be matched.
import ./budget { Limit, Meter }
import ./terms { Term }

// Patterns that agree for this many symbols share a node. That keeps lookups within the stack.
const longest_key = 64

pub type Index { nodes: List<Node> = [Node {}] }

data Node {
  entries: List<Size> = [],
  by_operator: Map<Text, Size> = Map(),
  by_variable: Size? = none,
}

pub fn Index.new() -> Index { Index {} }

pub fn Index.add(edit self, pattern: Term, entry: Size) {
  node = @node_for(pattern)
  @nodes[node].entries.push(entry)
}

pub fn Index.remove(edit self, pattern: Term, entry: Size) {
  node = @node_for(pattern)
  @nodes[node].entries.retain(other => other != entry)
}

// Adds the nodes that are missing on the way.
fn Index.node_for(edit self, pattern: Term) -> Size {
  var node: Size = 0, pending: List<read Term> = [pattern]
  for _ in 0..longest_key {
    part = pending.pop() else break
    unused = @nodes.size
    edit parent = @nodes[node]
    if part is :apply(operator, arguments) {
      node = parent.by_operator.get_or_insert(operator, unused)
      for argument in reverse arguments { pending.push(argument) }
    } else {
      node = parent.by_variable else unused
      parent.by_variable = node
    }

    if node == unused { @nodes.push(Node {}) }
  }

  node
}

// Returns the entries of all the patterns that fit the term, and perhaps others, in rising order.
pub fn Index.find(self, term: Term, edit meter: Meter) -> List<Size> fails Limit {
  var found = List<Size>(), pending: List<read Term> = [term]
  @collect(0, edit pending, edit found, edit meter)
  found.sort()
  found
}

// `pending` is a stack of the parts that the keys have yet to cover. It's left as it was.
fn Index.collect(
  self,
  at: Size,
  edit pending: List<read Term>,
  edit found: List<Size>,
  edit meter: Meter,
) fails Limit {
  node = @nodes[at]
  meter.spend(1 + node.entries.size)
  found.extend(node.entries)
  part = pending.pop() else return

  // allow(may-not-terminate): each call is a level down a tree that's at most longest_key deep.
  if node.by_variable is some(next) { @collect(next, edit pending, edit found, edit meter) }
  if part is :apply(operator, arguments) and node.by_operator.get(operator) is some(next) {
    meter.spend(arguments.size)
    for argument in reverse arguments { pending.push(argument) }
    @collect(next, edit pending, edit found, edit meter)
    pending.truncate(pending.size - arguments.size)
  }

  pending.push(part)
}
