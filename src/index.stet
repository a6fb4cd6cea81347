// A discrimination tree, which finds the few patterns that might fit a term without trying them
// all.
//
// A pattern is filed under its symbols from left to right, with every variable counted as the same
// symbol. So a pattern that's found still has to be matched.
part proofs/index

import ./budget { Limit, Meter }
import ./terms { Term }
import ./theory/normal_forms { fits }

// Patterns that agree for this many symbols share a node. That keeps lookups within the stack.
const longest_key = 64

pub type Index { nodes: List<Node> = [Node {}] }

data Node {
  entries: List<Size> = [],
  by_operator: Map<Text, Size> = Map(),
  by_variable: Size? = none,
}

pub fn Index.new() -> Index { Index {} }

// Whether the entry is at the node that the pattern's symbols lead to.
pub spec fn Index.files(self, pattern: Term, entry: Size) -> Bool {
  node_at(@nodes, 0, [pattern], longest_key) is some(at) and has_entry(@nodes, at, entry)
}

pub fn Index.add(edit self, pattern: Term, entry: Size) {
  claim @files(pattern, entry)
  claim every other: Term {
    every earlier: Size {
      if (old self).files(other, earlier) { @files(other, earlier) }
    }
  }

  node = @node_for(pattern)
  spec before = @nodes
  @nodes[node].entries.push(entry)
  proof keys_are_kept(before, @nodes, 0, [pattern], longest_key)
}

pub fn Index.remove(edit self, pattern: Term, entry: Size) {
  node = @node_for(pattern)
  @nodes[node].entries.retain(other => other != entry)
}

// Adds the nodes that are missing on the way.
fn Index.node_for(edit self, pattern: Term) -> Size {
  claim grows_into(old @nodes, @nodes), node_at(@nodes, 0, [pattern], longest_key) == result

  var pending: List<read Term> = [pattern]
  @descend(0, edit pending, longest_key)
}

// Follows up to `length` symbols of the parts in `pending`, which is a stack.
fn Index.descend(edit self, at: Size, edit pending: List<read Term>, length: Size) -> Size {
  claim grows_into(old @nodes, @nodes), node_at(@nodes, at, old pending, length) == result

  decreases length

  if length == 0 { return at }
  part = pending.pop() else return at
  next = @child_for(at, part)
  if part is :apply(_, arguments) { push_reversed(edit pending, arguments) }

  // allow(deep-input): `length` starts at longest_key.
  @descend(next, edit pending, length - 1)
}

fn Index.child_for(edit self, at: Size, part: Term) -> Size {
  claim grows_into(old @nodes, @nodes), child(@nodes, at, part) == result

  unused = @nodes.size
  edit parent = @nodes[at]
  var next: Size = unused
  if part is :apply(operator, _) {
    next = parent.by_operator.get_or_insert(operator, unused)
  } else {
    next = parent.by_variable else unused
    parent.by_variable = next
  }

  if next == unused { @nodes.push(Node {}) }
  next
}

fn push_reversed(edit pending: List<read Term>, arguments: [Term]) {
  from arguments
  claim pending == old pending + arguments.reversed()

  for argument in reverse arguments { pending.push(argument) }
}

// Returns the entries of all the patterns that fit the term, and perhaps others, in rising order.
pub fn Index.find(self, term: Term, edit meter: Meter) -> List<Size> fails Limit {
  claim if succeeds {
    every pattern: Term {
      every entry: Size {
        if @files(pattern, entry) and fits(pattern, term) { result.has(entry) }
      }
    }
  }

  var found = List<Size>(), pending: List<read Term> = [term]
  @collect(0, edit pending, edit found, edit meter)
  prove every pattern: Term {
    every entry: Size {
      if @files(pattern, entry) and fits(pattern, term) { found.has(entry) }
    }
  } by {
    fitting_key_is_reached(@nodes, 0, [pattern], [term], longest_key, entry)
  }

  found.sort()
  found
}

// `pending` is a stack of the parts that the keys have yet to cover. It's left as it was.
fn Index.collect(
  self,
  at: Size,
  edit pending: List<read Term>,
  edit found: List<Size>,
  edit meter: Meter,
) fails Limit {
  claim if succeeds { pending == old pending }
  claim every entry in old found { found.has(entry) }
  claim if succeeds {
    every length: Size {
      every entry: Size {
        if is_reached(@nodes, at, old pending, length, entry) { found.has(entry) }
      }
    }
  }

  node = @nodes[at]
  meter.spend(node.entries.size)
  found.extend(node.entries)
  part = pending.pop() else return meter.spend(1)
  meter.look_at(part)

  // allow(may-not-terminate): each call is a level down a tree that's at most longest_key deep.
  if node.by_variable is some(next) { @collect(next, edit pending, edit found, edit meter) }
  if part is :apply(operator, arguments) and node.by_operator.get(operator) is some(next) {
    meter.spend(arguments.size)
    push_reversed(edit pending, arguments)
    @collect(next, edit pending, edit found, edit meter)
    pending.truncate(pending.size - arguments.size)
  }

  pending.push(part)
}
