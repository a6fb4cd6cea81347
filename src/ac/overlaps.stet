// Finds the terms that two rules both fit in some arrangement, where using one may spoil the
// other's match.
import ../budget { Limit, Meter }
import ../lemmas { Source, Step }
import ../overlaps { fresh_names }
import ../sources { Sources }
import ../terms { Binding, Position, Rule, Term, part_at, rewrite_at, symbol_count }
import ./arranging { rearrange }
import ./flat { Flat, apply, as_bindings, flatten, is_sum, nest }
import ./unification { Leaving, unify }

// The term is `outer.before`. Its part at `position` is an arrangement of `inner.before`, and
// putting `inner.after` there gives `inner_result`.
pub data Overlap { position: Position, outer: Use, inner: Use, inner_result: Term }

// A rule's two sides with values for its variables, each followed by any operands that it leaves.
// `position` is where the side is in those.
pub data Use { before: Term, after: Term, position: Position, bindings: List<Binding> }

// Returns overlaps of which all the others are special cases, from the smallest term to the
// largest. The two rules may be the same. With `skips_top`, the inner rule only fits below the top.
pub fn find_overlaps(
  declared: Set<Text>,
  outer: Rule,
  inner: Rule,
  skips_top: Bool,
  edit meter: Meter,
) -> List<Overlap> fails Limit {
  :apply(operator, _) = inner.left else panic("a rule's left side is a variable")
  var sites = Sites { declared, operator }, overlaps = List<Overlap>()
  _ = sites.visit(outer.left, true, edit meter)
  sites.found.retain(site => not (skips_top and site.position.is_empty()))
  if sites.found.is_empty() { return overlaps }

  outer_names = meter.variables_of(outer.left, outer.right)
  renaming = fresh_names(meter.variables_of(inner.left, inner.right), outer_names, edit meter)
  renamed = meter.substitute(inner.left, renaming)
  taken = Set.of(outer_names + meter.variables_of(renamed, renamed))
  inner_left = flatten(declared, renamed, edit meter)
  unchanged = outer_names.map(name => Binding { name, value: :variable(name) })
  for site in sites.found {
    // Below the top, the outer rule has to fit the whole of a sum.
    leaving: Leaving = if site.position.is_empty() { :both } else { :other }
    for unifier in unify(site.part, inner_left, leaving, taken, edit meter) {
      bindings = as_bindings(unifier.values, edit meter)
      outer_use = use_rule(outer, unchanged, bindings, operator, unifier.one_rest, edit meter)
      inner_use = use_rule(inner, renaming, bindings, operator, unifier.other_rest, edit meter)
      overlaps.push(overlap_at(site.position, outer_use, inner_use, edit meter))
    }
  }

  overlaps.sort_by_int(overlap => symbol_count(overlap.outer.before))
  overlaps
}

// The parts of a left side that have a given operator. A sum's groups aren't parts of their own.
data Sites {
  declared: read Set<Text>,
  operator: Str,
  position: Position = [],
  found: List<Site> = [],
}

data Site { position: Position, part: Flat }

// Flattens the term on the way, so that each part is only flattened once.
fn Sites.visit(edit self, term: Term, is_whole: Bool, edit meter: Meter) -> Flat fails Limit {
  :apply(operator, arguments) = term else return flatten(@declared, term, edit meter)
  meter.look_at(term)
  is_grouping = is_sum(@declared, operator, arguments.size)
  var parts = List<Flat>()
  for at, argument in arguments {
    @position.push(at)
    is_group = is_grouping and argument is :apply(inner, _) and inner == operator
    parts.push(@visit(argument, not is_group, edit meter))
    _ = @position.pop()
  }

  part = apply(@declared, operator, parts, edit meter)
  if is_whole and operator == @operator {
    meter.spend(@position.size)
    @found.push(Site { position: @position, part })
  }

  part
}

// `names` says what the unifier calls each of the rule's variables.
fn use_rule(
  rule: Rule,
  names: [Binding],
  unifier: [Binding],
  operator: Text,
  rest: Flat?,
  edit meter: Meter,
) -> Use fails Limit {
  bindings =
    names.map(each => Binding { name: each.name, value: meter.substitute(each.value, unifier) })
  before = meter.substitute(rule.left, bindings)
  after = meter.substitute(rule.right, bindings)
  others = rest else return Use { before, after, position: [], bindings }
  Use {
    before: :apply(operator, [before, nest(others, edit meter)]),
    after: :apply(operator, [after, nest(others, edit meter)]),
    position: [0],
    bindings,
  }
}

fn overlap_at(position: Position, take outer: Use, take inner: Use, edit meter: Meter) -> Overlap
    fails Limit {
  _ = meter.measure(outer.before)
  _ = meter.measure(inner.after, position.size)
  var inner_result = copy outer.before
  if not rewrite_at(edit inner_result, position, part_at(outer.before, position), inner.after, []) {
    panic("a part isn't where it was found")
  }

  Overlap { position, outer, inner, inner_result }
}

// The steps from the outer rule's result to the inner rule's. The caller gives what stated
// the two rules when the overlap was found, since their right sides may have changed.
pub fn Overlap.steps(
  self,
  declared: Set<Text>,
  sources: Sources,
  outer: Source,
  inner: Source,
  edit meter: Meter,
) -> List<Step> fails Limit {
  up = Step {
    source: outer,
    is_reversed: true,
    position: @outer.position,
    bindings: @outer.bindings,
  }

  part = part_at(@outer.before, @position)
  across = rearrange(declared, sources, part, @inner.before, edit meter, @position)
  position = @position + @inner.position
  [up] + across + [Step { source: inner, is_reversed: false, position, bindings: @inner.bindings }]
}
