// The declared operators' laws, and the steps by which they turn one arrangement into another.
import ../budget { Limit, Meter }
import ../lemmas { Source, Step }
import ../recording { undo }
import ../sources { Sources }
import ../terms { Binding, Equation, Position, Term }
import ../theory/laws { laws }
import ./flat { Flat, apply, build, compare, is_sum, nest_operands, operands_of }

// The commutative law and then the associative law, for each operator in turn.
pub fn laws_of(operators: [Text]) -> List<Equation> {
  claim result == laws(operators)

  (x, y, z) = (Term.variable("X"), Term.variable("Y"), Term.variable("Z"))
  var equations = List<Equation>()
  for at, operator in operators {
    invariant equations == laws(operators[..at])

    equations.push(Equation { left: :apply(operator, [x, y]), right: :apply(operator, [y, x]) })
    equations.push(Equation {
      left: :apply(operator, [:apply(operator, [x, y]), z]),
      right: :apply(operator, [x, :apply(operator, [y, z])]),
    })
  }

  equations
}

// Where some work is in a whole term, and the steps that it has taken.
pub data Trail {
  declared: read Set<Text>,
  sources: read Sources,
  position: Position = [],
  steps: List<Step> = [],
}

// The steps from a term to one of its arrangements, where it's at `position` in a larger one.
pub fn rearrange(
  declared: Set<Text>,
  sources: Sources,
  start: Term,
  end: Term,
  edit meter: Meter,
  position: Position = [],
) -> List<Step> fails Limit {
  meter.spend(position.size)
  var trail = Trail { declared, sources, position }
  _ = trail.arrange(start, edit meter)
  trail.disarrange(end, edit meter)
  take trail.steps
}

// Takes a term to its fixed arrangement.
fn Trail.arrange(edit self, term: Term, edit meter: Meter) -> Flat fails Limit {
  meter.visit(term, @position.size)
  match term {
    :variable(name) => build(:variable, name, [], edit meter)
    :apply(operator, arguments) => {
      var arranged = List<Flat>()
      for at, argument in arguments {
        @position.push(at)
        arranged.push(@arrange(argument, edit meter))
        _ = @position.pop()
      }

      @arrange_top(operator, arranged, edit meter)
      apply(@declared, operator, arranged, edit meter)
    }
  }
}

// The other way: from the term's fixed arrangement to the term.
pub fn Trail.disarrange(edit self, term: Term, edit meter: Meter) fails Limit {
  meter.pay_to_list(@position.size)
  var way_back = Trail { declared: @declared, sources: @sources, position: @position }
  _ = way_back.arrange(term, edit meter)
  for step in undo(take way_back.steps) { @add(step) }
}

// Records the steps of `arrange`, for a term whose arguments are in their fixed arrangements.
pub fn Trail.arrange_top(edit self, operator: Text, arguments: [Flat], edit meter: Meter)
    fails Limit {
  if is_sum(@declared, operator, arguments.size) {
    @merge(operator, arguments[0], arguments[1], edit meter)
  }
}

// Merges two sorted sums. It swaps them if the second has the first operand, regroups to bring that
// operand out, and goes on with the rest.
fn Trail.merge(edit self, operator: Text, one: Flat, other: Flat, edit meter: Meter) fails Limit {
  index = @declared.position(operator) else panic("it isn't declared")
  start = @position.size
  var lefts = operands_of(operator, one, edit meter)
  var rights = operands_of(operator, other, edit meter)
  loop {
    decreases lefts.size + rights.size

    if compare(rights[0], lefts[0], edit meter) < 0 {
      @use_law(@sources.commutative_law(index), operator, [lefts[..], rights[..]], edit meter)
      swap(edit lefts, edit rights)
    }

    if lefts.size == 1 { break }
    @use_law(
      @sources.associative_law(index),
      operator,
      [lefts[..1], lefts[1..], rights[..]],
      edit meter,
    )
    _ = lefts.remove(0)
    @position.push(1)
  }

  @position.truncate(start)
}

// X, Y and Z stand for the sums of these operands.
fn Trail.use_law(edit self, law: Source, operator: Text, groups: [[Flat]], edit meter: Meter)
    fails Limit {
  bindings = List.filled_by(groups.size, at => Binding {
    name: ["X", "Y", "Z"][at],
    value: nest_operands(operator, groups[at], edit meter, @position.size),
  })

  @record(law, bindings, edit meter)
}

// Notes that an equation is used here, from left to right.
pub fn Trail.record(edit self, source: Source, take bindings: List<Binding>, edit meter: Meter)
    fails Limit {
  meter.spend(1 + @position.size)
  @add(Step { source, is_reversed: false, position: @position, bindings })
}

// Going by way of the fixed arrangement often takes a step only to take it back. Both are dropped.
fn Trail.add(edit self, take step: Step) {
  is_way_back = @steps.last() is some(last)
    and step.source is :given(_)
    and (last.source, last.position) == (step.source, step.position)
    and last.is_reversed != step.is_reversed
  if is_way_back { _ = @steps.pop() } else { @steps.push(step) }
}
