// Terms, and the equations and rules that are made of them.
import ./theory/forks { subterm }
import ./theory/rewriting { instance, rewritten, weight }
import ./theory/unifiers { occurs }

// A constant is an operator with no arguments.
pub type Term = variable(Text) | apply(Text, List<Term>)

pub data Equation { left: Term, right: Term }

// Replaces a term that matches `left` with `right`.
pub data Rule { left: Term, right: Term }

// The deepest nesting of a term. The package recurses over terms, so this keeps it within the
// stack.
pub const depth_limit = 2_000

// An operator that's spelled with these is written between its two arguments.
pub const symbol_characters = ascii_set("+-*/\\^&|~!<>@%$?:.")

// It goes between a rule's sides, and can also be an operator.
pub const arrow = "->"

Term is Shown {
  fn text(self) -> Text {
    var out = ""
    write(edit out, self)
    out
  }
}

Equation is Shown {
  fn text(self) -> Text { "{@left} = {@right}" }
}

Rule is Shown {
  fn text(self) -> Text { "{side_text(@left)} {arrow} {side_text(@right)}" }
}

fn side_text(side: Term) -> Text {
  if shows_arrow(side) { "({side})" } else { "{side}" }
}

// Whether the term is printed with an arrow that's outside all parentheses.
pub fn shows_arrow(term: Term) -> Bool {
  :apply(operator, arguments) = term else return false
  operator == arrow
    or (is_infix(term) and arguments.any(operand => not is_infix(operand) and shows_arrow(operand)))
}

fn write(edit out: Text, term: Term) {
  match term {
    :variable(name) | :apply(name, []) => out.add(name)
    :apply(operator, [left, right]) if is_infix(term) => {
      write_operand(edit out, left)
      out.add(" {operator} ")
      write_operand(edit out, right)
    }
    :apply(operator, arguments) => {
      out.add("{operator}(")
      for at, argument in arguments {
        if at > 0 { out.add(", ") }
        write(edit out, argument)
      }

      out.add(")")
    }
  }
}

fn write_operand(edit out: Text, term: Term) {
  if is_infix(term) { out.add("(") }
  write(edit out, term)
  if is_infix(term) { out.add(")") }
}

fn is_infix(term: Term) -> Bool {
  term is :apply(operator, [_, _]) and operator.bytes.any(byte => symbol_characters.has(byte))
}

// The way down to a subterm: which argument to take at each level, counting from 0.
pub type Position = List<Size>

// A list of these is a substitution. A variable that it doesn't name stands for itself.
pub data Binding { name: Text, value: Term }

// Replaces each variable with its value.
pub fn substitute(pattern: Term, bindings: [Binding]) -> Term {
  claim result == instance(pattern, bindings)

  match pattern {
    :variable(name) => {
      for binding in bindings {
        if binding.name == name { return binding.value }
      }

      pattern
    }
    :apply(operator, arguments) =>
      :apply(operator, arguments.map(argument => substitute(argument, bindings)))
  }
}

pub fn has_variable(term: Term, name: Text) -> Bool {
  claim result == occurs(name, term)

  match term {
    :variable(other) => other == name
    :apply(_, arguments) => arguments.any(argument => has_variable(argument, name))
  }
}

// The subterm at a position, which has to exist.
pub fn part_at(term: Term, position: [Size]) -> read Term {
  from term
  claim subterm(term, position) == result

  [at, ..] = position else return term
  :apply(_, arguments) = term else panic("a position leads through a variable")
  part_at(arguments[at], position[1..])
}

// Takes one step: where `term` has an instance of `before`, puts the same instance of `after`.
// Returns false if the position doesn't hold that instance.
pub fn rewrite_at(
  edit term: Term,
  position: [Size],
  before: Term,
  after: Term,
  bindings: [Binding],
) -> Bool {
  claim result == (rewritten(old term, position, before, after, bindings) is not none)
  claim if result {
    rewritten(old term, position, before, after, bindings) == term
  }

  [at, ..] = position else {
    if term != substitute(before, bindings) { return false }
    term = substitute(after, bindings)
    return true
  }

  :apply(_, arguments) = edit term else return false
  at < arguments.size and rewrite_at(edit arguments[at], position[1..], before, after, bindings)
}

// The number of operators and variables in a term.
pub fn symbol_count(term: Term) -> Size {
  claim result == weight(term)

  :apply(_, arguments) = term else return 1
  1 + arguments.sum(argument => symbol_count(argument))
}
