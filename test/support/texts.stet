// Writes out large terms, for the tests and the scripts.

pub fn words(text: Str) -> List<Text> { text.words().map(word => "{word}") }

// The pattern `count` times, with its number in place of each `#`.
pub fn numbered(count: Size, pattern: Str) -> List<Text> {
  List.filled_by(count, at => pattern.replace("#", "{at}"))
}

// Those as an operator's arguments, or as equations or rules if the separator is a semicolon.
pub fn listed(count: Size, pattern: Str, separator: Str = ", ") -> Text {
  numbered(count, pattern).join(separator)
}

// Those as the operands of a sum.
pub fn long_sum(count: Size, pattern: Str) -> Text { paired_up("+", numbered(count, pattern)) }

// Groups the operands in pairs, so that the term isn't deep.
pub fn paired_up(operator: Str, take operands: List<Text>) -> Text {
  while operands.size > 1 {
    operands = operands.chunks(2).map(pair => "({pair.join(" {operator} ")})")
  }

  operands[0]
}

// Repeats a start such as `f(` or `0 + (`, and closes its parentheses after the middle.
pub fn nested(start: Str, times: Size, middle: Str) -> Text {
  start.repeat(times) + middle + ")".repeat(times)
}
