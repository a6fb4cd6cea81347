// Reads terms, equations and rules from text, in the form that they're printed in.
//
// A name that begins with a capital letter is a variable. An operator is applied as in `f(X, a)`,
// or as in `X * a` if it's made of symbols. Infix operators have no precedence, since only the user
// knows what theirs would be, so one that's inside another needs parentheses. In a rule, `->`
// is only an operator inside parentheses.
import scan { ParseError, Scanner }
import ./terms { Equation, Rule, Term, arrow, depth_limit, shows_arrow, symbol_characters }

const name_characters = ascii_set_where(c => c is 'a'..='z' | 'A'..='Z' | '0'..='9' | '_' | '\'')
const comments = scan.Comments { line: "#" }

pub fn parse_term(text: Str) -> Term fails ParseError {
  var input = scan.new(text, comments)
  term = read_whole_term(edit input)
  input.expect_end()
  term
}

// Reads equations such as `e * X = X`, each on a line of its own or after a semicolon.
pub fn parse_equations(text: Str) -> List<Equation> fails ParseError {
  read_pairs(text, "=", read_whole_term).map(((left, right)) => Equation { left, right })
}

// Reads rules such as `e * X -> X`, each on a line of its own or after a semicolon.
pub fn parse_rules(text: Str) -> List<Rule> fails ParseError {
  read_pairs(text, arrow, read_rule_side).map(((left, right)) => Rule { left, right })
}

fn read_pairs(
  text: Str,
  sign: Str,
  read_side: fn(edit Scanner) -> Term fails ParseError,
) -> List<(Term, Term)> {
  var input = scan.new(text, comments), pairs = List<(Term, Term)>()
  while input.skip_to_token() is not none {
    left = read_side(edit input)
    input.expect_token(sign)
    pairs.push((left, read_side(edit input)))
    if not input.eat_token(";") and not ends_line(input, text) {
      fail input.error("expected a semicolon or a new line")
    }
  }

  pairs
}

// Whether the text has ended, or else the next token is the first on its line.
fn ends_line(input: Scanner, text: Str) -> Bool {
  if input.is_at_end() { return true }
  read = text.bytes[..input.offset()]
  read[read.trim_end().size..].has('\n')
}

// Printing adds parentheses to a rule's side that shows an arrow, and those mustn't make it too
// deep. So such a side has one level to spare. Once that's used, it holds the refusal that's due if
// the side turns out to be of another kind.
type SpareLevel = withheld | offered | used(ParseError)

// `depth` counts the parentheses around the term that's next, plus one.
fn check_depth(input: Scanner, depth: Int, edit spare: SpareLevel) fails ParseError {
  if depth <= depth_limit or (depth == depth_limit + 1 and spare is :used(_)) { return }
  refusal = input.error("a term can only be nested {depth_limit} deep")
  if spare is not :offered { fail refusal }
  spare = :used(refusal)
}

// Reads a term that stands alone, or an equation's side.
fn read_whole_term(edit input: Scanner) -> Term fails ParseError {
  var spare = SpareLevel.withheld
  read_term(edit input, 1, edit spare)
}

fn read_rule_side(edit input: Scanner) -> Term fails ParseError {
  var spare = SpareLevel.offered
  first = read_operand(edit input, 1, edit spare, arrow) catch error {
    // Of two faults, the earlier one is reported.
    fail if spare is :used(refusal) { refusal } else { error }
  }

  if spare is :used(refusal) {
    is_whole_side = next_infix(input, arrow) is none
    if not (is_whole_side and shows_arrow(first)) { fail refusal }
  }

  spare = :withheld
  read_rest(edit input, first, 1, edit spare, arrow)
}

fn read_term(edit input: Scanner, depth: Int, edit spare: SpareLevel) -> Term fails ParseError {
  check_depth(input, depth, edit spare)

  // allow(may-not-terminate): each level adds one to `depth`, which has just been checked.
  left = read_operand(edit input, depth, edit spare, none)
  read_rest(edit input, left, depth, edit spare, none)
}

// Reads what follows a term's first operand. Outside the term's own parentheses, `reserved` isn't
// an operator.
inline fn read_rest(
  edit input: Scanner,
  take left: Term,
  depth: Int,
  edit spare: SpareLevel,
  reserved: Str?,
) -> Term fails ParseError {
  operator = next_infix(input, reserved) else return left
  input.expect_token(operator)

  // `A*-(B)` may well be meant as `A * -(B)`, and the text can't settle that.
  if operator.size > 1 and touches_operand(input) {
    message = "add a space after `{operator}`, or inside it if it's meant as two operators"
    fail input.error_at(input.offset() - operator.size, message)
  }

  right = read_operand(edit input, depth, edit spare, reserved)
  if next_infix(input, reserved) is not none {
    fail input.error("add parentheses to say which operator applies first")
  }

  :apply(operator, [left, right])
}

// An infix operator stays on the line of its left operand, so the next line may begin with `-(X)`.
fn next_infix(input: Scanner, reserved: Str?) -> Text? {
  var ahead = copy input
  ahead.skip_while(ascii_set(" \t"))
  symbol = ahead.eat_while(symbol_characters)
  if symbol.is_empty() or reserved == symbol { none } else { symbol }
}

// Whether an operand begins right after the symbols that have just been read.
fn touches_operand(input: Scanner) -> Bool {
  input.peek_byte() is some(next) and (next == '(' or name_characters.has(next))
}

fn read_operand(edit input: Scanner, depth: Int, edit spare: SpareLevel, reserved: Str?) -> Term
    fails ParseError {
  if input.eat_token("(") {
    term = read_term(edit input, depth + 1, edit spare)
    input.expect_token(")")
    return term
  }

  var name = input.eat_word(name_characters)
  if name.get(0) is some('A'..='Z') { return :variable(name) }
  if name.is_empty() { name = input.eat_while(symbol_characters) }
  if name.is_empty() or reserved == name { fail input.error("expected a term") }

  // The parenthesis has to touch the name, or it could be the start of the next equation.
  if not input.eat("(") { return :apply(name, []) }
  var arguments: List<Term> = [read_term(edit input, depth + 1, edit spare)]
  while input.eat_token(",") { arguments.push(read_term(edit input, depth + 1, edit spare)) }
  input.expect_token(")")
  :apply(name, arguments)
}
