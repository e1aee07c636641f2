// Reads selectors from text. README.md lists the syntax.

import scan { ParseError, Scanner }
import ./node { Condition, Pattern, Test }
import ./selector { Lead, Relation, Selector }

const spaces = ascii_set(" \t\r\n")
const quoted_stops = ascii_set("\"\\")

// Parses one selector, or several with commas between them.
pub fn parse(text: Str) -> List<Selector> fails ParseError {
  refuse_look_alikes(text)
  var input = scan.new(text)
  var selectors: List<Selector> = [parse_selector(edit input)]
  while input.eat(",") { selectors.push(parse_selector(edit input)) }
  selectors
}

// Returns a name or a value as a selector can hold it, whatever characters it has.
pub fn quote(name: Str) -> Text {
  "\"" + name.replace("\\", "\\\\").replace("\"", "\\\"") + "\""
}

// Outside quotes, a look-alike would be read as part of a name, and the selector would silently
// match nothing. This has a pass of its own, so that one isn't refused as some other mistake, as it
// would be in the middle of `:last-child` or `^=`.
fn refuse_look_alikes(text: Str) fails ParseError {
  var input = scan.new(text), is_quoted = false
  while input.peek() is some(char) {
    decreases input.remaining()

    if not is_quoted and is_look_alike(char) {
      fail input.error("U+{Int(char).hex(4).upper_ascii()} is only allowed in double quotes")
    }

    _ = input.next()
    if char == '"' { is_quoted = not is_quoted }
    if char == '\\' and is_quoted { _ = input.next() }
  }
}

// Whether a character is easily taken for a space, a quote or a comma, or for nothing at all.
fn is_look_alike(char: Char) -> Bool {
  (Int(char) >= 128 and char.is_space())
    or char is '\u{200B}' | '\u{FEFF}' | '\u{2018}' | '\u{2019}' | '\u{201C}' | '\u{201D}'
      | '\u{FF0C}'
}

// Stops only at a comma or at the end of the text.
fn parse_selector(edit input: Scanner) -> Selector fails ParseError {
  claim input.remaining() <= old input.remaining()

  var leads = List<Lead>()
  loop {
    invariant input.remaining() <= old input.remaining()
    decreases input.remaining()

    input.skip_while(spaces)
    conditions = parse_conditions(edit input)
    has_space = not input.eat_while(spaces).is_empty()
    if input.is_at_end() or input.peek() == ',' { return Selector { leads, subject: conditions } }
    leads.push(Lead { conditions, relation: parse_relation(edit input, has_space) })
  }
}

fn parse_relation(edit input: Scanner, has_space: Bool) -> Relation fails ParseError {
  if input.eat(">") { return :parent }
  if input.eat("+") { return :previous_sibling }
  if input.eat("~") { return :earlier_sibling }
  if not has_space { fail input.error("expected a space, >, +, ~ or a comma") }
  :ancestor
}

// Parses all that's asked of one node, such as `button.primary:not([disabled])`.
fn parse_conditions(edit input: Scanner) -> List<Condition> fails ParseError {
  claim if succeeds { input.remaining() < old input.remaining() }

  var conditions = List<Condition>()
  if not input.eat("*") { conditions.push(parse_condition(edit input)) }
  while input.peek() is some('#' | '.' | '[' | ':') { conditions.push(parse_condition(edit input)) }
  conditions
}

fn parse_condition(edit input: Scanner) -> Condition fails ParseError {
  claim if succeeds { input.remaining() < old input.remaining() }

  if not input.eat(":not(") { return Condition { test: parse_test(edit input) } }
  input.skip_while(spaces)
  start = input.offset()
  if input.eat(":not(") { fail input.error_at(start, "expected a selector") }
  negated = parse_test(edit input)
  if not input.eat_token(")") { fail input.error("expected ), since :not takes one test") }
  Condition { test: negated, is_negated: true }
}

fn parse_test(edit input: Scanner) -> Test fails ParseError {
  claim if succeeds { input.remaining() < old input.remaining() }

  if input.peek() == ':' { return parse_pseudo_class(edit input) }
  if input.eat("#") { return :id(parse_name(edit input, "an identifier")) }
  if input.eat(".") { return :tag(parse_name(edit input, "a tag")) }
  if not input.eat("[") { return :kind(parse_name(edit input, "a selector")) }

  input.skip_while(spaces)
  name = parse_name(edit input, "an attribute's name")
  pattern = parse_pattern(edit input)
  input.expect_token("]")
  :attribute(name, pattern)
}

fn parse_pseudo_class(edit input: Scanner) -> Test fails ParseError {
  claim if succeeds { input.remaining() < old input.remaining() }

  start = input.offset()
  if input.eat(":") {
    name = input.eat_chars_while(is_name_char)
    if name == "first-child" { return :first_child }
    if name == "last-child" { return :last_child }
  }

  fail input.error_at(start, "the only pseudo-classes are :first-child, :last-child and :not( )")
}

fn parse_pattern(edit input: Scanner) -> Pattern fails ParseError {
  if input.eat_token("=") { return :equal(parse_value(edit input)) }
  if input.eat_token("^=") { return :prefix(parse_value(edit input)) }
  if input.eat_token("$=") { return :suffix(parse_value(edit input)) }
  if input.eat_token("*=") { return :substring(parse_value(edit input)) }
  :anything
}

fn parse_value(edit input: Scanner) -> Text fails ParseError {
  input.skip_while(spaces)
  parse_name(edit input, "a value")
}

fn parse_name(edit input: Scanner, wanted: Str) -> Text fails ParseError {
  claim if succeeds { input.remaining() < old input.remaining() }

  if input.eat("\"") { return parse_quoted(edit input) }
  name = input.eat_chars_while(is_name_char)
  if name.is_empty() { fail input.error("expected {wanted}") }
  name
}

fn is_name_char(char: Char) -> Bool {
  char is 'a'..='z' | 'A'..='Z' | '0'..='9' | '_' | '-' or Int(char) >= 128
}

// Parses what follows an opening quote.
fn parse_quoted(edit input: Scanner) -> Text fails ParseError {
  claim input.remaining() <= old input.remaining()

  var name = ""
  loop {
    decreases input.remaining()

    name.add(input.eat_until_one_of(quoted_stops))
    if input.eat("\"") { return name }
    if input.eat("\\\"") {
      name.push('"')
    } else if input.eat("\\\\") {
      name.push('\\')
    } else if input.is_at_end() {
      fail input.error("expected a closing quote")
    } else {
      // CSS gives other escapes a meaning, so taking them as they stand would mislead.
      fail input.error("expected a quote or a backslash after the backslash")
    }
  }
}
