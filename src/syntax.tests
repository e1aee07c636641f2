const unknown_pseudo_class = "the only pseudo-classes are :first-child, :last-child and :not( )"

// README.md's list, written out.
const look_alikes: List<Char> = (
  "\u{85}\u{A0}\u{1680}\u{2000}\u{2001}\u{2002}\u{2003}\u{2004}\u{2005}\u{2006}\u{2007}\u{2008}"
    + "\u{2009}\u{200A}\u{2028}\u{2029}\u{202F}\u{205F}\u{3000}\u{200B}\u{FEFF}‘’“”，"
).char_list()

fn just(wanted: Test) -> List<Condition> { [Condition { test: wanted }] }

fn one_test(wanted: Test) -> List<Selector> { [Selector { subject: just(wanted) }] }

fn refusal(text: Str) -> Text {
  _ = parse(text) catch e { return "{e.column}: {e.message}" }
  "accepted"
}

test "each sort of test is read" {
  expect parse("*") == [Selector { subject: [] }]
  expect parse("text-box_2") == one_test(:kind("text-box_2"))
  expect parse("#7") == one_test(:id("7"))
  expect parse("*.größe") == one_test(:tag("größe"))
  expect parse("[to]") == one_test(:attribute("to", :anything))
  expect parse("[ to = a ]") == one_test(:attribute("to", :equal("a")))
  expect parse("[to^=a]") == one_test(:attribute("to", :prefix("a")))
  expect parse(`[to$=".png"]`) == one_test(:attribute("to", :suffix(".png")))
  expect parse(`[to*=""]`) == one_test(:attribute("to", :substring("")))
  expect parse(":first-child") == one_test(:first_child)
  expect parse(":last-child") == one_test(:last_child)
}

test "tests with no space between them are about one node" {
  subject: List<Condition> = [
    Condition { test: :kind("a") },
    Condition { test: :tag("b") },
    Condition { test: :kind("c"), is_negated: true },
    Condition { test: :id("d") },
  ]

  expect parse("a.b:not( c )#d") == [Selector { subject }]
}

test "combinators are read with or without spaces" {
  leads: List<Lead> = [
    Lead { conditions: just(:kind("a")), relation: :ancestor },
    Lead { conditions: just(:tag("b")), relation: :parent },
    Lead { conditions: [], relation: :previous_sibling },
    Lead { conditions: just(:kind("d")), relation: :earlier_sibling },
  ]

  text = each("a .b>*+d~e", " a\n\t.b  >  * + d ~ e ")
  expect parse(text) == [Selector { leads, subject: just(:kind("e")) }]
}

test "commas separate selectors, except in quotes" {
  expect parse("a , .b,c") == one_test(:kind("a")) + one_test(:tag("b")) + one_test(:kind("c"))
  expect parse(`."a, \"b\" \\"`) == one_test(:tag(`a, "b" \`))
}

test "a mistake is refused, with where it is" {
  (text, column, message) = each(
    ("", 1, "expected a selector"),
    ("a,", 3, "expected a selector"),
    ("> a", 1, "expected a selector"),
    ("a > > b", 5, "expected a selector"),
    ("a +", 4, "expected a selector"),
    ("a. b", 3, "expected a tag"),
    ("#", 2, "expected an identifier"),
    ("[]", 2, "expected an attribute's name"),
    ("[a=]", 4, "expected a value"),
    ("[a]b", 4, "expected a space, >, +, ~ or a comma"),
    ("a*", 2, "expected a space, >, +, ~ or a comma"),
    ("a:hover", 2, unknown_pseudo_class),
    (":not(:hover)", 6, unknown_pseudo_class),
    ("a:not", 2, unknown_pseudo_class),
    (":not(:not(a))", 6, "expected a selector"),
    (":not(a.b)", 7, "expected ), since :not takes one test"),
    (`."a`, 4, "expected a closing quote"),
    (`."\31"`, 3, "expected a quote or a backslash after the backslash"),
  )

  expect refusal(text) == "{column}: {message}"
}

test "an attribute's test has to be closed" {
  expect parse(each("[a", "[a=b", "[a~=b]", "[a=b c]")) fails ParseError { .. }
}

test "any name can be quoted" (name: Text) {
  expect parse(quote(name)) == one_test(:kind(name))
  expect parse("[a={quote(name)}]") == one_test(:attribute("a", :equal(name)))
}

test "a character outside ASCII is part of a name, unless it's a look-alike with no quotes" {
  for code in u32(0x80)..=0x10FFFF {
    char = Char.of(code) else continue
    name = "a{char}"
    expect parse(quote(name)) == one_test(:kind(name))
    if look_alikes.has(char) {
      expect is_refused_for(char, "a", "")
    } else {
      expect parse(name) == one_test(:kind(name))
    }
  }
}

test "a look-alike is named wherever it is in a selector" {
  text = "größe.a#b > *:not( [c ^= d] ) + :first-child ~ [e][f=g] h:last-child, i"
  expect refusal(text) == "accepted"
  chars = text.char_list().map(char => "{char}")
  at = each(0..=chars.size)
  for char in look_alikes {
    expect is_refused_for(char, chars[..at].join(""), chars[at..].join(""))
  }
}

// Each piece closes any quotes that it opens.
test "the first look-alike outside quotes is named, whatever is around it" (
  picks: List<u8>,
  pick: u8,
  after: Text,
) {
  pieces = [
    "a",
    "é",
    " ",
    ".",
    "[",
    "=",
    "]",
    ",",
    ":",
    "\\",
    `""`,
    `"\""`,
    `"\\"`,
    `"\\\"，"`,
    `"“a”"`,
  ]
  before = picks.map(each => pieces[Int(each) % pieces.size]).join("")
  expect is_refused_for(look_alikes[Int(pick) % look_alikes.size], before, after)
}

fn is_refused_for(char: Char, before: Str, after: Str) -> Bool {
  message = refusal("{before}{char}{after}")
  message.starts_with("{before.char_count() + 1}: ")
    and message.contains("U+{Int(char).hex(4).upper_ascii()}")
}

test "any text is either read or refused" (picks: List<u8>) {
  pieces = [
    "a", "é", " ", "*", ".", "#", "[", "]", "=", "^", ",", ">", "~", ":not(", ")", "\"", "\\",
    ":", ":first-child", ":last-child",
  ]
  text = picks.map(pick => pieces[Int(pick) % pieces.size]).join("")
  selectors = parse(text) catch e {
    expect e.offset <= text.size
    return
  }

  expect not selectors.is_empty()
}

// The proofs of a tree's values begin where parsing ends, so this tries selectors of every shape.
test "any selectors read back as they were written" (first: Selector, others: List<Selector>) {
  selectors = ([first] + others).map(selector => Selector {
    leads: selector.leads.map(lead => Lead { ..lead, conditions: writable(lead.conditions) }),
    subject: writable(selector.subject),
  })

  expect parse(selectors.map(selector => selector_text(selector)).join(", ")) == selectors
}

fn selector_text(selector: Selector) -> Text {
  leads = selector.leads.map(lead => conditions_text(lead.conditions) + combinator(lead.relation))
  leads.join("") + conditions_text(selector.subject)
}

table combinator(relation: Relation) -> Str {
  :ancestor         => " "
  :parent           => ">"
  :earlier_sibling  => " ~ "
  :previous_sibling => "+ "
}

// The syntax only has a kind first or in a :not, so any other is negated.
fn writable(conditions: [Condition]) -> List<Condition> {
  List.filled_by(conditions.size, at => Condition {
    test: conditions[at].test,
    is_negated: conditions[at].is_negated or (at > 0 and conditions[at].test is :kind(_)),
  })
}

fn conditions_text(conditions: [Condition]) -> Text {
  if conditions.is_empty() { return "*" }
  texts = conditions.map(each => if each.is_negated {
    ":not({test_text(each.test)})"
  } else {
    test_text(each.test)
  })

  texts.join("")
}

fn test_text(wanted: Test) -> Text {
  match wanted {
    :kind(name) => quote(name)
    :id(name) => "#{quote(name)}"
    :tag(name) => ".{quote(name)}"
    :attribute(name, :anything) => "[{quote(name)}]"
    :attribute(name, :equal(text)) => "[{quote(name)}={quote(text)}]"
    :attribute(name, :prefix(text)) => "[{quote(name)}^={quote(text)}]"
    :attribute(name, :suffix(text)) => "[{quote(name)}$={quote(text)}]"
    :attribute(name, :substring(text)) => "[{quote(name)}*={quote(text)}]"
    :first_child => ":first-child"
    :last_child => ":last-child"
  }
}
