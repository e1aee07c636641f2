// Selectors with characters that come along when text is pasted.

import cascade { Node, quote, root }
import ./helpers { new_tree, rule }

fn matches(selector: Str, node: Node) -> Bool {
  var tree = new_tree(node)
  tree.add_rule(rule(selector, "color", "red"))
  tree.value(root, "color") == "red"
}

test "a look-alike is refused, with its column and its code point" {
  (selector, column, code_point) = each(
    ("list\u{A0}row", 5, "U+00A0"),
    ("list\u{FF0C}row", 5, "U+FF0C"),
    ("\u{FEFF}row", 1, "U+FEFF"),
    ("[to=\u{201C}home\u{201D}]", 5, "U+201C"),
    ("row\u{200B}", 4, "U+200B"),
    ("größe\u{3000}row", 6, "U+3000"),
    ("row:last-child\u{A0}label", 15, "U+00A0"),
  )

  var tree = new_tree(Node { kind: "row" })
  _ = tree.add_rules([rule("*", "gap", "1"), rule(selector, "color", "red")]) catch e {
    :bad_selector(_, problem) = e else panic("expected a bad selector")
    expect problem.column == column and "{e}".contains(code_point)
    expect tree.values(root).is_empty()
    return
  }

  panic("expected a refusal")
}

test "look-alikes are ordinary in quotes, and other characters outside ASCII are anywhere" {
  row = Node {
    kind: "row",
    tags: ["a\u{A0}b", "größe", "名前", "🙂"],
    attributes: Map.of_pairs([("title", "“Home”")]),
  }

  expect matches(each(".\"a\u{A0}b\"", ".größe.名前.🙂", `[title="“Home”"]`), row)
  expect not matches(`."a b"`, row)
}

test "a quoted name matches just that name" (first: List<u8>, second: List<u8>) {
  (wanted, other) = (odd_name(first), odd_name(second))
  quoted = quote(wanted)
  selector = each(quoted, "#{quoted}", ".{quoted}", "[{quoted}]", "[to={quoted}]")
  for name in [wanted, other] {
    attributes = Map<Text, Text>.of_pairs([(name, name), ("to", name)])
    expect matches(selector, Node { kind: name, id: name, tags: [name], attributes })
      == (name == wanted)
  }
}

// The names are short, so that two often differ only in characters that look alike.
fn odd_name(picks: [u8]) -> Text {
  pieces = [" ", "\u{A0}", "\u{200B}", "\u{FEFF}", ",", "，", "\"", "“", "”", "\\"]
  picks.first_items(2).map(pick => pieces[Int(pick) % pieces.size]).join("")
}
