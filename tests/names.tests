// Names in selectors, with and without quotes.

import cascade { Node, quote, root }
import ./helpers { new_tree, rule, values_of }

fn matches(selector: Str, node: Node) -> Bool {
  var tree = new_tree(node)
  tree.add_rule(rule(selector, "color", "red"))
  tree.value(root, "color") == "red"
}

test "an identifier needn't be unique, and an attribute called id isn't one" {
  var tree = new_tree()
  nodes = [
    Node { kind: "row", id: "x" },
    Node { kind: "row", id: "x" },
    Node { kind: "row", attributes: Map.of_pairs([("id", "x")]) },
  ]

  ids = nodes.map(node => tree.add(:last_in(root), node))
  tree.add_rules([rule("#x", "fill", "red"), rule("[id=x]", "gap", "1")])
  expect ids.map(id => values_of(tree, id)) == ["fill red", "fill red", "gap 1"]
}

test "a quoted star is a name, and a fullwidth > is part of one" {
  var tree = new_tree()
  ids = ["*", "window\u{FF1E}row", "row"].map(kind => tree.add(:last_in(root), Node { kind }))
  tree.add_rules([
    rule(`"*"`, "fill", "red"),
    rule("*", "fill", "blue"),
    rule("window\u{FF1E}row", "gap", "1"),
  ])

  expect ids.map(id => values_of(tree, id)) == ["fill red", "fill blue, gap 1", "fill blue"]
}

test "look-alikes are ordinary in quotes, and other characters outside ASCII are anywhere" {
  row = Node {
    kind: "row",
    tags: ["a\u{A0}b", "größe", "名前", "🙂"],
    attributes: Map.of_pairs([("title", "“Home”")]),
  }

  expect matches(each(".\"a\u{A0}b\"", ".größe.名前.🙂", `[title="“Home”"]`), row)
  expect not matches(`."a b"`, row)
}

test "a quoted name selects just the node that has it" (name: Text) {
  var tree = new_tree(Node { kind: "a", tags: ["{name}x"] })
  id = tree.add(:last_in(root), Node { kind: "a", tags: [name] })
  tree.add_rule(rule(".{quote(name)}", "mark", "x"))
  expect tree.value(id, "mark") == "x" and tree.value(root, "mark") is none
}

test "a quoted name matches just that name" (first: List<u8>, second: List<u8>) {
  (wanted, other) = (odd_name(first), odd_name(second))
  quoted = quote(wanted)
  selector = each(quoted, "#{quoted}", ".{quoted}", "[{quoted}]", "[to={quoted}]")
  for name in [wanted, other] {
    attributes = Map<Text, Text>.of_pairs([(name, name), ("to", name)])
    expect matches(selector, Node { kind: name, id: name, tags: [name], attributes })
      == (name == wanted)
  }
}

// The names are short, so that two often differ only in characters that look alike.
fn odd_name(picks: [u8]) -> Text {
  pieces = [" ", "\u{A0}", "\u{200B}", "\u{FEFF}", ",", "，", "\"", "“", "”", "\\"]
  picks.first_items(2).map(pick => pieces[Int(pick) % pieces.size]).join("")
}
