// What's refused, what the refusal says, and that it changes nothing.

import cascade { Node, NodeError, NodeId, RuleError, RuleId, Tree, root }
import scan { ParseError }
import ./helpers { listing, named, new_tree, rule }
import ./sample { sample }

test "each refusal says what was wrong" {
  expect "{NodeError.unknown_node(NodeId(7))}" == "node 7 isn't in the tree"
  expect "{NodeError.beside_root}" == "the root can't have siblings"
  expect "{NodeError.inside_itself}" == "a node can't be moved inside itself"
  expect "{NodeError.removing_root}" == "the root can't be removed"
  expect "{RuleError.repeated_layer("base")}" == `the layer "base" is listed twice`
  expect "{RuleError.unknown_layer("user")}" == `there's no layer "user"`
  expect "{RuleError.unknown_rule(RuleId(7))}" == "rule 7 isn't in the tree"
}

test "a removed node's id is refused everywhere" {
  var tree = sample()
  gone = named(tree, "text")
  tree.remove(named(tree, "b"))
  tree.add(:last_in(root), Node { kind: "item" })
  expect tree.value(gone, "color") fails :unknown_node(_)
  expect tree.values(gone) fails :unknown_node(_)
  expect tree.children(gone) fails :unknown_node(_)
  expect tree.set_tag(gone, "x", true) fails :unknown_node(_)
  expect tree.describe(gone, Node { kind: "item" }) fails :unknown_node(_)
  expect tree.add(:after(gone), Node { kind: "item" }) fails :unknown_node(_)
  expect tree.move(gone, :last_in(root)) fails :unknown_node(_)
  expect tree.remove(gone) fails :unknown_node(_)
}

test "if one rule is refused, none is added" {
  var tree = sample()
  expect tree.add_rules([
    rule("*", "gap", "1"),
    rule("*", "gap", "2", "other"),
  ]) fails :unknown_layer("other")
  expect tree.add_rules([rule("*", "gap", "1"), rule("a >", "gap", "2")]) fails :bad_selector(_, _)
  tree.add(:last_in(root), Node { kind: "item" })
  expect listing(tree, "gap") == ""
}

test "a change of rules that's refused changes nothing" {
  var tree = sample()
  kept = tree.add_rule(rule("gap", "gap", "1"))
  gone = tree.add_rule(rule("item", "gap", "2"))
  tree.remove_rule(gone)
  expect tree.remove_rules([kept, gone]) fails :unknown_rule(_)
  expect tree.replace_rule(gone, rule("item", "gap", "2")) fails :unknown_rule(_)
  expect tree.replace_rule(kept, rule("item[", "gap", "2")) fails :bad_selector(_, _)
  tree.add(:last_in(root), Node { kind: "gap", id: "new" })
  expect listing(tree, "gap") == "c=1 new=1"
}

test "a tree may have no layers, and then a rule is refused for its layer before its selector" {
  var tree = Tree<Text>.new(Node { kind: "window" }, [], inherited: ["color", "color"])
  tree.add(:last_in(root), Node { kind: "row" })
  expect tree.add_rules([]).is_empty() and tree.take_changes().is_empty()
  expect tree.add_rule(rule("row >", "gap", "1")) fails :unknown_layer("base")
}

// Offers a selector that has to be refused, alone and after a good one, and checks that no rule is
// added. Returns the mistake, and the refusal's whole message.
fn refusal_of(selector: Str) -> (ParseError, Text) {
  var tree = new_tree()
  row = tree.add(:last_in(root), Node { kind: "row" })
  bad = rule(selector, "color", "red")
  is_alone = each(true, false)
  {
    if is_alone { tree.add_rule(bad) } else { tree.add_rules([rule("*", "gap", "1"), bad]) }
  } catch e {
    :bad_selector(_, mistake) = e else panic("expected a bad selector")
    expect tree.values(root).is_empty() and tree.values(row).is_empty()
    expect tree.add_rule(rule("row", "gap", "2")) == RuleId(0)
    return (mistake, "{e}")
  }

  panic("the selector was accepted")
}

test "a misspelled pseudo-class is refused with its column" {
  (selector, column) = each(
    ("row:last", 4),
    ("row:last-childish", 4),
    ("row:Last-child", 4),
    ("row: last-child", 4),
    ("row:last-child()", 15),
    ("row:nth-child(2)", 4),
    (":not(:not(:last-child))", 6),
    ("row:first-childé", 4),
    ("row::first-child", 4),
    (`row:"first-child"`, 4),
  )

  (mistake, _) = refusal_of(selector)
  expect mistake.column == column
}

test "a look-alike is refused, with its column and its code point" {
  (selector, column, code_point) = each(
    ("list\u{A0}row", 5, "U+00A0"),
    ("list\u{FF0C}row", 5, "U+FF0C"),
    ("\u{FEFF}row", 1, "U+FEFF"),
    ("[to=\u{201C}home\u{201D}]", 5, "U+201C"),
    ("row\u{200B}", 4, "U+200B"),
    ("größe\u{3000}row", 6, "U+3000"),
    ("row:last-child\u{A0}label", 15, "U+00A0"),
  )

  (mistake, message) = refusal_of(selector)
  expect mistake.column == column and message.contains(code_point)
}

test "a mistake in a selector of several lines is refused with its line" {
  (_, message) = refusal_of("list,\n  row > > label")
  expect message.ends_with(": expected a selector, on line 2, column 9")

  (mistake, _) = refusal_of("list,\nrow\u{A0}label")
  expect mistake.line == 2 and mistake.column == 4 and mistake.message.contains("U+00A0")
}
