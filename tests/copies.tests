// A copy of a tree is a separate tree. fresh_pass.tests tries that with edits of every kind.

import cascade { Change, Node, root }
import ./helpers { new_tree, report, rule }

test "a copy that's put back reports only what has happened to the copy" {
  var tree = new_tree()
  tree.add_rule(rule("window", "color", "black"))
  tree.take_changes()
  var saved = copy tree

  button = tree.add(:last_in(root), Node { kind: "button" })
  tree.set_own(root, "base", "color", "red")
  expect tree.take_changes() == [
    Change { node: root, property: "color", before: "black", after: "red" },
    Change { node: button, property: "color", before: none, after: "red" },
  ]

  expect saved.size() == 1 and saved.value(root, "color") == "black"
  expect saved.take_changes().is_empty()

  tree = saved
  label = tree.add(:last_in(root), Node { kind: "label" })
  expect tree.take_changes()
    == [Change { node: label, property: "color", before: none, after: "black" }]
}

test "a copy starts with the unreported changes, and each tree reports them once" {
  var tree = new_tree()
  tree.add_rule(rule("window", "color", "black"))
  var other = copy tree
  change = Change<Text> { node: root, property: "color", before: none, after: "black" }
  expect tree.take_changes() == [change] and other.take_changes() == [change]
  expect tree.take_changes().is_empty() and other.take_changes().is_empty()
}

test "a rule's id works in a copy, and each tree removes the rule for itself" {
  var tree = new_tree()
  id = tree.add_rule(rule("window", "color", "black"))
  tree.take_changes()
  var other = copy tree

  other.remove_rule(id)
  other.add(:last_in(root), Node { kind: "label" })
  tree.add(:last_in(root), Node { kind: "button" })
  expect report(edit tree) == "button color ->black"
  expect report(edit other) == "window color black>-"

  tree.remove_rule(id)
  expect report(edit tree) == "window color black>-, button color black>-"
  expect other.remove_rule(id) fails :unknown_rule(id)
}
