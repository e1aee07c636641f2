import cascade { Change, Node, Rule, Tree, root }
import ./helpers { explained, named, new_tree, report, rule }
import ./sample { sample }

test "each value that's gained, changed or lost is reported once" {
  var tree = sample()
  tree.add_rules([
    rule("#b", "color", "gray"),
    rule("#b.hot", "color", "red"),
    rule(".done", "border", "1"),
  ])
  expect report(edit tree) == "b border ->1, b color ->gray, text color ->gray"
  expect report(edit tree) == ""

  tree.set_tag(named(tree, "b"), "hot", true)
  tree.set_tag(named(tree, "b"), "done", false)
  expect report(edit tree) == "b border 1>-, b color gray>red, text color gray>red"
}

test "an edit that's undone, or that gives the same value, isn't reported" {
  var tree = sample()
  tree.add_rules([rule(".dark", "color", "white"), rule(".night", "color", "white")])
  tree.take_changes()

  menu = named(tree, "menu")
  tree.set_tag(menu, "dark", false)
  tree.set_tag(menu, "dark", true)
  expect report(edit tree) == ""

  tree.set_tag(menu, "night", true)
  expect report(edit tree) == ""
}

test "a new node's values are reported, and a removed node's aren't" {
  var tree = sample()
  tree.add_rule(rule(".done", "color", "gray"))
  tree.remove(named(tree, "b"))
  tree.add(:first_in(root), Node { kind: "item", id: "new", tags: ["done"] })
  expect report(edit tree) == "new color ->gray"
}

test "the old value is reported even though its rule is gone" {
  var tree = sample()
  id = tree.add_rule(rule("gap", "gap", "1"))
  tree.take_changes()
  tree.replace_rule(id, rule("gap", "gap", "2"))
  tree.replace_rule(id, rule("gap", "gap", "3"))
  expect report(edit tree) == "c gap 1>3"
  tree.remove_rule(id)
  expect report(edit tree) == "c gap 3>-"
}

test "a replaced rule is reported only when it wins or stops winning" {
  var tree = new_tree()
  first = tree.add_rule(rule("window", "color", "black"))
  tree.add_rule(rule("window", "color", "red", "theme"))
  tree.take_changes()

  tree.replace_rule(first, rule("window", "color", "blue", "theme"))
  expect report(edit tree) == ""
  expect explained(tree, root)
    == ["color red on window (0, 0, 1)", "color blue on window (0, 0, 1) earlier_in_order"]

  tree.replace_rule(first, rule("window", "color", "blue", "user"))
  expect report(edit tree) == "window color red>blue"

  tree.replace_rule(first, Rule("user", "window"))
  expect report(edit tree) == "window color blue>red"
  expect explained(tree, root) == ["color red on window (0, 0, 1)"]
}

test "a value that isn't equal to itself isn't reported unless its declaration changes" {
  var tree = Tree<F64>.new(Node { kind: "box" }, ["base"])
  tree.add_rules([Rule("base", "box", [("width", 0.0 / 0.0)]), Rule("base", ".a", [("gap", 2.0)])])
  tree.take_changes()
  tree.set_tag(root, "a", true)
  expect tree.take_changes() == [Change { node: root, property: "gap", before: none, after: 2.0 }]
}
