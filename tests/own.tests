import cascade { Change, Node, NodeId, Reference, Tree, Work, root }
import ./helpers { explained, listing, named, new_tree, report, rule, work_of }
import ./sample { sample }

// Adds a button that a theme rule makes red, with a label in it, and returns the two.
fn add_red_button(edit tree: Tree<Text>) -> (NodeId, NodeId) {
  button = tree.add(:last_in(root), Node { kind: "button", id: "save", tags: ["big"] })
  label = tree.add(:last_in(button), Node { kind: "label" })
  tree.add_rule(rule("window > button#save.big", "color", "red", "theme"))
  tree.take_changes()
  (button, label)
}

fn own_of(tree: Tree<Text>, id: NodeId) -> Text {
  lines = tree.own_declarations(id).map(each => match each.declared {
    :value(value) => "{each.layer} {each.property} {value}"
    :reference(reference) => "{each.layer} {each.property} -> {reference.property}"
  })

  lines.join(", ")
}

test "an own declaration beats the rules of its layer, and loses to a later layer" {
  var tree = new_tree()
  (button, label) = add_red_button(edit tree)
  tree.set_own(button, "base", "color", "blue")
  expect tree.take_changes().is_empty()

  tree.set_own(button, "theme", "color", "green")
  expect tree.value(button, "color") == "green" and tree.value(label, "color") == "green"
  expect explained(tree, button) == [
    "color green on save own",
    "color red on save (1, 1, 2) beaten_by_own",
    "color blue on save own earlier_layer",
  ]

  gray = tree.add_rule(rule("button", "color", "gray", "user"))
  expect tree.value(button, "color") == "gray" and tree.value(label, "color") == "gray"

  tree.remove_rule(gray)
  tree.clear_own(button, "theme", "color")
  expect tree.value(button, "color") == "red" and tree.value(label, "color") == "red"
}

test "own declarations stay when the node is described anew and moved" {
  var tree = new_tree()
  (button, label) = add_red_button(edit tree)
  tree.set_own(button, "base", "color", "blue")
  tree.set_own(button, "user", "gap", "4")
  tree.set_own(button, "user", "gap", "6")
  tree.describe(button, Node { kind: "link" })
  tree.move(button, :last_in(tree.add(:last_in(root), Node { kind: "panel" })))
  expect tree.values(button).into_list() == [("color", "blue"), ("gap", "6")]
  expect tree.values(label).into_list() == [("color", "blue")]

  expect own_of(tree, button) == "base color blue, user gap 6"

  tree.take_changes()
  work = work_of(edit tree, (edit it) => {
    expect it.set_own(button, "nope", "color", "pink") fails :unknown_layer("nope")
    expect it.clear_own(button, "nope", "color") fails :unknown_layer("nope")
    it.clear_own(button, "user", "fill")
  })

  expect tree.take_changes().is_empty() and work == Work {}
  expect own_of(tree, button) == "base color blue, user gap 6"
}

test "own declarations are listed by the order of the layers, and then by name" {
  var tree = Tree<Text>.new(Node { kind: "box" }, ["low", "high"], ["width"])
  expect own_of(tree, root) == ""
  tree.set_own(root, "high", "width", "1")
  tree.set_own(root, "low", "width", "2")
  tree.set_own_reference(root, "high", "gap", Reference("width"))
  expect own_of(tree, root) == "low width 2, high gap -> width, high width 1"
}

test "a node's old value is reported even though the ancestor that owned it is gone" {
  var tree = new_tree()
  (button, label) = add_red_button(edit tree)
  tree.set_own(button, "user", "color", "blue")
  tree.take_changes()
  tree.move(label, :last_in(root))
  tree.remove(button)
  expect tree.take_changes()
    == [Change { node: label, property: "color", before: "blue", after: none }]
  expect tree.set_own(button, "nope", "color", "blue") fails :unknown_node(button)
  expect tree.clear_own(button, "user", "color") fails :unknown_node(button)
}

test "setting or clearing one looks only at the node and those that inherit from it" {
  var tree = sample()
  tree.add_rule(rule("item ~ *, item + *, [color]", "gap", "1"))
  b = named(tree, "b")
  expect work_of(edit tree, (edit it) => it.set_own(b, "base", "fill", "red")).matched == 1
  expect work_of(edit tree, (edit it) => it.set_own(b, "base", "color", "red")).matched == 2
  expect listing(tree, "color") == "b=red text=red"
  expect work_of(edit tree, (edit it) => it.clear_own(b, "base", "color")).matched == 2
  expect listing(tree, "color") == ""
}

test "setting what's already set does no work, but a reference never equals a plain value" {
  var tree = new_tree()
  row = tree.add(:last_in(root), Node { kind: "row" })
  tree.set_own_reference(root, "user", "color", Reference("brand", fallback: "gray"))
  work = work_of(edit tree, (edit it) => {
    it.set_own_reference(root, "user", "color", Reference("brand", fallback: "gray"))
  })

  expect work == Work {} and [root, row].all(id => tree.value(id, "color") == "gray")

  tree.set_own_reference(root, "user", "color", Reference("brand", fallback: "pink"))
  expect [root, row].all(id => tree.value(id, "color") == "pink")

  tree.take_changes()
  tree.set_own(root, "user", "color", "pink")
  expect tree.take_changes().is_empty()
  tree.set_own(root, "user", "brand", "red")
  expect [root, row].all(id => tree.value(id, "color") == "pink")

  tree.set_own(root, "base", "color", "pink")
  expect own_of(tree, root) == "base color pink, user brand red, user color pink"
}

test "one that's cleared and set again isn't reported, and one that's set twice is, once" {
  var tree = new_tree()
  tree.add(:last_in(root), Node { kind: "row" })
  tree.set_own(root, "user", "color", "red")
  tree.take_changes()

  tree.clear_own(root, "user", "color")
  tree.set_own(root, "user", "color", "red")
  expect report(edit tree) == ""

  tree.set_own(root, "user", "color", "blue")
  expect work_of(edit tree, (edit it) => it.set_own(root, "user", "color", "blue")) == Work {}
  expect report(edit tree) == "window color red>blue, row color red>blue"
}

test "0.0 stays when -0.0 is set, and a NaN is new each time, as in a report" {
  var tree = Tree<F64>.new(Node { kind: "box" }, ["base"])
  tree.set_own(root, "base", "gap", 0.0)
  work = work_of(edit tree, (edit it) => it.set_own(root, "base", "gap", -0.0))
  expect work == Work {} and tree.value(root, "gap")?.bits() == 0

  for _ in 0..2 {
    tree.set_own(root, "base", "gap", 0.0 / 0.0)
    expect tree.take_changes().size == 1
  }
}
