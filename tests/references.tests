import cascade { Change, Node, Reference, Rule, root }
import ./helpers { explained, new_tree, rule }

test "a reference takes the nearest palette's value, and follows it" {
  var tree = new_tree(Node { kind: "window", tags: ["light"] })
  tree.add_rules([
    rule(".light", "accent", "blue"),
    rule(".dark", "accent", "gold"),
    Rule("base", "button", references: [("fill", Reference("accent"))]),
  ])
  a = tree.add(:last_in(root), Node { kind: "button" })
  panel = tree.add(:last_in(root), Node { kind: "panel", tags: ["dark"] })
  b = tree.add(:last_in(panel), Node { kind: "button" })
  box = tree.add(:last_in(panel), Node { kind: "box", tags: ["light"] })
  c = tree.add(:last_in(box), Node { kind: "button" })
  expect [a, b, c].map(id => copy (tree.value(id, "fill") else "-")) == ["blue", "gold", "blue"]

  tree.take_changes()
  tree.set_own(panel, "base", "accent", "pink")
  expect tree.take_changes() == [
    Change { node: panel, property: "accent", before: "gold", after: "pink" },
    Change { node: b, property: "accent", before: "gold", after: "pink" },
    Change { node: b, property: "fill", before: "gold", after: "pink" },
  ]

  tree.set_own(b, "base", "fill", "pink")
  expect tree.take_changes().is_empty()
  expect explained(tree, b) == [
    "accent pink on panel own",
    "fill pink on button own",
    "fill -(accent|- lost) on button (0, 0, 1) beaten_by_own",
  ]
}

test "descendants inherit the value that was found, and don't look it up again" {
  var tree = new_tree()
  child = tree.add(:last_in(root), Node { kind: "box" })
  tree.set_own(root, "base", "accent", "blue")
  tree.set_own_reference(root, "base", "color", Reference("accent"))
  tree.set_own(child, "base", "accent", "gold")
  expect tree.value(child, "color") == "blue"
  expect explained(tree, child) == [
    "accent gold on box own",
    "accent blue on window own inherited",
    "color blue(accent|- named_value) on window own",
  ]

  tree.set_own_reference(child, "base", "color", Reference("accent"))
  expect tree.value(child, "color") == "gold"
  expect explained(tree, child)[2..] == [
    "color gold(accent|- named_value) on box own",
    "color blue(accent|- named_value) on window own inherited",
  ]
}

test "if a reference finds nothing, only its fallback steps in" {
  var tree = new_tree()
  label = tree.add(:last_in(root), Node { kind: "label" })
  icon = tree.add(:last_in(label), Node { kind: "icon" })
  tree.add_rules([rule("window", "color", "black"), rule("label", "color", "green")])
  theme = tree.add_rule(Rule("theme", "label", references: [("color", Reference("brand"))]))
  expect tree.value(label, "color") is none and tree.value(icon, "color") is none
  expect explained(tree, label) == [
    "color -(brand|- nothing) on label (0, 0, 1)",
    "color green on label (0, 0, 1) earlier_layer",
    "color black on window (0, 0, 1) inherited",
  ]

  expect tree.explain(icon).is_empty()

  with_fallback = Reference<Text>.new("brand", fallback: "gray")
  tree.replace_rule(theme, Rule("theme", "label", references: [("color", with_fallback)]))
  expect tree.value(label, "color") == "gray" and tree.value(icon, "color") == "gray"
  expect explained(tree, icon) == ["color gray(brand|gray fallback) on label (0, 0, 1)"]

  tree.set_own(label, "base", "brand", "red")
  expect tree.values(label).into_list() == [("brand", "red"), ("color", "red")]
  expect tree.values(icon).into_list() == [("color", "red")]
}

test "a circle has no values, and a reference into it uses its fallback" {
  var tree = new_tree()
  tree.add_rule(Rule("base", "window", references: [
    ("a", Reference("b", fallback: "1")),
    ("b", Reference("a", fallback: "2")),
    ("c", Reference("a", fallback: "3")),
    ("d", Reference("d", fallback: "4")),
  ]))
  expect tree.values(root).into_list() == [("c", "3")]
  expect explained(tree, root) == [
    "a -(b|1 circle) on window (0, 0, 1)",
    "b -(a|2 circle) on window (0, 0, 1)",
    "c 3(a|3 fallback) on window (0, 0, 1)",
    "d -(d|4 circle) on window (0, 0, 1)",
  ]

  tree.take_changes()
  tree.set_own(root, "user", "b", "5")
  expect tree.take_changes() == [
    Change { node: root, property: "a", before: none, after: "5" },
    Change { node: root, property: "b", before: none, after: "5" },
    Change { node: root, property: "c", before: "3", after: "5" },
  ]

  tree.clear_own(root, "user", "b")
  expect tree.values(root).into_list() == [("c", "3")]
}

test "a property that names itself is a circle, even if it would inherit a value" {
  var tree = new_tree()
  child = tree.add(:last_in(root), Node { kind: "box" })
  tree.set_own_reference(root, "base", "color", Reference("brand", fallback: "black"))
  tree.set_own_reference(child, "base", "color", Reference("color", fallback: "gray"))
  expect explained(tree, child) == [
    "color -(color|gray circle) on box own",
    "color black(brand|black fallback) on window own inherited",
  ]
}

test "a rule's references come after its plain values" {
  var tree = new_tree()
  tree.add_rule(Rule("base", "window", [("gap", "1"), ("size", "2")], [("gap", Reference("size"))]))
  expect explained(tree, root) == [
    "gap 2(size|- named_value) on window (0, 0, 1)",
    "gap 1 on window (0, 0, 1) earlier_in_order",
    "size 2 on window (0, 0, 1)",
  ]
}
