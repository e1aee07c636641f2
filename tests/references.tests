import cascade { Change, Node, NodeId, Reference, Rule, Source, Tree, root }
import ./helpers { new_tree, rule }

fn summary(tree: Tree<Text>, id: NodeId) -> Text {
  lines = tree.explain(id).map(each => {
    losers = each.losers.map(loser => ", {source_text(loser.source)} {loser.reason}")
    "{each.property} {source_text(each.winner)}{losers.join("")}"
  })

  lines.join("; ")
}

// A reference is written as "value(named|fallback outcome)".
fn source_text(source: Source<Text>) -> Text {
  value = source.value else "-"
  reference = source.reference else return value
  outcome = source.outcome?.name else "lost"
  "{value}({reference.property}|{reference.fallback else "-"} {outcome})"
}

test "a reference takes the nearest palette's value, and follows it" {
  var tree = new_tree(Node { kind: "window", tags: ["light"] })
  tree.add_rules([
    rule(".light", "accent", "blue"),
    rule(".dark", "accent", "gold"),
    Rule("base", "button", references: [("fill", Reference("accent"))]),
  ])
  a = tree.add(:last_in(root), Node { kind: "button" })
  panel = tree.add(:last_in(root), Node { kind: "panel", tags: ["dark"] })
  b = tree.add(:last_in(panel), Node { kind: "button" })
  box = tree.add(:last_in(panel), Node { kind: "box", tags: ["light"] })
  c = tree.add(:last_in(box), Node { kind: "button" })
  expect [a, b, c].map(id => copy (tree.value(id, "fill") else "-")) == ["blue", "gold", "blue"]

  tree.take_changes()
  tree.set_own(panel, "base", "accent", "pink")
  expect tree.take_changes() == [
    Change { node: panel, property: "accent", before: "gold", after: "pink" },
    Change { node: b, property: "accent", before: "gold", after: "pink" },
    Change { node: b, property: "fill", before: "gold", after: "pink" },
  ]

  tree.set_own(b, "base", "fill", "pink")
  expect tree.take_changes().is_empty()
  expect summary(tree, b) == "accent pink; fill pink, -(accent|- lost) beaten_by_own"
}

test "descendants inherit the value that was found, and don't look it up again" {
  var tree = new_tree()
  child = tree.add(:last_in(root), Node { kind: "box" })
  tree.set_own(root, "base", "accent", "blue")
  tree.set_own_reference(root, "base", "color", Reference("accent"))
  tree.set_own(child, "base", "accent", "gold")
  expect tree.value(child, "color") == "blue"
  expect summary(tree, child) == "accent gold, blue inherited; color blue(accent|- named_value)"
  expect tree.explain(child)[1].winner.node == root and tree.explain(child)[1].winner.origin == :own

  tree.set_own_reference(child, "base", "color", Reference("accent"))
  expect tree.value(child, "color") == "gold"
  expect summary(tree, child)
    .ends_with("color gold(accent|- named_value), blue(accent|- named_value) inherited")
}

test "if a reference finds nothing, only its fallback steps in" {
  var tree = new_tree()
  label = tree.add(:last_in(root), Node { kind: "label" })
  icon = tree.add(:last_in(label), Node { kind: "icon" })
  tree.add_rules([rule("window", "color", "black"), rule("label", "color", "green")])
  theme = tree.add_rule(Rule("theme", "label", references: [("color", Reference("brand"))]))
  expect tree.value(label, "color") is none and tree.value(icon, "color") is none
  expect summary(tree, label) == "color -(brand|- nothing), green earlier_layer, black inherited"
  expect tree.explain(icon).is_empty()

  with_fallback = Reference<Text>.new("brand", fallback: "gray")
  tree.replace_rule(theme, Rule("theme", "label", references: [("color", with_fallback)]))
  expect tree.value(label, "color") == "gray" and tree.value(icon, "color") == "gray"
  expect summary(tree, icon) == "color gray(brand|gray fallback)"

  tree.set_own(label, "base", "brand", "red")
  expect tree.values(label).into_list() == [("brand", "red"), ("color", "red")]
  expect tree.values(icon).into_list() == [("color", "red")]
}

test "a circle has no values, and a reference into it uses its fallback" {
  var tree = new_tree()
  tree.add_rule(Rule("base", "window", references: [
    ("a", Reference("b", fallback: "1")),
    ("b", Reference("a", fallback: "2")),
    ("c", Reference("a", fallback: "3")),
    ("d", Reference("d", fallback: "4")),
  ]))
  expect tree.values(root).into_list() == [("c", "3")]
  expect summary(tree, root)
    == "a -(b|1 circle); b -(a|2 circle); c 3(a|3 fallback); d -(d|4 circle)"

  tree.take_changes()
  tree.set_own(root, "user", "b", "5")
  expect tree.take_changes() == [
    Change { node: root, property: "a", before: none, after: "5" },
    Change { node: root, property: "b", before: none, after: "5" },
    Change { node: root, property: "c", before: "3", after: "5" },
  ]

  tree.clear_own(root, "user", "b")
  expect tree.values(root).into_list() == [("c", "3")]
}

test "a property that names itself is a circle, even if it would inherit a value" {
  var tree = new_tree()
  child = tree.add(:last_in(root), Node { kind: "box" })
  tree.set_own_reference(root, "base", "color", Reference("brand", fallback: "black"))
  tree.set_own_reference(child, "base", "color", Reference("color", fallback: "gray"))
  expect summary(tree, child) == "color -(color|gray circle), black(brand|black fallback) inherited"
}

test "a rule's references come after its plain values" {
  var tree = new_tree()
  tree.add_rule(Rule("base", "window", [("gap", "1"), ("size", "2")], [("gap", Reference("size"))]))
  expect summary(tree, root) == "gap 2(size|- named_value), 1 earlier_in_order; size 2"
}
