// Tests :first-child and :last-child.

import cascade { Change, Node, NodeId, Reference, Rule, Work, root }
import ./helpers { explained, listing, named, new_tree, rule, values_of, work_of }
import ./sample { sample }

test "the first child of each parent matches, as nodes come, move and go" {
  var tree = sample()
  tree.add_rule(rule(":first-child", "gap", "1"))
  expect listing(tree, "gap") == "menu=1 a=1 text=1"

  tree.add(:before(named(tree, "a")), Node { kind: "gap", id: "new" })
  expect listing(tree, "gap") == "menu=1 new=1 text=1"
  tree.move(named(tree, "new"), :first_in(named(tree, "b")))
  expect listing(tree, "gap") == "menu=1 a=1 new=1"
  tree.remove(named(tree, "menu"))
  expect listing(tree, "gap") == "stray=1"
}

test "the last child of each parent matches, as nodes come, move and go" {
  var tree = sample()
  tree.add_rule(rule(":last-child", "gap", "1"))
  expect listing(tree, "gap") == "text=1 d=1 stray=1"

  tree.add(:after(named(tree, "d")), Node { kind: "gap", id: "new" })
  expect listing(tree, "gap") == "text=1 new=1 stray=1"
  tree.move(named(tree, "new"), :last_in(named(tree, "b")))
  expect listing(tree, "gap") == "new=1 d=1 stray=1"
  tree.move(named(tree, "c"), :after(named(tree, "d")))
  expect listing(tree, "gap") == "new=1 c=1 stray=1"
  tree.remove(named(tree, "stray"))
  expect listing(tree, "gap") == "menu=1 new=1 c=1"
}

test "a node that becomes last is reported, and so is what's under it" {
  var tree = sample()
  tree.add_rules([rule(".done:last-child", "gap", "1"), rule(":last-child label", "fill", "red")])
  tree.remove(named(tree, "c"))
  tree.take_changes()
  tree.remove(named(tree, "d"))
  expect tree.take_changes() == [
    Change { node: named(tree, "b"), property: "gap", before: none, after: "1" },
    Change { node: named(tree, "text"), property: "fill", before: none, after: "red" },
  ]
}

test "an edit at the end leaves the sibling before it alone, unless a rule has :last-child" {
  var tree = sample()
  tree.add_rule(rule("item + item, :first-child", "gap", "1"))
  if each(false, true) {
    tree.remove_rule(tree.add_rule(rule(":not(:last-child) *", "gap", "2")))
  }

  work = work_of(edit tree, (edit it) => {
    id = it.add(:last_in(named(it, "menu")), Node { kind: "box" })
    it.move(id, :last_in(named(it, "b")))
    it.remove(id)
  })

  expect work == Work { matched: 2, settled: 1 }
}

test "a new last child is settled once, after the sibling that it takes over from" {
  var tree = sample()
  tree.add_rule(rule("#d:last-child + *", "gap", "1"))
  menu = named(tree, "menu")
  is_new = each(true, false)
  work = if is_new {
    work_of(edit tree, (edit it) => { it.add(:last_in(menu), Node { kind: "box" }) })
  } else {
    moved = named(tree, each("stray", "a"))
    work_of(edit tree, (edit it) => it.move(moved, :last_in(menu)))
  }

  expect listing(tree, "gap") == ""
  expect work.settled == if is_new { 1 } else { 0 }
}

fn list_rules() -> List<Rule<Text>> {
  [
    rule("row:first-child", "corner", "top"),
    rule("row:last-child", "corner", "bottom"),
    rule("row:not(:last-child)", "divider", "line"),
  ]
}

test "a list has corners on its first and last rows, and dividers between them" {
  var tree = new_tree(Node { kind: "list" })
  rows = List.filled_by(3, _ => tree.add(:last_in(root), Node { kind: "row" }))
  tree.add_rules(list_rules())
  expect rows.map(row => values_of(tree, row))
    == ["corner top, divider line", "divider line", "corner bottom"]
}

test "an only child is both first and last, and each counts as a tag" {
  var tree = new_tree(Node { kind: "list" })
  row = tree.add(:last_in(root), Node { kind: "row" })
  tree.add_rules(list_rules())
  expect values_of(tree, row) == "corner bottom"
  expect explained(tree, row)
    == ["corner bottom on row (0, 1, 1)", "corner top on row (0, 1, 1) earlier_in_order"]

  tree.add_rule(rule(":first-child:last-child", "corner", "all"))
  expect values_of(tree, row) == "corner all"
  expect explained(tree, row)[0] == "corner all on row (0, 2, 0)"
  expect values_of(tree, root) == ""
}

test "siblings of every kind count, and tags don't" {
  nodes = [
    Node { kind: "header" },
    Node { kind: "row", tags: ["last-child", ":last-child"] },
    Node { kind: "footer" },
  ]

  var tree = new_tree(Node { kind: "list" })
  ids = nodes.map(node => tree.add(:last_in(root), node))
  tree.add_rules(list_rules())
  expect ids.map(id => values_of(tree, id)) == ["", "divider line", ""]
  for at, id in ids { expect tree.node(id) == nodes[at] }
}

test "either may be in any part of a selector, and its values are inherited and referred to" {
  var tree = new_tree(), ids: List<NodeId> = [root]
  for _ in 0..2 {
    section = tree.add(:last_in(root), Node { kind: "section" })
    ids.push(section)
    for _ in 0..2 {
      ids.push(tree.add(:last_in(section), Node { kind: "label" }))
    }
  }

  tree.add_rules([
    rule("section:last-child", "color", "gray"),
    Rule("base", "section:last-child > label:first-child", [], [("border", Reference("color"))]),
    rule(":first-child + *", "gap", "4"),
  ])

  expect ids.map(id => values_of(tree, id))
    == ["", "", "", "gap 4", "color gray, gap 4", "border gray, color gray", "color gray, gap 4"]
}

test "their rules are ranked, reported and explained like any others" {
  var tree = new_tree(Node { kind: "list" })
  a = tree.add(:last_in(root), Node { kind: "row" })
  b = tree.add(:last_in(root), Node { kind: "row", id: "total", tags: ["sum"] })
  rules = tree.add_rules([
    rule("#total", "fill", "red"),
    rule("row:last-child", "fill", "blue"),
    rule(".sum", "fill", "green"),
    rule(":last-child", "fill", "pink"),
  ])

  expect values_of(tree, a) == "" and values_of(tree, b) == "fill red"
  expect explained(tree, b) == [
    "fill red on total (1, 0, 0)",
    "fill blue on total (0, 1, 1) less_specific",
    "fill pink on total (0, 1, 0) less_specific",
    "fill green on total (0, 1, 0) less_specific",
  ]

  tree.take_changes()
  tree.remove_rules(rules[..2])
  expect tree.take_changes() == [Change { node: b, property: "fill", before: "red", after: "pink" }]
  expect explained(tree, b)
    == ["fill pink on total (0, 1, 0)", "fill green on total (0, 1, 0) earlier_in_order"]
}

test "the root is neither first nor last" {
  var tree = new_tree()
  tree.add_rule(rule(":first-child, :last-child", "fill", "red"))
  tree.add_rule(rule(":not( :last-child )", "gap", "1"))
  expect values_of(tree, root) == "gap 1" and explained(tree, root) == ["gap 1 on window (0, 1, 0)"]
}
