import cascade { Node, NodeId, Tree, Work, root }
import ./helpers { listing, named, new_tree, rule, work_of }
import ./sample { sample }

test "a tag or an attribute restyles the descendants and later siblings that test it" {
  var tree = sample()
  tree.add_rules([rule(".dark label", "color", "white"), rule("[due] ~ item", "color", "red")])
  expect listing(tree, "color") == "text=white d=red"

  tree.set_tag(named(tree, "menu"), "dark", false)
  tree.set_attribute(named(tree, "b"), "due", none)
  expect listing(tree, "color") == ""

  tree.set_tag(root, "dark", true)
  tree.set_attribute(named(tree, "a"), "due", "")
  expect listing(tree, "color") == "b=red text=white d=red"
}

test "a tag that's listed twice is still removed" {
  var tree = sample()
  tree.add_rule(rule(".x", "gap", "1"))
  tree.describe(root, Node { kind: "window", tags: ["x", "x"] })
  expect tree.value(root, "gap") == "1"
  tree.set_tag(root, "x", false)
  expect tree.value(root, "gap") is none
}

test "a move restyles the node, and the siblings at both of its places" {
  var tree = sample()
  tree.add_rules([rule(".dark", "color", "white"), rule(".done + *", "gap", "1")])
  tree.move(named(tree, "b"), :before(named(tree, "stray")))
  expect listing(tree, "color") == "menu=white a=white c=white d=white"
  expect listing(tree, "gap") == "stray=1"
}

test "a removal restyles the siblings that followed" {
  var tree = sample()
  tree.add_rules([rule(".done ~ *", "color", "red"), rule("#a + *", "gap", "1")])
  gone = [named(tree, "b"), named(tree, "text")]
  expect tree.remove(gone[0]) == gone
  expect listing(tree, "color") == "" and listing(tree, "gap") == "c=1"
  expect tree.size() == 6 and not tree.has(gone[1])
}

// Returns a list of 1,000 rows that each have a label, and the rows' ids.
fn long_list() -> (Tree<Text>, List<NodeId>) {
  var tree = new_tree(Node { kind: "list" }), rows = List<NodeId>()
  tree.add_rules([
    rule(".hot", "color", "red"),
    rule(".boxed", "border", "1"),
    rule(".open + row", "gap", "1"),
    rule(".heading ~ row", "indent", "1"),
    rule(".dark #last", "color", "white"),
  ])

  for _ in 0..1000 {
    row = tree.add(:last_in(root), Node { kind: "row" })
    tree.add(:last_in(row), Node { kind: "label" })
    rows.push(row)
  }

  (tree, rows)
}

test "an edit recomputes only the nodes that it could affect" {
  (tag, matched, settled) = each(
    ("unused", 1, 0),
    ("boxed", 1, 1),
    ("hot", 2, 2),
    ("open", 2, 1),
    ("heading", 10, 9),
    ("dark", 2, 0),
  )

  var (tree, rows) = long_list()
  expect work_of(edit tree, (edit it) => it.set_tag(rows[990], tag, true))
    == Work { matched, settled }
}

test "moving a heading by one row leaves the other rows alone" {
  var (tree, rows) = long_list()
  tree.set_tag(rows[5], "heading", true)
  place = each(cascade.Place.before(rows[4]), :after(rows[6]))
  work = work_of(edit tree, (edit it) => it.move(rows[5], place))
  expect work.matched <= 5 and work.settled == 1
}

test "removing a rule brings back what it had beaten" {
  var tree = sample()
  tree.add_rules([rule("window", "color", "black"), rule("item", "color", "gray")])
  theme = tree.add_rules([rule(".dark, .dark item", "color", "white"), rule("gap", "color", "red")])
  expect listing(tree, "color")
    == "top=black menu=white a=white b=white text=white c=red d=white stray=gray"
  tree.remove_rules(theme + theme)
  expect listing(tree, "color")
    == "top=black menu=black a=gray b=gray text=gray c=black d=gray stray=gray"
}

test "a rule that's replaced keeps its place in the order" {
  var tree = sample()
  first = tree.add_rule(rule("gap", "gap", "1"))
  second = tree.add_rule(rule("item", "gap", "2"))
  tree.replace_rule(first, rule("item, label", "gap", "3"))
  expect listing(tree, "gap") == "a=2 b=2 text=3 d=2 stray=2"
  tree.remove_rule(second)
  expect listing(tree, "gap") == "a=3 b=3 text=3 d=3 stray=3"
}

test "a new value for a rule recomputes only the nodes that it matches" {
  var (tree, rows) = long_list()
  id = tree.add_rule(rule("list .boxed", "border", "2"))
  tree.set_tag(rows[500], "boxed", true)
  work = work_of(edit tree, (edit it) => it.replace_rule(id, rule("list .boxed", "border", "3")))
  expect tree.value(rows[500], "border") == "3" and work == Work { matched: 1, settled: 1 }
}

test "removing an attribute leaves the others in their order" {
  var tree = sample()
  for name in ["x", "y", "width", "height"] { tree.set_attribute(root, name, "1") }
  tree.set_attribute(root, "x", none)
  expect tree.node(root).attributes.keys() == ["y", "width", "height"]
}
