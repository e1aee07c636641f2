// Tests :first-child and :last-child.

import cascade { Change, Node, Work }
import ./sample { listing, named, rule, sample }

test "the first child of each parent matches, as nodes come, move and go" {
  var tree = sample()
  tree.add_rule(rule(":first-child", "gap", "1"))
  expect listing(tree, "gap") == "menu=1 a=1 text=1"

  tree.add(:before(named(tree, "a")), Node { kind: "gap", id: "new" })
  expect listing(tree, "gap") == "menu=1 new=1 text=1"
  tree.move(named(tree, "new"), :first_in(named(tree, "b")))
  expect listing(tree, "gap") == "menu=1 a=1 new=1"
  tree.remove(named(tree, "menu"))
  expect listing(tree, "gap") == "stray=1"
}

test "the last child of each parent matches, as nodes come, move and go" {
  var tree = sample()
  tree.add_rule(rule(":last-child", "gap", "1"))
  expect listing(tree, "gap") == "text=1 d=1 stray=1"

  tree.add(:after(named(tree, "d")), Node { kind: "gap", id: "new" })
  expect listing(tree, "gap") == "text=1 new=1 stray=1"
  tree.move(named(tree, "new"), :last_in(named(tree, "b")))
  expect listing(tree, "gap") == "new=1 d=1 stray=1"
  tree.move(named(tree, "c"), :after(named(tree, "d")))
  expect listing(tree, "gap") == "new=1 c=1 stray=1"
  tree.remove(named(tree, "stray"))
  expect listing(tree, "gap") == "menu=1 new=1 c=1"
}

test "a node that becomes last is reported, and so is what's under it" {
  var tree = sample()
  tree.add_rules([rule(".done:last-child", "gap", "1"), rule(":last-child label", "fill", "red")])
  tree.remove(named(tree, "c"))
  tree.take_changes()
  tree.remove(named(tree, "d"))
  expect tree.take_changes() == [
    Change { node: named(tree, "b"), property: "gap", before: none, after: "1" },
    Change { node: named(tree, "text"), property: "fill", before: none, after: "red" },
  ]
}

test "an edit at the end leaves the sibling before it alone, unless a rule has :last-child" {
  var tree = sample()
  tree.add_rule(rule("item + item, :first-child", "gap", "1"))
  if each(false, true) {
    tree.remove_rule(tree.add_rule(rule(":not(:last-child) *", "gap", "2")))
  }

  before = tree.work()
  id = tree.add(:last_in(named(tree, "menu")), Node { kind: "box" })
  tree.move(id, :last_in(named(tree, "b")))
  tree.remove(id)
  expect tree.work() == Work { matched: before.matched + 2, settled: before.settled + 1 }
}
