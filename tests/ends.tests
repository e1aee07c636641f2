// Tests :first-child and :last-child.

import cascade { Node }
import ./sample { listing, named, rule, sample }

test "the first child of each parent matches, as nodes come, move and go" {
  var tree = sample()
  tree.add_rule(rule(":first-child", "gap", "1"))
  expect listing(tree, "gap") == "menu=1 a=1 text=1"

  tree.add(:before(named(tree, "a")), Node { kind: "gap", id: "new" })
  expect listing(tree, "gap") == "menu=1 new=1 text=1"
  tree.move(named(tree, "new"), :first_in(named(tree, "b")))
  expect listing(tree, "gap") == "menu=1 a=1 new=1"
  tree.remove(named(tree, "menu"))
  expect listing(tree, "gap") == "stray=1"
}
