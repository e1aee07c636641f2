import cascade { Node, Rule, root }
import ./helpers { listing, named, new_tree, rule }
import ./sample { sample }

test "a selector picks out the nodes that it describes" {
  (selector, names) = each(
    ("*", "top menu a b text c d stray"),
    ("item", "a b d stray"),
    ("item:not(.done)", "a d stray"),
    ("[due^=mon], gap", "b c"),
    ("window > item", "stray"),
    (".dark *", "a b text c d"),
    ("window list > * label", "text"),
    ("item + *", "b c"),
    ("item ~ item", "b d"),
    ("#a + item > label", "text"),
    ("list ~ item", "stray"),
    ("#stray ~ *, label item, * > window", ""),
  )

  var tree = sample()
  tree.add_rule(rule(selector, "mark", "x"))
  expect listing(tree, "mark").replace("=x", "") == names
}

test "an ancestor that leads nowhere doesn't hide one further up" {
  var tree = new_tree(Node { kind: "a" }), last = root
  tree.add_rule(rule("a > b c", "mark", "x"))
  for kind in ["b", "x", "b", "c"] { last = tree.add(:last_in(last), Node { kind }) }
  expect tree.value(last, "mark") == "x"
}

test "layer comes first, then specificity, then order" {
  (first, second, winner) = each(
    (rule("*", "gap", "1", "theme"), rule("#b", "gap", "2"), "1"),
    (rule("#b", "gap", "1"), rule("list.dark > item.done[due]", "gap", "2"), "1"),
    (rule(".done", "gap", "1"), rule("window list item", "gap", "2"), "1"),
    (rule(".done", "gap", "1"), rule("[due]", "gap", "2"), "2"),
    (rule("item, #b", "gap", "1"), rule(".done", "gap", "2"), "1"),
    (rule("item, #a", "gap", "1"), rule(".done", "gap", "2"), "2"),
  )

  var tree = sample()
  tree.add_rules([first, second])
  expect tree.value(named(tree, "b"), "gap") == winner
}

test "if a rule declares a property twice, the later one wins" {
  var tree = sample()
  tree.add_rule(Rule("base", "window", [("gap", "1"), ("color", "red"), ("gap", "2")]))
  expect tree.values(root).into_list() == [("color", "red"), ("gap", "2")]
}

test "no number of tags outweighs one identifier" {
  var tree = sample()
  tree.add_rules([rule("#b", "gap", "id"), rule(".done".repeat(each(256, 70_000)), "gap", "tags")])
  expect listing(tree, "gap") == "b=id"
}

test "an inherited value never beats a declaration on the node itself" {
  var tree = sample()
  tree.add_rules([
    rule("item", "color", "red"),
    rule("#top #menu", "color", "blue", "theme"),
    rule("#menu", "gap", "4"),
  ])

  expect listing(tree, "color") == "menu=blue a=red b=red text=red c=blue d=red stray=red"
  expect listing(tree, "gap") == "menu=4"
  expect listing(tree, "never declared") == ""
}

test "a new node is styled at once, and so are the siblings that it affects" {
  var tree = sample()
  tree.add_rules([rule("gap + item", "color", "red"), rule("gap", "gap", "4")])
  id = tree.add(:after(named(tree, "a")), Node { kind: "gap", id: "new" })
  expect listing(tree, "color") == "b=red text=red d=red"
  expect listing(tree, "gap") == "new=4 c=4"
  expect tree.size() == 9 and tree.has(id) and tree.parent(id) == named(tree, "menu")
}
