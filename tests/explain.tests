import cascade { Source, Specificity }
import ./helpers { explained, named, rule }
import ./sample { sample }

test "the losers are listed best first, each with why it lost" {
  var tree = sample()
  tree.add_rules([
    rule("#b", "color", "red"),
    rule(".done", "color", "orange", "theme"),
    rule("[due]", "color", "yellow", "theme"),
    rule("item", "color", "green", "theme"),
    rule("#menu", "color", "blue", "theme"),
    rule("window", "color", "black"),
    rule("#b, #menu", "border", "1"),
  ])

  expect explained(tree, named(tree, "b")) == [
    "border 1 on b (1, 0, 0)",
    "color yellow on b (0, 1, 0)",
    "color orange on b (0, 1, 0) earlier_in_order",
    "color green on b (0, 0, 1) less_specific",
    "color red on b (1, 0, 0) earlier_layer",
    "color blue on menu (1, 0, 0) inherited",
  ]

  expect explained(tree, named(tree, "text")) == ["color yellow on b (0, 1, 0)"]
  expect explained(tree, named(tree, "stray"))
    == ["color green on stray (0, 0, 1)", "color black on top (0, 0, 1) inherited"]
}

test "a rule is listed once, with the most specific of its selectors that match" {
  var tree = sample()
  selector = "item, list > .done, #a"
  id = tree.add_rule(rule(selector, "color", "red", "theme"))
  [only] = tree.explain(named(tree, "text")) else panic("expected one property")
  expect explained(tree, named(tree, "b")) == ["color red on b (0, 1, 1)"]
  expect only.winner == Source {
    value: "red",
    node: named(tree, "b"),
    layer: "theme",
    origin: :rule(id, selector, Specificity { identifiers: 0, tags: 1, kinds: 1 }),
  }
}

test "a node with no values has nothing to explain, and a removed one is refused" {
  var tree = sample()
  id = named(tree, "a")
  expect tree.explain(id).is_empty()
  tree.remove(id)
  expect tree.explain(id) fails :unknown_node(_)
}
