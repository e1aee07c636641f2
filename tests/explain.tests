import cascade { Source, Specificity, Tree }
import ./helpers { name_of, named, rule }
import ./sample { sample }

fn summary(tree: Tree<Text>, name: Str) -> Text {
  lines = tree.explain(named(tree, name)).map(each => {
    losers = each.losers.map(loser => ", {loser.source.value else "-"} {loser.reason}")
    "{each.property} {each.winner.value else "-"} on {name_of(tree, each.winner.node)}{losers.join("")}"
  })

  lines.join("; ")
}

test "the losers are listed best first, each with why it lost" {
  var tree = sample()
  tree.add_rules([
    rule("#b", "color", "red"),
    rule(".done", "color", "orange", "theme"),
    rule("[due]", "color", "yellow", "theme"),
    rule("item", "color", "green", "theme"),
    rule("#menu", "color", "blue", "theme"),
    rule("window", "color", "black"),
    rule("#b, #menu", "border", "1"),
  ])

  expect summary(tree, "b")
    == "border 1 on b; color yellow on b, orange earlier_in_order, green less_specific, red earlier_layer, blue inherited"

  expect summary(tree, "text") == "color yellow on b"
  expect summary(tree, "stray") == "color green on stray, black inherited"
}

test "a rule is listed once, with the most specific of its selectors that match" {
  var tree = sample()
  selector = "item, list > .done, #a"
  id = tree.add_rule(rule(selector, "color", "red", "theme"))
  [only] = tree.explain(named(tree, "text")) else panic("expected one property")
  expect summary(tree, "b") == "color red on b"
  expect only.winner == Source {
    value: "red",
    node: named(tree, "b"),
    layer: "theme",
    origin: :rule(id, selector, Specificity { identifiers: 0, tags: 1, kinds: 1 }),
  }
}

test "a node with no values has nothing to explain, and a removed one is refused" {
  var tree = sample()
  id = named(tree, "a")
  expect tree.explain(id).is_empty()
  tree.remove(id)
  expect tree.explain(id) fails :unknown_node(_)
}
