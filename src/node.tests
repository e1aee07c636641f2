fn link() -> Node {
  Node {
    kind: "link",
    id: "home",
    tags: ["bold", "wide"],
    attributes: Map.of_pairs([("to", "docs/index.html")]),
  }
}

test "a kind, an identifier and a tag are each tested by their exact name" {
  expect link().passes(each(Test.kind("link"), :id("home"), :tag("bold"), :tag("wide")))
  expect not link().passes(each(Test.kind("Link"), :id("link"), :tag("home"), :tag("bol")))
  expect not Node { kind: "link" }.passes(:id(""))
}

test "an attribute's value is tested against a pattern" {
  passing = each(
    Pattern.anything,
    :equal("docs/index.html"),
    :prefix("docs/"),
    :suffix(".html"),
    :substring("index"),
    :prefix(""),
  )

  failing = each(Pattern.equal("docs"), :prefix("index"), :suffix("index"), :substring("Index"))
  expect link().passes(:attribute("to", passing))
  expect not link().passes(:attribute("to", failing))
  expect not link().passes(:attribute("from", passing))
}

test "a node has to meet every condition" {
  bold = Condition { test: :tag("bold") }
  expect link().meets([])
  expect link().meets([bold, Condition { test: :tag("thin"), is_negated: true }])
  expect not link().meets([bold, Condition { test: :tag("wide"), is_negated: true }])
}
