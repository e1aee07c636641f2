fn link() -> Node {
  Node {
    kind: "link",
    id: "home",
    tags: ["bold", "wide"],
    attributes: Map.of_pairs([("to", "docs/index.html")]),
  }
}

test "a kind, an identifier and a tag are each tested by their exact name" {
  expect link().passes(each(Test.kind("link"), :id("home"), :tag("bold"), :tag("wide")), Ends {})
  expect not link().passes(each(Test.kind("Link"), :id("link"), :tag("home"), :tag("bol")), Ends {})
  expect not Node { kind: "link" }.passes(:id(""), Ends {})
}

test "an attribute's value is tested against a pattern" {
  passing = each(
    Pattern.anything,
    :equal("docs/index.html"),
    :prefix("docs/"),
    :suffix(".html"),
    :substring("index"),
    :prefix(""),
  )

  failing = each(Pattern.equal("docs"), :prefix("index"), :suffix("index"), :substring("Index"))
  expect link().passes(:attribute("to", passing), Ends {})
  expect not link().passes(:attribute("to", failing), Ends {})
  expect not link().passes(:attribute("from", passing), Ends {})
}

test "a node has to meet every condition" {
  bold = Condition { test: :tag("bold") }
  expect link().meets([], Ends {})
  expect link().meets([bold, Condition { test: :tag("thin"), is_negated: true }], Ends {})
  expect not link().meets([bold, Condition { test: :tag("wide"), is_negated: true }], Ends {})
}
