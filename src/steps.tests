import ./syntax

fn step(text: Str, after: Link? = none, then: Relation? = none) -> Step {
  Step { after, conditions: syntax.parse(text)[0].subject, then }
}

fn index_of(steps: [Step]) -> Index {
  var index = Index.new()
  for at, each in steps { index.add(StepId(at), each) }
  index
}

fn Index.numbers(self, node: Node, context: Context) -> List<Int> {
  @matches(node, Ends {}, context).map(found => Int(found.step))
}

test "a step is found once, whichever name it's filed under" {
  texts = [".a", "box", "*", "[w]", "#top", "box.a[w]", ":not(.b)", "box:not(#top)", "box.b"]
  node = Node { kind: "box", id: "top", tags: ["a", "a"], attributes: Map.of_pairs([("w", "1")]) }
  expect index_of(texts.map(text => step(text))).numbers(node, Context.new())
    == [0, 1, 2, 3, 4, 5, 6]
}

test "a step goes on only from the relative that it names" {
  (relation, expected) = each(
    (Relation.ancestor, [true, true, true, false, false, false]),
    (Relation.parent, [true, true, false, false, false, false]),
    (Relation.earlier_sibling, [false, false, false, true, true, false]),
    (Relation.previous_sibling, [false, false, false, true, false, false]),
  )

  index = index_of([step("a", then: relation), step("b", Link { step: StepId(0), relation })])
  matches = index.matches(Node { kind: "a" }, Ends {}, Context.new())
  child = Context.new().for_first_child(matches)
  sibling = Context.new().for_next_sibling(matches)
  contexts = [
    child,
    child.for_next_sibling([]),
    child.for_first_child([]),
    sibling,
    sibling.for_next_sibling([]),
    sibling.for_first_child([]),
  ]

  expect contexts.map(context => index.numbers(Node { kind: "b" }, context) == [1]) == expected
}

test "a step that's removed leaves nothing behind" {
  removed = step(each("*", "a", "#a", ".a", "[a]", "[a=b]", ":last-child"))
  var index = index_of([removed])
  index.remove(StepId(0), removed)
  expect is_bare(index)
}

test "a step is found among many that differ only in the step before" {
  steps = List.filled_by(9, at => step("b", Link { step: StepId(100 + at), relation: :parent }))
  context = Context.new().for_first_child([Match { step: StepId(104), then: :parent }])
  expect index_of(steps + [step("b")]).numbers(Node { kind: "b" }, context) == [4, 9]
}

test "steps that share a name are filed under their others, and are still found and removed" {
  texts = [".a.b[w=1]", ".a.b[w=1]:not(c)", "[w=1].b.a", ".a[w=2]", ".a"]
  steps = texts.map(text => step(text))
  var index = index_of(steps)
  expect index.headings.values()
    == [:tag("a"), :tag("b"), :value("w", "1"), :value("w", "2"), :tag("a")]

  node = Node { kind: "box", tags: ["a", "b"], attributes: Map.of_pairs([("w", "1")]) }
  expect index.numbers(node, Context.new()) == [0, 1, 2, 4]
  for at, each in steps { index.remove(StepId(at), each) }
  expect is_bare(index)
}

test "a step that tests a node's place is still filed under a name, if it has one" {
  texts = ["row", "row:first-child", ".a", ":last-child.a", ":first-child"]
  expect index_of(texts.map(text => step(text))).headings.values()
    == [:kind("row"), :kind("row"), :tag("a"), :tag("a"), :unfiled]
}
