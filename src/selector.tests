test "specificity counts the tests of every part, negated or not" {
  lead = Lead {
    conditions: [Condition { test: :kind("list") }, Condition { test: :id("todo") }],
    relation: :parent,
  }

  subject: List<Condition> = [
    Condition { test: :kind("item") },
    Condition { test: :tag("done"), is_negated: true },
    Condition { test: :attribute("due", :anything) },
    Condition { test: :tag("late") },
  ]

  expect "{Selector { leads: [lead], subject }.specificity()}" == "(1, 3, 2)"
  expect "{Selector { subject: [] }.specificity()}" == "(0, 0, 0)"
}

test "no number of tags outweighs one identifier" {
  tags = Selector { subject: List.filled(each(10, 256, 70_000), Condition { test: :tag("a") }) }
  identifier = Selector { subject: [Condition { test: :id("a") }] }
  expect identifier.specificity() > tags.specificity()
}
