fn sheet() -> Sheet<Int> { Sheet<Int>.new(["base", "theme"], ["size"]) }

test "a rule's declarations are ranked for each of its selectors" {
  var rules = sheet(), touched: Touched = Map()
  id = rules.add(rules.check_rule(Rule("theme", "a, #b", [("gap", 4), ("size", 9)])), edit touched)
  lines = rules.book.candidates(rules.rules[id].subjects).map(each => {
    declared = rules.declaration(each.rank.declaration)
    "{each.rank.layer} {each.rank.specificity} {declared.property}={declared.held() else -1}"
  })

  expect lines.join("; ")
    == "1 (0, 0, 1) gap=4; 1 (0, 0, 1) size=9; 1 (1, 0, 0) gap=4; 1 (1, 0, 0) size=9"

  expect rules.property_id("size") == PropertyId(0) and rules.property_id("gap") == PropertyId(1)
  expect rules.book.inheritable_below == PropertyId(1)
}

test "a rule needs a known layer and a selector that can be read" {
  expect sheet().check_rule(Rule("user", "a", [("gap", 1)])) fails :unknown_layer("user")
  _ = sheet().check_rule(Rule("base", "a >", [("gap", 1)])) catch e {
    expect "{e}" == `can't read the selector "a >": expected a selector, on line 1, column 4`
    return
  }

  panic("the selector was accepted")
}

test "a layer can't be listed twice, since it would have two ranks" {
  expect Sheet<Int>.new(["a", "b", "a"], []) fails :repeated_layer("a")
}

test "a rule that keeps being replaced takes no more room, with or without reports" {
  var rules = sheet(), touched: Touched = Map()
  id = rules.add(rules.check_rule(Rule("base", "a", [("gap", 0)])), edit touched)
  rules.mark_reported()
  for gap in 1..100 {
    rules.replace(id, rules.check_rule(Rule("base", "a", [("gap", gap)])), edit touched)
  }

  expect rules.store.map((_, declared) => declared.held() else -1).sorted() == [0, 99]
  rules.mark_reported()
  expect rules.store.size == 1
}

test "an own declaration's value is freed once it's replaced, cleared or its node is removed" {
  var rules = sheet()
  (first, second) = (NodeId(1), NodeId(2))
  rules.set_own(first, rules.slot("base", "gap"), :value(0))
  rules.mark_reported()
  for gap in 1..100 { rules.set_own(first, rules.slot("base", "gap"), :value(gap)) }
  expect rules.store.map((_, declared) => declared.held() else -1).sorted() == [0, 99]

  rules.set_own(second, rules.slot("base", "gap"), :value(1))
  rules.set_own(second, rules.slot("theme", "gap"), :value(2))
  rules.mark_reported()
  expect rules.clear_own(first, rules.slot("base", "gap"))
  rules.forget([second])
  rules.mark_reported()
  expect rules.store.is_empty() and rules.own.is_empty()
}
