import ./syntax
import ./values { Rank, RuleId }

// Adds a rule with one declaration, which has the given number.
fn Rulebook.add_text(edit self, text: Str, number: Int, edit touched: Touched) -> StepId {
  selector = syntax.parse(text)[0]
  rank = Rank {
    layer: 0,
    specificity: selector.specificity(),
    rule: RuleId(number),
    declaration: DeclarationId(number),
  }

  @add(selector, [Candidate { property: PropertyId(0), rank }], edit touched)
}

test "selectors share the steps that they begin with" {
  var book = Rulebook.new(PropertyId(0)), touched: Touched = Map()
  _ = book.add_text(".dark list > item", 0, edit touched)
  expect touched.size == 3

  touched.clear()
  subject = book.add_text(".dark list > label", 1, edit touched)
  expect touched.keys() == [subject] and book.entries.size == 4

  _ = book.add_text(".dark list label", 2, edit touched)
  expect book.entries.size == 6
}

test "removing a rule leaves another that has the same selector" {
  var book = Rulebook.new(PropertyId(0)), touched: Touched = Map()
  subject = book.add_text("a b", 0, edit touched)
  expect book.add_text("a b", 1, edit touched) == subject

  touched.clear()
  book.remove(subject, Set.of([DeclarationId(0)]), edit touched)
  expect touched.keys() == [subject]
  expect book.candidates([subject]).map(each => Int(each.rank.declaration)) == [1]

  book.remove(subject, Set.of([DeclarationId(1)]), edit touched)
  expect touched.size == 2
  expect book.entries.is_empty() and book.ids.is_empty() and steps.is_bare(book.index)
}
