// A selector, once it has been parsed, and how specific it is.

import ./node { Condition, Test }

// What the node that comes before a combinator is to the node that comes after it.
pub type Relation = ancestor | parent | earlier_sibling | previous_sibling

// A node that the selector has to find on the way to its subject.
pub data Lead { conditions: List<Condition>, relation: Relation }

// In `list > item.done label`, the leads are `list >` and `item.done`, and the subject is `label`.
pub data Selector { leads: List<Lead> = [], subject: List<Condition> }

// How many tests of each sort a selector has. A test of an attribute, or of a node's place among
// its siblings, counts as a tag.
pub data Specificity { identifiers: Size, tags: Size, kinds: Size }

Specificity is Ordered

pub Specificity is Shown {
  fn text(self) -> Text { "({@identifiers}, {@tags}, {@kinds})" }
}

pub fn Selector.specificity(self) -> Specificity {
  claim @weighs(result)

  specificity_of(@leads.flat_map(lead => lead.conditions) + @subject)
}

fn specificity_of(conditions: [Condition]) -> Specificity {
  claim result.identifiers == count_in(conditions, :identifier)
  claim result.tags == count_in(conditions, :tag)
  claim result.kinds == count_in(conditions, :kind)

  Specificity {
    identifiers: conditions.count(condition => condition.test is :id(_)),
    tags: conditions.count(
      condition => condition.test is :tag(_) | :attribute(_, _) | :first_child | :last_child
    ),
    kinds: conditions.count(condition => condition.test is :kind(_)),
  }
}

// No count carries over into the next part, however large it gets.
pub proof fn parts_never_carry(a: Specificity, b: Specificity) {
  claim if a.identifiers > b.identifiers { a > b }
  claim if a.identifiers == b.identifiers and a.tags > b.tags { a > b }
  claim if a.identifiers == b.identifiers and a.tags == b.tags { (a > b) == (a.kinds > b.kinds) }
}

// Whether this is the selector's specificity, as README.md's table has it.
pub spec fn Selector.weighs(self, counts: Specificity) -> Bool {
  opaque
  counts.identifiers == @count_of(:identifier)
    and counts.tags == @count_of(:tag)
    and counts.kinds == @count_of(:kind)
}

pub spec type Part = identifier | tag | kind

pub spec fn Selector.count_of(self, part: Part) -> Int {
  opaque
  count_in(@leads.flat_map(lead => lead.conditions) + @subject, part)
}

spec fn count_in(conditions: [Condition], part: Part) -> Int {
  opaque
  conditions.count(each => part_of(each.test) == part)
}

spec fn part_of(wanted: Test) -> Part {
  match wanted {
    :id(_) => :identifier
    :tag(_) | :attribute(_, _) | :first_child | :last_child => :tag
    :kind(_) => :kind
  }
}
