// One node's style, worked out from the node, its Ends and what it's handed.
//
// A first child is handed its Input by its parent, and any other node by its previous sibling. So
// an edit spreads along just those two links, and stops where a node hands on what it did before.

part proofs/style

import ./node { Ends, Node }
import ./rulebook { Rulebook, Touched }
import ./steps { Context, Index, Link, Match, StepId, alike_ends_match_alike }
import ./values { Candidate, PropertyId, Values, settle }

pub data Input { context: Context, inherited: Frozen<Values> }

// Returns the root's input.
pub fn Input.new() -> Input {
  Input { context: Context.new(), inherited: Frozen.of(Values.new()) }
}

// `subjects` has the last step of each selector that matches the node, and `own` has the node's own
// declarations.
pub data Style {
  subjects: List<StepId>,
  own: List<Candidate> = [],
  values: Values,
  for_first_child: Input,
  for_next_sibling: Input,
}

// Returns what a node has until it's first updated, which is no values.
pub fn Style.new() -> Style {
  empty = Input.new()
  Style { subjects: [], values: Values.new(), for_first_child: empty, for_next_sibling: empty }
}

pub fn Style.inherited(self) -> read Values { @for_next_sibling.inherited.value }

// What came of updating a style.
pub data Effects {
  // What the values were, if they had to be settled again.
  old_values: Values?,
  affects_first_child: Bool,
  affects_next_sibling: Bool,
}

// Brings a style up to date. The values are only settled again if other selectors match, or if the
// node inherits something else. So pass `must_settle` for a new node, or if its own declarations or
// a matching selector's rules have changed.
pub fn Style.update(
  edit self,
  book: Rulebook,
  node: Node,
  ends: Ends,
  input: Input,
  must_settle: Bool,
) -> Effects {
  claim if must_settle or (old self).can_be_updated(book, node, ends, input) {
    @is_fresh(book, node, ends, input)
  }

  claim @own == old @own
  claim (result.old_values else @values) == old @values
  claim result.affects_first_child == (@for_first_child != old @for_first_child)
  claim result.affects_next_sibling == (@for_next_sibling != old @for_next_sibling)

  matches = book.index.matches(node, ends, input.context)
  subjects = subjects_of(matches)

  var old_values: Values? = none, passed_down = @for_first_child.inherited
  if must_settle or subjects != @subjects or input.inherited != @for_next_sibling.inherited {
    old_values = replace(edit @values, settle(book.candidates(subjects) + @own, input.inherited))
    passed_down = shared_if_equal(@values.inheritable(book.inheritable_below), input.inherited)
    @subjects = subjects
  }

  below = Input { context: input.context.for_first_child(matches), inherited: passed_down }
  beside = Input { context: input.context.for_next_sibling(matches), inherited: input.inherited }
  effects = Effects {
    old_values,
    affects_first_child: below != @for_first_child,
    affects_next_sibling: beside != @for_next_sibling,
  }

  @for_first_child = below
  @for_next_sibling = beside
  prove @is_matched(book.index, node, ends, input.context)
  effects
}

fn subjects_of(matches: [Match]) -> List<StepId> {
  claim every step: StepId { result.has(step) == matches.has(Match { step, then: none }) }

  matches.filter(found => found.then is none).map(found => found.step)
}

// Most nodes pass down just what they inherited, and sharing that saves a copy for each.
fn shared_if_equal(take values: Values, other: Frozen<Values>) -> Frozen<Values> {
  if values == other.value { other } else { Frozen.of(values) }
}

// Whether this is the style that working everything out from the node, its ends and its input
// gives.
pub spec fn Style.is_fresh(self, book: Rulebook, node: Node, ends: Ends, input: Input) -> Bool {
  opaque

  claim if result { @is_settled(book) }

  @is_matched(book.index, node, ends, input.context)
    and @for_next_sibling.inherited == input.inherited
    and @is_settled(book)
}

// Whether the style records just the steps that the node matches, and hands on just the right ones.
pub spec fn Style.is_matched(self, index: Index, node: Node, ends: Ends, context: Context) -> Bool {
  opaque
  has_subjects = every step: StepId {
    @subjects.has(step) == index.gives(Match { step, then: none }, node, ends, context)
  }

  has_links = every link: Link {
    is_matched = index.gives(link.needed_match(), node, ends, context)
    @for_first_child.context.holds(link) == context.hands_down(link, is_matched)
      and @for_next_sibling.context.holds(link) == context.hands_on(link, is_matched)
  }

  has_subjects and has_links
}

// Whether the values follow from the selectors that last matched and from what was last inherited.
pub spec fn Style.is_settled(self, book: Rulebook) -> Bool {
  opaque
  passes_down = every property: PropertyId {
    @for_first_child.inherited.get(property)
      == if property < book.inheritable_below { @values.get(property) } else { none }
  }

  passes_down and @values.is_settled_from(book.brought_by_all(@subjects) + @own, @inherited())
}

// Whether the values can be kept, or else `update` will see for itself that they can't.
pub spec fn Style.can_be_updated(
  self,
  book: Rulebook,
  node: Node,
  ends: Ends,
  input: Input,
) -> Bool {
  @is_settled(book) or any step in @subjects {
    not book.index.gives(Match { step, then: none }, node, ends, input.context)
  }
}
