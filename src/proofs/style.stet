// Why a change of rules, or of last child, leaves most styles fresh.

part of style

// A change of rules can only start at a node that matches one of the touched steps.
pub proof fn survives_change(
  style: Style,
  node: Node,
  ends: Ends,
  input: Input,
  earlier: Rulebook,
  book: Rulebook,
  touched: Touched,
  index: Index,
  matches: [Match],
) {
  require book.differs_by(earlier, touched), style.is_settled(earlier)
  require every id: StepId { index.steps.get(id) == touched.get(id) }
  require every each: Match {
    matches.has(each) == index.gives(each, node, ends, input.context)
  }

  claim if not matches.any(found => found.then is none) {
    style.can_be_updated(book, node, ends, input)
  }

  claim if matches.is_empty() and style.is_fresh(earlier, node, ends, input) {
    style.is_fresh(book, node, ends, input)
  }

  if every step in style.subjects { not touched.has(step) } {
    flat_map_same(
      style.subjects,
      step => book.brought_by(step),
      style.subjects,
      step => earlier.brought_by(step),
    )
  }

  if matches.is_empty() {
    prove every each: Match {
      book.index.gives(each, node, ends, input.context)
        == earlier.index.gives(each, node, ends, input.context)
    }
  }
}

pub proof fn survives_ends(
  style: Style,
  book: Rulebook,
  node: Node,
  was: Ends,
  now: Ends,
  input: Input,
) {
  require book.index.sees_alike(was, now), style.is_fresh(book, node, was, input)
  claim style.is_fresh(book, node, now, input)

  alike_ends_match_alike(book.index, node, was, now, input.context)
}
