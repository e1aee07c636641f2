// Why fresh styles give the answers that meaning.stet asks for.

part of meaning

// What a fresh style holds is what the cascade gives.
pub proof fn values_are_cascaded<V: Owned + Copy>(
  sheet: Sheet<V>,
  tree: Styled,
  id: NodeId,
  name: Str,
) {
  require tree.is_fresh(sheet.book), sheet.is_tidy(), tree.shape.has(id)
  decreases tree.shape.level(id)
  claim is_cascaded(sheet, tree, id, name, sheet.lookup(tree.style_of(id).values, name))

  style = tree.style_of(id)
  if tree.shape.above(id) is some(parent) { values_are_cascaded(sheet, tree, parent, name) }
  prove every entrant: Entrant {
    if applies(sheet, tree, id, name, entrant) {
      sheet.candidate(entrant) is some(each)
        and candidates_of(sheet.book, tree, id).has(each)
        and sheet.property_id(name) == each.property
    }
  } by {
    entrant_is_candidate(sheet, tree, id, name, entrant)
  }

  if sheet.property_id(name) is some(property) {
    candidates = candidates_of(sheet.book, tree, id)
    values_are_settled(sheet.book, tree, id)
    if candidates.any(each => each.property == property) {
      prove every winner in candidates {
        if winner.property == property
            and style.values.get(property) == winner.rank.declaration
            and is_unbeaten(winner, candidates) {
          is_cascaded(sheet, tree, id, name, sheet.lookup(style.values, name))
        }
      } by {
        unbeaten_wins(sheet, tree, id, name, winner)
      }
    } else {
      inherits_from_parent(sheet.book, tree, id, property)
      prove style.values.get(property) == style.inherited().get(property)
    }
  }
}

pub spec fn candidates_of(book: Rulebook, tree: Styled, id: NodeId) -> [Candidate] {
  require tree.shape.has(id)

  book.brought_by_all(tree.style_of(id).subjects)
}

pub proof fn values_are_settled(book: Rulebook, tree: Styled, id: NodeId) {
  require tree.is_fresh(book), tree.shape.has(id)
  claim every step in tree.style_of(id).subjects { book.index.steps.has(step) }
  claim tree.style_of(id).values
    .is_settled_from(candidates_of(book, tree, id), tree.style_of(id).inherited())

  if tree.node_of(id) is some(node) {
    prove tree.style_of(id).is_fresh(book, node, tree.input_of(id))
    prove tree.style_of(id).is_matched(book.index, node, tree.input_of(id).context)
  }
}

proof fn unbeaten_wins<V: Owned + Copy>(
  sheet: Sheet<V>,
  tree: Styled,
  id: NodeId,
  name: Str,
  winner: Candidate,
) {
  require tree.is_fresh(sheet.book), sheet.is_tidy(), tree.shape.has(id)
  require sheet.property_id(name) == winner.property
  require candidates_of(sheet.book, tree, id).has(winner),
    is_unbeaten(winner, candidates_of(sheet.book, tree, id))
  claim any entrant: Entrant {
    wins(sheet, tree, id, name, entrant)
      and identical(sheet.declared_by(entrant), sheet.stored(winner.rank.declaration)?.declared)
  }

  candidate_is_entrant(sheet, tree, id, name, winner)
  prove every entrant: Entrant {
    if applies(sheet, tree, id, name, entrant) and sheet.candidate(entrant) == winner {
      wins(sheet, tree, id, name, entrant)
        and identical(sheet.declared_by(entrant), sheet.stored(winner.rank.declaration)?.declared)
    }
  } by {
    entrant_is_filed(sheet, entrant)
    prove every other: Entrant {
      not (applies(sheet, tree, id, name, other) and outranks(sheet, other, entrant))
    } by {
      entrant_is_candidate(sheet, tree, id, name, other)
      outranking_beats(sheet, other, entrant)
    }
  }
}

proof fn outranking_beats<V: Owned + Copy>(sheet: Sheet<V>, a: Entrant, b: Entrant) {
  claim if sheet.candidate(a) is some(first)
      and sheet.candidate(b) is some(second)
      and outranks(sheet, a, b) {
    beats(first.rank, second.rank)
  }

  entrant_is_filed(sheet, a)
  entrant_is_filed(sheet, b)
}

proof fn entrant_is_candidate<V: Owned + Copy>(
  sheet: Sheet<V>,
  tree: Styled,
  id: NodeId,
  name: Str,
  entrant: Entrant,
) {
  require tree.is_fresh(sheet.book), tree.shape.has(id)
  claim if applies(sheet, tree, id, name, entrant) {
    sheet.candidate(entrant) is some(each)
      and candidates_of(sheet.book, tree, id).has(each)
      and sheet.property_id(name) == each.property
  }

  entrant_is_filed(sheet, entrant)
  if applies(sheet, tree, id, name, entrant)
      and sheet.subject(entrant) is some(subject)
      and sheet.selector(entrant) is some(selector) {
    subjects_are_described(sheet.book, tree, id, subject, selector)
  }
}

proof fn candidate_is_entrant<V: Owned + Copy>(
  sheet: Sheet<V>,
  tree: Styled,
  id: NodeId,
  name: Str,
  candidate: Candidate,
) {
  require tree.is_fresh(sheet.book), sheet.is_tidy(), tree.shape.has(id)
  require sheet.property_id(name) == candidate.property,
    candidates_of(sheet.book, tree, id).has(candidate)
  claim any entrant: Entrant {
    applies(sheet, tree, id, name, entrant) and sheet.candidate(entrant) == candidate
  }

  if tree.style_of(id).subjects.first_where(step => sheet.book.brought_by(step).has(candidate))
      is some(subject) {
    candidate_has_entrant(sheet, subject, candidate)
    prove every entrant: Entrant {
      if sheet.candidate(entrant) == candidate and sheet.subject(entrant) == subject {
        applies(sheet, tree, id, name, entrant)
      }
    } by {
      entrant_is_filed(sheet, entrant)
      if sheet.selector(entrant) is some(selector) {
        subjects_are_described(sheet.book, tree, id, subject, selector)
      }
    }
  }
}

// No node has a value from a rule that's gone.
pub proof fn values_are_current<V: Owned + Copy>(sheet: Sheet<V>, tree: Styled, id: NodeId) {
  require tree.is_fresh(sheet.book), sheet.is_tidy(), tree.shape.has(id)
  decreases tree.shape.level(id)
  claim sheet.are_current(tree.style_of(id).values)

  style = tree.style_of(id)
  if tree.shape.above(id) is some(parent) { values_are_current(sheet, tree, parent) }
  candidates_are_current(sheet, style.subjects)
  values_are_settled(sheet.book, tree, id)
  prove every property: PropertyId {
    if style.values.get(property) is some(declaration) { sheet.is_current(property, declaration) }
  } by {
    inherits_from_parent(sheet.book, tree, id, property)
  }
}

// What a node is handed, even by way of its earlier siblings, is what its parent passes down.
pub proof fn inherits_from_parent(book: Rulebook, tree: Styled, id: NodeId, property: PropertyId) {
  require tree.is_fresh(book), tree.shape.has(id)
  decreases tree.shape.level(id)
  claim tree.style_of(id).inherited().get(property)
    == if property < book.inheritable_below and tree.shape.above(id) is some(parent) {
      tree.style_of(parent).values.get(property)
    } else {
      none
    }

  if tree.shape.before(id) is some(previous) {
    inherits_from_parent(book, tree, previous, property)
  }
}

// A node has a selector's last step among its subjects exactly when the selector describes it.
pub proof fn subjects_are_described(
  book: Rulebook,
  tree: Styled,
  id: NodeId,
  subject: StepId,
  selector: Selector,
) {
  require tree.is_fresh(book), tree.shape.has(id), book.spells(subject, selector)
  claim tree.style_of(id).subjects.has(subject) == describes(selector, tree, id)

  prove tree.style_of(id).subjects.has(subject)
    == is_match(book, tree, id, Match { step: subject, then: none })

  context_has_leads(book, tree, id, book.index.steps.get(subject)?.after, selector.leads)
}

spec fn is_match(book: Rulebook, tree: Styled, id: NodeId, found: Match) -> Bool {
  tree.node_of(id) is some(node) and book.index.gives(found, node, tree.input_of(id).context)
}

proof fn context_has_leads(book: Rulebook, tree: Styled, id: NodeId, after: Link?, leads: [Lead]) {
  require tree.is_fresh(book), tree.shape.has(id), leads_to(book.index, after, leads)
  decreases leads.size
  claim tree.input_of(id).context.allows(after) == has_relatives(leads, tree, id)

  if leads.last() is some(lead)
      and after is some(link)
      and book.index.steps.get(link.step) is some(step) {
    earlier = leads[..leads.size - 1]
    prove every relative: NodeId {
      if tree.node_of(relative) is some(node) {
        is_match(book, tree, relative, link.source())
          == (node.satisfies(lead.conditions) and has_relatives(earlier, tree, relative))
      }
    } by {
      if tree.shape.has(relative) { context_has_leads(book, tree, relative, step.after, earlier) }
    }

    context_has_relatives(book, tree, id, link)
  }
}

// A context has a link exactly when the right relative matches its step.
proof fn context_has_relatives(book: Rulebook, tree: Styled, id: NodeId, link: Link) {
  require tree.is_fresh(book), tree.shape.has(id)
  decreases tree.shape.level(id)
  claim tree.input_of(id).context.holds(link) == any relative: NodeId {
    is_related(tree.shape, relative, link.relation, id)
      and is_match(book, tree, relative, link.source())
  }

  if tree.shape.source(id) is some(source) {
    context_has_relatives(book, tree, source, link)
    is_source = is_match(book, tree, source, link.source())
    context = tree.input_of(source).context
    if tree.shape.before(id) is none {
      prove tree.input_of(id).context.holds(link) == context.hands_down(link, is_source)
    } else {
      prove tree.input_of(id).context.holds(link) == context.hands_on(link, is_source)
      prove tree.shape.above(id) == tree.shape.above(source)
    }

    cases link.relation
  }
}
