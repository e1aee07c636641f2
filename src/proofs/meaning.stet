// Why fresh styles give the answers that meaning.stet asks for.

part of meaning

// A node has a selector's last step among its subjects exactly when the selector describes it.
pub proof fn subjects_are_described(
  book: Rulebook,
  tree: Styled,
  id: NodeId,
  subject: StepId,
  selector: Selector,
) {
  require tree.is_fresh(book), tree.shape.has(id), book.spells(subject, selector)
  claim tree.style_of(id).subjects.has(subject) == describes(selector, tree, id)

  prove tree.style_of(id).subjects.has(subject)
    == is_match(book, tree, id, Match { step: subject, then: none })

  context_has_leads(book, tree, id, book.index.steps.get(subject)?.after, selector.leads)
}

spec fn is_match(book: Rulebook, tree: Styled, id: NodeId, found: Match) -> Bool {
  tree.node_of(id) is some(node) and book.index.gives(found, node, tree.input_of(id).context)
}

proof fn context_has_leads(book: Rulebook, tree: Styled, id: NodeId, after: Link?, leads: [Lead]) {
  require tree.is_fresh(book), tree.shape.has(id), leads_to(book.index, after, leads)
  decreases leads.size
  claim tree.input_of(id).context.allows(after) == has_relatives(leads, tree, id)

  if leads.last() is some(lead)
      and after is some(link)
      and book.index.steps.get(link.step) is some(step) {
    earlier = leads[..leads.size - 1]
    prove every relative: NodeId {
      if tree.node_of(relative) is some(node) {
        is_match(book, tree, relative, link.source())
          == (node.satisfies(lead.conditions) and has_relatives(earlier, tree, relative))
      }
    } by {
      if tree.shape.has(relative) { context_has_leads(book, tree, relative, step.after, earlier) }
    }

    context_has_relatives(book, tree, id, link)
  }
}

// A context has a link exactly when the right relative matches its step.
proof fn context_has_relatives(book: Rulebook, tree: Styled, id: NodeId, link: Link) {
  require tree.is_fresh(book), tree.shape.has(id)
  decreases tree.shape.level(id)
  claim tree.input_of(id).context.holds(link) == any relative: NodeId {
    is_related(tree.shape, relative, link.relation, id)
      and is_match(book, tree, relative, link.source())
  }

  if tree.shape.source(id) is some(source) {
    context_has_relatives(book, tree, source, link)
    is_source = is_match(book, tree, source, link.source())
    context = tree.input_of(source).context
    if tree.shape.before(id) is none {
      prove tree.input_of(id).context.holds(link) == context.hands_down(link, is_source)
    } else {
      prove tree.input_of(id).context.holds(link) == context.hands_on(link, is_source)
      prove tree.shape.above(id) == tree.shape.above(source)
    }

    cases link.relation
  }
}
