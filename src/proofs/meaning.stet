// Why fresh styles give the answers that meaning.stet asks for.

part of meaning

// Whether the styles are fresh, and made from just the sheet's rules and own declarations.
pub spec fn is_styled_by<V: Owned + Copy>(sheet: Sheet<V>, tree: Styled) -> Bool {
  tree.is_fresh(sheet.book)
    and sheet.is_tidy()
    and every id: NodeId { tree.own_of(id) == sheet.own_list(id) }
}

spec fn is_settled_with<V: Owned + Copy>(
  sheet: Sheet<V>,
  tree: Styled,
  id: NodeId,
  references: References,
) -> Bool {
  tree.shape.has(id)
    and tree.style_of(id).values.is_settled_with(
      references,
      candidates_of(sheet.book, tree, id),
      tree.style_of(id).inherited(),
    )
}

spec fn is_right<V: Owned + Copy>(sheet: Sheet<V>, tree: Styled, id: NodeId, name: Text) -> Bool {
  tree.shape.has(id)
    and is_cascaded(sheet, tree, id, name, sheet.lookup(tree.style_of(id).values, name))
}

// What a fresh style holds is what the cascade gives.
pub proof fn values_are_cascaded<V: Owned + Copy>(
  sheet: Sheet<V>,
  tree: Styled,
  id: NodeId,
  name: Text,
) {
  require is_styled_by(sheet, tree), tree.shape.has(id)
  decreases tree.shape.level(id)
  claim is_cascaded(sheet, tree, id, name, sheet.lookup(tree.style_of(id).values, name))

  prove every each: Text {
    if tree.shape.above(id) is some(parent) { is_right(sheet, tree, parent, each) }
  } by {
    if tree.shape.above(id) is some(parent) { values_are_cascaded(sheet, tree, parent, each) }
  }

  values_are_settled(sheet.book, tree, id)
  prove every references: References {
    if is_settled_with(sheet, tree, id, references) { is_right(sheet, tree, id, name) }
  } by {
    chain_is_cascaded(sheet, tree, id, references, name)
  }
}

proof fn chain_is_cascaded<V: Owned + Copy>(
  sheet: Sheet<V>,
  tree: Styled,
  id: NodeId,
  references: References,
  name: Text,
) {
  require is_styled_by(sheet, tree), tree.shape.has(id)
  require is_settled_with(sheet, tree, id, references)
  require every each: Text {
    if tree.shape.above(id) is some(parent) { is_right(sheet, tree, parent, each) }
  }

  decreases if sheet.property_id(name) is some(property) {
    chain_size(references, property) + 1
  } else {
    0
  }

  claim is_right(sheet, tree, id, name)

  values = tree.style_of(id).values
  value = sheet.lookup(values, name)
  candidates = candidates_of(sheet.book, tree, id)
  if sheet.property_id(name) is some(property) and declares(candidates, property) {
    values_are_current(sheet, tree, id)
    all_are_current(sheet, tree, id)
    circles_agree(sheet, tree, id, references, name, property)
    prove every winner in candidates {
      if winner.property == property and values.is_decided_by(winner, references, candidates) {
        is_right(sheet, tree, id, name)
      }
    } by {
      unbeaten_wins(sheet, tree, id, name, winner)
      prove sheet.is_current(winner)
      prove references.has(property) or not is_in_circle(references, property) by {
        only_references_circle(references, property)
      }

      if sheet.stored(winner.rank.declaration) is some(stored) {
        if stored.declared is :reference(reference)
            and winner.pointer is some(pointer)
            and not is_in_circle(references, property) {
          chain_gets_shorter(references, property, pointer.target)
          chain_is_cascaded(sheet, tree, id, references, reference.property)
          named = sheet.lookup(values, reference.property)
          prove identical(value, named else reference.fallback)
          winner_gives(sheet, tree, id, name, stored.declared, named, value)
        } else {
          winner_gives(sheet, tree, id, name, stored.declared, none, value)
        }
      }
    }
  } else {
    prove every each: Address { declared(sheet, tree, id, name, each) is none } by {
      address_has_candidate(sheet, tree, id, name, each)
    }

    if sheet.property_id(name) is some(property) {
      inherits_from_parent(sheet.book, tree, id, property)
      prove values.get(property) == tree.style_of(id).inherited().get(property)
    }

    if sheet.is_inheritable(name) and tree.shape.above(id) is some(parent) {
      prove is_right(sheet, tree, parent, name)
        and identical(value, sheet.lookup(tree.style_of(parent).values, name))
      prove every hops: Hops {
        if gives(sheet, tree, parent, name, value, hops.count) {
          is_cascaded(sheet, tree, id, name, value)
        }
      } by {
        is_given(sheet, tree, id, name, value, Hops { count: hops.count + 1 })
      }
    } else {
      is_given(sheet, tree, id, name, value, Hops { count: 1 })
    }
  }
}

proof fn is_given<V: Owned + Copy>(
  sheet: Sheet<V>,
  tree: Styled,
  id: NodeId,
  name: Text,
  value: V?,
  hops: Hops,
) {
  require gives(sheet, tree, id, name, value, hops.count)
  claim is_cascaded(sheet, tree, id, name, value)
}

proof fn winner_gives<V: Owned + Copy>(
  sheet: Sheet<V>,
  tree: Styled,
  id: NodeId,
  name: Text,
  best: Declared<V>,
  named: V?,
  value: V?,
) {
  require any each: Address {
    wins(sheet, tree, id, name, each)
      and identical(declared(sheet, tree, id, name, each), some(best))
  }

  require match best {
    _ if is_circular(sheet, tree, id, name) => value is none
    :value(plain) => identical(value, some(plain))
    :reference(reference) => sheet.property_names().has(reference.property)
      and is_cascaded(sheet, tree, id, reference.property, named)
      and identical(value, named else reference.fallback)
  }

  claim is_cascaded(sheet, tree, id, name, value)

  prove any each: Address { declared(sheet, tree, id, name, each) is not none }

  if best is :reference(reference) and not is_circular(sheet, tree, id, name) {
    prove names(sheet, tree, id, name, reference.property)
    prove is_fallback(sheet, tree, id, name, reference.fallback)
    prove every hops: Hops {
      if gives(sheet, tree, id, reference.property, named, hops.count) {
        is_cascaded(sheet, tree, id, name, value)
      }
    } by {
      is_given(sheet, tree, id, name, value, Hops { count: hops.count + 1 })
    }
  } else {
    prove is_circular(sheet, tree, id, name) or is_plain(sheet, tree, id, name, value)
    is_given(sheet, tree, id, name, value, Hops { count: 1 })
  }
}

proof fn circles_agree<V: Owned + Copy>(
  sheet: Sheet<V>,
  tree: Styled,
  id: NodeId,
  references: References,
  name: Text,
  property: PropertyId,
) {
  require is_styled_by(sheet, tree), tree.shape.has(id)
  require is_settled_with(sheet, tree, id, references)
  require sheet.property_id(name) == property
  claim is_circular(sheet, tree, id, name) == is_in_circle(references, property)

  prove every hops: Hops {
    (hops.count > 0 and refers(sheet, tree, id, name, name, hops.count))
      == comes_back(references, property, hops)
  } by {
    chains_agree(sheet, tree, id, references, name, property, hops.count)
  }
}

proof fn chains_agree<V: Owned + Copy>(
  sheet: Sheet<V>,
  tree: Styled,
  id: NodeId,
  references: References,
  name: Text,
  property: PropertyId,
  count: Int,
) {
  require is_styled_by(sheet, tree), tree.shape.has(id)
  require is_settled_with(sheet, tree, id, references)
  require sheet.property_id(name) == property
  decreases count
  claim every end: Text {
    refers(sheet, tree, id, name, end, count)
      == (reached(references, property, count) is some(last) and sheet.property_id(end) == last)
  }

  if count > 0 {
    chains_agree(sheet, tree, id, references, name, property, count - 1)
    prove every last: Text {
      every end: Text {
        names(sheet, tree, id, last, end)
          == (sheet.property_id(last) is some(from)
            and references.get(from) is some(pointer)
            and sheet.property_id(end) == pointer.target)
      }
    } by {
      names_agree(sheet, tree, id, references, last, end)
    }

    if reached(references, property, count - 1) is some(last) and references.has(last) {
      all_are_current(sheet, tree, id)
      prove declares(candidates_of(sheet.book, tree, id), last) and sheet.has_property(last)
      prove sheet.property_names().has(sheet.property_name(last))
    }
  }
}

proof fn names_agree<V: Owned + Copy>(
  sheet: Sheet<V>,
  tree: Styled,
  id: NodeId,
  references: References,
  name: Text,
  end: Text,
) {
  require is_styled_by(sheet, tree), tree.shape.has(id)
  require is_settled_with(sheet, tree, id, references)
  claim names(sheet, tree, id, name, end)
    == (sheet.property_id(name) is some(from)
      and references.get(from) is some(pointer)
      and sheet.property_id(end) == pointer.target)

  candidates = candidates_of(sheet.book, tree, id)
  if sheet.property_id(name) is some(property) and declares(candidates, property) {
    all_are_current(sheet, tree, id)
    prove every winner in candidates {
      if winner.property == property and is_unbeaten(winner, candidates) {
        names(sheet, tree, id, name, end)
          == (winner.pointer is some(pointer) and sheet.property_id(end) == pointer.target)
      }
    } by {
      unbeaten_wins(sheet, tree, id, name, winner)
    }
  } else {
    prove every each: Address { declared(sheet, tree, id, name, each) is none } by {
      address_has_candidate(sheet, tree, id, name, each)
    }
  }
}

pub spec fn candidates_of(book: Rulebook, tree: Styled, id: NodeId) -> [Candidate] {
  require tree.shape.has(id)

  matched_by(book, tree, id) + tree.style_of(id).own
}

spec fn matched_by(book: Rulebook, tree: Styled, id: NodeId) -> [Candidate] {
  require tree.shape.has(id)

  book.brought_by_all(tree.style_of(id).subjects)
}

pub proof fn values_are_settled(book: Rulebook, tree: Styled, id: NodeId) {
  require tree.is_fresh(book), tree.shape.has(id)
  claim every step in tree.style_of(id).subjects { book.index.steps.has(step) }
  claim tree.style_of(id).values
    .is_settled_from(candidates_of(book, tree, id), tree.style_of(id).inherited())

  if tree.node_of(id) is some(node) {
    prove tree.style_of(id).is_fresh(book, node, tree.ends_of(id), tree.input_of(id))
    prove tree.style_of(id)
      .is_matched(book.index, node, tree.ends_of(id), tree.input_of(id).context)
  }
}

spec fn candidate_for<V: Owned + Copy>(
  sheet: Sheet<V>,
  id: NodeId,
  address: Address,
) -> Candidate? {
  match address {
    :rule(in_rule) => sheet.candidate(in_rule)
    :own(slot) => sheet.own_candidate(id, slot)
  }
}

proof fn unbeaten_wins<V: Owned + Copy>(
  sheet: Sheet<V>,
  tree: Styled,
  id: NodeId,
  name: Text,
  winner: Candidate,
) {
  require is_styled_by(sheet, tree), tree.shape.has(id)
  require sheet.property_id(name) == winner.property
  require candidates_of(sheet.book, tree, id).has(winner),
    is_unbeaten(winner, candidates_of(sheet.book, tree, id))
  claim any each: Address { wins(sheet, tree, id, name, each) }
  claim every each: Address {
    not wins(sheet, tree, id, name, each)
      or identical(
        declared(sheet, tree, id, name, each),
        sheet.stored(winner.rank.declaration)?.declared,
      )
  }

  candidate_has_address(sheet, tree, id, name, winner)
  prove every best: Address {
    if declared(sheet, tree, id, name, best) is not none
        and candidate_for(sheet, id, best) == winner {
      wins(sheet, tree, id, name, best) and every each: Address {
        not wins(sheet, tree, id, name, each)
          or identical(
            declared(sheet, tree, id, name, each),
            sheet.stored(winner.rank.declaration)?.declared,
          )
      }
    }
  } by {
    prove every other: Address {
      if declared(sheet, tree, id, name, other) is not none {
        not comes_before(sheet, other, best)
          and (comes_before(sheet, best, other)
            or identical(
              declared(sheet, tree, id, name, other),
              sheet.stored(winner.rank.declaration)?.declared,
            ))
      }
    } by {
      address_has_candidate(sheet, tree, id, name, other)
      orders_agree(sheet, id, best, other)
    }
  }
}

proof fn orders_agree<V: Owned + Copy>(sheet: Sheet<V>, id: NodeId, a: Address, b: Address) {
  claim if candidate_for(sheet, id, a) is some(first)
      and candidate_for(sheet, id, b) is some(second)
      and first.property == second.property {
    comes_before(sheet, a, b) == beats(first.rank, second.rank)
  }

  if a is :rule(in_rule) { rule_address_is_filed(sheet, in_rule) }
  if b is :rule(in_rule) { rule_address_is_filed(sheet, in_rule) }
  if a is :own(slot) { own_is_filed(sheet, id, slot) }
  if b is :own(slot) { own_is_filed(sheet, id, slot) }
}

proof fn address_has_candidate<V: Owned + Copy>(
  sheet: Sheet<V>,
  tree: Styled,
  id: NodeId,
  name: Text,
  address: Address,
) {
  require is_styled_by(sheet, tree), tree.shape.has(id)
  claim if declared(sheet, tree, id, name, address) is not none {
    candidate_for(sheet, id, address) is some(each)
      and candidates_of(sheet.book, tree, id).has(each)
      and sheet.property_id(name) == each.property
      and identical(
        declared(sheet, tree, id, name, address),
        sheet.stored(each.rank.declaration)?.declared,
      )
  }

  if address is :own(slot) { own_is_filed(sheet, id, slot) }
  if address is :rule(in_rule) {
    rule_address_is_filed(sheet, in_rule)
    rule_address_is_matched(sheet, tree, id, name, in_rule)
  }
}

proof fn candidate_has_address<V: Owned + Copy>(
  sheet: Sheet<V>,
  tree: Styled,
  id: NodeId,
  name: Text,
  candidate: Candidate,
) {
  require is_styled_by(sheet, tree), tree.shape.has(id)
  require sheet.property_id(name) == candidate.property,
    candidates_of(sheet.book, tree, id).has(candidate)
  claim any each: Address {
    declared(sheet, tree, id, name, each) is not none
      and candidate_for(sheet, id, each) == candidate
  }

  if matched_by(sheet.book, tree, id).has(candidate) {
    matched_has_address(sheet, tree, id, name, candidate)
    prove every in_rule: RuleAddress {
      if applies(sheet, tree, id, name, in_rule) {
        declared(sheet, tree, id, name, :rule(in_rule)) is not none
      }
    }
  } else {
    own_has_slot(sheet, id, candidate)
    prove every slot: Slot {
      if sheet.own_candidate(id, slot) == candidate {
        declared(sheet, tree, id, name, :own(slot)) is not none
      }
    } by {
      own_is_filed(sheet, id, slot)
    }
  }
}

pub proof fn all_are_current<V: Owned + Copy>(sheet: Sheet<V>, tree: Styled, id: NodeId) {
  require is_styled_by(sheet, tree), tree.shape.has(id)
  claim every each in candidates_of(sheet.book, tree, id) {
    sheet.is_current(each) and sheet.can_cite(each.rank)
  }

  candidates_are_current(sheet, tree.style_of(id).subjects)
  prove every each in sheet.own_list(id) {
    sheet.is_current(each) and sheet.can_cite(each.rank)
  } by {
    own_has_slot(sheet, id, each)
    prove every slot: Slot {
      if sheet.own_candidate(id, slot) == each {
        sheet.is_current(each) and sheet.can_cite(each.rank)
      }
    } by {
      own_is_filed(sheet, id, slot)
    }
  }
}

proof fn rule_address_is_matched<V: Owned + Copy>(
  sheet: Sheet<V>,
  tree: Styled,
  id: NodeId,
  name: Str,
  in_rule: RuleAddress,
) {
  require tree.is_fresh(sheet.book), tree.shape.has(id)
  claim if applies(sheet, tree, id, name, in_rule) {
    sheet.candidate(in_rule) is some(each)
      and matched_by(sheet.book, tree, id).has(each)
      and sheet.property_id(name) == each.property
  }

  rule_address_is_filed(sheet, in_rule)
  if applies(sheet, tree, id, name, in_rule)
      and sheet.subject(in_rule) is some(subject)
      and sheet.selector(in_rule) is some(selector) {
    subjects_are_described(sheet.book, tree, id, subject, selector)
  }
}

proof fn matched_has_address<V: Owned + Copy>(
  sheet: Sheet<V>,
  tree: Styled,
  id: NodeId,
  name: Str,
  candidate: Candidate,
) {
  require tree.is_fresh(sheet.book), sheet.is_tidy(), tree.shape.has(id)
  require sheet.property_id(name) == candidate.property,
    matched_by(sheet.book, tree, id).has(candidate)
  claim any in_rule: RuleAddress {
    applies(sheet, tree, id, name, in_rule) and sheet.candidate(in_rule) == candidate
  }

  if tree.style_of(id).subjects.first_where(step => sheet.book.brought_by(step).has(candidate))
      is some(subject) {
    booked_has_address(sheet, subject, candidate)
    prove every in_rule: RuleAddress {
      if sheet.candidate(in_rule) == candidate and sheet.subject(in_rule) == subject {
        applies(sheet, tree, id, name, in_rule)
      }
    } by {
      rule_address_is_filed(sheet, in_rule)
      if sheet.selector(in_rule) is some(selector) {
        subjects_are_described(sheet.book, tree, id, subject, selector)
      }
    }
  }
}

// No node has a value from a declaration that's gone.
pub proof fn values_are_current<V: Owned + Copy>(sheet: Sheet<V>, tree: Styled, id: NodeId) {
  require is_styled_by(sheet, tree), tree.shape.has(id)
  decreases tree.shape.level(id)
  claim sheet.are_current(tree.style_of(id).values)

  style = tree.style_of(id)
  if tree.shape.above(id) is some(parent) { values_are_current(sheet, tree, parent) }
  all_are_current(sheet, tree, id)
  values_are_settled(sheet.book, tree, id)
  prove every property: PropertyId {
    if style.values.get(property) is some(declaration) {
      sheet.has_property(property) and sheet.holds_value(declaration)
    }
  } by {
    prove every each: PropertyId {
      if style.inherited().get(each) is some(held) {
        sheet.has_property(each) and sheet.holds_value(held)
      }
    } by {
      inherits_from_parent(sheet.book, tree, id, each)
    }

    values_are_on_offer(
      style.values,
      candidates_of(sheet.book, tree, id),
      style.inherited(),
      property,
    )
  }
}

// What a node is handed, even by way of its earlier siblings, is what its parent passes down.
pub proof fn inherits_from_parent(book: Rulebook, tree: Styled, id: NodeId, property: PropertyId) {
  require tree.is_fresh(book), tree.shape.has(id)
  decreases tree.shape.level(id)
  claim tree.style_of(id).inherited().get(property)
    == if property < book.inheritable_below and tree.shape.above(id) is some(parent) {
      tree.style_of(parent).values.get(property)
    } else {
      none
    }

  if tree.shape.before(id) is some(previous) {
    inherits_from_parent(book, tree, previous, property)
  }
}

// A node has a selector's last step among its subjects exactly when the selector describes it.
pub proof fn subjects_are_described(
  book: Rulebook,
  tree: Styled,
  id: NodeId,
  subject: StepId,
  selector: Selector,
) {
  require tree.is_fresh(book), tree.shape.has(id), book.spells(subject, selector)
  claim tree.style_of(id).subjects.has(subject) == describes(selector, tree, id)

  prove tree.style_of(id).subjects.has(subject)
    == is_match(book, tree, id, Match { step: subject, then: none })

  context_has_leads(book, tree, id, book.index.steps.get(subject)?.after, selector.leads)
}

spec fn is_match(book: Rulebook, tree: Styled, id: NodeId, found: Match) -> Bool {
  tree.node_of(id) is some(node)
    and book.index.gives(found, node, tree.ends_of(id), tree.input_of(id).context)
}

proof fn context_has_leads(book: Rulebook, tree: Styled, id: NodeId, after: Link?, leads: [Lead]) {
  require tree.is_fresh(book), tree.shape.has(id), leads_to(book.index, after, leads)
  decreases leads.size
  claim tree.input_of(id).context.allows(after) == has_relatives(leads, tree, id)

  if leads.last() is some(lead)
      and after is some(link)
      and book.index.steps.get(link.step) is some(step) {
    earlier = leads[..leads.size - 1]
    prove every relative: NodeId {
      if tree.node_of(relative) is some(node) {
        is_match(book, tree, relative, link.needed_match())
          == (node.satisfies(lead.conditions, ends_in(tree.shape, relative))
            and has_relatives(earlier, tree, relative))
      }
    } by {
      if tree.shape.has(relative) { context_has_leads(book, tree, relative, step.after, earlier) }
    }

    context_has_relatives(book, tree, id, link)
  }
}

// A context has a link exactly when the right relative matches its step.
proof fn context_has_relatives(book: Rulebook, tree: Styled, id: NodeId, link: Link) {
  require tree.is_fresh(book), tree.shape.has(id)
  decreases tree.shape.level(id)
  claim tree.input_of(id).context.holds(link) == any relative: NodeId {
    is_related(tree.shape, relative, link.relation, id)
      and is_match(book, tree, relative, link.needed_match())
  }

  if tree.shape.feeder_id(id) is some(feeder) {
    context_has_relatives(book, tree, feeder, link)
    is_matched = is_match(book, tree, feeder, link.needed_match())
    context = tree.input_of(feeder).context
    if tree.shape.before(id) is none {
      prove tree.input_of(id).context.holds(link) == context.hands_down(link, is_matched)
    } else {
      prove tree.input_of(id).context.holds(link) == context.hands_on(link, is_matched)
      prove tree.shape.above(id) == tree.shape.above(feeder)
    }

    cases link.relation
  }
}

// Of the nodes that `children` lists, just the first and the last match, whatever tags they have.
pub proof fn ends_are_as_listed(tree: Styled, parent: NodeId, children: [NodeId], at: Int) {
  require tree.shape.has_children(parent, children), 0 <= at < children.size
  claim passes(:first_child, tree, children[at]) == (children.first() == children[at])
  claim passes(:last_child, tree, children[at]) == (children.last() == children[at])

  row_has_ends(tree.shape, parent, children)
  passes_at_ends(tree, children[at])
}

pub proof fn root_is_at_no_end(tree: Styled) {
  claim not passes(:first_child, tree, root) and not passes(:last_child, tree, root)
}

proof fn passes_at_ends(tree: Styled, id: NodeId) {
  claim passes(:first_child, tree, id) == ends_in(tree.shape, id).is_first
  claim passes(:last_child, tree, id) == ends_in(tree.shape, id).is_last
}

spec fn passes(wanted: Test, tree: Styled, id: NodeId) -> Bool {
  describes(Selector { subject: [Condition { test: wanted }] }, tree, id)
}
