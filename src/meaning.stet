// What the answers have to be, said from the user's nodes and rules alone. None of it is compiled,
// and none of it reads a step, a context, the index or a stored style.

part proofs/meaning

import ./rulebook { Rulebook, leads_to }
import ./selector { Lead, Relation, Selector }
import ./shape { NodeId, Shape }
import ./sheet { Entrant, Sheet, entrant_is_filed, candidate_has_entrant, candidates_are_current }
import ./steps { Link, Match, StepId }
import ./styled { Styled }
import ./values { Candidate, PropertyId, beats, is_unbeaten }

// Whether the cascade gives a node this value for a property.
pub spec fn is_cascaded<V: Owned + Copy>(
  sheet: Sheet<V>,
  tree: Styled,
  id: NodeId,
  property: Str,
  value: V?,
) -> Bool {
  decreases tree.shape.level(id)

  if any entrant: Entrant { applies(sheet, tree, id, property, entrant) } {
    any entrant: Entrant {
      wins(sheet, tree, id, property, entrant)
        and sheet.declared_by(entrant) is some(:value(given))
        and identical(value, some(given))
    }
  } else if sheet.is_inheritable(property) and tree.shape.above(id) is some(parent) {
    is_cascaded(sheet, tree, parent, property, value)
  } else {
    value is none
  }
}

// Whether a declaration is for this property, and its selector describes this node.
pub spec fn applies<V: Owned + Copy>(
  sheet: Sheet<V>,
  tree: Styled,
  id: NodeId,
  property: Str,
  entrant: Entrant,
) -> Bool {
  opaque
  sheet.rule(entrant.rule) is some(checked)
    and checked.declarations.get(entrant.position)?.property == property
    and checked.selectors.get(entrant.selector) is some(selector)
    and describes(selector, tree, id)
}

pub spec fn wins<V: Owned + Copy>(
  sheet: Sheet<V>,
  tree: Styled,
  id: NodeId,
  property: Str,
  entrant: Entrant,
) -> Bool {
  applies(sheet, tree, id, property, entrant) and every other: Entrant {
    not (applies(sheet, tree, id, property, other) and outranks(sheet, other, entrant))
  }
}

// Layer comes first, then each part of the specificity in turn, then the order.
spec fn outranks<V: Owned + Copy>(sheet: Sheet<V>, a: Entrant, b: Entrant) -> Bool {
  opaque
  rule_a = sheet.rule(a.rule) else return false
  rule_b = sheet.rule(b.rule) else return false
  first = rule_a.selectors.get(a.selector) else return false
  second = rule_b.selectors.get(b.selector) else return false
  if rule_a.layer != rule_b.layer { return rule_a.layer > rule_b.layer }
  if first.count_of(:identifier) != second.count_of(:identifier) {
    return first.count_of(:identifier) > second.count_of(:identifier)
  }

  if first.count_of(:tag) != second.count_of(:tag) {
    return first.count_of(:tag) > second.count_of(:tag)
  }

  if first.count_of(:kind) != second.count_of(:kind) {
    return first.count_of(:kind) > second.count_of(:kind)
  }

  if a.rule != b.rule { a.rule > b.rule } else { a.position > b.position }
}

// Whether a selector describes a node, as README.md's table has it.
pub spec fn describes(selector: Selector, tree: Styled, id: NodeId) -> Bool {
  opaque
  tree.node_of(id) is some(node)
    and node.satisfies(selector.subject)
    and has_relatives(selector.leads, tree, id)
}

// Whether each lead, from the last to the first, describes a relative of the node after it.
spec fn has_relatives(leads: [Lead], tree: Styled, id: NodeId) -> Bool {
  decreases leads.size

  lead = leads.last() else return true
  any relative: NodeId {
    is_related(tree.shape, relative, lead.relation, id)
      and tree.node_of(relative) is some(node)
      and node.satisfies(lead.conditions)
      and has_relatives(leads[..leads.size - 1], tree, relative)
  }
}

spec fn is_related(shape: Shape, relative: NodeId, relation: Relation, id: NodeId) -> Bool {
  decreases shape.level(id)
  claim if result { shape.has(relative) }

  match relation {
    :parent => shape.above(id) == relative
    :previous_sibling => shape.before(id) == relative
    :ancestor => shape.above(id) is some(parent)
      and (parent == relative or is_related(shape, relative, :ancestor, parent))
    :earlier_sibling => shape.before(id) is some(previous)
      and (previous == relative or is_related(shape, relative, :earlier_sibling, previous))
  }
}
