// What the answers have to be, said from the user's nodes and rules alone. None of it is compiled,
// and none of it reads a step, a context, the index or a stored style.

part proofs/meaning

import ./node { Condition, Ends, Test }
import ./records { Declared }
import ./references {
  References, Hops, chain_gets_shorter, chain_size, comes_back, is_in_circle,
  only_references_circle, reached,
}
import ./rulebook { Rulebook, leads_to }
import ./selector { Lead, Relation, Selector }
import ./shape { NodeId, Shape, root, row_has_ends }
import ./sheet {
  RuleAddress, Sheet, Slot, own_has_slot, own_is_filed, rule_address_is_filed, booked_has_address,
  candidates_are_current,
}
import ./steps { Link, Match, StepId }
import ./styled { Styled }
import ./values { Candidate, PropertyId, beats, declares, is_unbeaten, values_are_on_offer }

// Whether the cascade gives a node this value for a property.
pub spec fn is_cascaded<V: Owned + Copy>(
  sheet: Sheet<V>,
  tree: Styled,
  id: NodeId,
  property: Str,
  value: V?,
) -> Bool {
  opaque
  any hops: Hops { gives(sheet, tree, id, property, value, hops.count) }
}

// Whether it does, by going to a parent or following a reference fewer than `count` times.
spec fn gives<V: Owned + Copy>(
  sheet: Sheet<V>,
  tree: Styled,
  id: NodeId,
  property: Str,
  value: V?,
  count: Int,
) -> Bool {
  decreases count

  if count <= 0 { return false }
  if any each: Address { declared(sheet, tree, id, property, each) is not none } {
    if is_circular(sheet, tree, id, property) { return value is none }
    is_plain(sheet, tree, id, property, value) or any target in sheet.property_names() {
      is_named = value is not none and gives(sheet, tree, id, target, value, count - 1)
      is_missing = gives(sheet, tree, id, target, none, count - 1)
      names(sheet, tree, id, property, target)
        and (is_named or (is_missing and is_fallback(sheet, tree, id, property, value)))
    }
  } else if sheet.is_inheritable(property) and tree.shape.above(id) is some(parent) {
    gives(sheet, tree, parent, property, value, count - 1)
  } else {
    value is none
  }
}

// Whether following the winning references on a node leads from a property back to itself.
spec fn is_circular<V: Owned + Copy>(
  sheet: Sheet<V>,
  tree: Styled,
  id: NodeId,
  property: Text,
) -> Bool {
  opaque
  any hops: Hops {
    hops.count > 0 and refers(sheet, tree, id, property, property, hops.count)
  }
}

spec fn refers<V: Owned + Copy>(
  sheet: Sheet<V>,
  tree: Styled,
  id: NodeId,
  start: Text,
  end: Text,
  count: Int,
) -> Bool {
  decreases count

  if count <= 0 { return start == end }
  any last in sheet.property_names() {
    refers(sheet, tree, id, start, last, count - 1) and names(sheet, tree, id, last, end)
  }
}

// Whether a property's winner is this plain value.
spec fn is_plain<V: Owned + Copy>(
  sheet: Sheet<V>,
  tree: Styled,
  id: NodeId,
  property: Text,
  value: V?,
) -> Bool {
  opaque
  any winner: Address {
    wins(sheet, tree, id, property, winner)
      and declared(sheet, tree, id, property, winner) is some(:value(plain))
      and identical(value, some(plain))
  }
}

// Whether a property's winner is a reference with this fallback, or with none if that's none.
spec fn is_fallback<V: Owned + Copy>(
  sheet: Sheet<V>,
  tree: Styled,
  id: NodeId,
  property: Text,
  value: V?,
) -> Bool {
  opaque
  any winner: Address {
    wins(sheet, tree, id, property, winner)
      and declared(sheet, tree, id, property, winner) is some(:reference(reference))
      and identical(value, reference.fallback)
  }
}

// Whether a property's winner is a reference to `target`.
spec fn names<V: Owned + Copy>(
  sheet: Sheet<V>,
  tree: Styled,
  id: NodeId,
  property: Text,
  target: Text,
) -> Bool {
  opaque
  any winner: Address {
    wins(sheet, tree, id, property, winner)
      and declared(sheet, tree, id, property, winner) is some(:reference(reference))
      and reference.property == target
  }
}

// Where the user wrote a declaration: in a rule, or as one of the node's own. The code knows it as
// a Candidate.
pub spec type Address = rule(RuleAddress) | own(Slot)

// Returns what's declared at an address, if that's for this property on this node.
pub spec fn declared<V: Owned + Copy>(
  sheet: Sheet<V>,
  tree: Styled,
  id: NodeId,
  property: Str,
  address: Address,
) -> Declared<V>? {
  opaque
  match address {
    :rule(in_rule) => if applies(sheet, tree, id, property, in_rule) {
      sheet.declared_by(in_rule)
    } else {
      none
    }
    :own(slot) => if slot.property == property { sheet.own_at(id, slot) } else { none }
  }
}

// Whether a declaration is for this property, and its selector describes this node.
pub spec fn applies<V: Owned + Copy>(
  sheet: Sheet<V>,
  tree: Styled,
  id: NodeId,
  property: Str,
  in_rule: RuleAddress,
) -> Bool {
  opaque
  sheet.rule(in_rule.rule) is some(checked)
    and checked.all_declarations.get(in_rule.position)?.property == property
    and checked.selectors.get(in_rule.selector) is some(selector)
    and describes(selector, tree, id)
}

// Whether no other declaration on the node comes before this one.
pub spec fn wins<V: Owned + Copy>(
  sheet: Sheet<V>,
  tree: Styled,
  id: NodeId,
  property: Str,
  address: Address,
) -> Bool {
  opaque
  declared(sheet, tree, id, property, address) is not none and every other: Address {
    declared(sheet, tree, id, property, other) is none or not comes_before(sheet, other, address)
  }
}

// An own declaration beats every rule of its layer and earlier ones, and none of a later layer.
spec fn comes_before<V: Owned + Copy>(sheet: Sheet<V>, a: Address, b: Address) -> Bool {
  opaque
  match (a, b) {
    (:own(first), :own(second)) => first.layer > second.layer
    (:own(slot), :rule(in_rule)) =>
      sheet.rule(in_rule.rule) is some(rule) and slot.layer >= rule.layer
    (:rule(in_rule), :own(slot)) =>
      sheet.rule(in_rule.rule) is some(rule) and rule.layer > slot.layer
    (:rule(first), :rule(second)) => outranks(sheet, first, second)
  }
}

// Layer comes first, then each part of the specificity in turn, then the order.
spec fn outranks<V: Owned + Copy>(sheet: Sheet<V>, a: RuleAddress, b: RuleAddress) -> Bool {
  opaque
  rule_a = sheet.rule(a.rule) else return false
  rule_b = sheet.rule(b.rule) else return false
  first = rule_a.selectors.get(a.selector) else return false
  second = rule_b.selectors.get(b.selector) else return false
  if rule_a.layer != rule_b.layer { return rule_a.layer > rule_b.layer }
  if first.count_of(:identifier) != second.count_of(:identifier) {
    return first.count_of(:identifier) > second.count_of(:identifier)
  }

  if first.count_of(:tag) != second.count_of(:tag) {
    return first.count_of(:tag) > second.count_of(:tag)
  }

  if first.count_of(:kind) != second.count_of(:kind) {
    return first.count_of(:kind) > second.count_of(:kind)
  }

  if a.rule != b.rule { a.rule > b.rule } else { a.position > b.position }
}

// Whether a selector describes a node, as README.md's table has it.
pub spec fn describes(selector: Selector, tree: Styled, id: NodeId) -> Bool {
  opaque
  tree.node_of(id) is some(node)
    and node.satisfies(selector.subject, ends_in(tree.shape, id))
    and has_relatives(selector.leads, tree, id)
}

// A node is at an end if its parent has it there.
spec fn ends_in(shape: Shape, id: NodeId) -> Ends {
  parent = shape.above(id) else return Ends {}
  Ends { is_first: shape.at(parent).first_child == id, is_last: shape.at(parent).last_child == id }
}

// Whether each lead, from the last to the first, describes a relative of the node after it.
spec fn has_relatives(leads: [Lead], tree: Styled, id: NodeId) -> Bool {
  decreases leads.size

  lead = leads.last() else return true
  any relative: NodeId {
    is_related(tree.shape, relative, lead.relation, id)
      and tree.node_of(relative) is some(node)
      and node.satisfies(lead.conditions, ends_in(tree.shape, relative))
      and has_relatives(leads[..leads.size - 1], tree, relative)
  }
}

spec fn is_related(shape: Shape, relative: NodeId, relation: Relation, id: NodeId) -> Bool {
  decreases shape.level(id)
  claim if result { shape.has(relative) }

  match relation {
    :parent => shape.above(id) == relative
    :previous_sibling => shape.before(id) == relative
    :ancestor => shape.above(id) is some(parent)
      and (parent == relative or is_related(shape, relative, :ancestor, parent))
    :earlier_sibling => shape.before(id) is some(previous)
      and (previous == relative or is_related(shape, relative, :earlier_sibling, previous))
  }
}
