// What it takes for the nodes' own declarations to be stored rightly, and why they stay so.

part of sheet

spec fn own_entry<V: Owned>(all: OwnByNode<V>, node: NodeId, slot: Slot) -> Own<V>? {
  all.get(node)?.get(slot)
}

spec fn candidates_in<V: Owned>(slots: Map<Slot, Own<V>>?) -> [Candidate] {
  opaque

  claim slots is not none or result.is_empty()

  if slots is some(all) { all.values().map(own => own.candidate) } else { [] }
}

spec fn is_own<V: Owned>(all: OwnByNode<V>, id: DeclarationId) -> Bool {
  opaque
  any node: NodeId {
    any slot: Slot { own_entry(all, node, slot) is some(own) and own.id() == id }
  }
}

spec fn Filed.has_no_own(self, all: OwnByNode<V>) -> Bool {
  every id: DeclarationId { not (is_own(all, id) and @owns(id)) }
}

spec fn are_own_stored<V: Owned>(
  all: OwnByNode<V>,
  store: Map<DeclarationId, Declaration<V>>,
  properties: [Text],
  layers: Int,
) -> Bool {
  opaque
  every node: NodeId {
    every slot: Slot {
      if own_entry(all, node, slot) is some(own) {
        store.get(own.id()) is some(stored)
          and stored.property == slot.property
          and identical(stored.declared, own.declared)
          and is_numbered(stored, own.candidate.property, own.candidate.pointer, properties)
          and own.candidate.rank.is_own
          and own.candidate.rank.layer == slot.layer
          and slot.layer < layers
      }
    }
  }
}

spec fn are_own_apart<V: Owned>(all: OwnByNode<V>) -> Bool {
  opaque
  every a: (NodeId, Slot) {
    every b: (NodeId, Slot) { are_two_apart(all, a, b) }
  }
}

proof fn own_is_changed<V: Owned>(
  before: OwnByNode<V>,
  all: OwnByNode<V>,
  node: NodeId,
  slot: Slot,
) {
  require differs_only_at(before, all, node, slot), are_own_apart(before)
  require if own_entry(all, node, slot) is some(own) { not is_own(before, own.id()) }
  claim are_own_apart(all)
  claim every id: DeclarationId {
    not is_own(all, id) or is_own(before, id) or own_entry(all, node, slot)?.id() == id
  }

  claim if own_entry(before, node, slot) is some(own) {
    is_own(before, own.id()) and not is_own(all, own.id())
  }

  claim every other: NodeId {
    every each: Slot {
      (other == node and each == slot)
        or identical(own_entry(all, other, each), own_entry(before, other, each))
    }
  }

  prove every other: NodeId {
    every each: Slot {
      if own_entry(before, other, each) is some(own) { is_own(before, own.id()) }
    }
  }
}

proof fn own_are_dropped<V: Owned>(
  before: OwnByNode<V>,
  all: OwnByNode<V>,
  node: NodeId,
  slots: Map<Slot, Own<V>>,
) {
  require are_own_apart(before), identical(before.get(node), some(slots)), not all.has(node)
  require every other: NodeId {
    other == node or identical(all.get(other), before.get(other))
  }

  claim are_own_apart(all)
  claim every id: DeclarationId { not is_own(all, id) or is_own(before, id) }
  claim every _, own in slots { is_own(before, own.id()) and not is_own(all, own.id()) }

  prove every slot, own in slots {
    identical(own_entry(before, node, slot), some(own)) and every other: NodeId {
      every each: Slot { are_two_apart(before, (node, slot), (other, each)) }
    }
  }
}

spec fn are_two_apart<V: Owned>(all: OwnByNode<V>, a: (NodeId, Slot), b: (NodeId, Slot)) -> Bool {
  first = own_entry(all, a.0, a.1) else return true
  a == b or own_entry(all, b.0, b.1)?.id() != first.id()
}

pub proof fn own_is_filed<V: Owned + Copy>(sheet: Sheet<V>, node: NodeId, slot: Slot) {
  claim (sheet.own_candidate(node, slot) is none) == (sheet.own_at(node, slot) is none)
  claim if sheet.own_candidate(node, slot) is some(each) {
    sheet.own_list(node).has(each)
      and sheet.is_current(each)
      and sheet.can_cite(each.rank)
      and sheet.property_id(slot.property) == each.property
      and identical(sheet.stored(each.rank.declaration)?.declared, sheet.own_at(node, slot))
      and each.rank.is_own
      and each.rank.layer == slot.layer
  }

  prove if own_entry(sheet.own, node, slot) is some(own) { is_own(sheet.own, own.id()) }
}

pub proof fn own_has_slot<V: Owned + Copy>(sheet: Sheet<V>, node: NodeId, candidate: Candidate) {
  require sheet.own_list(node).has(candidate)
  claim any slot: Slot { sheet.own_candidate(node, slot) == candidate }

  if sheet.own.get(node) is some(slots) and sheet.own_list(node).find(candidate) is some(at) {
    prove sheet.own_candidate(node, slots.keys()[at]) == candidate
  }
}
