// The declarations that nodes have of their own. They're numbered and stored along with the rules'.

part of sheet

// A node has one declaration at most for each slot.
pub data Slot { layer: Size, property: Text }

Slot is Ordered

// Only proofs have `declared`, since the sheet stores the declaration itself.
type Own<V: Owned> { candidate: Candidate, declared: ProofOnly<Declared<V>> }

type OwnByNode<V: Owned> = Map<NodeId, Map<Slot, Own<V>>>

pub fn Sheet.slot(self, layer: Str, property: Str) -> Slot fails RuleError {
  claim succeeds == @has_layer(layer)
  claim if succeeds {
    @layer_at(result.layer) == layer and result.property == property
  }

  Slot { layer: @layers.position(layer) else fail :unknown_layer(layer), property }
}

pub fn Sheet.own_candidates(self, node: NodeId) -> List<Candidate> {
  claim result == @own_list(node)

  slots = @own.get(node) else return []
  slots.values().map(own => own.candidate)
}

// Returns a node's own declarations, in order of layer and then of property name.
pub fn Sheet.own_declarations(self, node: NodeId) -> List<OwnDeclaration<V>> {
  slots = @own.get(node) else return []
  prove every slot, own in slots {
    identical(own_entry(@own, node, slot), some(own))
      and slot.layer < @layers.size
      and @store.has(own.id())
  }

  var listed = List<(Slot, OwnDeclaration<V>)>()
  for slot, own in slots {
    layer = @layer_name(slot.layer)
    declared = @declaration(own.id()).declared
    listed.push((slot, OwnDeclaration { layer, property: slot.property, declared }))
  }

  listed.sort_by(entry => entry.0)
  listed.map(entry => entry.1)
}

pub fn Sheet.has_equal_own<V: Owned + Copy + Equal>(
  self,
  node: NodeId,
  slot: Slot,
  declared: Declared<V>,
) -> Bool {
  claim result == (@own_at(node, slot) == declared)

  own = @own.get(node)?.get(slot) else return false
  proof own_is_filed(self, node, slot)
  @declaration(own.id()).declared == declared
}

pub fn Sheet.set_own(edit self, node: NodeId, slot: Slot, take declared: Declared<V>) {
  proved require @layer_at(slot.layer) is not none
  claim @has_set_own(node, slot, declared, old self)

  _ = @clear_own(node, slot)
  remembered: ProofOnly<Declared<V>> = proof_only(declared)
  numbered = @declare(Declaration { property: slot.property, declared })
  rank = Rank.own(slot.layer, numbered.id)
  candidate = Candidate { property: numbered.property, rank, pointer: numbered.pointer }
  spec before = @own
  prove not is_own(before, numbered.id)
  put_own(edit @own, node, slot, Own { candidate, declared: remembered })
  proof own_is_changed(before, @own, node, slot)
}

// Returns whether there was one to clear.
pub fn Sheet.clear_own(edit self, node: NodeId, slot: Slot) -> Bool {
  claim @has_set_own(node, slot, none, old self)
  claim result or @own_list(node) == (old self).own_list(node)

  own = take_own(edit @own, node, slot) else return false
  proof own_is_changed(old @own, @own, node, slot)
  @retire(own.id())
  true
}

// Clears all the own declarations of nodes that have been removed.
pub fn Sheet.forget(edit self, nodes: [NodeId]) {
  claim @has_forgotten(nodes, old self)

  for at, node in nodes {
    invariant @has_forgotten(nodes[..at], old self) and @keeps(old self)

    spec before = @own
    slots = @own.swap_remove(node) else continue
    proof own_are_dropped(before, @own, node, slots)
    for _, own in slots {
      invariant @keeps(old self)

      prove is_own(before, own.id())
      @retire(own.id())
    }
  }
}

fn Own.id(self) -> DeclarationId { @candidate.rank.declaration }

fn put_own<V: Owned + Copy>(edit all: OwnByNode<V>, node: NodeId, slot: Slot, take own: Own<V>) {
  claim differs_only_at(old all, all, node, slot)
    and identical(own_entry(all, node, slot), some(own))

  all.get_or_insert(node, Map())[slot] = own
}

fn take_own<V: Owned + Copy>(edit all: OwnByNode<V>, node: NodeId, slot: Slot) -> Own<V>? {
  claim differs_only_at(old all, all, node, slot) and own_entry(all, node, slot) is none
  claim identical(result, own_entry(old all, node, slot))
  claim result is not none or identical(all, old all)

  if not (try all.get(node)).has(slot) { return none }
  own = all[node].swap_remove(slot)
  if all[node].is_empty() { all.swap_remove(node) }
  own
}

// The claims are written in terms of these definitions, which are never compiled.

pub spec fn Sheet.own_at(self, node: NodeId, slot: Slot) -> Declared<V>? {
  own_entry(@own, node, slot)?.declared
}

pub spec fn Sheet.own_candidate(self, node: NodeId, slot: Slot) -> Candidate? {
  own_entry(@own, node, slot)?.candidate
}

pub spec fn Sheet.own_list(self, node: NodeId) -> [Candidate] { candidates_in(@own.get(node)) }

pub spec fn Sheet.has_own_of(self, other: Sheet<V>) -> Bool { identical(@own, other.own) }

// Whether the own declarations are those of `before`, but for this one.
pub spec fn Sheet.has_set_own(
  self,
  node: NodeId,
  slot: Slot,
  declared: Declared<V>?,
  before: Sheet<V>,
) -> Bool {
  identical(@own_at(node, slot), declared) and differs_only_at(before.own, @own, node, slot)
}

// Whether the own declarations are those of `before`, without these nodes'.
pub spec fn Sheet.has_forgotten(self, nodes: [NodeId], before: Sheet<V>) -> Bool {
  every node: NodeId {
    identical(@own.get(node), if nodes.has(node) { none } else { before.own.get(node) })
  }
}

spec fn differs_only_at<V: Owned>(
  before: OwnByNode<V>,
  all: OwnByNode<V>,
  node: NodeId,
  slot: Slot,
) -> Bool {
  (every other: NodeId {
    other == node or identical(all.get(other), before.get(other))
  })
    and every other: Slot {
      other == slot or identical(own_entry(all, node, other), own_entry(before, node, other))
    }
}
