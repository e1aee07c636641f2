// The declarations that nodes have of their own. They're numbered and stored along with the rules'.

part of sheet

pub data OwnDeclaration<V: Owned> { layer: Text, property: Text, declared: Declared<V> }

// A node has one declaration at most for each slot.
pub data Slot { layer: Size, property: Text }

Slot is Ordered

// Only proofs have `source`, which is what the declaration was made from.
type Own<V: Owned> { candidate: Candidate, source: ProofOnly<Declared<V>> }

pub fn Sheet.slot(self, layer: Str, property: Str) -> Slot fails RuleError {
  Slot { layer: @layers.position(layer) else fail :unknown_layer(layer), property }
}

pub fn Sheet.own_candidates(self, node: NodeId) -> List<Candidate> {
  slots = @own.get(node) else return []
  slots.map((_, own) => own.candidate)
}

// Returns a node's own declarations, in order of layer and then of property name.
pub fn Sheet.own_declarations(self, node: NodeId) -> List<OwnDeclaration<V>> {
  slots = @own.get(node) else return []
  slots.keys().sorted().map(slot => OwnDeclaration {
    layer: @layer_name(slot.layer),
    property: slot.property,
    declared: @declaration(slots[slot].candidate.rank.declaration).declared,
  })
}

pub fn Sheet.set_own(edit self, node: NodeId, slot: Slot, take declared: Declared<V>) {
  _ = @clear_own(node, slot)
  source: ProofOnly<Declared<V>> = proof_only(declared)
  numbered = @declare(Declaration { property: slot.property, declared })
  rank = Rank.own(slot.layer, numbered.id)
  candidate = Candidate { property: numbered.property, rank, pointer: numbered.pointer }
  @own.get_or_insert(node, Map())[slot] = Own { candidate, source }
}

// Returns whether there was one to clear.
pub fn Sheet.clear_own(edit self, node: NodeId, slot: Slot) -> Bool {
  edit slots = @own.get(node) else return false
  own = slots.swap_remove(slot) else return false
  if slots.is_empty() { @own.swap_remove(node) }
  @retire(own.candidate.rank.declaration)
  true
}

// Clears all the own declarations of nodes that have been removed.
pub fn Sheet.forget(edit self, nodes: [NodeId]) {
  for node in nodes {
    slots = @own.swap_remove(node) else continue
    for _, own in slots { @retire(own.candidate.rank.declaration) }
  }
}
