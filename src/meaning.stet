// What the answers have to be, said from the user's nodes and rules alone. None of it is compiled,
// and none of it reads a step, a context, the index or a stored style.

part proofs/meaning

import ./rulebook { Rulebook, leads_to }
import ./selector { Lead, Relation, Selector }
import ./shape { NodeId, Shape }
import ./steps { Link, Match, StepId }
import ./styled { Styled }

// Whether a selector describes a node, as README.md's table has it.
pub spec fn describes(selector: Selector, tree: Styled, id: NodeId) -> Bool {
  opaque
  tree.node_of(id) is some(node)
    and node.satisfies(selector.subject)
    and has_relatives(selector.leads, tree, id)
}

// Whether each lead, from the last to the first, describes a relative of the node after it.
spec fn has_relatives(leads: [Lead], tree: Styled, id: NodeId) -> Bool {
  decreases leads.size

  lead = leads.last() else return true
  any relative: NodeId {
    is_related(tree.shape, relative, lead.relation, id)
      and tree.node_of(relative) is some(node)
      and node.satisfies(lead.conditions)
      and has_relatives(leads[..leads.size - 1], tree, relative)
  }
}

spec fn is_related(shape: Shape, relative: NodeId, relation: Relation, id: NodeId) -> Bool {
  decreases shape.level(id)
  claim if result { shape.has(relative) }

  match relation {
    :parent => shape.above(id) == relative
    :previous_sibling => shape.before(id) == relative
    :ancestor => shape.above(id) is some(parent)
      and (parent == relative or is_related(shape, relative, :ancestor, parent))
    :earlier_sibling => shape.before(id) is some(previous)
      and (previous == relative or is_related(shape, relative, :earlier_sibling, previous))
  }
}
