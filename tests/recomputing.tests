// Says which nodes an edit may recompute, from the model alone. A node may be settled again only if
// its Causes differ, and matched again only if its Standing does or it's at the edit.

import cascade { NodeId }
import ./model { Model, parts_text, properties }

// All that a node's values are worked out from: the selectors that match it, as a rule's version
// and a position in its list, the versions of its own declarations, and where each value that it
// inherits is written, as a version and a position.
pub data Causes {
  selectors: Set<(Int, Int)> = Set(),
  own: Set<Int>,
  inherited: Map<Text, (Int, Int)> = Map(),
}

// All that could make a node worth matching again. A beginning is a selector up to one of its
// combinators. `open` has those that the node's relatives match, and `begun` those that it does.
pub data Standing { causes: Causes, open: Set<Text> = Set(), begun: Set<Text> = Set() }

pub fn causes_in(model: Model) -> Map<NodeId, Causes> {
  var all = Map<NodeId, Causes>()
  for id, placed in model.nodes {
    var causes = Causes { own: Set.of(placed.own.map(each => each.version)) }
    for (_, rule) in model.rules {
      for at, parts in rule.selectors {
        if model.selects(parts, id) { causes.selectors.add((rule.version, at)) }
      }
    }

    for property in properties {
      if model.inherited(id, property) is some(found) {
        causes.inherited[property] = found.written_in
      }
    }

    all[id] = causes
  }

  all
}

pub fn standings_in(model: Model) -> Map<NodeId, Standing> {
  var all = Map<NodeId, Standing>()
  selectors = model.rules.flat_map(entry => entry.1.selectors)
  for id, causes in causes_in(model) {
    var standing = Standing { causes }
    for parts in selectors {
      for at in 1..parts.size {
        combinator = parts[at].combinator
        beginning = parts_text(parts[..at]) + combinator
        if model.selects(parts[..at], id) { standing.begun.add(beginning) }
        if model.has_relative(combinator, parts[..at], id) { standing.open.add(beginning) }
      }
    }

    all[id] = standing
  }

  all
}

// Returns the sibling that's at the edit when a node comes to its place or leaves it.
pub fn neighbor(model: Model, id: NodeId) -> NodeId? {
  model.next_sibling(id) else model.next_to_last(id)
}
