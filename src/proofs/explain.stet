// Why the first of a property's candidates gives its value, and why each has a source.

part of explain

spec fn first_of(
  found: Map<PropertyId, List<PlacedCandidate>>,
  property: PropertyId,
) -> PlacedCandidate? {
  found.get(property)?.first()
}

// Returns the declaration whose value a property's first candidate gives.
spec fn leader(
  styled: Styled,
  found: Map<PropertyId, List<PlacedCandidate>>,
  property: PropertyId,
) -> DeclarationId? {
  given_by(styled, try first_of(found, property))
}

spec fn given_by(styled: Styled, placed: PlacedCandidate) -> DeclarationId? {
  if placed.candidate.pointer is none { return placed.candidate.rank.declaration }
  if not styled.shape.has(placed.node) { return none }
  styled.style_of(placed.node).values.get(placed.candidate.property)
}

spec fn are_citable<V: Owned + Copy>(
  found: Map<PropertyId, List<PlacedCandidate>>,
  sheet: Sheet<V>,
  styled: Styled,
) -> Bool {
  opaque

  claim if result {
    every _, ranked in found { ranked.size > 0 }
  }

  every property, ranked in found {
    sheet.has_property(property) and ranked.size > 0 and every each in ranked {
      each.candidate.property == property and is_citable(each, sheet, styled)
    }
  }
}

spec fn is_citable<V: Owned + Copy>(
  placed: PlacedCandidate,
  sheet: Sheet<V>,
  styled: Styled,
) -> Bool {
  is_usable(placed.candidate, sheet) and styled.shape.has(placed.node)
}

spec fn is_usable<V: Owned + Copy>(candidate: Candidate, sheet: Sheet<V>) -> Bool {
  sheet.is_current(candidate) and sheet.can_cite(candidate.rank)
}

spec fn has_entered(
  before: Map<PropertyId, List<PlacedCandidate>>,
  found: Map<PropertyId, List<PlacedCandidate>>,
  candidate: Candidate,
  node: NodeId,
) -> Bool {
  opaque
  every property, ranked in found {
    if property == candidate.property {
      ranked == (before.get(property) else []) + [PlacedCandidate { node, candidate }]
    } else {
      before.get(property) == ranked
    }
  }
}

proof fn stay_citable<V: Owned + Copy>(
  before: Map<PropertyId, List<PlacedCandidate>>,
  found: Map<PropertyId, List<PlacedCandidate>>,
  sheet: Sheet<V>,
  styled: Styled,
  candidate: Candidate,
  node: NodeId,
) {
  require are_citable(before, sheet, styled),
    styled.shape.has(node),
    is_usable(candidate, sheet),
    has_entered(before, found, candidate, node)
  claim are_citable(found, sheet, styled)
}
