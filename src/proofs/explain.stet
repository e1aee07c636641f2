// Why the first of a property's contenders gives its value, and why each has a source.

part of explain

spec fn first_of(found: Map<PropertyId, List<Contender>>, property: PropertyId) -> Contender? {
  found.get(property)?.first()
}

// Returns the declaration whose value a property's first contender gives.
spec fn leader(
  styled: Styled,
  found: Map<PropertyId, List<Contender>>,
  property: PropertyId,
) -> DeclarationId? {
  given_by(styled, try first_of(found, property))
}

spec fn given_by(styled: Styled, contender: Contender) -> DeclarationId? {
  if contender.candidate.pointer is none { return contender.candidate.rank.declaration }
  if not styled.shape.has(contender.node) { return none }
  styled.style_of(contender.node).values.get(contender.candidate.property)
}

spec fn are_citable<V: Owned + Copy>(
  found: Map<PropertyId, List<Contender>>,
  sheet: Sheet<V>,
  styled: Styled,
) -> Bool {
  opaque

  claim if result {
    every _, ranked in found { ranked.size > 0 }
  }

  every property, ranked in found {
    sheet.has_property(property) and ranked.size > 0 and every each in ranked {
      each.candidate.property == property and is_citable(each, sheet, styled)
    }
  }
}

spec fn is_citable<V: Owned + Copy>(contender: Contender, sheet: Sheet<V>, styled: Styled) -> Bool {
  is_usable(contender.candidate, sheet) and styled.shape.has(contender.node)
}

spec fn is_usable<V: Owned + Copy>(candidate: Candidate, sheet: Sheet<V>) -> Bool {
  sheet.is_current(candidate) and sheet.can_cite(candidate.rank)
}

spec fn has_entered(
  before: Map<PropertyId, List<Contender>>,
  found: Map<PropertyId, List<Contender>>,
  candidate: Candidate,
  node: NodeId,
) -> Bool {
  opaque
  every property, ranked in found {
    if property == candidate.property {
      ranked == (before.get(property) else []) + [Contender { node, candidate }]
    } else {
      before.get(property) == ranked
    }
  }
}

proof fn stay_citable<V: Owned + Copy>(
  before: Map<PropertyId, List<Contender>>,
  found: Map<PropertyId, List<Contender>>,
  sheet: Sheet<V>,
  styled: Styled,
  candidate: Candidate,
  node: NodeId,
) {
  require are_citable(before, sheet, styled),
    styled.shape.has(node),
    is_usable(candidate, sheet),
    has_entered(before, found, candidate, node)
  claim are_citable(found, sheet, styled)
}
