// Why the first of a property's contenders gives its value, and why each has a source.

part of explain

spec fn leader(found: Map<PropertyId, List<Contender>>, property: PropertyId) -> DeclarationId? {
  found.get(property)?.first()?.candidate.rank.declaration
}

spec fn are_citable<V: Owned + Copy>(
  found: Map<PropertyId, List<Contender>>,
  sheet: Sheet<V>,
) -> Bool {
  opaque
  every property, ranked in found {
    sheet.has_property(property)
      and ranked.size > 0
      and every each in ranked { sheet.can_cite(each.candidate.rank) }
  }
}

spec fn is_usable<V: Owned + Copy>(candidate: Candidate, sheet: Sheet<V>) -> Bool {
  sheet.is_current(candidate.property, candidate.rank.declaration)
    and sheet.can_cite(candidate.rank)
}

spec fn has_entered(
  before: Map<PropertyId, List<Contender>>,
  found: Map<PropertyId, List<Contender>>,
  candidate: Candidate,
  node: NodeId,
) -> Bool {
  opaque
  every property, ranked in found {
    if property == candidate.property {
      ranked == (before.get(property) else []) + [Contender { node, candidate }]
    } else {
      before.get(property) == ranked
    }
  }
}

proof fn stay_citable<V: Owned + Copy>(
  before: Map<PropertyId, List<Contender>>,
  found: Map<PropertyId, List<Contender>>,
  sheet: Sheet<V>,
  candidate: Candidate,
  node: NodeId,
) {
  require are_citable(before, sheet),
    is_usable(candidate, sheet),
    has_entered(before, found, candidate, node)
  claim are_citable(found, sheet)
}

proof fn all_are_usable<V: Owned + Copy>(
  sheet: Sheet<V>,
  styled: Styled,
  id: NodeId,
  ranked: [Candidate],
) {
  require sheet.is_tidy(), styled.shape.has(id)
  require every each: Candidate {
    ranked.has(each) == candidates_of(sheet.book, styled, id).has(each)
  }

  claim every each in ranked { is_usable(each, sheet) }

  candidates_are_current(sheet, styled.style_of(id).subjects)
}
