// What it takes for a declaration to be stored rightly, and why storing or dropping one leaves the
// others so.

part of sheet

spec fn is_stored<V: Owned>(
  store: Map<DeclarationId, Declaration<V>>,
  id: DeclarationId,
  given: Declaration<V>,
) -> Bool {
  store.get(id) is some(stored) and identical(stored, given)
}

// Whether these are the numbers of a declaration's property, and of any that it names.
spec fn is_numbered<V: Owned>(
  declaration: Declaration<V>,
  property: PropertyId,
  pointer: Pointer?,
  properties: [Text],
) -> Bool {
  properties.get(Int(property)) == declaration.property and match declaration.declared {
    :value(_) => pointer is none
    :reference(reference) => pointer is some(to)
      and properties.get(Int(to.target)) == reference.property
      and to.has_fallback == (reference.fallback is not none)
  }
}

// No edit to the rules or to own declarations alters the layers, what's inheritable or what was
// last reported. Nor does forgetting the own declarations of nodes that are removed.
pub proof fn reports_are_kept<V: Owned + Copy>(before: Sheet<V>, sheet: Sheet<V>) {
  require sheet.keeps(before)
  claim sheet.has_terms_of(before)
  claim every values: Values {
    if before.can_report(values) {
      sheet.can_report(values) and sheet.reads_alike(before, values)
    }
  }
}

proof fn stay_declared<V: Owned>(
  rules: Map<RuleId, Filed<V>>,
  before: Map<DeclarationId, Declaration<V>>,
  after: Map<DeclarationId, Declaration<V>>,
  changed: DeclarationId,
) {
  require every _, filed in rules { filed.is_declared(before) and not filed.owns(changed) }
  require every id: DeclarationId { id == changed or identical(after.get(id), before.get(id)) }
  claim every _, filed in rules { filed.is_declared(after) }
}

proof fn stay_ranked<V: Owned>(rules: Map<RuleId, Filed<V>>, before: [Text], after: [Text]) {
  require before.is_prefix_of(after), every id, filed in rules { filed.is_ranked(id, before) }
  claim every id, filed in rules { filed.is_ranked(id, after) }
}
