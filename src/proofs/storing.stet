// What it takes for a declaration to be stored rightly, and why storing or dropping one leaves the
// others so.

part of sheet

spec fn is_stored<V: Owned>(
  store: Map<DeclarationId, Declaration<V>>,
  id: DeclarationId,
  given: Declaration<V>,
) -> Bool {
  store.get(id) is some(stored) and identical(stored, given)
}

// Whether these are the numbers of a declaration's property, and of any that it names.
spec fn is_numbered<V: Owned>(
  declaration: Declaration<V>,
  property: PropertyId,
  pointer: Pointer?,
  properties: [Text],
) -> Bool {
  properties.get(Int(property)) == declaration.property and match declaration.declared {
    :value(_) => pointer is none
    :reference(reference) => pointer is some(to)
      and properties.get(Int(to.target)) == reference.property
      and to.has_fallback == (reference.fallback is not none)
  }
}

// No edit to the rules or to own declarations alters the layers, what's inheritable or what was
// last reported. Nor does forgetting the own declarations of nodes that are removed.
pub proof fn reports_are_kept<V: Owned + Copy>(before: Sheet<V>, sheet: Sheet<V>) {
  require sheet.keeps(before)
  claim sheet.has_terms_of(before)
  claim every values: Values {
    if before.can_report(values) {
      sheet.can_report(values) and sheet.reads_alike(before, values)
    }
  }
}

// Storing or dropping a declaration that no rule or node has leaves theirs as they were. `store`
// and `properties` are what the sheet has afterward.
proof fn others_stay_stored<V: Owned + Copy>(
  before: Sheet<V>,
  store: Map<DeclarationId, Declaration<V>>,
  properties: [Text],
  changed: DeclarationId,
) {
  require not is_own(before.own, changed),
    every _, filed in before.rules { not filed.owns(changed) }
  require every id: DeclarationId {
    id == changed or identical(store.get(id), before.store.get(id))
  }

  require before.properties.keys().is_prefix_of(properties)
  claim are_own_stored(before.own, store, properties, before.layers.size)
  claim every _, filed in before.rules { filed.is_declared(store) }
  claim every id, filed in before.rules { filed.is_ranked(id, properties) }
}
