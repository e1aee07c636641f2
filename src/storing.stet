// The declarations of both rules and nodes, stored by number. One that's removed is kept for as
// long as the next report may need its value.

part of sheet

// A declaration that has been stored, as the rest of the package knows it.
data Numbered { id: DeclarationId, property: PropertyId, pointer: Pointer? }

pub fn Sheet.declaration(self, id: DeclarationId) -> read Declaration<V> {
  proved require @stored(id) is not none

  @store.get(id) else impossible()
}

// Gives each of a rule's declarations a number, and each of their properties that has none yet.
fn Sheet.declare_all(edit self, declarations: [Declaration<V>]) -> List<Numbered> {
  claim result.size == declarations.size
    and @next_declaration == old @next_declaration + result.size
  claim every at, each in result {
    Int(each.id) == old @next_declaration + at
      and is_numbered(declarations[at], each.property, each.pointer, @properties.keys())
      and is_stored(@store, each.id, declarations[at])
  }

  var numbered = List<Numbered>()
  for done, declaration in declarations {
    invariant numbered.size == done and @next_declaration == old @next_declaration + done

    // The ids go up in the order written, which is why the later of two declarations wins.
    invariant every at, each in numbered {
      Int(each.id) == old @next_declaration + at
        and is_numbered(declarations[at], each.property, each.pointer, @properties.keys())
        and is_stored(@store, each.id, declarations[at])
    }

    numbered.push(@declare(declaration))
  }

  numbered
}

fn Sheet.declare(edit self, take declaration: Declaration<V>) -> Numbered {
  claim Int(result.id) == old @next_declaration and @next_declaration == old @next_declaration + 1
  claim is_numbered(declaration, result.property, result.pointer, @properties.keys())
  claim every id: DeclarationId {
    identical(@store.get(id), if id == result.id { declaration } else { (old @store).get(id) })
  }

  property = number_of(edit @properties, declaration.property)
  pointer: Pointer? = match declaration.declared {
    :value(_) => none
    :reference(reference) => Pointer {
      target: number_of(edit @properties, reference.property),
      has_fallback: reference.fallback is not none,
    }
  }

  id = DeclarationId(@next_declaration)
  @next_declaration += 1
  @store[id] = declaration
  proof others_stay_stored(old self, @store, @properties.keys(), id)
  Numbered { id, property, pointer }
}

// Drops a declaration, or keeps it for the next report if that may need its value.
fn Sheet.retire(edit self, id: DeclarationId) {
  proved require not is_own(@own, id), every _, filed in @rules { not filed.owns(id) }

  if id < @first_unreported { @retired.push(id) } else { @store.swap_remove(id) }
  proof others_stay_stored(old self, @store, @properties.keys(), id)
}

// Drops the declarations that were only kept for the report that has just been made.
pub fn Sheet.mark_reported(edit self) {
  claim every values: Values {
    if (old self).are_current(values) { @can_report(values) and @reads_alike(old self, values) }
  }

  while @retired.pop() is some(id) {
    invariant every each in @retired { (old @retired).has(each) }
    invariant every each: DeclarationId {
      (old @retired).has(each) or identical(@store.get(each), (old @store).get(each))
    }

    spec before = self
    @store.swap_remove(id)
    proof others_stay_stored(before, @store, @properties.keys(), id)
  }

  @first_unreported = DeclarationId(@next_declaration)
}

// The claims are written in terms of these definitions, which are never compiled.

pub spec fn Sheet.stored(self, id: DeclarationId) -> Declaration<V>? { @store.get(id) }

// Whether this is a declaration that a rule or a node has now, and is numbered rightly.
pub spec fn Sheet.is_current(self, candidate: Candidate) -> Bool {
  @stored(candidate.rank.declaration) is some(declaration)
    and @property_id(declaration.property) == candidate.property
    and @is_live(candidate.rank.declaration)
    and match declaration.declared {
      :value(_) => candidate.pointer is none
      :reference(reference) => candidate.pointer is some(pointer)
        and @property_id(reference.property) == pointer.target
        and pointer.has_fallback == (reference.fallback is not none)
    }
}

pub spec fn Sheet.is_live(self, id: DeclarationId) -> Bool {
  Int(id) < @next_declaration and not @retired.has(id)
}

pub spec fn Sheet.holds_value(self, id: DeclarationId) -> Bool {
  @stored(id)?.held() is not none and @is_live(id)
}

// Whether it can, and will be able to until the next report.
pub spec fn Sheet.can_report(self, values: Values) -> Bool {
  opaque
  @can_read(values) and every property: PropertyId {
    if values.get(property) is some(id) { id < @first_unreported }
  }
}

// Whether an edit kept the layers, the properties' numbers and what the next report may need.
pub spec fn Sheet.keeps(self, before: Sheet<V>) -> Bool {
  has_values = every id: DeclarationId {
    id >= @first_unreported or identical(@store.get(id), before.store.get(id))
  }

  has_values
    and @first_unreported == before.first_unreported
    and identical(@layers, before.layers)
    and before.properties.keys().is_prefix_of(@properties.keys())
    and @book.inheritable_below == before.book.inheritable_below
}
