// Which declaration gives each of a node's properties its value.
//
// This module knows properties and declarations only by their numbers. The sheet has their names
// and values.

part proofs/values

import ./references {
  Pointer, References, chain_gets_shorter, chain_size, is_in_circle, is_outside, outside_circles,
}
import ./selector { Specificity }

pub type PropertyId = distinct Int
pub type RuleId = distinct Int
pub type DeclarationId = distinct Int

// The greater rank wins, and the fields are compared in this order. Rules and declarations are
// numbered as they're added, so the last two are the order.
pub data Rank {
  layer: Size,
  is_own: Bool = false,
  specificity: Specificity,
  rule: RuleId,
  declaration: DeclarationId,
}

Rank is Ordered

// A node's own declaration has no selector or rule. It's the only one of its layer and property, so
// those fields never decide anything.
pub fn Rank.own(layer: Size, declaration: DeclarationId) -> Rank {
  specificity = Specificity { identifiers: 0, tags: 0, kinds: 0 }
  Rank { layer, is_own: true, specificity, rule: RuleId(0), declaration }
}

// A declaration that competes on a node: its own, or that of a rule that matches it. `pointer` is
// none unless it's a reference.
pub data Candidate { property: PropertyId, rank: Rank, pointer: Pointer? = none }

// The declaration is the one that holds the value. If that was found through references, it may be
// for another property, or be a reference whose fallback is the value.
pub data Setting { property: PropertyId, declaration: DeclarationId }

pub type Values { pub readonly settings: List<Setting> = [] }
  // Keeping them in order lets `==` tell whether two nodes have the same values.
  claim every j in 0..@settings.size {
    every i in 0..j { @settings[i].property < @settings[j].property }
  }

pub fn Values.new() -> Values { Values {} }

// Returns a node's values, given the declarations that match it and what its parent passes down.
pub fn settle(candidates: [Candidate], inherited: Values) -> Values {
  claim result.is_settled_from(candidates, inherited)

  var values = inherited, references: References = Map()

  // Going in order of property puts each new one at the end, however many there are.
  ranked = candidates.sorted_by(each => (each.property, each.rank))
  for at, candidate in ranked {
    invariant every property: PropertyId {
      if ranked[..at].find_last_where(each => each.property == property) is some(last) {
        values.get(property) == ranked[last].rank.declaration
          and references.get(property) == ranked[last].pointer
      } else {
        values.get(property) == inherited.get(property) and not references.has(property)
      }
    }

    values.set(Setting { property: candidate.property, declaration: candidate.rank.declaration })
    if candidate.pointer is some(pointer) {
      references[candidate.property] = pointer
    } else {
      references.swap_remove(candidate.property)
    }
  }

  prove values.has_winners(references, candidates, inherited)
  spec winners = values
  if not references.is_empty() { values = values.looked_up(references) }
  proof winners_settle(winners, values, references, candidates, inherited)
  values
}

// Given each property's winner, returns them with each reference replaced by what it finds.
fn Values.looked_up(self, references: References) -> Values {
  proved require every property, _ in references { @get(property) is not none }
  claim result.is_looked_up(self, references)

  var found = Map<PropertyId, DeclarationId>()
  order = outside_circles(references).into_list()
  for at, property in order {
    invariant every each, _ in found { order[..at].has(each) }
    invariant every each in order[..at] {
      references.get(each) is some(to)
        and (not is_outside(references, to.target) or order[..at].has(to.target))
        and found.get(each)
          == (found_so_far(self, references, found, to.target) else fallback_of(to, @get(each)))
    }

    prove not order[..at].has(property)
    pointer = references[property]
    named = if references.has(pointer.target) {
      found.get(pointer.target)
    } else {
      @get(pointer.target)
    }

    fallback = if pointer.has_fallback { @get(property) } else { none }
    if (named else fallback) is some(declaration) { found[property] = declaration }
  }

  settled = @replacing(references, found)
  prove every property: PropertyId {
    settled.get(property) == found_so_far(self, references, found, property)
  }

  settled
}

// Returns these values, with each that's a reference replaced by what it found, or else left out.
fn Values.replacing(self, references: References, found: Map<PropertyId, DeclarationId>) -> Values {
  claim every property: PropertyId {
    result.get(property)
      == if @get(property) is none { none } else { found_so_far(self, references, found, property) }
  }

  var values = Values.new()
  for at, setting in @settings {
    invariant every property: PropertyId {
      values.get(property)
        == if @settings[..at].any(each => each.property == property) {
          found_so_far(self, references, found, property)
        } else {
          none
        }
    }

    if not references.has(setting.property) {
      values.set(setting)
    } else if found.get(setting.property) is some(declaration) {
      values.set(Setting { ..setting, declaration })
    }
  }

  values
}

pub fn Values.get(self, property: PropertyId) -> DeclarationId? {
  claim if result is some(declaration) {
    @settings.has(Setting { property, declaration })
  } else {
    every setting in @settings { setting.property != property }
  }

  setting = try @settings.get(@position(property))
  if setting.property == property { setting.declaration } else { none }
}

pub fn Values.properties(self) -> Set<PropertyId> {
  claim every property: PropertyId { result.has(property) == (@get(property) is not none) }

  Set.of(@settings.map(setting => setting.property))
}

// Returns the values that a node passes down. The properties below `limit` are the inheritable
// ones.
pub fn Values.inheritable(self, limit: PropertyId) -> Values {
  claim every property: PropertyId {
    result.get(property) == if property < limit { @get(property) } else { none }
  }

  Values { settings: @settings[..@position(limit)] }
}

// Returns the properties that the two don't get from the same declaration.
pub fn Values.differences(self, other: Values) -> List<PropertyId> {
  claim every property: PropertyId {
    result.has(property) == (@get(property) != other.get(property))
  }

  var properties = List<PropertyId>()
  for setting in @settings {
    if other.get(setting.property) != setting.declaration { properties.push(setting.property) }
  }

  for setting in other.settings {
    if @get(setting.property) is none { properties.push(setting.property) }
  }

  properties
}

fn Values.set(edit self, setting: Setting) {
  claim @get(setting.property) == setting.declaration
  claim every other: PropertyId {
    other == setting.property or @get(other) == (old self).get(other)
  }

  at = @position(setting.property)
  if at < @settings.size and @settings[at].property == setting.property {
    @settings[at] = setting
  } else {
    @settings.insert(at, setting)
  }
}

// Returns where a property is, or where it would go.
fn Values.position(self, property: PropertyId) -> Size {
  claim result <= @settings.size
  claim every at, setting in @settings { (at < result) == (setting.property < property) }

  @settings.partition_point(setting => setting.property < property)
}

// The claims are written in terms of these definitions, which are never compiled.

pub spec fn Values.is_settled_from(self, candidates: [Candidate], inherited: Values) -> Bool {
  opaque
  any references: References { @is_settled_with(references, candidates, inherited) }
}

// Whether each property has what's given by a candidate that no other beats, or is inherited if it
// has none. `references` has those of the winners that are references.
pub spec fn Values.is_settled_with(
  self,
  references: References,
  candidates: [Candidate],
  inherited: Values,
) -> Bool {
  opaque
  every property: PropertyId {
    if declares(candidates, property) {
      any winner in candidates {
        winner.property == property and @is_decided_by(winner, references, candidates)
      }
    } else {
      @get(property) == inherited.get(property) and not references.has(property)
    }
  }
}

pub spec fn Values.is_decided_by(
  self,
  winner: Candidate,
  references: References,
  candidates: [Candidate],
) -> Bool {
  is_unbeaten(winner, candidates)
    and references.get(winner.property) == winner.pointer
    and @get(winner.property) == @given(references, winner.property, winner.rank.declaration)
}

// Returns the declaration whose value a property has, given the one that won.
pub spec fn Values.given(
  self,
  references: References,
  property: PropertyId,
  winner: DeclarationId?,
) -> DeclarationId? {
  pointer = references.get(property) else return winner
  if is_in_circle(references, property) { return none }
  @get(pointer.target) else fallback_of(pointer, winner)
}

pub spec fn fallback_of(pointer: Pointer, declaration: DeclarationId?) -> DeclarationId? {
  if pointer.has_fallback { declaration } else { none }
}

pub spec fn is_unbeaten(winner: Candidate, candidates: [Candidate]) -> Bool {
  every other in candidates {
    other.property != winner.property or not beats(other.rank, winner.rank)
  }
}

// The order of the cascade, spelled out so that it doesn't depend on the order of Rank's fields.
pub spec fn beats(a: Rank, b: Rank) -> Bool {
  if a.layer != b.layer { return a.layer > b.layer }
  if a.is_own != b.is_own { return a.is_own }
  if a.specificity != b.specificity { return a.specificity > b.specificity }
  if a.rule != b.rule { return a.rule > b.rule }
  a.declaration > b.declaration
}

pub spec fn declares(candidates: [Candidate], property: PropertyId) -> Bool {
  candidates.any(each => each.property == property)
}
