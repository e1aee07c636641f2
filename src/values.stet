// Which declaration gives each of a node's properties its value.
//
// This module knows properties and declarations only by their numbers. The sheet has their names
// and values.

import ./references { Pointer, References, outside_circles }
import ./selector { Specificity }

pub type PropertyId = distinct Int
pub type RuleId = distinct Int
pub type DeclarationId = distinct Int

// The greater rank wins, and the fields are compared in this order. Rules and declarations are
// numbered as they're added, so the last two are the order.
pub data Rank {
  layer: Size,
  is_own: Bool = false,
  specificity: Specificity,
  rule: RuleId,
  declaration: DeclarationId,
}

Rank is Ordered

// A node's own declaration has no selector or rule. It's the only one of its layer and property, so
// those fields never decide anything.
pub fn Rank.own(layer: Size, declaration: DeclarationId) -> Rank {
  specificity = Specificity { identifiers: 0, tags: 0, kinds: 0 }
  Rank { layer, is_own: true, specificity, rule: RuleId(0), declaration }
}

// A declaration on a node: its own, or that of a rule that matches it.
// `pointer` is none unless it's a reference.
pub data Candidate { property: PropertyId, rank: Rank, pointer: Pointer? = none }

// The declaration is the one that holds the value. If that was found through references, it may be
// for another property, or be a reference whose fallback is the value.
pub data Setting { property: PropertyId, declaration: DeclarationId }

pub type Values { pub readonly settings: List<Setting> = [] }
  // Keeping them in order lets `==` tell whether two nodes have the same values.
  claim every j in 0..@settings.size {
    every i in 0..j { @settings[i].property < @settings[j].property }
  }

pub fn Values.new() -> Values { Values {} }

// Returns a node's values, given the declarations that match it and what its parent passes down.
pub fn settle(candidates: [Candidate], inherited: Values) -> Values {
  claim result.is_settled_from(candidates, inherited)

  var values = inherited, references: References = Map()

  // Going in order of property puts each new one at the end, however many there are.
  ranked = candidates.sorted_by(each => (each.property, each.rank))
  for at, candidate in ranked {
    invariant every property: PropertyId {
      if ranked[..at].find_last_where(each => each.property == property) is some(last) {
        values.get(property) == ranked[last].rank.declaration
      } else {
        values.get(property) == inherited.get(property)
      }
    }

    values.set(Setting { property: candidate.property, declaration: candidate.rank.declaration })
    if candidate.pointer is some(pointer) {
      references[candidate.property] = pointer
    } else {
      references.swap_remove(candidate.property)
    }
  }

  if references.is_empty() { values } else { values.looked_up(references) }
}

// Given each property's winner, returns them with each reference replaced by what it finds.
fn Values.looked_up(self, references: References) -> Values {
  var found = Map<PropertyId, DeclarationId>()
  for property in outside_circles(references) {
    pointer = references[property]
    named = if references.has(pointer.target) {
      found.get(pointer.target)
    } else {
      @get(pointer.target)
    }

    fallback = if pointer.has_fallback { @get(property) } else { none }
    if (named else fallback) is some(declaration) { found[property] = declaration }
  }

  var settings = List<Setting>()
  for setting in @settings {
    if not references.has(setting.property) {
      settings.push(setting)
    } else if found.get(setting.property) is some(declaration) {
      settings.push(Setting { ..setting, declaration })
    }
  }

  Values { settings }
}

pub fn Values.get(self, property: PropertyId) -> DeclarationId? {
  claim if result is some(declaration) {
    @settings.has(Setting { property, declaration })
  } else {
    every setting in @settings { setting.property != property }
  }

  setting = try @settings.get(@position(property))
  if setting.property == property { setting.declaration } else { none }
}

pub fn Values.properties(self) -> Set<PropertyId> {
  claim every property: PropertyId { result.has(property) == (@get(property) is not none) }

  Set.of(@settings.map(setting => setting.property))
}

// Returns the values that a node passes down. The properties below `limit` are the inheritable
// ones.
pub fn Values.inheritable(self, limit: PropertyId) -> Values {
  claim every property: PropertyId {
    result.get(property) == if property < limit { @get(property) } else { none }
  }

  Values { settings: @settings[..@position(limit)] }
}

// Returns the properties that the two don't get from the same declaration.
pub fn Values.differences(self, other: Values) -> List<PropertyId> {
  claim every property: PropertyId {
    result.has(property) == (@get(property) != other.get(property))
  }

  var properties = List<PropertyId>()
  for setting in @settings {
    if other.get(setting.property) != setting.declaration { properties.push(setting.property) }
  }

  for setting in other.settings {
    if @get(setting.property) is none { properties.push(setting.property) }
  }

  properties
}

fn Values.set(edit self, setting: Setting) {
  claim @get(setting.property) == setting.declaration
  claim every other: PropertyId {
    other == setting.property or @get(other) == (old self).get(other)
  }

  at = @position(setting.property)
  if at < @settings.size and @settings[at].property == setting.property {
    @settings[at] = setting
  } else {
    @settings.insert(at, setting)
  }
}

// Returns where a property is, or where it would go.
fn Values.position(self, property: PropertyId) -> Size {
  claim result <= @settings.size
  claim every at, setting in @settings { (at < result) == (setting.property < property) }

  @settings.partition_point(setting => setting.property < property)
}

// Whether each property comes from a candidate that no other beats, or is inherited if it has none.
pub spec fn Values.is_settled_from(self, candidates: [Candidate], inherited: Values) -> Bool {
  opaque
  every property: PropertyId {
    if candidates.any(each => each.property == property) {
      any winner in candidates {
        winner.property == property
          and @get(property) == winner.rank.declaration
          and is_unbeaten(winner, candidates)
      }
    } else {
      @get(property) == inherited.get(property)
    }
  }
}

pub spec fn is_unbeaten(winner: Candidate, candidates: [Candidate]) -> Bool {
  every other in candidates {
    other.property != winner.property or not beats(other.rank, winner.rank)
  }
}

// The order of the cascade, spelled out so that it doesn't depend on the order of Rank's fields.
pub spec fn beats(a: Rank, b: Rank) -> Bool {
  if a.layer != b.layer { return a.layer > b.layer }
  if a.is_own != b.is_own { return a.is_own }
  if a.specificity != b.specificity { return a.specificity > b.specificity }
  if a.rule != b.rule { return a.rule > b.rule }
  a.declaration > b.declaration
}

pub spec fn declares(candidates: [Candidate], property: PropertyId) -> Bool {
  candidates.any(each => each.property == property)
}

// If the candidates are put best first, each property's first is the one that gives its value.
pub proof fn first_ones_win(
  values: Values,
  candidates: [Candidate],
  inherited: Values,
  ranked: [Candidate],
) {
  require values.is_settled_from(candidates, inherited)
  require every each: Candidate { ranked.has(each) == candidates.has(each) }
  require every j in 0..ranked.size {
    every i in 0..j { ranked[i].rank >= ranked[j].rank }
  }

  claim every at, each in ranked {
    declares(ranked[..at], each.property) or values.get(each.property) == each.rank.declaration
  }

  claim every property: PropertyId {
    if declares(ranked, property) {
      values.get(property) is not none
    } else {
      values.get(property) == inherited.get(property)
    }
  }

  // Each property that's declared has a winner, which comes somewhere in the order.
  prove every at, each in ranked {
    declares(ranked[..at], each.property) or values.get(each.property) == each.rank.declaration
  } by {
    // The first for a property ranks as high as its winner and doesn't beat it, so it's the winner.
    prove every winner in candidates {
      if winner.property == each.property
          and is_unbeaten(winner, candidates)
          and not declares(ranked[..at], each.property) {
        winner.rank.declaration == each.rank.declaration
      }
    } by {
      prove not beats(each.rank, winner.rank)
      prove ranked.find(winner) is some(later)
        and later >= at
        and ranked[at].rank >= ranked[later].rank
    }
  }
}
