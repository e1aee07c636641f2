// Why picking the winners and then looking up their references settles a node's values.

part of values

// Whether each property has its winner, before any reference is looked up.
spec fn Values.has_winners(
  self,
  references: References,
  candidates: [Candidate],
  inherited: Values,
) -> Bool {
  every property: PropertyId {
    if declares(candidates, property) {
      any winner in candidates {
        winner.property == property
          and @get(property) == winner.rank.declaration
          and references.get(property) == winner.pointer
          and is_unbeaten(winner, candidates)
      }
    } else {
      @get(property) == inherited.get(property) and not references.has(property)
    }
  }
}

spec fn Values.is_looked_up(self, winners: Values, references: References) -> Bool {
  every property: PropertyId {
    @get(property) == @given(references, property, winners.get(property))
  }
}

spec fn found_so_far(
  winners: Values,
  references: References,
  found: Map<PropertyId, DeclarationId>,
  property: PropertyId,
) -> DeclarationId? {
  if references.has(property) { found.get(property) } else { winners.get(property) }
}

proof fn winners_settle(
  winners: Values,
  values: Values,
  references: References,
  candidates: [Candidate],
  inherited: Values,
) {
  require winners.has_winners(references, candidates, inherited),
    values.is_looked_up(winners, references)
  claim values.is_settled_from(candidates, inherited)
}

// Whether a value is inherited, or is a candidate's plain value or its fallback.
pub spec fn is_on_offer(id: DeclarationId, candidates: [Candidate], inherited: Values) -> Bool {
  candidates.any(each => each.rank.declaration == id and (each.pointer?.has_fallback else true))
    or any property: PropertyId { inherited.get(property) == id }
}

pub proof fn values_are_on_offer(
  values: Values,
  candidates: [Candidate],
  inherited: Values,
  property: PropertyId,
) {
  require values.is_settled_from(candidates, inherited)
  claim if values.get(property) is some(id) { is_on_offer(id, candidates, inherited) }
  claim declares(candidates, property) or values.get(property) == inherited.get(property)

  prove every references: References {
    if values.is_settled_with(references, candidates, inherited)
        and values.get(property) is some(id) {
      is_on_offer(id, candidates, inherited)
    }
  } by {
    chain_ends_on_offer(values, references, candidates, inherited, property)
  }
}

proof fn chain_ends_on_offer(
  values: Values,
  references: References,
  candidates: [Candidate],
  inherited: Values,
  property: PropertyId,
) {
  require values.is_settled_with(references, candidates, inherited)
  decreases chain_size(references, property)
  claim if values.get(property) is some(id) { is_on_offer(id, candidates, inherited) }

  if references.get(property) is some(pointer) and not is_in_circle(references, property) {
    chain_gets_shorter(references, property, pointer.target)
    chain_ends_on_offer(values, references, candidates, inherited, pointer.target)
  }
}

// If the candidates are put best first, each property's first is the one that decides its value.
pub proof fn first_ones_win(
  values: Values,
  candidates: [Candidate],
  inherited: Values,
  ranked: [Candidate],
) {
  require values.is_settled_from(candidates, inherited)
  require every each: Candidate { ranked.has(each) == candidates.has(each) }
  require every j in 0..ranked.size {
    every i in 0..j { ranked[i].rank >= ranked[j].rank }
  }

  require every a in candidates {
    every b in candidates {
      a.rank.declaration != b.rank.declaration or (a.pointer is none) == (b.pointer is none)
    }
  }

  claim every at, each in ranked {
    declares(ranked[..at], each.property)
      or each.pointer is not none
      or values.get(each.property) == each.rank.declaration
  }

  claim every property: PropertyId {
    declares(ranked, property) or values.get(property) == inherited.get(property)
  }

  // Each property that's declared has a winner, which comes somewhere in the order.
  prove every at, each in ranked {
    declares(ranked[..at], each.property)
      or each.pointer is not none
      or values.get(each.property) == each.rank.declaration
  } by {
    // The first for a property ranks as high as its winner and doesn't beat it, so it's the winner.
    prove every winner in candidates {
      if winner.property == each.property
          and is_unbeaten(winner, candidates)
          and not declares(ranked[..at], each.property) {
        winner.rank.declaration == each.rank.declaration
      }
    } by {
      prove not beats(each.rank, winner.rank)
      prove ranked.find(winner) is some(later)
        and later >= at
        and ranked[at].rank >= ranked[later].rank
    }

    prove candidates.has(each) and declares(candidates, each.property)
  }
}

pub proof fn nothing_settles_to_nothing() {
  claim every values: Values {
    every candidates: List<Candidate> {
      if values.settings.is_empty() and candidates.is_empty() {
        values.is_settled_from(candidates, values)
      }
    }
  } by {
    prove if values.settings.is_empty() and candidates.is_empty() {
      values.is_settled_with(Map(), candidates, values)
    }
  }
}
