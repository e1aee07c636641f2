// Says why a node has the values that it has.

part proofs/explain

import ./impossible { impossible }
import ./meaning {
  all_are_current, candidates_of, is_styled_by, inherits_from_parent, values_are_current,
  values_are_settled,
}
import ./records { Reference }
import ./references { Pointer, References, outside_circles }
import ./selector { Specificity }
import ./shape { NodeError, NodeId }
import ./sheet { Sheet }
import ./styled { Styled }
import ./values { Candidate, DeclarationId, PropertyId, RuleId, Values, declares, first_ones_win }

// A declaration, and where it comes from. `node` is the one that it's on, which is an ancestor if
// the value is inherited.
// A reference is only looked up if it wins on `node`, so one that loses there has no `outcome` or
// `value`.
pub data Source<V: Owned> {
  value: V?,
  node: NodeId,
  layer: Text,
  origin: Origin,
  reference: Reference<V>? = none,
  outcome: Outcome? = none,
}

// What came of a winning reference.
pub type Outcome = named_value | fallback | nothing | circle

// The Text is the rule's selector.
pub type Origin = own | rule(RuleId, Text, Specificity)

// Why a declaration lost to the winner.
pub type Reason = earlier_layer | beaten_by_own | less_specific | earlier_in_order | inherited

pub data Loser<V: Owned> { source: Source<V>, reason: Reason }

// The losers are in the order that they'd take over in.
pub data Explanation<V: Owned> { property: Text, winner: Source<V>, losers: List<Loser<V>> }

// A candidate and the node that it's on, which is an ancestor if its value is inherited.
data PlacedCandidate { node: NodeId, candidate: Candidate }

// Returns an explanation for each property that's declared or inherited, in order of their names.
pub fn explain<V: Owned + Copy>(sheet: Sheet<V>, styled: Styled, id: NodeId) -> List<Explanation<V>>
    fails NodeError {
  proved require is_styled_by(sheet, styled)
  claim fails == not styled.shape.has(id)
  claim if succeeds {
    every each in result {
      identical(each.winner.value, sheet.lookup(styled.style_of(id).values, each.property))
    }
  }

  claim if succeeds {
    every name: Text {
      sheet.lookup(styled.style_of(id).values, name) is none
        or result.any(each => each.property == name)
    }
  }

  styled.refuse_unknown(id)
  proof values_are_current(sheet, styled, id)
  var explanations = List<Explanation<V>>()
  found = placed_candidates(sheet, styled, id)
  circled = in_circles(found, id)
  for property, ranked in found {
    invariant every each in explanations {
      identical(each.winner.value, sheet.lookup(styled.style_of(id).values, each.property))
    }

    invariant every name: Text {
      if sheet.property_id(name) is some(done) and found.has(done) and not _rest.has(done) {
        explanations.any(each => each.property == name)
      }
    }

    winner = ranked.first() else impossible()
    prove leader(styled, found, property) == given_by(styled, winner)
      and winner.candidate.property == property
    explanations.push(Explanation {
      property: sheet.property_name(property),
      winner: winning_source(sheet, styled, winner, is_in_circle: circled.has(property)),
      losers: losers_of(sheet, styled, ranked),
    })
  }

  explanations.sort_by(each => each.property[..])
  explanations
}

// Returns the properties whose winners are references in a circle on this node.
fn in_circles(found: Map<PropertyId, List<PlacedCandidate>>, id: NodeId) -> Set<PropertyId> {
  var references: References = Map()
  for property, ranked in found {
    if ranked.first() is some(winner)
        and winner.node == id
        and winner.candidate.pointer is some(pointer) {
      references[property] = pointer
    }
  }

  Set.of(references.keys()).difference(outside_circles(references))
}

// Returns each property's declarations on a node, best first, and then the one that it inherits.
fn placed_candidates<V: Owned + Copy>(
  sheet: Sheet<V>,
  styled: Styled,
  id: NodeId,
) -> Map<PropertyId, List<PlacedCandidate>> {
  proved require is_styled_by(sheet, styled), styled.shape.has(id)
  spec style = styled.style_of(id)
  claim are_citable(result, sheet, styled)
  claim every property: PropertyId {
    leader(styled, result, property) == style.values.get(property)
  }

  var found = declared_on(sheet, styled, id)
  spec declared = found
  var untraced = styled.at(id).style.inherited().properties()
  var ancestor = id
  while not untraced.is_empty() {
    invariant styled.shape.has(ancestor) and are_citable(found, sheet, styled)
    invariant every property: PropertyId {
      if untraced.has(property) {
        style.inherited().get(property) is not none
          and styled.style_of(ancestor).inherited().get(property) == style.inherited().get(property)
          and found.has(property) == declared.has(property)
          and leader(styled, found, property) == leader(styled, declared, property)
      } else {
        leader(styled, found, property) == style.values.get(property)
      }
    }

    decreases styled.shape.level(ancestor)

    proof inherits_from_parent(sheet.book, styled, ancestor, untraced.key_at(0))
    spec child = ancestor
    ancestor = styled.shape.at(ancestor).parent else impossible()
    prove every property: PropertyId {
      not untraced.has(property)
        or styled.style_of(ancestor).values.get(property) == style.inherited().get(property)
    } by {
      inherits_from_parent(sheet.book, styled, child, property)
    }

    trace_to(sheet, styled, ancestor, edit untraced, edit found)
  }

  found
}

// Adds an ancestor's best declaration of each untraced property that it declares.
fn trace_to<V: Owned + Copy>(
  sheet: Sheet<V>,
  styled: Styled,
  ancestor: NodeId,
  edit untraced: Set<PropertyId>,
  edit found: Map<PropertyId, List<PlacedCandidate>>,
) {
  spec style = styled.style_of(ancestor)

  proved require is_styled_by(sheet, styled), styled.shape.has(ancestor)
  proved require are_citable(found, sheet, styled)
  claim are_citable(found, sheet, styled)
  claim every property in untraced {
    (old untraced).has(property) and style.inherited().get(property) == style.values.get(property)
  }

  claim every property: PropertyId {
    was = leader(styled, old found, property)
    is_traced = (old untraced).has(property) and not untraced.has(property)
    found.has(property) == (is_traced or (old found).has(property))
      and leader(styled, found, property)
        == if is_traced and not (old found).has(property) {
          style.values.get(property)
        } else {
          was
        }
  }

  ranked = best_first(sheet, styled, ancestor)
  for at, candidate in ranked {
    invariant are_citable(found, sheet, styled)
    invariant every property: PropertyId {
      untraced.has(property)
        == ((old untraced).has(property) and not declares(ranked[..at], property))
    }

    invariant every property: PropertyId {
      was = leader(styled, old found, property)
      is_traced = (old untraced).has(property) and not untraced.has(property)
      found.has(property) == (is_traced or (old found).has(property))
        and leader(styled, found, property)
          == if is_traced and not (old found).has(property) {
            style.values.get(property)
          } else {
            was
          }
    }

    spec before = found
    if untraced.swap_remove(candidate.property) {
      enter(edit found, candidate, ancestor)
      proof stay_citable(before, found, sheet, styled, candidate, ancestor)
    }
  }
}

// Returns each property's declarations on a node itself, best first.
fn declared_on<V: Owned + Copy>(
  sheet: Sheet<V>,
  styled: Styled,
  id: NodeId,
) -> Map<PropertyId, List<PlacedCandidate>> {
  proved require is_styled_by(sheet, styled), styled.shape.has(id)
  spec style = styled.style_of(id)
  claim are_citable(result, sheet, styled)
  claim every property: PropertyId {
    style.values.get(property)
      == if result.has(property) {
        leader(styled, result, property)
      } else {
        style.inherited().get(property)
      }
  }

  var found = Map<PropertyId, List<PlacedCandidate>>(), seen = Set<DeclarationId>()
  ranked = best_first(sheet, styled, id)
  for at, candidate in ranked {
    invariant every declaration in seen {
      ranked[..at].any(each => each.rank.declaration == declaration)
    }

    invariant every property: PropertyId {
      found.has(property) == declares(ranked[..at], property)
        and leader(styled, found, property)
          == if declares(ranked[..at], property) { style.values.get(property) } else { none }
    }

    // If several selectors of one rule match, only the most specific counts.
    spec before = found
    if seen.add(candidate.rank.declaration) {
      enter(edit found, candidate, id)
      proof stay_citable(before, found, sheet, styled, candidate, id)
    } else {
      prove declares(ranked[..at], candidate.property)
    }
  }

  found
}

fn enter(edit found: Map<PropertyId, List<PlacedCandidate>>, candidate: Candidate, node: NodeId) {
  claim every property: PropertyId {
    first_of(found, property)
      == if first_of(old found, property) is none and property == candidate.property {
        PlacedCandidate { node, candidate }
      } else {
        first_of(old found, property)
      }
  }

  claim every property: PropertyId {
    found.has(property) == (property == candidate.property or (old found).has(property))
  }

  claim has_entered(old found, found, candidate, node)

  found.get_or_insert(candidate.property, []).push(PlacedCandidate { node, candidate })
}

fn best_first<V: Owned + Copy>(sheet: Sheet<V>, styled: Styled, id: NodeId) -> List<Candidate> {
  spec style = styled.style_of(id)

  proved require is_styled_by(sheet, styled), styled.shape.has(id)
  claim every each in result { is_usable(each, sheet) }
  claim every at, each in result {
    declares(result[..at], each.property)
      or each.pointer is not none
      or style.values.get(each.property) == each.rank.declaration
  }

  claim every property: PropertyId {
    declares(result, property) or style.values.get(property) == style.inherited().get(property)
  }

  proof all_are_current(sheet, styled, id)
  proof values_are_settled(sheet.book, styled, id)
  ranked = by_rank(sheet.book.candidates(styled.at(id).style.subjects) + styled.at(id).style.own)
  proof first_ones_win(
    style.values,
    candidates_of(sheet.book, styled, id),
    style.inherited(),
    ranked,
  )
  ranked
}

fn by_rank(take candidates: List<Candidate>) -> List<Candidate> {
  claim every each: Candidate { result.has(each) == candidates.has(each) }
  claim every j in 0..result.size {
    every i in 0..j { result[i].rank >= result[j].rank }
  }

  candidates.sorted_by(each => each.rank).reversed()
}

fn losers_of<V: Owned + Copy>(
  sheet: Sheet<V>,
  styled: Styled,
  ranked: [PlacedCandidate],
) -> List<Loser<V>> {
  proved require is_styled_by(sheet, styled), ranked.size > 0
  proved require every each in ranked { is_citable(each, sheet, styled) }

  winner = ranked.first() else impossible()
  var losers = List<Loser<V>>()
  for loser in ranked[1..] {
    why = reason(winner, loser)

    // What would be inherited won on its own node, and gave a value there.
    source = if why is :inherited {
      winning_source(sheet, styled, loser, is_in_circle: false)
    } else {
      source_of(sheet, loser)
    }

    losers.push(Loser { source, reason: why })
  }

  losers
}

fn reason(winner: PlacedCandidate, loser: PlacedCandidate) -> Reason {
  (won, lost) = (winner.candidate.rank, loser.candidate.rank)
  if loser.node != winner.node { return :inherited }
  if lost.layer != won.layer { return :earlier_layer }
  if won.is_own { return :beaten_by_own }
  if lost.specificity != won.specificity { return :less_specific }
  :earlier_in_order
}

// Like source_of, for a declaration that won on its node. If it's a reference, this adds what it
// found.
fn winning_source<V: Owned + Copy>(
  sheet: Sheet<V>,
  styled: Styled,
  placed: PlacedCandidate,
  is_in_circle: Bool,
) -> Source<V> {
  proved require is_styled_by(sheet, styled), is_citable(placed, sheet, styled)
  claim identical(
    result.value,
    if given_by(styled, placed) is some(id) { sheet.stored(id)?.held() } else { none },
  )

  proof values_are_current(sheet, styled, placed.node)
  var source = source_of(sheet, placed)
  if placed.candidate.pointer is some(pointer) {
    values = styled.at(placed.node).style.values
    source.value = sheet.value_in(values, placed.candidate.property)
    source.outcome = if is_in_circle { :circle } else { outcome_of(pointer, values) }
  }

  source
}

fn outcome_of(pointer: Pointer, values: Values) -> Outcome {
  if values.get(pointer.target) is not none { return :named_value }
  if pointer.has_fallback { :fallback } else { :nothing }
}

fn source_of<V: Owned + Copy>(sheet: Sheet<V>, placed: PlacedCandidate) -> Source<V> {
  proved require sheet.can_cite(placed.candidate.rank)
  claim if sheet.stored(placed.candidate.rank.declaration)?.declared is some(:value(plain)) {
    identical(result.value, some(plain))
  }

  rank = placed.candidate.rank
  origin: Origin = if rank.is_own {
    :own
  } else {
    :rule(rank.rule, sheet.selector_of(rank.rule), rank.specificity)
  }

  var source = Source<V> {
    value: none,
    node: placed.node,
    layer: sheet.layer_name(rank.layer),
    origin,
  }

  match sheet.declaration(rank.declaration).declared {
    :value(value) => source.value = value
    :reference(reference) => source.reference = reference
  }

  source
}
