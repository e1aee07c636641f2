// Says why a node has the values that it has.

import ./selector { Specificity }
import ./shape { NodeError, NodeId }
import ./sheet { Sheet }
import ./styled { Styled }
import ./values { Candidate, DeclarationId, PropertyId, Rank, RuleId }

// A declaration, and where it comes from. `node` is the one that its rule matched, which is an
// ancestor if the value is inherited.
pub data Source<V: Owned> {
  value: V,
  node: NodeId,
  rule: RuleId,
  layer: Text,
  selector: Text,
  specificity: Specificity,
}

// Why a declaration lost to the winner.
pub type Reason = earlier_layer | less_specific | earlier_in_order | inherited

pub data Loser<V: Owned> { source: Source<V>, reason: Reason }

// The losers are in the order that they'd take over in.
pub data Explanation<V: Owned> { property: Text, winner: Source<V>, losers: List<Loser<V>> }

data Contender { node: NodeId, rank: Rank }

// Returns an explanation for each property that has a value, in order of their names.
pub fn explain<V: Owned + Copy>(sheet: Sheet<V>, styled: Styled, id: NodeId) -> List<Explanation<V>>
    fails NodeError {
  _ = styled.entry(id)
  var explanations = contenders(sheet, styled, id).map((property, ranked) => Explanation {
    property: sheet.property_name(property),
    winner: source_of(sheet, ranked[0]),
    losers: ranked[1..].map(loser => Loser {
      source: source_of(sheet, loser),
      reason: reason(ranked[0], loser),
    }),
  })

  explanations.sort_by(each => each.property[..])
  explanations
}

// Returns each property's declarations on a node, best first, and then the one that it inherits.
fn contenders<V: Owned + Copy>(
  sheet: Sheet<V>,
  styled: Styled,
  id: NodeId,
) -> Map<PropertyId, List<Contender>> {
  var found = Map<PropertyId, List<Contender>>(), seen = Set<DeclarationId>()
  for candidate in best_first(sheet, styled, id) {
    // If several selectors of one rule match, only the most specific counts.
    if seen.add(candidate.rank.declaration) {
      found.get_or_insert(candidate.property, []).push(Contender { node: id, rank: candidate.rank })
    }
  }

  var untraced = Set.of(styled.at(id).style.inherited().settings.map(setting => setting.property))
  var ancestor = id
  while not untraced.is_empty() {
    ancestor = styled.shape.at(ancestor).parent else panic("an inherited value has a source")
    for candidate in best_first(sheet, styled, ancestor) {
      if untraced.swap_remove(candidate.property) {
        found.get_or_insert(candidate.property, [])
          .push(Contender { node: ancestor, rank: candidate.rank })
      }
    }
  }

  found
}

fn best_first<V: Owned + Copy>(sheet: Sheet<V>, styled: Styled, id: NodeId) -> List<Candidate> {
  sheet.book.candidates(styled.at(id).style.subjects).sorted_by(each => each.rank).reversed()
}

fn reason(winner: Contender, loser: Contender) -> Reason {
  if loser.node != winner.node { return :inherited }
  if loser.rank.layer != winner.rank.layer { return :earlier_layer }
  if loser.rank.specificity != winner.rank.specificity { return :less_specific }
  :earlier_in_order
}

fn source_of<V: Owned + Copy>(sheet: Sheet<V>, contender: Contender) -> Source<V> {
  rank = contender.rank
  Source {
    value: sheet.declaration(rank.declaration).value,
    node: contender.node,
    rule: rank.rule,
    layer: sheet.layer_name(rank.layer),
    selector: sheet.selector_of(rank.rule),
    specificity: rank.specificity,
  }
}
