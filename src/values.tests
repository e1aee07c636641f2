const color = PropertyId(0)
const font = PropertyId(1)
const border = PropertyId(2)

// Each declaration here is the only one of its rule, and has the same number.
fn declared(property: PropertyId, layer: Size, tags: Size, order: Int) -> Candidate {
  specificity = Specificity { identifiers: 0, tags, kinds: 0 }
  rank = Rank { layer, specificity, rule: RuleId(order), declaration: DeclarationId(order) }
  Candidate { property, rank }
}

test "layer comes before specificity, and specificity before order" {
  (winner, loser) = each(
    (declared(color, 1, 0, 1), declared(color, 0, 9, 2)),
    (declared(color, 0, 2, 1), declared(color, 0, 1, 2)),
    (declared(color, 0, 1, 2), declared(color, 0, 1, 1)),
  )

  expect settle([winner, loser], Values {}).get(color) == winner.rank.declaration
  expect settle([loser, winner], Values {}).get(color) == winner.rank.declaration
}

test "the weakest declaration on a node beats the strongest that it inherits" {
  parent = settle([declared(color, 9, 9, 9), declared(font, 9, 9, 8)], Values {})
  child = settle([declared(color, 0, 0, 0)], parent)
  expect child.get(color) == DeclarationId(0)
  expect child.get(font) == DeclarationId(8)
  expect child.get(border) is none
}

test "only inheritable properties are passed down" {
  parent = settle([declared(border, 0, 0, 1), declared(font, 0, 0, 2)], Values {})
  expect parent.inheritable(border) == settle([declared(font, 0, 0, 2)], Values {})
  expect parent.inheritable(color) == Values {}
}
