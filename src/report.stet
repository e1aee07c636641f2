// Says which values have changed.

import ./shape { NodeId }
import ./sheet { Sheet }
import ./values { Values }

// `before` is none if the property has gained a value, and `after` is none if it has lost one.
pub data Change<V: Owned> { node: NodeId, property: Text, before: V?, after: V? }

// Returns the changes to one node, in order of their properties' names.
pub fn changes<V: Owned + Copy + Equal>(
  sheet: Sheet<V>,
  node: NodeId,
  before: Values,
  after: Values,
) -> List<Change<V>> {
  var found = List<Change<V>>()
  for property in before.differences(after) {
    was = sheet.value_in(before, property)
    now = sheet.value_in(after, property)

    // Another declaration may well give the same value.
    if was != now {
      found.push(Change { node, property: sheet.property_name(property), before: was, after: now })
    }
  }

  found.sort_by(change => change.property[..])
  found
}
