// Says which values have changed.

import ./shape { NodeId }
import ./sheet { Sheet }
import ./values { Values }

// `before` is none if the property has gained a value, and `after` is none if it has lost one.
pub data Change<V: Owned> { node: NodeId, property: Text, before: V?, after: V? }

// Returns the changes to one node, in order of their properties' names.
pub fn changes<V: Owned + Copy + Equal>(
  sheet: Sheet<V>,
  node: NodeId,
  before: Values,
  after: Values,
) -> List<Change<V>> {
  proved require sheet.can_read(before), sheet.can_read(after)
  claim every change in result {
    change.node == node and is_real(change, sheet, before, after)
  }

  claim every name: Text {
    not differs(sheet.lookup(before, name), sheet.lookup(after, name))
      or result.any(change => change.property == name)
  }

  var found = List<Change<V>>()
  properties = before.differences(after)
  for at, property in properties {
    invariant every change in found {
      change.node == node and is_real(change, sheet, before, after)
    }

    invariant every name: Text {
      if sheet.property_id(name) is some(id)
          and properties[..at].has(id)
          and differs(sheet.lookup(before, name), sheet.lookup(after, name)) {
        found.any(change => change.property == name)
      }
    }

    was = sheet.value_in(before, property)
    now = sheet.value_in(after, property)

    // Another declaration may well give the same value.
    if was != now {
      found.push(Change { node, property: sheet.property_name(property), before: was, after: now })
    }
  }

  found.sort_by(change => change.property[..])
  found
}

// The claims are written in terms of these definitions, which are never compiled.

// Whether a change has the property's old and new values, and they aren't equal.
pub spec fn is_real<V: Owned + Copy + Equal>(
  change: Change<V>,
  sheet: Sheet<V>,
  before: Values,
  after: Values,
) -> Bool {
  identical(change.before, sheet.lookup(before, change.property))
    and identical(change.after, sheet.lookup(after, change.property))
    and change.before != change.after
}

// A NaN isn't equal to itself, but one that has stayed as it was hasn't changed.
pub spec fn differs<V: Owned + Copy + Equal>(before: V?, after: V?) -> Bool {
  before != after and not identical(before, after)
}
