// Which of a node's winning references are in a circle, and the order to look the others up in.

import ./values { PropertyId }

// What a reference names. The sheet has its fallback's value.
pub data Pointer { target: PropertyId, has_fallback: Bool }

// The winning references on one node, by the property that each is for.
pub type References = Map<PropertyId, Pointer>

// Returns the properties whose references aren't in a circle, each after the one that it names. It
// follows each reference once.
pub fn outside_circles(references: References) -> Set<PropertyId> {
  var unseen = copy references, order = Set<PropertyId>()
  for start, _ in references {
    var path = List<PropertyId>(), next = start
    while unseen.swap_remove(next) is some(pointer) {
      decreases unseen.size

      path.push(next)
      next = pointer.target
    }

    // If the path has come back to itself, the rest of it from there is a circle.
    for property in reverse path[..path.find(next) else path.size] { order.add(property) }
  }

  order
}
