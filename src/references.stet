// Which of a node's winning references are in a circle, and the order to look the others up in.

part proofs/references

import ./values { PropertyId }

// What a reference names. The sheet has its fallback's value.
pub data Pointer { target: PropertyId, has_fallback: Bool }

// The winning references on one node, by the property that each is for.
pub type References = Map<PropertyId, Pointer>

// Returns the properties whose references aren't in a circle, each after the one that it names. It
// follows each reference once.
pub fn outside_circles(references: References) -> Set<PropertyId> {
  claim every property: PropertyId { result.has(property) == is_outside(references, property) }
  claim is_in_order(references, result.keys())

  var unseen = copy references, order = Set<PropertyId>()
  for start, _ in references {
    invariant every property, pointer in unseen {
      references.get(property) == pointer and _rest.has(property)
    }

    invariant is_closed(references, unseen, []) and is_in_order(references, order.keys())
    invariant every property: PropertyId {
      order.has(property) == (is_outside(references, property) and not unseen.has(property))
    }

    path = walk(proof_only(references), start, edit unseen)
    for at, property in reverse path {
      invariant is_in_order(references, order.keys())
      invariant every each: PropertyId {
        order.has(each)
          == (is_outside(references, each) and not unseen.has(each) and not path[..at].has(each))
      }

      order.add(property)
    }
  }

  order
}

// Follows the unseen references from `start`, and removes them. Returns the properties that it
// passed before any circle.
fn walk(
  references: ProofOnly<References>,
  start: PropertyId,
  edit unseen: References,
) -> List<PropertyId> {
  proved require every property, pointer in unseen { references.get(property) == pointer }
  proved require is_closed(references, unseen, [])
  claim every property, pointer in unseen { (old unseen).get(property) == pointer }
  claim is_closed(references, unseen, []) and not unseen.has(start)
  claim every property: PropertyId {
    result.has(property)
      == (is_outside(references, property)
        and (old unseen).has(property)
        and not unseen.has(property))
  }

  claim every at, property in result {
    not result[..at].has(property)
      and references.get(property) is some(pointer)
      and not result[..at + 1].has(pointer.target)
  }

  var path = List<PropertyId>(), next = start
  while unseen.swap_remove(next) is some(pointer) {
    invariant every property: PropertyId {
      unseen.get(property) == if path.has(property) { none } else { (old unseen).get(property) }
    }

    invariant every property in path { (old unseen).has(property) }

    invariant is_path(references, path, next) and (path.first() else next) == start
    decreases unseen.size

    path.push(next)
    next = pointer.target
  }

  // If the path has come back to itself, the rest of it from there is a circle.
  size = path.find(next) else path.size
  prove is_walk(references, unseen, path, next)
  prove every at, property in path { is_in_circle(references, property) == (at >= size) } by {
    path_is_split(references, unseen, path, next, at)
  }

  prove every property in path {
    references.get(property) is some(pointer) and not unseen.has(pointer.target)
  }

  path.truncate(size)
  path
}

// The claims are written in terms of these definitions, which are never compiled.

// How many times to follow a reference, or to go to a parent.
pub spec data Hops { count: Int }

// Returns where following this many references leads, or none if they run out.
pub spec fn reached(references: References, start: PropertyId, count: Int) -> PropertyId? {
  decreases count

  if count <= 0 { return start }
  references.get(try reached(references, start, count - 1))?.target
}

pub spec fn comes_back(references: References, property: PropertyId, hops: Hops) -> Bool {
  hops.count > 0 and reached(references, property, hops.count) == property
}

pub spec fn is_in_circle(references: References, property: PropertyId) -> Bool {
  opaque
  any hops: Hops { comes_back(references, property, hops) }
}

pub spec fn is_outside(references: References, property: PropertyId) -> Bool {
  references.has(property) and not is_in_circle(references, property)
}

// Whether each property comes after the one that it names, if that's a reference outside a circle.
pub spec fn is_in_order(references: References, order: [PropertyId]) -> Bool {
  every at, property in order {
    references.get(property) is some(pointer)
      and (not is_outside(references, pointer.target) or order[..at].has(pointer.target))
  }
}
