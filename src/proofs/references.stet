// Why a walk finds just the circles, and why a chain that's outside them comes to an end.

part of references

// Whether each property's reference names the next, and the last one's names `end`.
spec fn is_path(references: References, path: [PropertyId], end: PropertyId) -> Bool {
  every at, property in path {
    references.get(property)?.target == (path.get(at + 1) else end)
  }
}

proof fn hops_add(references: References, start: PropertyId, middle: PropertyId, a: Int, b: Int) {
  require a >= 0, b >= 0, reached(references, start, a) == middle
  decreases b
  claim reached(references, start, a + b) == reached(references, middle, b)

  if b > 0 { hops_add(references, start, middle, a, b - 1) }
}

proof fn path_is_followed(
  references: References,
  path: [PropertyId],
  end: PropertyId,
  at: Int,
  count: Int,
) {
  require is_path(references, path, end), 0 <= at < path.size, 0 <= count <= path.size - at
  decreases count
  claim reached(references, path[at], count) == (path.get(at + count) else end)

  if count > 0 { path_is_followed(references, path, end, at, count - 1) }
}

proof fn comes_round(references: References, path: [PropertyId], first: Int, at: Int) {
  require 0 <= first <= at < path.size, is_path(references, path, path[first])
  claim is_in_circle(references, path[at])

  // Go on to the circle's start, and from there back to this property.
  path_is_followed(references, path, path[first], at, path.size - at)
  path_is_followed(references, path, path[first], first, at - first)
  hops_add(references, path[at], path[first], path.size - at, at - first)
  hops = Hops { count: path.size - at + (at - first) }

  // Those two legs make one lap.
  prove comes_back(references, path[at], hops)
}

// A walk that starts among the references that are done stays among them.
proof fn stays_done(
  references: References,
  unseen: References,
  waiting: [PropertyId],
  start: PropertyId,
  count: Int,
) {
  require is_closed(references, unseen, waiting), not unseen.has(start), not waiting.has(start)
  decreases count
  claim if reached(references, start, count) is some(end) {
    not unseen.has(end) and not waiting.has(end)
  }

  if count > 0 { stays_done(references, unseen, waiting, start, count - 1) }
}

// Whether the references that are done, being neither unseen nor waiting, name none that isn't.
spec fn is_closed(references: References, unseen: References, waiting: [PropertyId]) -> Bool {
  every property, pointer in references {
    unseen.has(property)
      or waiting.has(property)
      or not (unseen.has(pointer.target) or waiting.has(pointer.target))
  }
}

// So a reference that isn't done, and names one that is, is in no circle.
proof fn never_comes_round(
  references: References,
  unseen: References,
  waiting: [PropertyId],
  property: PropertyId,
  target: PropertyId,
) {
  require is_closed(references, unseen, waiting), waiting.has(property)
  require references.get(property)?.target == target,
    not unseen.has(target),
    not waiting.has(target)
  claim not is_in_circle(references, property)

  prove every hops: Hops {
    if hops.count > 0 { not comes_back(references, property, hops) }
  } by {
    hops_add(references, property, target, 1, hops.count - 1)
    stays_done(references, unseen, waiting, target, hops.count - 1)
  }
}

// A path is in a circle from where it comes back to itself, and nowhere before that.
proof fn path_is_split(
  references: References,
  unseen: References,
  path: [PropertyId],
  end: PropertyId,
  at: Int,
) {
  require is_walk(references, unseen, path, end), 0 <= at < path.size
  claim is_in_circle(references, path[at]) == (at >= (path.find(end) else path.size))

  first = path.find(end) else path.size
  if at >= first {
    comes_round(references, path, first, at)
  } else {
    waiting = path[..at + 1]

    // Nothing later in the path leads back to the part that's waiting.
    prove is_closed(references, unseen, waiting)

    never_comes_round(references, unseen, waiting, path[at], path.get(at + 1) else end)
  }
}

// Whether this is a whole walk, over references that hadn't been seen before it.
spec fn is_walk(
  references: References,
  unseen: References,
  path: [PropertyId],
  end: PropertyId,
) -> Bool {
  is_path(references, path, end)
    and is_closed(references, unseen, path)
    and not unseen.has(end)
    and (every property in path { not unseen.has(property) })
    and every j in 0..path.size {
      every i in 0..j { path[i] != path[j] }
    }
}

spec fn reaches(references: References, start: PropertyId, end: PropertyId) -> Bool {
  opaque
  any hops: Hops {
    hops.count >= 0 and reached(references, start, hops.count) == end
  }
}

// How many references a chain has from here on.
pub spec fn chain_size(references: References, start: PropertyId) -> Int {
  opaque

  claim result >= 0

  count_reached(references, references.keys(), start)
}

spec fn count_reached(references: References, among: [PropertyId], start: PropertyId) -> Int {
  decreases among.size
  claim result >= 0

  last = among.last() else return 0
  count_reached(references, among[..among.size - 1], start) + Int(reaches(references, start, last))
}

proof fn reaches_fewer(
  references: References,
  among: [PropertyId],
  property: PropertyId,
  target: PropertyId,
) {
  require every end: PropertyId {
    not reaches(references, target, end) or reaches(references, property, end)
  }

  require reaches(references, property, property), not reaches(references, target, property)
  decreases among.size
  claim count_reached(references, among, target) + Int(among.has(property))
    <= count_reached(references, among, property)

  if among.size > 0 {
    reaches_fewer(references, among[..among.size - 1], property, target)
  }
}

// Outside a circle, each reference leads to a shorter chain.
pub proof fn chain_gets_shorter(references: References, property: PropertyId, target: PropertyId) {
  require references.get(property)?.target == target, not is_in_circle(references, property)
  claim chain_size(references, target) < chain_size(references, property)

  prove every end: PropertyId {
    if reaches(references, target, end) { reaches(references, property, end) and end != property }
  } by {
    prove every hops: Hops {
      if hops.count >= 0 and reached(references, target, hops.count) == end {
        reaches(references, property, end) and end != property
      }
    } by {
      hops_add(references, property, target, 1, hops.count)
    }
  }

  // The property reaches all that its target does, and itself as well.
  reaches_fewer(references, references.keys(), property, target)
}

pub proof fn only_references_circle(references: References, property: PropertyId) {
  claim references.has(property) or not is_in_circle(references, property)

  prove every hops: Hops {
    if not references.has(property) { not comes_back(references, property, hops) }
  } by {
    goes_nowhere(references, property, hops.count)
  }
}

proof fn goes_nowhere(references: References, property: PropertyId, count: Int) {
  require not references.has(property)
  decreases count
  claim count <= 0 or reached(references, property, count) is none

  if count > 0 { goes_nowhere(references, property, count - 1) }
}
