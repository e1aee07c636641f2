// Why the links stay free of cycles, and why walks over them find every node.

part of shape

spec fn Shape.has_gap(self, gap: Gap) -> Bool {
  has_left = if gap.previous is some(id) {
    @links.get(id) is some(left) and left.parent == gap.parent and left.next == gap.next
  } else {
    @links.get(gap.parent) is some(parent) and parent.first_child == gap.next
  }

  has_right = if gap.next is some(id) {
    @links.get(id) is some(right) and right.parent == gap.parent and right.previous == gap.previous
  } else {
    @links.get(gap.parent) is some(parent) and parent.last_child == gap.previous
  }

  has_left and has_right
}

// A number for each node, which only proofs have.
spec type Levels { by_id: List<Int>, limit: Int }
  claim @limit > 0 and every level in @by_id { 0 <= level < @limit }

spec fn Levels.of(self, id: NodeId) -> Int {
  claim 0 <= result < @limit

  @by_id.get(Int(id)) else 0
}

// Returns the levels after making room just above `feeder` for `top` and its descendants.
spec fn Shape.levels_with(self, top: NodeId, feeder: NodeId) -> Levels {
  opaque

  claim every id: NodeId {
    not @has(id) or result.of(id) == @raised_level(id, top, feeder)
  }

  by_id = range_list(0, @next_id).map(number => @raised_level(NodeId(number), top, feeder))
  Levels { by_id, limit: 2 * @levels.limit }
}

proof fn levels_still_rise(shape: Shape, top: NodeId, gap: Gap, levels: Levels) {
  require shape.has(top), shape.above(top) is none, shape.has_gap(gap)
  require not shape.is_inside(gap.parent, top)
  require levels == shape.levels_with(top, gap.previous else gap.parent)
  claim every id, links in shape.links {
    if links.parent is some(parent) { levels.of(parent) < levels.of(id) }
  }

  claim every id, links in shape.links {
    if links.previous is some(previous) { levels.of(previous) < levels.of(id) }
  }

  claim levels.of(gap.parent) < levels.of(top)
  claim if gap.previous is some(previous) { levels.of(previous) < levels.of(top) }
  claim if gap.next is some(next) { levels.of(top) < levels.of(next) }

  prove every id, links in shape.links {
    if links.parent is some(parent) { shape.is_inside(id, top) == shape.is_inside(parent, top) }
  }
}

spec fn Shape.raised_level(self, id: NodeId, top: NodeId, feeder: NodeId) -> Int {
  claim 0 <= result < 2 * @levels.limit

  if @is_inside(id, top) { return @level(feeder) + 1 + @level(id) }
  if @level(id) > @level(feeder) { @level(id) + @levels.limit } else { @level(id) }
}

proof fn new_leaf_holds_nothing(shape: Shape, id: NodeId, leaf: NodeId) {
  require id != leaf, every other: NodeId { shape.above(other) != leaf }
  decreases shape.level(id)
  claim not shape.is_inside(id, leaf)

  if shape.above(id) is some(parent) { new_leaf_holds_nothing(shape, parent, leaf) }
}

proof fn same_parents_same_inside(a: Shape, b: Shape, id: NodeId, top: NodeId) {
  require every other: NodeId { other == top or a.above(other) == b.above(other) }
  decreases a.level(id)
  claim a.is_inside(id, top) == b.is_inside(id, top)

  if a.above(id) is some(parent) { same_parents_same_inside(a, b, parent, top) }
}

proof fn parent_has_child(shape: Shape, id: NodeId) {
  decreases shape.level(id)
  claim if shape.above(id) is some(parent) { shape.at(parent).first_child is not none }

  if shape.links.get(id)?.previous is some(previous) { parent_has_child(shape, previous) }
}

// Following parents from any node leads to the root.
pub proof fn root_holds_all(shape: Shape, id: NodeId) {
  require shape.is_one_tree(), shape.has(id)
  decreases shape.level(id)
  claim shape.is_inside(id, root)

  if shape.above(id) is some(parent) { root_holds_all(shape, parent) }
}

proof fn walk_finds_all(shape: Shape, found: [NodeId], top: NodeId, id: NodeId) {
  require found.has(top)
  require every feeder in found {
    every fed: NodeId {
      if shape.feeds(feeder, fed) and (feeder != top or shape.above(fed) == top) { found.has(fed) }
    }
  }

  decreases shape.level(id)
  claim if shape.is_inside(id, top) { found.has(id) }

  if id != top and shape.is_inside(id, top) and shape.feeder_id(id) is some(feeder) {
    walk_finds_all(shape, found, top, feeder)
  }
}

proof fn row_has_all(shape: Shape, parent: NodeId, row: [NodeId], id: NodeId) {
  require shape.has(parent),
    every at, each in row {
      shape.above(each) == parent and shape.before(each) == row.get(at - 1)
    }

  require if row.last() is some(last) {
    shape.at(last).next is none
  } else {
    shape.at(parent).first_child is none
  }

  decreases shape.level(id)
  claim shape.above(id) != parent or row.has(id)

  if shape.above(id) == parent {
    if shape.before(id) is some(previous) {
      row_has_all(shape, parent, row, previous)
    } else {
      prove row[0] == id
    }
  }
}

// When one node comes, moves or goes, only a sibling just before it can become or stop being last.
pub proof fn last_stays_last(earlier: Shape, shape: Shape, id: NodeId, other: NodeId) {
  require shape.keeps_others(id, earlier), other != id, earlier.has(other), shape.has(other)
  require shape.keeps_children(id, earlier)
  require earlier.before_last(id) != other, shape.before_last(id) != other
  claim (shape.at(other).next is none) == (earlier.at(other).next is none)
  claim shape.above(other) == earlier.above(other)

  if earlier.at(other).next is some(next) {
    follower = if next == id { earlier.at(id).next else id } else { next }
    prove follower != id and earlier.before_ignoring(follower, id) == other
  }
}

pub proof fn row_has_ends(shape: Shape, parent: NodeId, row: [NodeId]) {
  require shape.has(parent), shape.has_children(parent, row)
  claim shape.at(parent).first_child == row.first() and shape.at(parent).last_child == row.last()

  // Every child but the last has a next sibling, so no other can be the parent's last.
  prove every at in 1..row.size { shape.at(row[at - 1]).next == row[at] }
}
