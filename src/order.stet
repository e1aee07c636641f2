// Which of two nodes comes first, without a walk along their siblings.
//
// Each node has a number, and a parent's children have rising ones. The answer only decides which
// nodes are restyled first, so a wrong one would cost time but change no value.

import ./shape { NodeId, Shape, root }

// Numbers are only ever subtracted from each other, so they're free to wrap around.
pub type Order { numbers: Map<NodeId, Int> }

// The distance between neighbors, where there's room.
const spacing = 1 << 20

pub fn Order.new() -> Order {
  claim every id: NodeId { result.has(id) == (id == root) }

  Order { numbers: Map.of_pairs([(root, 0)]) }
}

// Numbers a node that has just been added or moved.
pub fn Order.place(edit self, shape: Shape, id: NodeId) {
  proved require shape.has(id),
    every other: NodeId { other == id or @has(other) == shape.has(other) }
  claim every each: NodeId { @has(each) == shape.has(each) }

  links = shape.at(id)
  @numbers[id] = 0
  previous = links.previous else {
    if links.next is some(next) { @numbers[id] = @numbers[next] -% spacing }
    return
  }

  // If there's no room, later siblings are spread out too, until there's more room between each two
  // than there are of them. That's Dietz and Sleator's rule, and renumbers O(log n) on average.
  var number = @numbers[previous], step = spacing
  var run: List<NodeId> = [id], next = links.next
  while next is some(sibling) {
    invariant every each in run { shape.has(each) }
    invariant if next is some(due) { shape.has(due) }
    decreases shape.reach(next)

    room = (@numbers[sibling] -% number) / (run.size + 1)
    if room > run.size {
      step = room
      break
    }

    run.push(sibling)
    next = shape.at(sibling).next
  }

  for each in run {
    invariant every other: NodeId { @has(other) == shape.has(other) }

    number = number +% step
    @numbers[each] = number
  }
}

pub fn Order.remove(edit self, id: NodeId) {
  claim every each: NodeId { @has(each) == (each != id and (old self).has(each)) }

  @numbers.swap_remove(id)
}

// Whether `first` is `second`, one of its ancestors, or an earlier sibling of one of those. No
// other node's style can affect that of `second`.
pub fn Order.is_upstream(self, shape: Shape, first: NodeId, second: NodeId) -> Bool {
  proved require shape.has(first), shape.has(second), every id: NodeId { @has(id) == shape.has(id) }

  var sibling = second
  while shape.at(sibling).parent != shape.at(first).parent {
    decreases shape.level(sibling)

    sibling = shape.at(sibling).parent else return false
  }

  @numbers[sibling] -% @numbers[first] >= 0
}

pub spec fn Order.has(self, id: NodeId) -> Bool { @numbers.has(id) }
