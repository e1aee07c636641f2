// Which node is where in the tree.
//
// Siblings are doubly linked, so adding or removing one costs the same however many there are.
// Nothing here recurses, so a tree may be as deep as it likes.

pub type NodeId = distinct Int

pub const root = NodeId(0)

pub type Place = first_in(NodeId) | last_in(NodeId) | before(NodeId) | after(NodeId)

pub type NodeError = unknown_node(NodeId) | beside_root | inside_itself | removing_root

pub NodeError is Shown {
  fn text(self) -> Text {
    match self {
      :unknown_node(id) => "node {id} isn't in the tree"
      :beside_root => "the root can't have siblings"
      :inside_itself => "a node can't be moved inside itself"
      :removing_root => "the root can't be removed"
    }
  }
}

pub data Links {
  parent: NodeId? = none,
  previous: NodeId? = none,
  next: NodeId? = none,
  first_child: NodeId? = none,
  last_child: NodeId? = none,
}

// A place between two of a parent's children, or at an end of them.
data Gap { parent: NodeId, previous: NodeId?, next: NodeId? }

pub type Shape { links: Map<NodeId, Links>, next_id: Int }
  // Each of a node's links leads to another node, which links back to it.
  claim every id, links in @links { links.parent != id }
  claim every id, links in @links {
    if links.next is some(next) {
      @links.get(next) is some(other) and other.previous == id and other.parent == links.parent
    }
  }
  claim every id, links in @links {
    if links.previous is some(previous) { @links.get(previous) is some(other) and other.next == id }
  }
  claim every id, links in @links {
    if links.first_child is some(child) {
      @links.get(child) is some(other) and other.parent == id and other.previous is none
    }
  }
  claim every id, links in @links {
    if links.last_child is some(child) {
      @links.get(child) is some(other) and other.parent == id and other.next is none
    }
  }
  claim every _, links in @links { (links.first_child is none) == (links.last_child is none) }
  claim every id, links in @links {
    if links.parent is some(parent) {
      (links.previous is not none or @links.get(parent) is some(other) and other.first_child == id)
        and (links.next is not none or @links.get(parent) is some(other) and other.last_child == id)
        and Int(parent) < @next_id
    } else {
      links.previous is none and links.next is none
    }
  }
  claim every id, _ in @links { Int(id) < @next_id }

pub fn Shape.new() -> Shape {
  Shape { links: Map.of_pairs([(root, Links {})]), next_id: 1 }
}

pub fn Shape.has(self, id: NodeId) -> Bool { @links.has(id) }

pub fn Shape.links_of(self, id: NodeId) -> Links fails NodeError {
  @links.get(id) else fail :unknown_node(id)
}

// Like links_of, for an id that the tree itself gave, or that has been checked.
pub fn Shape.at(self, id: NodeId) -> Links { @links[id] }

pub fn Shape.children(self, id: NodeId) -> List<NodeId> fails NodeError {
  var children = List<NodeId>(), next = @links_of(id).first_child
  while next is some(child) {
    children.push(child)
    next = @at(child).next
  }

  children
}

// Returns a node and its descendants, with each after its parent and its earlier siblings.
pub fn Shape.subtree(self, top: NodeId) -> List<NodeId> {
  claim result.has(top)

  var found = List<NodeId>(), pending: List<NodeId> = [top]
  while pending.pop() is some(id) {
    invariant found.has(top) or pending.has(top)

    found.push(id)
    links = @at(id)
    if id != top and links.next is some(next) { pending.push(next) }
    if links.first_child is some(child) { pending.push(child) }
  }

  found
}

// Whether `first` is `second`, one of its ancestors, or an earlier sibling of one of those. No
// other node can affect the style of `second`.
pub fn Shape.is_upstream(self, first: NodeId, second: NodeId) -> Bool {
  var sibling = second
  while @at(sibling).parent != @at(first).parent { sibling = @at(sibling).parent else return false }

  // Walking on from both costs no more than the distance between them, whichever comes first.
  var from_first = first, from_sibling = sibling
  while from_first != sibling {
    from_first = @at(from_first).next else return false
    from_sibling = @at(from_sibling).next else return true
    if from_sibling == first { return false }
  }

  true
}

// Adds a node, with an id that has never been used.
pub fn Shape.add(edit self, place: Place) -> NodeId fails NodeError {
  claim if fails { identical(self, old self) }
  claim if succeeds { not (old self).has(result) }
  claim if succeeds {
    every id: NodeId { @has(id) == (id == result or (old self).has(id)) }
  }

  claim if succeeds {
    every id: NodeId {
      id == result or @at(result).next == id or @feeder(id) == (old self).feeder(id)
    }
  }

  gap = @gap_at(place)
  id = NodeId(@next_id)
  @next_id += 1
  @links[id] = Links {}
  @attach(id, gap)
  id
}

// Moves a node, along with its descendants.
pub fn Shape.move(edit self, id: NodeId, place: Place) fails NodeError {
  claim if fails { identical(self, old self) }
  claim every other: NodeId { @has(other) == (old self).has(other) }
  claim if succeeds {
    every other: NodeId {
      other == id
        or @at(id).next == other
        or (old self).at(id).next == other
        or @feeder(other) == (old self).feeder(other)
    }
  }

  _ = @links_of(id)
  gap = @gap_at(place)
  if @is_within(gap.parent, id) { fail :inside_itself }
  if gap.previous == id or gap.next == id { return }  // It's already there.
  @detach(id)
  @attach(id, gap)
}

// Removes a node and its descendants, and returns them.
pub fn Shape.remove(edit self, id: NodeId) -> List<NodeId> fails NodeError {
  claim if fails { identical(self, old self) }
  claim if succeeds {
    every other: NodeId {
      @has(other) == ((old self).has(other) and not result.has(other))
    }
  }

  claim if succeeds {
    every other: NodeId {
      not @has(other)
        or (old self).at(id).next == other
        or @feeder(other) == (old self).feeder(other)
    }
  }

  if @links_of(id).parent is none { fail :removing_root }
  removed = @subtree(id)
  @detach(id)
  for at, gone in reverse removed {
    invariant every other: NodeId {
      @has(other) == ((old self).has(other) and not removed[at..].has(other))
    }

    invariant every other: NodeId {
      not @has(other)
        or other == id
        or (old self).at(id).next == other
        or @feeder(other) == (old self).feeder(other)
    }

    @remove_last_leaf(gone)
  }

  removed
}

fn Shape.remove_last_leaf(edit self, id: NodeId) {
  require @has(id), @at(id).first_child is none, @at(id).next is none
  claim every other: NodeId { @has(other) == (other != id and (old self).has(other)) }
  claim every other: NodeId { other == id or @feeder(other) == (old self).feeder(other) }

  @detach(id)
  @links.swap_remove(id)
}

fn Shape.gap_at(self, place: Place) -> Gap fails NodeError {
  claim if succeeds { @has_gap(result) }

  match place {
    :first_in(parent) => Gap { parent, previous: none, next: @links_of(parent).first_child }
    :last_in(parent) => Gap { parent, previous: @links_of(parent).last_child, next: none }
    :before(id) => Gap { parent: @parent_of(id), previous: @at(id).previous, next: id }
    :after(id) => Gap { parent: @parent_of(id), previous: id, next: @at(id).next }
  }
}

fn Shape.parent_of(self, id: NodeId) -> NodeId fails NodeError {
  @links_of(id).parent else fail :beside_root
}

fn Shape.is_within(self, id: NodeId, top: NodeId) -> Bool {
  claim if id == top { result }

  var at = id
  while at != top { at = @at(at).parent else return false }

  true
}

fn Shape.attach(edit self, id: NodeId, gap: Gap) {
  proved require @has(id) and @at(id).parent is none and @has_gap(gap)
  proved require gap.parent != id
  claim every other: NodeId { @has(other) == (old self).has(other) }
  claim @at(id).next == gap.next
  claim every other: NodeId {
    other == id or gap.next == other or @feeder(other) == (old self).feeder(other)
  }

  @links[id] = Links { ..@at(id), parent: gap.parent, previous: gap.previous, next: gap.next }
  join(edit @links, gap.parent, gap.previous, id)
  join(edit @links, gap.parent, id, gap.next)
}

fn Shape.detach(edit self, id: NodeId) {
  proved require @has(id)
  claim every other: NodeId { @has(other) == (old self).has(other) }
  claim every other: NodeId {
    other == id or (old self).at(id).next == other or @feeder(other) == (old self).feeder(other)
  }

  links = @at(id)
  parent = links.parent else return
  join(edit @links, parent, links.previous, links.next)
  @links[id] = Links { ..links, parent: none, previous: none, next: none }
}

// Makes two children neighbors. Either may be none, for that end of the parent's children.
fn join(edit links: Map<NodeId, Links>, parent: NodeId, left: NodeId?, right: NodeId?) {
  claim every id: NodeId { links.has(id) == (old links).has(id) }
  claim every id: NodeId {
    if (old links).get(id) is some(was) {
      links.get(id) == Links {
        parent: was.parent,
        previous: if right == id { left } else { was.previous },
        next: if left == id { right } else { was.next },
        first_child: if id == parent and left is none { right } else { was.first_child },
        last_child: if id == parent and right is none { left } else { was.last_child },
      }
    }
  }

  if left is some(id) { links[id].next = right } else { links[parent].first_child = right }
  if right is some(id) { links[id].previous = left } else { links[parent].last_child = left }
}

// The claims are written in terms of these definitions, which are never compiled.

// The node that hands a node its input, and how the two are related.
pub type Feeder = previous_sibling(NodeId) | parent(NodeId)

pub fn Shape.feeder(self, id: NodeId) -> Feeder? {
  links = try @links.get(id)
  if links.previous is some(previous) {
    :previous_sibling(previous)
  } else {
    :parent(try links.parent)
  }
}

spec fn Shape.has_gap(self, gap: Gap) -> Bool {
  has_left = if gap.previous is some(id) {
    @links.get(id) is some(left) and left.parent == gap.parent and left.next == gap.next
  } else {
    @links.get(gap.parent) is some(parent) and parent.first_child == gap.next
  }

  has_right = if gap.next is some(id) {
    @links.get(id) is some(right) and right.parent == gap.parent and right.previous == gap.previous
  } else {
    @links.get(gap.parent) is some(parent) and parent.last_child == gap.previous
  }

  has_left and has_right
}
