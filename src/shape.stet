// Which node is where in the tree.
//
// Siblings are doubly linked, so adding or removing one costs the same however many there are.
// Nothing here recurses, so a tree may be as deep as it likes.

part proofs/shape

pub type NodeId = distinct Int

pub const root = NodeId(0)

pub type Place = first_in(NodeId) | last_in(NodeId) | before(NodeId) | after(NodeId)

pub type NodeError = unknown_node(NodeId) | beside_root | inside_itself | removing_root

pub NodeError is Shown {
  fn text(self) -> Text {
    match self {
      :unknown_node(id) => "node {id} isn't in the tree"
      :beside_root => "the root can't have siblings"
      :inside_itself => "a node can't be moved inside itself"
      :removing_root => "the root can't be removed"
    }
  }
}

pub data Links {
  parent: NodeId? = none,
  previous: NodeId? = none,
  next: NodeId? = none,
  first_child: NodeId? = none,
  last_child: NodeId? = none,
}

// A place between two of a parent's children, or at an end of them.
data Gap { parent: NodeId, previous: NodeId?, next: NodeId? }

pub type Shape { links: Map<NodeId, Links>, next_id: Int, levels: ProofOnly<Levels> }
  // Each of a node's links leads to another node, which links back to it.
  claim every id, links in @links { links.parent != id }
  claim every id, links in @links {
    if links.next is some(next) {
      @links.get(next) is some(other) and other.previous == id and other.parent == links.parent
    }
  }
  claim every id, links in @links {
    if links.previous is some(previous) { @links.get(previous) is some(other) and other.next == id }
  }
  claim every id, links in @links {
    if links.first_child is some(child) {
      @links.get(child) is some(other) and other.parent == id and other.previous is none
    }
  }
  claim every id, links in @links {
    if links.last_child is some(child) {
      @links.get(child) is some(other) and other.parent == id and other.next is none
    }
  }
  claim every _, links in @links { (links.first_child is none) == (links.last_child is none) }
  claim every id, links in @links {
    if links.parent is some(parent) {
      (links.previous is not none or @links.get(parent) is some(other) and other.first_child == id)
        and (links.next is not none or @links.get(parent) is some(other) and other.last_child == id)
        and Int(parent) < @next_id
    } else {
      links.previous is none and links.next is none
    }
  }
  claim every id, _ in @links { 0 <= Int(id) < @next_id }
  claim @links.get(root) is some(links) and links.parent is none
  // The links have no cycle, since a node's level is above its parent's and its previous sibling's.
  claim every id, links in @links {
    if links.parent is some(parent) { @links.has(parent) and @levels.of(parent) < @levels.of(id) }
  }
  claim every id, links in @links {
    if links.previous is some(previous) { @levels.of(previous) < @levels.of(id) }
  }
  claim every pub method {
    if (old self).is_one_tree() { @is_one_tree() }
  }

pub fn Shape.new() -> Shape {
  claim result.is_one_tree()
  claim every id: NodeId { result.has(id) == (id == root) }

  levels: ProofOnly<Levels> = proof_only(Levels { by_id: [], limit: 1 })
  Shape { links: Map.of_pairs([(root, Links {})]), next_id: 1, levels }
}

pub fn Shape.has(self, id: NodeId) -> Bool { @links.has(id) }

pub fn Shape.links_of(self, id: NodeId) -> Links fails NodeError {
  @links.get(id) else fail :unknown_node(id)
}

// Like links_of, for an id that the tree itself gave, or that has been checked.
pub fn Shape.at(self, id: NodeId) -> Links {
  proved require @has(id)

  @links[id]
}

pub fn Shape.children(self, id: NodeId) -> List<NodeId> fails NodeError {
  claim fails == not @has(id)
  claim if succeeds { @has_children(id, result) }

  var children = List<NodeId>(), next = @links_of(id).first_child
  while next is some(child) {
    invariant if next is some(due) { @above(due) == id and @before(due) == children.last() }
    invariant next
      == if children.last() is some(last) { @links.get(last)?.next } else { @at(id).first_child }
    invariant every at, each in children {
      @above(each) == id and @before(each) == children.get(at - 1)
    }

    decreases @reach(next)

    children.push(child)
    next = @at(child).next
  }

  prove every each: NodeId { @above(each) != id or children.has(each) } by {
    row_has_all(self, id, children, each)
  }

  children
}

// Returns a node and its descendants, with each after its parent and its earlier siblings.
pub fn Shape.subtree(self, top: NodeId) -> List<NodeId> {
  proved require @has(top)
  claim every id: NodeId { result.has(id) == (@has(id) and @is_inside(id, top)) }
  claim has_no_repeats(result)
  claim every at, id in result {
    every fed: NodeId {
      if @feeds(id, fed) and (id != top or @above(fed) == top) { result[at + 1..].has(fed) }
    }
  }

  var found = List<NodeId>(), pending: List<NodeId> = [top]
  while pending.pop() is some(id) {
    invariant found.has(top) or pending.has(top)
    invariant every each in found { @has(each) and @is_inside(each, top) }
    invariant every each in pending { @has(each) and @is_inside(each, top) and not found.has(each) }
    invariant has_no_repeats(found) and has_no_repeats(pending)
    invariant every fed: NodeId {
      if fed != top and (found.has(fed) or pending.has(fed)) {
        @feeder_id(fed) is some(feeder) and found.has(feeder)
      }
    }

    invariant every at, each in found {
      every fed: NodeId {
        if @feeds(each, fed) and (each != top or @above(fed) == top) {
          found[at + 1..].has(fed) or pending.has(fed)
        }
      }
    }

    decreases pending.sum(each => @reach(each))

    found.push(id)
    links = @at(id)
    if id != top and links.next is some(next) { pending.push(next) }
    if links.first_child is some(child) { pending.push(child) }
  }

  prove every id: NodeId { not @is_inside(id, top) or found.has(id) } by {
    walk_finds_all(self, found, top, id)
  }

  found
}

// Adds a node, with an id that has never been used.
pub fn Shape.add(edit self, place: Place) -> NodeId fails NodeError {
  claim if fails { identical(self, old self) }
  claim fails == ((old self).parent_at(place) is none)
  claim if succeeds {
    not (old self).has(result) and @has_placed(result, place, old self)
  }

  claim if succeeds {
    every id: NodeId { @has(id) == (id == result or (old self).has(id)) }
  }

  claim if succeeds {
    every id: NodeId {
      id == result or @at(result).next == id or @feeder(id) == (old self).feeder(id)
    }
  }

  gap = @gap_at(place)
  id = NodeId(@next_id)
  @next_id += 1
  @links[id] = Links {}
  proof new_leaf_holds_nothing(self, gap.parent, id)
  @attach(id, gap)
  prove @keeps_others(id, old self)
  id
}

// Moves a node, along with its descendants.
pub fn Shape.move(edit self, id: NodeId, place: Place) fails NodeError {
  proved require @is_one_tree()
  claim if fails { identical(self, old self) }
  claim succeeds == (old self).can_move(id, place)
  claim if succeeds { @has_placed(id, place, old self) }
  claim every other: NodeId { @has(other) == (old self).has(other) }
  claim if succeeds {
    every other: NodeId {
      other == id
        or @at(id).next == other
        or (old self).at(id).next == other
        or @feeder(other) == (old self).feeder(other)
    }
  }

  if not @has(id) { fail :unknown_node(id) }
  gap = @gap_at(place)
  proof root_holds_all(self, gap.parent)
  if @is_within(gap.parent, id) { fail :inside_itself }
  if gap.previous == id or gap.next == id { return }  // It's already there.
  @detach(id)

  // The new parent is still outside the node, since no other node has changed parents.
  proof same_parents_same_inside(old self, self, gap.parent, id)
  @attach(id, gap)
  prove @keeps_others(id, old self)
}

// Removes a node and its descendants, and returns them.
pub fn Shape.remove(edit self, id: NodeId) -> List<NodeId> fails NodeError {
  proved require @is_one_tree()
  claim if fails { identical(self, old self) }
  claim fails == (id == root or not (old self).has(id))
  claim if succeeds {
    every other: NodeId { result.has(other) == (old self).is_inside(other, id) }
  }

  claim if succeeds { @keeps_others(id, old self) }
  claim if succeeds and (old self).at(id).next is some(next) { @has(next) }
  claim if succeeds {
    every other: NodeId {
      @has(other) == ((old self).has(other) and not result.has(other))
    }
  }

  claim if succeeds {
    every other: NodeId {
      not @has(other)
        or (old self).at(id).next == other
        or @feeder(other) == (old self).feeder(other)
    }
  }

  if @links_of(id).parent is none { fail :removing_root }
  removed = @subtree(id)
  @detach(id)
  for at, gone in reverse removed {
    invariant every other: NodeId {
      @has(other) == ((old self).has(other) and not removed[at..].has(other))
    }

    invariant every other: NodeId {
      not @has(other)
        or other == id
        or (old self).at(id).next == other
        or @feeder(other) == (old self).feeder(other)
    }

    invariant every other: NodeId {
      not @has(other) or other == id or @above(other) == (old self).above(other)
    }

    invariant every other: NodeId {
      not @has(other) or other == id or @before(other) == (old self).before_ignoring(other, id)
    }

    invariant not @has(id) or @above(id) is none
    invariant every feeder: NodeId {
      every fed: NodeId {
        if removed.has(feeder) and @feeds(feeder, fed) {
          (old self).feeds(feeder, fed) and (feeder != id or (old self).above(fed) == id)
        }
      }
    }

    prove every fed: NodeId { not @feeds(gone, fed) } by {
      prove if @feeds(gone, fed) { removed[at + 1..].has(fed) }
    }

    @remove_last_leaf(gone)
  }

  removed
}

fn Shape.remove_last_leaf(edit self, id: NodeId) {
  proved require id != root, @has(id), every fed: NodeId { not @feeds(id, fed) }
  claim every feeder: NodeId {
    every fed: NodeId { not @feeds(feeder, fed) or (old self).feeds(feeder, fed) }
  }

  claim every other: NodeId { other == id or @above(other) == (old self).above(other) }
  claim every other: NodeId { @has(other) == (other != id and (old self).has(other)) }
  claim every other: NodeId { other == id or @feeder(other) == (old self).feeder(other) }

  prove if @at(id).first_child is some(child) { @feeds(id, child) }
  prove if @at(id).next is some(next) { @feeds(id, next) }
  @detach(id)
  prove every other: NodeId { @above(other) != id } by { parent_has_child(self, other) }
  @links.swap_remove(id)
}

fn Shape.gap_at(self, place: Place) -> Gap fails NodeError {
  claim fails == (@parent_at(place) is none)
  claim if succeeds { @has_gap(result) and @parent_at(place) == result.parent }

  match place {
    :first_in(parent) => Gap { parent, previous: none, next: @links_of(parent).first_child }
    :last_in(parent) => Gap { parent, previous: @links_of(parent).last_child, next: none }
    :before(id) => Gap { parent: @parent_of(id), previous: @at(id).previous, next: id }
    :after(id) => Gap { parent: @parent_of(id), previous: id, next: @at(id).next }
  }
}

fn Shape.parent_of(self, id: NodeId) -> NodeId fails NodeError {
  @links_of(id).parent else fail :beside_root
}

fn Shape.is_within(self, id: NodeId, top: NodeId) -> Bool {
  proved require @has(id)
  claim result == @is_inside(id, top)

  var at = id
  while at != top {
    invariant @has(at) and @is_inside(at, top) == @is_inside(id, top)
    decreases @level(at)

    at = @at(at).parent else return false
  }

  true
}

fn Shape.attach(edit self, id: NodeId, gap: Gap) {
  proved require @has(id) and @at(id).parent is none and @has_gap(gap)
  proved require id != root and not @is_inside(gap.parent, id)
  claim every other: NodeId {
    @above(other) == if other == id { gap.parent } else { (old self).above(other) }
  }

  claim every other: NodeId { @has(other) == (old self).has(other) }
  claim every other: NodeId {
    other == id or @before_ignoring(other, id) == (old self).before(other)
  }

  claim @at(id).next == gap.next and @at(id).previous == gap.previous
  claim every other: NodeId {
    other == id or gap.next == other or @feeder(other) == (old self).feeder(other)
  }

  levels: ProofOnly<Levels> = proof_only(@levels_with(id, gap.previous else gap.parent))
  proof levels_still_rise(self, id, gap, levels)
  @links[id] = Links { ..@at(id), parent: gap.parent, previous: gap.previous, next: gap.next }
  join(edit @links, gap.parent, gap.previous, id)
  join(edit @links, gap.parent, id, gap.next)
  @levels = levels
}

fn Shape.detach(edit self, id: NodeId) {
  proved require @has(id)
  claim every other: NodeId {
    @above(other) == if other == id { none } else { (old self).above(other) }
  }

  claim every other: NodeId {
    @before(other) == if other == id { none } else { (old self).before_ignoring(other, id) }
  }

  claim every other: NodeId { @has(other) == (old self).has(other) }
  claim every other: NodeId {
    other == id or (old self).at(id).next == other or @feeder(other) == (old self).feeder(other)
  }

  claim every feeder: NodeId {
    every fed: NodeId {
      if @feeds(feeder, fed) {
        (old self).feeds(feeder, fed)
          or ((old self).feeds(feeder, id) and (old self).feeds(id, fed))
      }
    }
  }

  claim every gap: Gap {
    if (old self).has_gap(gap) and gap.previous != id and gap.next != id { @has_gap(gap) }
  }

  links = @at(id)
  parent = links.parent else return
  join(edit @links, parent, links.previous, links.next)
  @links[id] = Links { ..links, parent: none, previous: none, next: none }
}

// Makes two children neighbors. Either may be none, for that end of the parent's children.
fn join(edit links: Map<NodeId, Links>, parent: NodeId, left: NodeId?, right: NodeId?) {
  proved require links.has(left else parent), links.has(right else parent)
  claim every id: NodeId { links.has(id) == (old links).has(id) }
  claim every id: NodeId {
    if (old links).get(id) is some(was) {
      links.get(id) == Links {
        parent: was.parent,
        previous: if right == id { left } else { was.previous },
        next: if left == id { right } else { was.next },
        first_child: if id == parent and left is none { right } else { was.first_child },
        last_child: if id == parent and right is none { left } else { was.last_child },
      }
    }
  }

  if left is some(id) { links[id].next = right } else { links[parent].first_child = right }
  if right is some(id) { links[id].previous = left } else { links[parent].last_child = left }
}

// The claims are written in terms of these definitions, which are never compiled.

// The node that hands a node its input, and how the two are related.
pub spec type Feeder = previous_sibling(NodeId) | parent(NodeId)

pub spec fn Shape.feeder(self, id: NodeId) -> Feeder? {
  links = try @links.get(id)
  if links.previous is some(previous) {
    :previous_sibling(previous)
  } else {
    :parent(try links.parent)
  }
}

pub spec fn Shape.feeder_id(self, id: NodeId) -> NodeId? {
  match try @feeder(id) {
    :previous_sibling(feeder) | :parent(feeder) => feeder
  }
}

// Whether `fed` is a node's first child or its next sibling.
pub spec fn Shape.feeds(self, id: NodeId, fed: NodeId) -> Bool {
  @links.get(id) is some(links) and (links.first_child == fed or links.next == fed)
}

// How many nodes can be reached from this one by going to first children and next siblings.
pub spec fn Shape.reach(self, start: NodeId?) -> Int {
  decreases if start is some(id) { @levels.limit - @level(id) } else { 0 }
  claim result >= 0

  first = start else return 0
  links = @links.get(first) else return 0
  1 + @reach(links.first_child) + @reach(links.next)
}

pub spec fn has_no_repeats(ids: [NodeId]) -> Bool {
  every j in 0..ids.size {
    every i in 0..j { ids[i] != ids[j] }
  }
}

// Returns a node's parent, or none if it has none or isn't there.
pub spec fn Shape.above(self, id: NodeId) -> NodeId? { @links.get(id)?.parent }

// The same, for its previous sibling.
pub spec fn Shape.before(self, id: NodeId) -> NodeId? { @links.get(id)?.previous }

// Returns the parent that a node at this place would have, or none if there's no such place.
pub spec fn Shape.parent_at(self, place: Place) -> NodeId? {
  match place {
    :first_in(parent) | :last_in(parent) => if @has(parent) { parent } else { none }
    :before(sibling) | :after(sibling) => @above(sibling)
  }
}

// Whether these are all of a node's children, in order.
pub spec fn Shape.has_children(self, id: NodeId, children: [NodeId]) -> Bool {
  is_in_order = every at, child in children { @before(child) == children.get(at - 1) }
  is_in_order and every each: NodeId { children.has(each) == (@above(each) == id) }
}

pub spec fn Shape.can_move(self, id: NodeId, place: Place) -> Bool {
  @has(id) and @parent_at(place) is some(parent) and not @is_inside(parent, id)
}

// Whether a node is now at that place, and no other has moved.
pub spec fn Shape.has_placed(self, id: NodeId, place: Place, earlier: Shape) -> Bool {
  links = @links.get(id) else return false
  is_in_order = match place {
    :first_in(_) => links.previous is none
    :last_in(_) => links.next is none
    :before(sibling) | :after(sibling) if sibling == id => links.previous == earlier.before(id)
    :before(sibling) => links.next == sibling
    :after(sibling) => links.previous == sibling
  }

  is_in_order and links.parent == earlier.parent_at(place) and @keeps_others(id, earlier)
}

// Whether every node that's still here, but for this one, has the parent that it had, and is in the
// same order among its siblings.
pub spec fn Shape.keeps_others(self, id: NodeId, earlier: Shape) -> Bool {
  opaque
  every other: NodeId {
    if other != id and @has(other) {
      @above(other) == earlier.above(other)
        and @before_ignoring(other, id) == earlier.before_ignoring(other, id)
    }
  }
}

// Whether no node but this one has gone from a parent that's still here.
pub spec fn Shape.keeps_children(self, id: NodeId, earlier: Shape) -> Bool {
  every other: NodeId {
    if other != id and earlier.above(other) is some(parent) and @has(parent) { @has(other) }
  }
}

// Returns the sibling just before a node, if that node comes last.
pub spec fn Shape.before_last(self, id: NodeId) -> NodeId? {
  if @links.get(id)?.next is none { @before(id) } else { none }
}

spec fn Shape.before_ignoring(self, id: NodeId, ignored: NodeId) -> NodeId? {
  if @before(id) == ignored { @before(ignored) } else { @before(id) }
}

// A node has no parent while it's being moved or removed, but between edits only the root lacks
// one.
pub spec fn Shape.is_one_tree(self) -> Bool {
  every id: NodeId { not @has(id) or id == root or @above(id) is not none }
}

// Whether a node is `top` or one of its descendants.
pub spec fn Shape.is_inside(self, id: NodeId, top: NodeId) -> Bool {
  decreases @level(id)
  claim if result { @level(top) <= @level(id) }

  id == top or @above(id) is some(parent) and @is_inside(parent, top)
}

pub spec fn Shape.level(self, id: NodeId) -> Int { @levels.of(id) }
