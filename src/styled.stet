// A tree whose nodes' styles are kept up to date as it's edited.

import ./node { Ends, Node }
import ./order { Order }
import ./rulebook { Rulebook, Touched }
import ./shape { Links, NodeError, NodeId, Place, Shape, last_stays_last, root, root_holds_all }
import ./steps { Index, StepId }
import ./style { Input, Style, survives_change, survives_ends }
import ./values { Candidate, Values, nothing_settles_to_nothing }

pub data Entry { node: Node, style: Style }

// `matched` counts the times that a node was matched against the selectors, and `settled` the times
// that its values then had to be worked out again.
pub data Work { matched: Int = 0, settled: Int = 0 }

pub type Styled {
  pub readonly shape: Shape,
  pub readonly work: Work = Work {},
  entries: Map<NodeId, Entry>,
  order: Order = Order.new(),
  // What each node's values were at the last report, if they've been settled again since.
  reported: Map<NodeId, Values> = Map(),
}
  claim every id: NodeId { @entries.has(id) == @shape.has(id) }
  claim every id: NodeId { @order.has(id) == @shape.has(id) }
  claim @shape.is_one_tree()
  claim every id, _ in @reported { @shape.has(id) }
  claim every method except [add, describe, remove] { @has_nodes_of(old self) }
  claim every method except [set_own] { @keeps_own(old self) }
  claim every method except [take_reported] { @keeps_baselines(old self) }

// Returns a tree of one node, for a rulebook that has no rules yet.
pub fn Styled.new(take node: Node) -> Styled {
  claim every id: NodeId {
    identical(result.node_of(id), if id == root { node } else { none })
  }

  claim every id: NodeId {
    result.baseline(id).settings.is_empty() and result.own_of(id).is_empty()
  }

  claim every book: Rulebook { not book.index.steps.is_empty() or result.is_fresh(book) }

  proof nothing_settles_to_nothing()
  Styled { shape: Shape.new(), entries: Map.of_pairs([(root, Entry { node, style: Style.new() })]) }
}

pub fn Styled.size(self) -> Size { @entries.size }

pub fn Styled.entry(self, id: NodeId) -> read Entry fails NodeError {
  @entries.get(id) else fail :unknown_node(id)
}

pub fn Styled.refuse_unknown(self, id: NodeId) fails NodeError {
  if not @entries.has(id) { fail :unknown_node(id) }
}

// Like entry, for an id that the tree itself gave, or that has been checked.
pub fn Styled.at(self, id: NodeId) -> read Entry {
  proved require @shape.has(id)

  @entries[id]
}

// Returns each node that has been settled again since the last call, with the values that it had
// then. The nodes are in the order they were added.
pub fn Styled.take_reported(edit self) -> List<(NodeId, Values)> {
  claim identical(@entries, old @entries) and identical(@shape, old @shape)
  claim every id, _ in @entries { @baseline(id) == @style_of(id).values }
  claim every (id, values) in result { @shape.has(id) and values == (old self).baseline(id) }
  claim every id, _ in @entries {
    @baseline(id) == (old self).baseline(id) or result.any(entry => entry.0 == id)
  }

  var reported = replace(edit @reported, Map()).into_list()
  reported.sort_by_int(entry => Int(entry.0))
  reported
}

pub fn Styled.add(edit self, book: Rulebook, place: Place, take node: Node) -> NodeId
    fails NodeError {
  claim if (old self).is_fresh(book) { @is_fresh(book) }
  claim if fails { identical(self, old self) }
  claim fails == ((old @shape).parent_at(place) is none)
  claim if succeeds {
    not (old @shape).has(result) and @shape.has_placed(result, place, old @shape)
  }

  claim if succeeds { @has_put(node, result, old self) }

  id = @shape.add(place)
  @order.place(@shape, id)
  @entries[id] = Entry { node, style: Style.new() }
  starts = @disturbed(book, id, old_links: none, new_links: @shape.at(id))
  proof others_keep_last(old self, self, book, id)
  proof others_stay_fresh(old self, self, book, starts, id)
  prove @keeps_own(old self)
  prove @has_put(old node, id, old self) and @keeps_baselines(old self)
  @spread(book, starts, unsettled: id)
  id
}

pub fn Styled.describe(edit self, book: Rulebook, id: NodeId, take node: Node) fails NodeError {
  claim if (old self).is_fresh(book) { @is_fresh(book) }
  claim if fails { identical(self, old self) }
  claim succeeds == @shape.has(id)
  claim identical(@shape, old @shape)
  claim if succeeds { @has_put(node, id, old self) }

  edit entry = @entries.get(id) else fail :unknown_node(id)
  entry.node = node
  proof others_stay_fresh(old self, self, book, stack_of([id]), none)
  @spread(book, stack_of([id]))
}

// Replaces all of a node's own declarations. Selectors can't see them, so the change only spreads
// to the descendants that inherit something else.
pub fn Styled.set_own(edit self, book: Rulebook, id: NodeId, take own: List<Candidate>) {
  proved require @shape.has(id)
  claim if (old self).is_fresh(book) { @is_fresh(book) }
  claim identical(@shape, old @shape)
  claim every each: NodeId {
    @own_of(each) == if each == id { own } else { (old self).own_of(each) }
  }

  @entries[id].style.own = own
  prove every other, _ in @entries { @input_of(other) == (old self).input_of(other) }
  prove if (old self).is_fresh(book) { @is_fresh_except(book, [id], id) }
  prove @keeps_baselines(old self) and @has_nodes_of(old self)
  var affected = List<NodeId>()
  @restyle(book, id, must_settle: true, edit affected)
  @spread(book, affected)
}

pub fn Styled.move(edit self, book: Rulebook, id: NodeId, place: Place) fails NodeError {
  claim if (old self).is_fresh(book) { @is_fresh(book) }
  claim if fails { identical(self, old self) }
  claim succeeds == (old @shape).can_move(id, place)
  claim if succeeds { @shape.has_placed(id, place, old @shape) }

  old_links = @shape.links_of(id)
  @shape.move(id, place)
  @order.place(@shape, id)
  starts = @disturbed(book, id, old_links, new_links: @shape.at(id))
  proof others_keep_last(old self, self, book, id)
  proof others_stay_fresh(old self, self, book, starts, none)
  @spread(book, starts)
}

pub fn Styled.remove(edit self, book: Rulebook, id: NodeId) -> List<NodeId> fails NodeError {
  claim if (old self).is_fresh(book) { @is_fresh(book) }
  claim if fails { identical(self, old self) }
  claim fails == (id == root or not (old @shape).has(id))
  claim if succeeds {
    @has_cut(id, result, old self) and @shape.keeps_others(id, old @shape)
  }

  old_links = @shape.links_of(id)
  removed = @shape.remove(id)
  for at, gone in removed {
    invariant every other: NodeId {
      identical(
        @entries.get(other),
        if removed[..at].has(other) { none } else { (old self).entries.get(other) },
      )
    }

    invariant every other: NodeId {
      @reported.get(other)
        == if removed[..at].has(other) { none } else { (old self).reported.get(other) }
    }

    invariant every other: NodeId {
      @order.has(other) == ((old @shape).has(other) and not removed[..at].has(other))
    }

    @entries.swap_remove(gone)
    @order.remove(gone)
    @reported.swap_remove(gone)
  }

  starts = @disturbed(book, id, old_links, new_links: none)
  proof others_keep_last(old self, self, book, id)
  proof others_stay_fresh(old self, self, book, starts, none)
  prove @has_cut(id, removed, old self) and @keeps_baselines(old self)
  @spread(book, starts)
  removed
}

// Restyles the nodes that a change of rules could affect. Finding where it starts takes a look at
// each node, but only tries the touched steps on it.
pub fn Styled.apply_rules(
  edit self,
  book: Rulebook,
  touched: Touched,
  earlier: ProofOnly<Rulebook>,
) {
  proved require @is_fresh(earlier), book.differs_by(earlier, touched)
  claim @is_fresh(book) and identical(@shape, old @shape)

  index = Index.of(touched)
  var due = Set<NodeId>(), affected = List<NodeId>()
  order = @shape.subtree(root)
  prove every id, _ in @entries { order.has(id) } by { root_holds_all(@shape, id) }
  for at, id in order {
    invariant identical(@shape, old @shape) and affected.is_empty() and @keeps_baselines(old self)
    invariant @has_nodes_of(old self) and @keeps_own(old self)
    invariant every other, entry in @entries {
      if order[..at].has(other) {
        entry.style.is_fresh(book, entry.node, @ends_of(other), @input_of(other))
      } else {
        entry.style.is_settled(earlier)
          and (due.has(other)
            or entry.style.is_fresh(earlier, entry.node, @ends_of(other), @input_of(other)))
      }
    }

    prove not order[..at].has(id)
    prove every fed: NodeId {
      not @shape.feeds(id, fed) or (fed != id and not order[..at].has(fed))
    } by {
      prove if @shape.feeds(id, fed) { order[at + 1..].has(fed) }
    }

    matches = index.matches(@entries[id].node, @ends_of(id), @input_of(id).context)
    proof survives_change(
      @entries[id].style,
      @entries[id].node,
      @ends_of(id),
      @input_of(id),
      earlier,
      book,
      touched,
      index,
      matches,
    )
    if due.swap_remove(id) or not matches.is_empty() {
      must_settle = matches.any(found => found.then is none)
      @restyle(book, id, must_settle, edit affected)
      due.extend(affected)
      affected.clear()
    }
  }
}

// Returns a stack of the nodes to restyle once this one has been added, moved or removed. It has no
// old links if it was added, and no new ones if it was removed.
fn Styled.disturbed(
  self,
  book: Rulebook,
  id: NodeId,
  old_links: Links?,
  new_links: Links?,
) -> List<NodeId> {
  proved require if new_links is not none { @shape.has(id) }
  proved require if old_links is some(links) and neighbor(book, links) is some(left) {
    @shape.has(left)
  }

  claim every each: NodeId {
    result.has(each)
      == ((old_links is some(links) and neighbor(book, links) == each)
        or (new_links is some(links) and (each == id or neighbor(book, links) == each)))
  }

  left_behind = if old_links is some(links) { neighbor(book, links) } else { none }
  links = new_links else return stack_of([left_behind])
  joined = neighbor(book, links)

  // Any order gives the same values. But a node that's restyled too early is handed what's about to
  // change, and could spread that over much of the tree, only for it to be undone.
  (first, second) = if links.next is none { (joined, some(id)) } else { (some(id), joined) }
  if left_behind is some(left) and @order.is_upstream(@shape, left, id) {
    stack_of([left_behind, first, second])
  } else {
    stack_of([first, second, left_behind])
  }
}

// Returns the one sibling that's affected when a node comes to these links or leaves them. That's
// the next, which is handed another input. If there's none, it's the previous, which stops being
// last or becomes so, but only if a rule can tell.
fn neighbor(book: Rulebook, links: Links) -> NodeId? {
  if links.next is none and book.index.tests_last_child() { links.previous } else { links.next }
}

// Restyles each node on a stack, along with all that it affects before going on to the next. An
// `unsettled` one has its values settled again when it first comes up, whatever it matches.
fn Styled.spread(edit self, book: Rulebook, take starts: List<NodeId>, unsettled: NodeId? = none) {
  spec was_ready = (old self).is_fresh_except(book, old starts, unsettled)

  proved require every id in starts { @shape.has(id) }
  proved require if unsettled is some(id) { starts.has(id) }
  claim if was_ready { @is_fresh(book) }
  claim identical(@shape, old @shape)

  var pending = starts, still_unsettled = unsettled
  while pending.pop() is some(id) {
    invariant if was_ready { @is_fresh_except(book, pending, still_unsettled) }
    invariant if still_unsettled is some(due) { pending.has(due) }
    invariant every each in pending { @shape.has(each) }
    invariant identical(@shape, old @shape) and @keeps_baselines(old self)
    invariant @has_nodes_of(old self) and @keeps_own(old self)
    decreases pending.sum(each => (old self).shape.reach(each))

    spec rest = pending
    must_settle = still_unsettled == id
    if must_settle { still_unsettled = none }
    @restyle(book, id, must_settle, edit pending)

    // What it pushed can reach fewer nodes than it could, so the loop ends.
    prove pending.sum(each => (old self).shape.reach(each))
      < rest.sum(each => (old self).shape.reach(each)) + (old self).shape.reach(id)
  }
}

// Returns a stack of the nodes that are there, with the first on top.
fn stack_of(nodes: [NodeId?]) -> List<NodeId> {
  claim every id: NodeId { result.has(id) == nodes.has(some(id)) }

  var stack = List<NodeId>()
  stack.reserve(nodes.size)
  for node in reverse nodes {
    if node is some(id) { stack.push(id) }
  }

  stack
}

// Restyles one node, and adds to `affected` the nodes that it now hands something else.
// `must_settle` is as for `Style.update`.
fn Styled.restyle(
  edit self,
  book: Rulebook,
  id: NodeId,
  must_settle: Bool,
  edit affected: List<NodeId>,
) {
  proved require @shape.has(id)
  claim identical(@shape, old @shape)
  claim every other: NodeId {
    other == id or identical(@entries.get(other), (old self).entries.get(other))
  }

  claim identical(@at(id).node, (old self).at(id).node)
  claim if must_settle
      or (old self).at(id).style
        .can_be_updated(book, @at(id).node, @ends_of(id), (old self).input_of(id)) {
    @at(id).style.is_fresh(book, @at(id).node, @ends_of(id), @input_of(id))
  }

  // Only the two nodes that this one feeds can be handed something else.
  claim every other, _ in @entries {
    affected.has(other) or @input_of(other) == (old self).input_of(other)
  }

  claim every each in affected { (old affected).has(each) or @shape.feeds(id, each) }
  claim affected.sum(each => (old self).shape.reach(each))
    < (old affected).sum(each => (old self).shape.reach(each)) + @shape.reach(id)
  claim if (old self).is_fresh_except(
    book,
    old affected + [id],
    if must_settle { id } else { none },
  ) {
    @is_fresh_except(book, affected, none)
  }

  // A new node can wait while another is restyled.
  claim every added: NodeId {
    if (old self).is_fresh_except(book, old affected + [id], added) {
      @is_fresh_except(book, affected, added)
    }
  }

  input = @input_of(id)
  links = @shape.at(id)
  edit entry = @entries[id]
  effects = entry.style.update(book, entry.node, ends_from(links), input, must_settle)
  @work.matched += 1
  if effects.old_values is some(values) {
    @work.settled += 1
    if not @reported.has(id) { @reported[id] = values }
  }

  if effects.affects_next_sibling and links.next is some(next) { affected.push(next) }
  if effects.affects_first_child and links.first_child is some(child) { affected.push(child) }
}

pub fn Styled.input_of(self, id: NodeId) -> Input {
  proved require @shape.has(id)

  links = @shape.at(id)
  if links.previous is some(previous) { return @entries[previous].style.for_next_sibling }
  if links.parent is some(parent) { return @entries[parent].style.for_first_child }
  Input.new()
}

pub fn Styled.ends_of(self, id: NodeId) -> Ends {
  proved require @shape.has(id)

  ends_from(@shape.at(id))
}

fn ends_from(links: Links) -> Ends {
  if links.parent is none { return Ends {} }
  Ends { is_first: links.previous is none, is_last: links.next is none }
}

// The claims are written in terms of these definitions, which are never compiled.

pub spec fn Styled.node_of(self, id: NodeId) -> Node? { @entries.get(id)?.node }

pub spec fn Styled.own_of(self, id: NodeId) -> [Candidate] {
  if @entries.get(id) is some(entry) { entry.style.own } else { [] }
}

pub spec fn Styled.keeps_own(self, before: Styled) -> Bool {
  every id: NodeId { not @shape.has(id) or @own_of(id) == before.own_of(id) }
}

pub spec fn Styled.has_nodes_of(self, before: Styled) -> Bool {
  every id: NodeId { identical(@node_of(id), before.node_of(id)) }
}

// Whether the nodes are those of `before`, but for this one.
pub spec fn Styled.has_put(self, node: Node, id: NodeId, before: Styled) -> Bool {
  every each: NodeId {
    identical(@node_of(each), if each == id { node } else { before.node_of(each) })
  }
}

// Whether the nodes are those of `before`, without `top` and its descendants, which are `removed`.
pub spec fn Styled.has_cut(self, top: NodeId, removed: [NodeId], before: Styled) -> Bool {
  every id: NodeId {
    removed.has(id) == before.shape.is_inside(id, top)
      and identical(@node_of(id), if removed.has(id) { none } else { before.node_of(id) })
  }
}

pub spec fn Styled.style_of(self, id: NodeId) -> Style {
  require @shape.has(id)

  @entries[id].style
}

// The values that a node had at the last report. One that wasn't there then had none.
pub spec fn Styled.baseline(self, id: NodeId) -> Values {
  @reported.get(id) else (@entries.get(id)?.style.values else Values.new())
}

pub spec fn Styled.keeps_baselines(self, before: Styled) -> Bool {
  every id: NodeId { not @shape.has(id) or @baseline(id) == before.baseline(id) }
}

// Whether every node has the style that follows from its description, its ends, its own
// declarations and what its parent or its previous sibling hands it. A fresh pass is just that
// calculation, from the root down.
pub spec fn Styled.is_fresh(self, book: Rulebook) -> Bool { @is_fresh_except(book, [], none) }

// A pending node may have another description, other ends or another input than it was styled with.
// An unsettled one has never been styled, was styled under other rules, or has had an own
// declaration set or cleared since.
spec fn Styled.is_fresh_except(
  self,
  book: Rulebook,
  pending: [NodeId],
  unsettled: NodeId?,
) -> Bool {
  opaque
  every id, entry in @entries {
    if unsettled != id {
      entry.style.is_settled(book)
        and (pending.has(id) or entry.style.is_fresh(book, entry.node, @ends_of(id), @input_of(id)))
    }
  }
}

// A style stays fresh as long as its node and the one that feeds it are the same, and no rule can
// tell that its ends aren't.
proof fn others_stay_fresh(
  before: Styled,
  tree: Styled,
  book: Rulebook,
  pending: [NodeId],
  added: NodeId?,
) {
  require every id, entry in tree.entries {
    if before.shape.has(id) { before.style_of(id) == entry.style } else { added == id }
  }

  require every id, entry in tree.entries {
    if added != id and not pending.has(id) {
      identical(before.node_of(id), some(entry.node))
        and before.shape.feeder(id) == tree.shape.feeder(id)
        and tree.keeps_last(book, id, before)
    }
  }

  claim if before.is_fresh(book) { tree.is_fresh_except(book, pending, added) }

  prove every id, entry in tree.entries {
    if before.is_fresh(book) and added != id and not pending.has(id) {
      entry.style.is_fresh(book, entry.node, tree.ends_of(id), tree.input_of(id))
    }
  } by {
    input = tree.input_of(id)
    prove before.input_of(id) == input
    survives_ends(entry.style, book, entry.node, before.ends_of(id), tree.ends_of(id), input)
  }
}

// Whether a node is a last child just if it was before, or else no rule cares.
spec fn Styled.keeps_last(self, book: Rulebook, id: NodeId, before: Styled) -> Bool {
  opaque
  not book.index.tests_last_child()
    or (@shape.has(id)
      and before.shape.has(id)
      and @ends_of(id).is_last == before.ends_of(id).is_last)
}

// `neighbor` finds every other node that an edit to this one has to restyle for being last.
proof fn others_keep_last(before: Styled, tree: Styled, book: Rulebook, id: NodeId) {
  require tree.shape.keeps_others(id, before.shape), tree.shape.keeps_children(id, before.shape)
  require every other, _ in tree.entries { other == id or before.shape.has(other) }
  claim every other, _ in tree.entries {
    other == id
      or tree.keeps_last(book, other, before)
      or (before.shape.has(id) and neighbor(book, before.shape.at(id)) == other)
      or (tree.shape.has(id) and neighbor(book, tree.shape.at(id)) == other)
  } by {
    if other != id
        and before.shape.before_last(id) != other
        and tree.shape.before_last(id) != other {
      last_stays_last(before.shape, tree.shape, id, other)
    }
  }
}
