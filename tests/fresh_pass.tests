// Makes the same random edits to a Tree and to the model, and compares them after each.

import cascade { Declared, Node, NodeId, Place, Reference, Rule, RuleId, Tree, root }
import random { Rng }
import ./model {
  Check, Model, Part, PlainRule, Snapshot, inheritable, layers, parts_text, properties,
}

type World {
  tree: Tree<Int>,
  model: Model,
  rng: Rng,
  reported: Snapshot = Map(),
  removed_nodes: List<NodeId> = [],
  removed_rules: List<RuleId> = [],
  // The last edit's own node, and those that it gave another parent or previous sibling. If a rule
  // has :last-child, also those that it put a last child after, or took one from after.
  disturbed: List<NodeId> = [],
}

// All that a node's values are worked out from: the selectors that match it, as a rule's version
// and a position in its list, the versions of its own declarations, and where each value that it
// inherits is written, as a version and a position.
data Causes {
  selectors: Set<(Int, Int)> = Set(),
  own: Set<Int>,
  inherited: Map<Text, (Int, Int)> = Map(),
}

// All that could make a node worth matching again. A beginning is a selector up to one of its
// combinators. `open` has those that the node's relatives match, and `begun` those that it does.
data Standing { causes: Causes, open: Set<Text> = Set(), begun: Set<Text> = Set() }

test "after any edits, the values, explanations and reports are those of a fresh pass" (seed: u64) {
  var world = World.new(seed)
  for _ in 0..60 {
    world.random_edit()
    world.compare()
  }
}

// Each tree has a model of its own, which never hears of the other's edits.
test "an edit to a copy never changes the original, nor the other way round" (seed: u64) {
  var rng = random.new(seed), worlds = List.filled(2, World.new(seed))
  for _ in 0..30 {
    at = rng.below(2)
    if rng.below(6) == 0 { worlds[at] = worlds[1 - at] }

    // Otherwise the copy would make the same edits as the original.
    worlds[at].rng = random.new(u64(rng.below(1_000_000)))
    worlds[at].random_edit()
    for edit world in worlds { world.compare() }
  }
}

test "an edit settles a node only if it's new, or matches, owns or inherits something else" (
  seed: u64,
) {
  var world = World.new(seed)
  var before = world.causes()
  for _ in 0..60 {
    settled = world.tree.work().settled
    world.random_edit()
    after = world.causes()
    affected = after.count((id, causes) => before.get(id) != causes)
    expect world.tree.work().settled - settled == affected
    before = after
  }
}

test "an edit matches a node again only if it's at the edit, or stands in some other way" (
  seed: u64,
) {
  var world = World.new(seed)
  var before = world.standings()
  for _ in 0..60 {
    matched = world.tree.work().matched
    world.random_edit()
    after = world.standings()
    affected = after.count((id, standing) => before.get(id) != standing or world.disturbed.has(id))

    // An edit starts at each node that it disturbs, and one start may spread to those after it.
    repeats = max(world.disturbed.size - 1, 0)
    expect world.tree.work().matched - matched <= affected + repeats
    before = after
  }
}

fn World.new(seed: u64) -> World {
  var rng = random.new(seed)
  node = random_node(edit rng)
  tree = Tree<Int>.new(node, layers, inheritable)
  var world = World { tree, model: Model.new(node), rng }
  for _ in 0..3 { world.add_rules() }
  for _ in 0..12 { world.add_node() }
  world
}

fn World.random_edit(edit self) {
  @disturbed.clear()
  match @rng.below(30) {
    0..=2 => @add_node()
    3..=5 => @move_node()
    6 => @remove_node()
    7..=10 => @describe_node()
    11 => @add_rules()
    12 => @replace_rule()
    13 => @remove_rules()
    14..=15 => @set_tag()
    16..=17 => @set_attribute()
    18 => @use_removed_node()
    19 => @use_removed_rule()
    20..=23 => @set_any_own()
    24..=26 => @set_own_again()
    27..=28 => @clear_own()
    else => @offer_bad_rule()
  }
}

fn World.add_node(edit self) {
  place = @random_place()
  node = random_node(edit @rng)
  if @model.refusal_to_add(place) is some(refusal) {
    expect @tree.add(place, node) fails refusal
    return
  }

  id = @tree.add(place, node)
  expect not @model.nodes.has(id) and not @removed_nodes.has(id)
  @model.add(id, place, node)
  @disturb([id, @neighbor(id)])
}

fn World.move_node(edit self) {
  id = @random_id()
  place = @random_place()
  if @model.refusal_to_move(id, place) is some(refusal) {
    expect @tree.move(id, place) fails refusal
  } else {
    @tree.move(id, place)
    old_neighbor = @neighbor(id)
    @model.move(id, place)
    @disturb([id, old_neighbor, @neighbor(id)])
  }
}

fn World.remove_node(edit self) {
  id = @random_id()
  if id == root {
    expect @tree.remove(id) fails :removing_root
  } else {
    @disturb([@neighbor(id)])
    removed = @model.remove(id)
    expect @tree.remove(id) == removed
    @removed_nodes.append(removed)
  }
}

fn World.describe_node(edit self) {
  id = @random_id()
  node = random_node(edit @rng)
  @tree.describe(id, node)
  @disturb([id])
  @model.describe(id, node)
}

fn World.set_tag(edit self) {
  id = @random_id()
  tag = random_name(edit @rng)
  is_on = @rng.below(2) == 0
  @tree.set_tag(id, tag, is_on)
  @disturb([id])
  @model.set_tag(id, tag, is_on)
}

fn World.set_attribute(edit self) {
  id = @random_id()
  name = random_name(edit @rng)
  value: Text? = if @rng.below(3) == 0 { none } else { random_value(edit @rng) }
  @tree.set_attribute(id, name, value)
  @disturb([id])
  @model.set_attribute(id, name, value)
}

fn World.set_any_own(edit self) {
  id = @random_id()
  layer = @rng.below(layers.size)
  property = random_property(edit @rng)
  @set_own(id, layer, property, random_declared(edit @rng))
}

// Sets a declaration that's there, as it is or with one thing changed.
fn World.set_own_again(edit self) {
  all = @model.nodes.into_list().flat_map(((id, placed)) => placed.own.map(own => (id, own)))
  (id, own) = @rng.choice(all) else return
  match @rng.below(6) {
    0 => @set_own(@random_id(), own.layer, own.property, own.declared)
    1 => @set_own(id, @rng.below(layers.size), own.property, own.declared)
    2 => @set_own(id, own.layer, random_property(edit @rng), own.declared)
    3 => @set_own(id, own.layer, own.property, random_declared(edit @rng))
    else => @set_own(id, own.layer, own.property, own.declared)
  }
}

fn World.set_own(edit self, id: NodeId, layer: Int, property: Str, declared: Declared<Int>) {
  match declared {
    :value(value) => {
      expect @tree.set_own(id, "other", property, value) fails :unknown_layer("other")
      @tree.set_own(id, layers[layer], property, value)
    }
    :reference(reference) => {
      expect @tree.set_own_reference(id, "other", property, reference) fails :unknown_layer("other")
      @tree.set_own_reference(id, layers[layer], property, reference)
    }
  }

  @model.set_own(id, layer, property, declared)
}

// It mostly picks a declaration that's there.
fn World.clear_own(edit self) {
  var slots = List<(NodeId, Int, Text)>()
  slots.push((@random_id(), @rng.below(layers.size), random_property(edit @rng)))
  for id, placed in @model.nodes {
    slots.append(placed.own.map(each => (id, each.layer, each.property)))
  }

  (id, layer, property) = slots[@rng.below(slots.size)]
  expect @tree.clear_own(id, "other", property) fails :unknown_layer("other")
  @tree.clear_own(id, layers[layer], property)
  @model.clear_own(id, layer, property)
}

// The model is left alone by each refusal, so the next comparison shows that the tree was too.
fn World.use_removed_node(edit self) {
  gone = @rng.choice(@removed_nodes) else return
  node = random_node(edit @rng)
  place = @place_at(gone)
  expect not @tree.has(gone)
  expect @tree.node(gone) fails :unknown_node(gone)
  expect @tree.parent(gone) fails :unknown_node(gone)
  expect @tree.children(gone) fails :unknown_node(gone)
  expect @tree.value(gone, "never declared") fails :unknown_node(gone)
  expect @tree.values(gone) fails :unknown_node(gone)
  expect @tree.explain(gone) fails :unknown_node(gone)
  expect @tree.add(place, node) fails :unknown_node(gone)
  expect @tree.move(@random_id(), place) fails :unknown_node(gone)
  expect @tree.move(gone, @random_place()) fails :unknown_node(gone)
  expect @tree.remove(gone) fails :unknown_node(gone)
  expect @tree.describe(gone, node) fails :unknown_node(gone)
  expect @tree.set_tag(gone, "a", true) fails :unknown_node(gone)
  expect @tree.set_attribute(gone, "a", "a") fails :unknown_node(gone)
  expect @tree.own_declarations(gone) fails :unknown_node(gone)
  expect @tree.set_own(gone, "base", "gap", 1) fails :unknown_node(gone)
  expect @tree.set_own_reference(gone, "base", "gap", Reference("font")) fails :unknown_node(gone)
  expect @tree.clear_own(gone, "base", "gap") fails :unknown_node(gone)
}

fn World.use_removed_rule(edit self) {
  gone = @rng.choice(@removed_rules) else return
  var ids = @model.rules.map(entry => entry.0)
  ids.insert(@rng.below(ids.size + 1), gone)
  expect @tree.remove_rules(ids) fails :unknown_rule(gone)
  expect @tree.remove_rule(gone) fails :unknown_rule(gone)
  expect @tree.replace_rule(gone, real_rule(@random_rule())) fails :unknown_rule(gone)
}

// Offers a bad rule among good ones, and in place of one.
fn World.offer_bad_rule(edit self) {
  var rules = List.filled_by(3, _ => real_rule(@random_rule()))
  at = @rng.below(rules.size)
  replaced = @rng.choice(@model.rules.map(entry => entry.0))
  if @rng.below(2) == 0 {
    rules[at].layer = "other"
    expect @tree.add_rules(rules) fails :unknown_layer("other")
    if replaced is some(id) {
      expect @tree.replace_rule(id, rules[at]) fails :unknown_layer("other")
    }
  } else {
    rules[at].selector.add(", a >")
    expect @tree.add_rules(rules) fails :bad_selector(_, _)
    if replaced is some(id) {
      expect @tree.replace_rule(id, rules[at]) fails :bad_selector(_, _)
    }
  }
}

fn World.add_rules(edit self) {
  rules = List.filled_by(1 + @rng.below(3), _ => @random_rule())
  ids = @tree.add_rules(rules.map(rule => real_rule(rule)))
  expect not ids.any(id => @removed_rules.has(id))
  for at, id in ids { @model.add_rule(id, rules[at]) }
}

fn World.replace_rule(edit self) {
  if @model.rules.is_empty() { return }
  (id, previous) = copy @model.rules[@rng.below(@model.rules.size)]
  var rule = @random_rule()
  if @rng.below(2) == 0 { rule.selectors = previous.selectors }
  @tree.replace_rule(id, real_rule(rule))
  @model.replace_rule(id, rule)
}

fn World.remove_rules(edit self) {
  ids = @model.rules.map(entry => entry.0).filter(_ => @rng.below(4) == 0)
  @tree.remove_rules(ids)
  @model.remove_rules(ids)
  @removed_rules.append(ids)
}

fn World.disturb(edit self, ids: [NodeId?]) { @disturbed = ids.filter_map(id => id) }

fn World.neighbor(self, id: NodeId) -> NodeId? {
  @model.next_sibling(id) else @model.next_to_last(id)
}

// Compares all the nodes, and now and then a report.
fn World.compare(edit self) {
  expect @tree.size() == @model.nodes.size
  for id, placed in @model.nodes {
    expect @tree.parent(id) == placed.parent and @tree.children(id) == placed.children
    expect @tree.node(id) == placed.node
    expect @tree.own_declarations(id) == @model.own_declarations(id)
    expect @tree.explain(id) == @model.explain(id)

    values = @model.values(id)
    expect @tree.values(id) == values
    for property in properties { expect @tree.value(id, property) == values.get(property) }
  }

  if @rng.below(3) == 0 {
    expect @tree.take_changes() == @model.changes_since(@reported)
    @reported = @model.snapshot()
  }
}

fn World.causes(self) -> Map<NodeId, Causes> {
  var all = Map<NodeId, Causes>()
  for id, placed in @model.nodes {
    var causes = Causes { own: Set.of(placed.own.map(each => each.version)) }
    for (_, rule) in @model.rules {
      for at, parts in rule.selectors {
        if @model.selects(parts, id) { causes.selectors.add((rule.version, at)) }
      }
    }

    for property in properties {
      if @model.inherited(id, property) is some(found) {
        causes.inherited[property] = found.written_in
      }
    }

    all[id] = causes
  }

  all
}

fn World.standings(self) -> Map<NodeId, Standing> {
  var all = Map<NodeId, Standing>()
  selectors = @model.rules.flat_map(entry => entry.1.selectors)
  for id, causes in @causes() {
    var standing = Standing { causes }
    for parts in selectors {
      for at in 1..parts.size {
        combinator = parts[at].combinator
        beginning = parts_text(parts[..at]) + combinator
        if @model.selects(parts[..at], id) { standing.begun.add(beginning) }
        if @model.has_relative(combinator, parts[..at], id) { standing.open.add(beginning) }
      }
    }

    all[id] = standing
  }

  all
}

// What follows draws from very few names and values, so that selectors often match and often tie.

fn World.random_id(edit self) -> NodeId { @model.nodes.key_at(@rng.below(@model.nodes.size)) }

fn World.random_place(edit self) -> Place { @place_at(@random_id()) }

fn World.place_at(edit self, id: NodeId) -> Place {
  match @rng.below(4) {
    0 => :first_in(id)
    1 => :last_in(id)
    2 => :before(id)
    else => :after(id)
  }
}

fn World.random_rule(edit self) -> PlainRule {
  edit rng = @rng
  PlainRule {
    layer: rng.below(layers.size),
    selectors: List.filled_by(
      1 + rng.below(2),
      _ => List.filled_by(1 + rng.below(4), _ => random_part(edit rng)),
    ),
    declarations: random_declarations(edit rng),
  }
}

fn real_rule(rule: PlainRule) -> Rule<Int> {
  var real = Rule<Int>.new(layers[rule.layer], rule.selector_text())
  for (property, declared) in rule.declarations {
    match declared {
      :value(value) => real.declarations.push((property, value))
      :reference(reference) => real.references.push((property, reference))
    }
  }

  real
}

// A rule's references come last.
fn random_declarations(edit rng: Rng) -> List<(Text, Declared<Int>)> {
  all = List.filled_by(rng.below(5), _ => (random_property(edit rng), random_declared(edit rng)))
  all.sorted_by(each => each.1 is :reference(_))
}

fn random_declared(edit rng: Rng) -> Declared<Int> {
  match rng.below(5) {
    0 => :reference(Reference(random_property(edit rng)))
    1 => :reference(Reference(random_property(edit rng), fallback: rng.below(3)))
    else => :value(rng.below(3))
  }
}

fn random_node(edit rng: Rng) -> Node {
  var node = Node { kind: random_name(edit rng) }
  if rng.below(2) == 0 { node.id = random_name(edit rng) }
  for _ in 0..rng.below(3) { node.tags.push(random_name(edit rng)) }
  for _ in 0..rng.below(3) {
    node.attributes[random_name(edit rng)] = random_value(edit rng)
  }

  node
}

fn random_part(edit rng: Rng) -> Part {
  var part = Part { combinator: [" ", ">", "+", "~"][rng.below(4)], checks: [], negated: [] }
  if rng.below(3) == 0 { part.checks.push(:kind(random_name(edit rng))) }
  if rng.below(2) == 0 { part.checks.push(random_check(edit rng)) }
  if rng.below(8) == 0 { part.negated.push(random_check(edit rng)) }
  if rng.below(16) == 0 { part.negated.push(:kind(random_name(edit rng))) }
  part
}

fn random_check(edit rng: Rng) -> Check {
  name = random_name(edit rng)
  match rng.below(14) {
    0..=1 => :id(name)
    2 => :attribute(name)
    3 => :equals(name, random_value(edit rng))
    4 => :starts(name, random_value(edit rng))
    5 => :ends(name, random_value(edit rng))
    6 => :contains(name, random_value(edit rng))
    7..=8 => :first_child
    9..=10 => :last_child
    else => :tag(name)
  }
}

fn random_property(edit rng: Rng) -> Text { properties[rng.below(properties.size)] }

fn random_name(edit rng: Rng) -> Text {
  if rng.below(2) == 0 { "a" } else { "b" }
}

// Each of =, ^=, $= and *= accepts another set of these.
fn random_value(edit rng: Rng) -> Text { ["", "a", "a", "b", "ab", "ba", "bab"][rng.below(7)] }
