// A Tree and the model, and the random edits that are made to both.

import cascade { Declared, NodeId, Place, Reference, Rule, RuleId, Tree, root }
import random { Rng }
import ./comparison { compare_nodes, compare_reports }
import ./drawing {
  random_declared, random_name, random_node, random_place_at, random_property, random_rule,
  random_value,
}
import ./model { Model, PlainRule, Snapshot, inheritable, layers }
import ./recomputing { neighbor }

pub type World {
  pub readonly tree: Tree<Int>,
  pub readonly model: Model,
  pub rng: Rng,
  reported: Snapshot = Map(),
  removed_nodes: List<NodeId> = [],
  removed_rules: List<RuleId> = [],
  // The last edit's own node, and those that it gave another parent or previous sibling. If a rule
  // has :last-child, also those that it put a last child after, or took one from after.
  pub readonly disturbed: List<NodeId> = [],
}

pub fn World.new(seed: u64) -> World {
  var rng = random.new(seed)
  node = random_node(edit rng)
  tree = Tree<Int>.new(node, layers, inheritable)
  var world = World { tree, model: Model.new(node), rng }
  for _ in 0..3 { world.add_rules() }
  for _ in 0..12 { world.add_node() }
  world
}

// Compares all the nodes, and now and then a report.
pub fn World.compare(edit self) {
  compare_nodes(@tree, @model)
  if @rng.below(3) == 0 { compare_reports(edit @tree, @model, edit @reported) }
}

pub fn World.random_edit(edit self) {
  @disturbed.clear()
  match @rng.below(30) {
    0..=2 => @add_node()
    3..=5 => @move_node()
    6 => @remove_node()
    7..=10 => @describe_node()
    11 => @add_rules()
    12 => @replace_rule()
    13 => @remove_rules()
    14..=15 => @set_tag()
    16..=17 => @set_attribute()
    18 => @use_removed_node()
    19 => @use_removed_rule()
    20..=23 => @set_any_own()
    24..=26 => @set_own_again()
    27..=28 => @clear_own()
    else => @offer_bad_rule()
  }
}

fn World.add_node(edit self) {
  place = @random_place()
  node = random_node(edit @rng)
  if @model.refusal_to_add(place) is some(refusal) {
    expect @tree.add(place, node) fails refusal
    return
  }

  id = @tree.add(place, node)
  expect not @model.nodes.has(id) and not @removed_nodes.has(id)
  @model.add(id, place, node)
  @disturb([id, neighbor(@model, id)])
}

fn World.move_node(edit self) {
  id = @random_id()
  place = @random_place()
  if @model.refusal_to_move(id, place) is some(refusal) {
    expect @tree.move(id, place) fails refusal
  } else {
    @tree.move(id, place)
    old_neighbor = neighbor(@model, id)
    @model.move(id, place)
    @disturb([id, old_neighbor, neighbor(@model, id)])
  }
}

fn World.remove_node(edit self) {
  id = @random_id()
  if id == root {
    expect @tree.remove(id) fails :removing_root
  } else {
    @disturb([neighbor(@model, id)])
    removed = @model.remove(id)
    expect @tree.remove(id) == removed
    @removed_nodes.append(removed)
  }
}

fn World.describe_node(edit self) {
  id = @random_id()
  node = random_node(edit @rng)
  @tree.describe(id, node)
  @disturb([id])
  @model.describe(id, node)
}

fn World.set_tag(edit self) {
  id = @random_id()
  tag = random_name(edit @rng)
  is_on = @rng.below(2) == 0
  @tree.set_tag(id, tag, is_on)
  @disturb([id])
  @model.set_tag(id, tag, is_on)
}

fn World.set_attribute(edit self) {
  id = @random_id()
  name = random_name(edit @rng)
  value: Text? = if @rng.below(3) == 0 { none } else { random_value(edit @rng) }
  @tree.set_attribute(id, name, value)
  @disturb([id])
  @model.set_attribute(id, name, value)
}

fn World.set_any_own(edit self) {
  id = @random_id()
  layer = @rng.below(layers.size)
  property = random_property(edit @rng)
  @set_own(id, layer, property, random_declared(edit @rng))
}

// Sets a declaration that's there, as it is or with one thing changed.
fn World.set_own_again(edit self) {
  all = @model.nodes.into_list().flat_map(((id, placed)) => placed.own.map(own => (id, own)))
  (id, own) = @rng.choice(all) else return
  match @rng.below(6) {
    0 => @set_own(@random_id(), own.layer, own.property, own.declared)
    1 => @set_own(id, @rng.below(layers.size), own.property, own.declared)
    2 => @set_own(id, own.layer, random_property(edit @rng), own.declared)
    3 => @set_own(id, own.layer, own.property, random_declared(edit @rng))
    else => @set_own(id, own.layer, own.property, own.declared)
  }
}

fn World.set_own(edit self, id: NodeId, layer: Int, property: Str, declared: Declared<Int>) {
  match declared {
    :value(value) => {
      expect @tree.set_own(id, "other", property, value) fails :unknown_layer("other")
      @tree.set_own(id, layers[layer], property, value)
    }
    :reference(reference) => {
      expect @tree.set_own_reference(id, "other", property, reference) fails :unknown_layer("other")
      @tree.set_own_reference(id, layers[layer], property, reference)
    }
  }

  @model.set_own(id, layer, property, declared)
}

// It mostly picks a declaration that's there.
fn World.clear_own(edit self) {
  var slots = List<(NodeId, Int, Text)>()
  slots.push((@random_id(), @rng.below(layers.size), random_property(edit @rng)))
  for id, placed in @model.nodes {
    slots.append(placed.own.map(each => (id, each.layer, each.property)))
  }

  (id, layer, property) = slots[@rng.below(slots.size)]
  expect @tree.clear_own(id, "other", property) fails :unknown_layer("other")
  @tree.clear_own(id, layers[layer], property)
  @model.clear_own(id, layer, property)
}

// The model is left alone by each refusal, so the next comparison shows that the tree was too.
fn World.use_removed_node(edit self) {
  gone = @rng.choice(@removed_nodes) else return
  node = random_node(edit @rng)
  place = random_place_at(edit @rng, gone)
  expect not @tree.has(gone)
  expect @tree.node(gone) fails :unknown_node(gone)
  expect @tree.parent(gone) fails :unknown_node(gone)
  expect @tree.children(gone) fails :unknown_node(gone)
  expect @tree.value(gone, "never declared") fails :unknown_node(gone)
  expect @tree.values(gone) fails :unknown_node(gone)
  expect @tree.explain(gone) fails :unknown_node(gone)
  expect @tree.add(place, node) fails :unknown_node(gone)
  expect @tree.move(@random_id(), place) fails :unknown_node(gone)
  expect @tree.move(gone, @random_place()) fails :unknown_node(gone)
  expect @tree.remove(gone) fails :unknown_node(gone)
  expect @tree.describe(gone, node) fails :unknown_node(gone)
  expect @tree.set_tag(gone, "a", true) fails :unknown_node(gone)
  expect @tree.set_attribute(gone, "a", "a") fails :unknown_node(gone)
  expect @tree.own_declarations(gone) fails :unknown_node(gone)
  expect @tree.set_own(gone, "base", "gap", 1) fails :unknown_node(gone)
  expect @tree.set_own_reference(gone, "base", "gap", Reference("font")) fails :unknown_node(gone)
  expect @tree.clear_own(gone, "base", "gap") fails :unknown_node(gone)
}

fn World.use_removed_rule(edit self) {
  gone = @rng.choice(@removed_rules) else return
  var ids = @model.rules.map(entry => entry.0)
  ids.insert(@rng.below(ids.size + 1), gone)
  expect @tree.remove_rules(ids) fails :unknown_rule(gone)
  expect @tree.remove_rule(gone) fails :unknown_rule(gone)
  expect @tree.replace_rule(gone, real_rule(random_rule(edit @rng))) fails :unknown_rule(gone)
}

// Offers a bad rule among good ones, and in place of one.
fn World.offer_bad_rule(edit self) {
  var rules = List.filled_by(3, _ => real_rule(random_rule(edit @rng)))
  at = @rng.below(rules.size)
  replaced = @rng.choice(@model.rules.map(entry => entry.0))
  if @rng.below(2) == 0 {
    rules[at].layer = "other"
    expect @tree.add_rules(rules) fails :unknown_layer("other")
    if replaced is some(id) {
      expect @tree.replace_rule(id, rules[at]) fails :unknown_layer("other")
    }
  } else {
    rules[at].selector.add(", a >")
    expect @tree.add_rules(rules) fails :bad_selector(_, _)
    if replaced is some(id) {
      expect @tree.replace_rule(id, rules[at]) fails :bad_selector(_, _)
    }
  }
}

fn World.add_rules(edit self) {
  rules = List.filled_by(1 + @rng.below(3), _ => random_rule(edit @rng))
  ids = @tree.add_rules(rules.map(rule => real_rule(rule)))
  expect not ids.any(id => @removed_rules.has(id))
  for at, id in ids { @model.add_rule(id, rules[at]) }
}

fn World.replace_rule(edit self) {
  if @model.rules.is_empty() { return }
  (id, previous) = copy @model.rules[@rng.below(@model.rules.size)]
  var rule = random_rule(edit @rng)
  if @rng.below(2) == 0 { rule.selectors = previous.selectors }
  @tree.replace_rule(id, real_rule(rule))
  @model.replace_rule(id, rule)
}

fn World.remove_rules(edit self) {
  ids = @model.rules.map(entry => entry.0).filter(_ => @rng.below(4) == 0)
  @tree.remove_rules(ids)
  @model.remove_rules(ids)
  @removed_rules.append(ids)
}

fn World.disturb(edit self, ids: [NodeId?]) { @disturbed = ids.filter_map(id => id) }

fn World.random_id(edit self) -> NodeId { @model.nodes.key_at(@rng.below(@model.nodes.size)) }

fn World.random_place(edit self) -> Place {
  id = @random_id()
  random_place_at(edit @rng, id)
}

fn real_rule(rule: PlainRule) -> Rule<Int> {
  var real = Rule<Int>.new(layers[rule.layer], rule.selector_text())
  for (property, declared) in rule.declarations {
    match declared {
      :value(value) => real.declarations.push((property, value))
      :reference(reference) => real.references.push((property, reference))
    }
  }

  real
}
