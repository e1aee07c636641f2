// Makes the same random edits to a Tree and to the model, and compares them after each.

import cascade { Change, Node, NodeId, Place, Reason, Rule, Source, Tree, root }
import random { Rng }
import ./model { Check, Entrant, Model, Part, Placed, PlainRule, inheritable, layers, properties }

type World { tree: Tree<Int>, model: Model, rng: Rng, versions: Int = 0 }

// The model's values, by node and property.
type Snapshot = Map<(NodeId, Text), Int>

// All that a node's values are worked out from: the selectors that match it, as a rule's version
// and a position in its list, and the declarations that it inherits, as a version and a position.
data Causes { selectors: Set<(Int, Int)> = Set(), inherited: Set<(Int, Int)> = Set() }

test "after any edits, the values, explanations and reports are those of a fresh pass" (seed: u64) {
  var world = World.new(seed), reported: Snapshot = Map()
  for _ in 0..40 {
    world.random_edit()
    values = world.compare_nodes()
    if world.rng.below(3) == 0 {
      expect world.tree.take_changes() == world.changes_between(reported, values)
      reported = values
    }
  }
}

test "an edit settles a node only if it's new, or matches or inherits something else" (seed: u64) {
  var world = World.new(seed)
  var before = world.causes()
  for _ in 0..40 {
    settled = world.tree.work().settled
    world.random_edit()
    after = world.causes()
    affected = after.count((id, causes) => before.get(id) != causes)
    expect world.tree.work().settled - settled == affected
    before = after
  }
}

fn World.new(seed: u64) -> World {
  var rng = random.new(seed)
  node = random_node(edit rng)
  tree = Tree<Int>.new(node, layers, inheritable)
  model = Model { nodes: Map.of_pairs([(root, Placed { node, parent: none })]) }
  var world = World { tree, model, rng }
  for _ in 0..3 { world.add_rules() }
  for _ in 0..12 { world.add_node() }
  world
}

fn World.random_edit(edit self) {
  match @rng.below(14) {
    0..=2 => @add_node()
    3..=5 => @move_node()
    6 => @remove_node()
    7..=10 => @describe_node()
    11 => @add_rules()
    12 => @replace_rule()
    else => @remove_rules()
  }
}

fn World.add_node(edit self) {
  place = @random_place()
  node = random_node(edit @rng)
  if @model.parent_at(place) is none {
    expect @tree.add(place, node) fails :beside_root
    return
  }

  id = @tree.add(place, node)
  @model.nodes[id] = Placed { node, parent: none }
  @model.put(id, place)
}

fn World.move_node(edit self) {
  id = @random_id()
  place = @random_place()
  parent = @model.parent_at(place) else {
    expect @tree.move(id, place) fails :beside_root
    return
  }

  if parent == id or @model.ancestors(parent).has(id) {
    expect @tree.move(id, place) fails :inside_itself
  } else {
    @tree.move(id, place)
    @model.put(id, place)
  }
}

fn World.remove_node(edit self) {
  id = @random_id()
  if id == root {
    expect @tree.remove(id) fails :removing_root
  } else {
    @tree.remove(id)
    @model.remove(id)
  }
}

fn World.describe_node(edit self) {
  id = @random_id()
  node = random_node(edit @rng)
  @tree.describe(id, node)
  @model.nodes[id].node = node
}

fn World.add_rules(edit self) {
  rules = List.filled_by(1 + @rng.below(3), _ => @random_rule())
  ids = @tree.add_rules(rules.map(rule => real_rule(rule)))
  for at, id in ids { @model.rules.push((id, rules[at])) }
}

fn World.replace_rule(edit self) {
  if @model.rules.is_empty() { return }
  at = @rng.below(@model.rules.size)
  var rule = @random_rule()
  if @rng.below(2) == 0 { rule.selectors = @model.rules[at].1.selectors }
  @tree.replace_rule(@model.rules[at].0, real_rule(rule))
  @model.rules[at].1 = rule
}

fn World.remove_rules(edit self) {
  ids = @model.rules.map(entry => entry.0).filter(_ => @rng.below(4) == 0)
  @tree.remove_rules(ids)
  @model.rules.retain(entry => not ids.has(entry.0))
}

fn World.compare_nodes(self) -> Snapshot {
  var snapshot: Snapshot = Map()
  expect @tree.size() == @model.nodes.size
  for id, placed in @model.nodes {
    expect @tree.parent(id) == placed.parent and @tree.children(id) == placed.children
    var values = Map<Text, Int>()
    explanations = @tree.explain(id)
    for property in properties {
      entrants = @model.entrants(id, property)
      expect @tree.value(id, property) == entrants.first()?.value
      winner = entrants.first() else continue

      explanation = explanations[values.size]
      expect explanation.property == property and is_same(explanation.winner, winner)
      expect explanation.losers.size == entrants.size - 1
      for at, loser in explanation.losers {
        expect is_same(loser.source, entrants[at + 1])
        expect loser.reason == reason_for(winner, entrants[at + 1])
      }

      values[property] = winner.value
      snapshot[(id, property)] = winner.value
    }

    expect @tree.values(id) == values and explanations.size == values.size
  }

  snapshot
}

fn is_same(source: Source<Int>, entrant: Entrant) -> Bool {
  counts = source.specificity
  (source.node, source.rule, source.value) == (entrant.node, entrant.rule, entrant.value)
    and source.layer == layers[entrant.layer]
    and (Int(counts.identifiers), Int(counts.tags), Int(counts.kinds)) == entrant.specificity
}

fn reason_for(winner: Entrant, loser: Entrant) -> Reason {
  if loser.node != winner.node { return :inherited }
  if loser.layer < winner.layer { return :earlier_layer }
  if loser.specificity < winner.specificity { :less_specific } else { :earlier_in_order }
}

fn World.changes_between(self, earlier: Snapshot, later: Snapshot) -> List<Change<Int>> {
  var changes = List<Change<Int>>()
  for node in @model.nodes.keys().sorted() {
    for property in properties {
      before = earlier.get((node, property))
      after = later.get((node, property))
      if before != after { changes.push(Change { node, property, before, after }) }
    }
  }

  changes
}

fn World.causes(self) -> Map<NodeId, Causes> {
  var all = Map<NodeId, Causes>()
  for id, _ in @model.nodes {
    var causes = Causes {}
    for (_, rule) in @model.rules {
      for at, parts in rule.selectors {
        if @model.selects(parts, id) { causes.selectors.add((rule.version, at)) }
      }
    }

    for entrant in properties.filter_map(property => @model.inherited(id, property)) {
      causes.inherited.add((entrant.version, entrant.order.1))
    }

    all[id] = causes
  }

  all
}

// What follows draws from very few names and values, so that selectors often match and often tie.

fn World.random_id(edit self) -> NodeId { @model.nodes.key_at(@rng.below(@model.nodes.size)) }

fn World.random_place(edit self) -> Place {
  id = @random_id()
  match @rng.below(4) {
    0 => :first_in(id)
    1 => :last_in(id)
    2 => :before(id)
    else => :after(id)
  }
}

fn World.random_rule(edit self) -> PlainRule {
  @versions += 1
  edit rng = @rng
  PlainRule {
    version: @versions,
    layer: rng.below(layers.size),
    selectors: List.filled_by(
      1 + rng.below(2),
      _ => List.filled_by(1 + rng.below(4), _ => random_part(edit rng)),
    ),
    declarations: List.filled_by(
      rng.below(4),
      _ => (properties[rng.below(properties.size)], rng.below(3)),
    ),
  }
}

fn real_rule(rule: PlainRule) -> Rule<Int> {
  Rule(layers[rule.layer], rule.selector_text(), rule.declarations)
}

fn random_node(edit rng: Rng) -> Node {
  var node = Node { kind: random_name(edit rng) }
  if rng.below(2) == 0 { node.id = random_name(edit rng) }
  for _ in 0..rng.below(3) { node.tags.push(random_name(edit rng)) }
  for _ in 0..rng.below(3) {
    node.attributes[random_name(edit rng)] = random_name(edit rng)
  }

  node
}

fn random_part(edit rng: Rng) -> Part {
  var part = Part { combinator: [" ", ">", "+", "~"][rng.below(4)], checks: [], negated: [] }
  if rng.below(3) == 0 { part.checks.push(:kind(random_name(edit rng))) }
  if rng.below(2) == 0 { part.checks.push(random_check(edit rng)) }
  if rng.below(8) == 0 { part.negated.push(random_check(edit rng)) }
  if rng.below(16) == 0 { part.negated.push(:kind(random_name(edit rng))) }
  part
}

fn random_check(edit rng: Rng) -> Check {
  name = random_name(edit rng)
  match rng.below(5) {
    0 => :id(name)
    1 => :attribute(name)
    2 => :equals(name, random_name(edit rng))
    else => :tag(name)
  }
}

fn random_name(edit rng: Rng) -> Text {
  if rng.below(2) == 0 { "a" } else { "b" }
}
