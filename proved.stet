// A generic function is only proved for the types that something calls it with. So this file, which
// users can't import, makes each of a tree's calls with several kinds of value.

import ./cascade { Node, NodeId, Place, Reference, Rule, RuleId, Tree }

pub type Paint = clear | solid(u32) | image(Text) | gradient(List<u32>)

// A float may not equal itself, and two equal Maps may be in different orders.
pub data Font { size: F64, features: Map<Text, Int> }

pub type Call<V: Owned> =
  | start(Node, List<Text>, List<Text>)
  | read(NodeId, Text)
  | report
  | add(Place, Node)
  | move(NodeId, Place)
  | remove(NodeId)
  | describe(NodeId, Node)
  | set_tag(NodeId, Text, Bool)
  | set_attribute(NodeId, Text, Text?)
  | set_own(NodeId, Text, Text, V)
  | set_own_reference(NodeId, Text, Text, Reference<V>)
  | clear_own(NodeId, Text, Text)
  | add_rule(Rule<V>)
  | add_rules(List<Rule<V>>)
  | replace_rule(RuleId, Rule<V>)
  | remove_rule(RuleId)
  | remove_rules(List<RuleId>)

pub fn with_ints(edit tree: Tree<Int>, call: Call<Int>) { make(edit tree, call) }

pub fn with_texts(edit tree: Tree<Text>, call: Call<Text>) { make(edit tree, call) }

pub fn with_floats(edit tree: Tree<F64>, call: Call<F64>) { make(edit tree, call) }

pub fn with_variants(edit tree: Tree<Paint>, call: Call<Paint>) { make(edit tree, call) }

pub fn with_records(edit tree: Tree<Font>, call: Call<Font>) { make(edit tree, call) }

fn make<V: Owned + Copy + Equal>(edit tree: Tree<V>, call: Call<V>) {
  match call {
    :start(node, layers, inherited) => tree = Tree<V>.new(node, layers, inherited)
    :read(id, property) => {
      _ = (tree.value(id, property), tree.values(id), tree.explain(id))
      _ = (
        tree.node(id),
        tree.own_declarations(id),
        tree.parent(id),
        tree.children(id),
        tree.has(id),
        tree.size(),
        tree.work(),
      )
    }
    :report => _ = tree.take_changes()
    :add(place, node) => _ = tree.add(place, node)
    :move(id, place) => tree.move(id, place)
    :remove(id) => _ = tree.remove(id)
    :describe(id, node) => tree.describe(id, node)
    :set_tag(id, tag, is_on) => tree.set_tag(id, tag, is_on)
    :set_attribute(id, name, value) => tree.set_attribute(id, name, value)
    :set_own(id, layer, property, value) => tree.set_own(id, layer, property, value)
    :set_own_reference(id, layer, property, reference) =>
      tree.set_own_reference(id, layer, property, reference)
    :clear_own(id, layer, property) => tree.clear_own(id, layer, property)
    :add_rule(rule) => _ = tree.add_rule(rule)
    :add_rules(rules) => _ = tree.add_rules(rules)
    :replace_rule(id, rule) => tree.replace_rule(id, rule)
    :remove_rule(id) => tree.remove_rule(id)
    :remove_rules(ids) => tree.remove_rules(ids)
  }
}
