// A small tree for the tests to share. Each node's identifier is its name.
//
//     window#top
//       list#menu.dark
//         item#a   item#b.done[due=monday]   gap#c   item#d
//                    label#text
//       item#stray

import cascade { Node, NodeId, Rule, Tree, root }

pub fn sample() -> Tree<Text> {
  var tree = Tree<Text>.new(Node { kind: "window", id: "top" }, ["base", "theme"], ["color"])
  menu = tree.add(:last_in(root), Node { kind: "list", id: "menu", tags: ["dark"] })
  tree.add(:last_in(menu), Node { kind: "item", id: "a" })
  attributes = Map<Text, Text>.of_pairs([("due", "monday")])
  b = tree.add(:last_in(menu), Node { kind: "item", id: "b", tags: ["done"], attributes })
  tree.add(:last_in(b), Node { kind: "label", id: "text" })
  tree.add(:last_in(menu), Node { kind: "gap", id: "c" })
  tree.add(:last_in(menu), Node { kind: "item", id: "d" })
  tree.add(:last_in(root), Node { kind: "item", id: "stray" })
  tree
}

// Returns a rule with one declaration.
pub fn rule(selector: Str, property: Str, value: Str, layer: Str = "base") -> Rule<Text> {
  Rule(layer, selector, [(copy property, copy value)])
}

pub fn name_of(tree: Tree<Text>, id: NodeId) -> Text { tree.node(id).id else "?" }

pub fn named(tree: Tree<Text>, name: Str) -> NodeId {
  in_order(tree, root).first_where(id => name_of(tree, id) == name) else panic("no node {name}")
}

// Lists the nodes that have a value for a property, as in "a=red b=blue".
pub fn listing(tree: Tree<Text>, property: Str) -> Text {
  lines = in_order(tree, root)
    .filter_map(id => some("{name_of(tree, id)}={try tree.value(id, property)}"))
  lines.join(" ")
}

fn in_order(tree: Tree<Text>, id: NodeId) -> List<NodeId> {
  var ids: List<NodeId> = [id]
  for child in tree.children(id) { ids.append(in_order(tree, child)) }
  ids
}
