// What the tests in this folder share, to make a small tree and to say what it has.

import cascade { Node, NodeId, Rule, Source, Tree, Work, root }

// Returns a tree that has only its root.
pub fn new_tree(take root_node: Node = Node { kind: "window" }) -> Tree<Text> {
  Tree<Text>.new(root_node, ["base", "theme", "user"], inherited: ["color", "accent"])
}

// Returns a rule with one declaration.
pub fn rule(selector: Str, property: Str, value: Str, layer: Str = "base") -> Rule<Text> {
  Rule(layer, selector, [(copy property, copy value)])
}

// A node's name is its identifier, or else its kind.
pub fn name_of(tree: Tree<Text>, id: NodeId) -> Text {
  node = tree.node(id)
  node.id else node.kind
}

pub fn named(tree: Tree<Text>, name: Str) -> NodeId {
  in_order(tree, root).first_where(id => name_of(tree, id) == name) else panic("no node {name}")
}

// Lists the nodes that have a value for a property, as in "a=red b=blue".
pub fn listing(tree: Tree<Text>, property: Str) -> Text {
  lines = in_order(tree, root)
    .filter_map(id => some("{name_of(tree, id)}={try tree.value(id, property)}"))
  lines.join(" ")
}

fn in_order(tree: Tree<Text>, id: NodeId) -> List<NodeId> {
  var ids: List<NodeId> = [id]
  for child in tree.children(id) { ids.append(in_order(tree, child)) }
  ids
}

// Lists a node's values, as in "color red, gap 1".
pub fn values_of(tree: Tree<Text>, id: NodeId) -> Text {
  tree.values(id).map((property, value) => "{property} {value}").join(", ")
}

// Takes a report, as in "a color red>blue, b gap ->1".
pub fn report(edit tree: Tree<Text>) -> Text {
  lines = tree.take_changes().map(change => {
    values = "{change.before else "-"}>{change.after else "-"}"
    "{name_of(tree, change.node)} {change.property} {values}"
  })

  lines.join(", ")
}

// Returns a line for each declaration that a node's explanations list, in their order. A loser's
// ends with its reason, as in "color red on b (0, 1, 0) earlier_layer".
pub fn explained(tree: Tree<Text>, id: NodeId) -> List<Text> {
  var lines = List<Text>()
  for each in tree.explain(id) {
    lines.push("{each.property} {source_text(tree, each.winner)}")
    for loser in each.losers {
      lines.push("{each.property} {source_text(tree, loser.source)} {loser.reason}")
    }
  }

  lines
}

// Gives the value, the node, and the specificity or "own". A reference's value is written as
// "value(named|fallback outcome)".
fn source_text(tree: Tree<Text>, source: Source<Text>) -> Text {
  var value = copy (source.value else "-")
  if source.reference is some(reference) {
    outcome = source.outcome?.name else "lost"
    value.add("({reference.property}|{reference.fallback else "-"} {outcome})")
  }

  origin = if source.origin is :rule(_, _, specificity) { "{specificity}" } else { "own" }
  "{value} on {name_of(tree, source.node)} {origin}"
}

// Returns the work that an edit takes.
pub fn work_of<V: Owned + Copy + Equal, E>(
  edit tree: Tree<V>,
  change: fn(edit Tree<V>) fails E,
) -> Work {
  before = tree.work()
  change(edit tree)
  Work {
    matched: tree.work().matched - before.matched,
    settled: tree.work().settled - before.settled,
  }
}
