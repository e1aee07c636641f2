// Checks that a tree gives the model's answers.

import cascade { Tree }
import ./model { Model, Snapshot, properties }

pub fn compare_nodes(tree: Tree<Int>, model: Model) {
  expect tree.size() == model.nodes.size
  for id, placed in model.nodes {
    expect tree.parent(id) == placed.parent and tree.children(id) == placed.children
    expect tree.node(id) == placed.node
    expect tree.own_declarations(id) == model.own_declarations(id)
    expect tree.explain(id) == model.explain(id)

    values = model.values(id)
    expect tree.values(id) == values
    for property in properties { expect tree.value(id, property) == values.get(property) }
  }
}

// `reported` has the model's values at the last report, and is brought up to this one.
pub fn compare_reports(edit tree: Tree<Int>, model: Model, edit reported: Snapshot) {
  expect tree.take_changes() == model.changes_since(reported)
  reported = model.snapshot()
}
