// Times edits to large trees: one like a document, one very wide and one very deep. It fails
// if an edit changes other than the expected number of values.

import cascade { Node, NodeId, Rule, Tree, root }

const size = 100_000
const rule_count = 1000

fn main() {
  time_document()
  time_wide()
  time_deep()
}

// Each section has ten nodes: itself, three rows, and a label and an icon in each row.
fn time_document() {
  var tree = new_tree(), rows = List<NodeId>()
  tree.add_rules([
    Rule("base", "page", [("color", 0), ("font", 0)]),
    Rule("base", ".hot", [("color", 1)]),
  ])
  tree.add_rules(List.filled_by(rule_count, n => Rule("base", ".s{n} > row, .s{n} label", [
    ("gap", n),
    ("border", n),
  ])))
  sections = size / 10

  // Every node inherits two values, and the rows and labels have two more.
  timed(edit tree, "document: build", 2 * (size + 1) + 2 * 6 * sections, (edit it) => {
    for n in 0..sections {
      section = it.add(:last_in(root), Node { kind: "section", tags: ["s{n % rule_count}"] })
      for _ in 0..3 {
        row = it.add(:last_in(section), Node { kind: "row" })
        it.add(:last_in(row), Node { kind: "label" })
        it.add(:last_in(row), Node { kind: "icon" })
        rows.push(row)
      }
    }
  })

  timed(edit tree, "document: tag each row", 3 * rows.size, (edit it) => {
    for row in rows { it.set_tag(row, "hot", true) }
  })

  timed(edit tree, "document: add a rule that matches nothing", 0, (edit it) => {
    it.add_rule(Rule("theme", ".large", [("font", 1)]))
  })

  timed(edit tree, "document: change what all inherit", tree.size(), (edit it) => {
    it.set_tag(root, "large", true)
  })
}

fn time_wide() {
  var tree = new_tree(), rows = List<NodeId>()
  tree.add_rules([
    Rule("base", "row + row", [("gap", 1)]),
    Rule("base", ".mark ~ row", [("color", 1)]),
  ])
  timed(edit tree, "wide: add each row at the front", size - 1, (edit it) => {
    for _ in 0..size { rows.push(it.add(:first_in(root), Node { kind: "row" })) }
  })

  timed(edit tree, "wide: reverse the rows", 2, (edit it) => {
    for row in rows { it.move(row, :last_in(root)) }
  })

  timed(edit tree, "wide: mark the first", size - 1, (edit it) => it.set_tag(rows[0], "mark", true))
  timed(edit tree, "wide: remove the first", size, (edit it) => { it.remove(rows[0]) })
}

fn time_deep() {
  var tree = new_tree(), last = root
  tree.add_rules([
    Rule("base", "page", [("font", 0)]),
    Rule("base", ".dark box box box box", [("color", 1)]),
  ])
  timed(edit tree, "deep: build", size + 1, (edit it) => {
    for _ in 0..size { last = it.add(:last_in(last), Node { kind: "box" }) }
  })

  timed(edit tree, "deep: tag the root", size - 3, (edit it) => it.set_tag(root, "dark", true))
  timed(edit tree, "deep: explain the last", 0, (edit it) => { _ = it.explain(last) })
  timed(edit tree, "deep: remove all", 0, (edit it) => { it.remove(it.children(root)[0]) })
}

fn new_tree() -> Tree<Int> {
  Tree<Int>.new(Node { kind: "page" }, ["base", "theme"], inherited: ["color", "font"])
}

fn timed<E>(edit tree: Tree<Int>, name: Str, expected: Int, change: fn(edit Tree<Int>) fails E) {
  start = Clock.monotonic()
  change(edit tree)
  edited = Clock.monotonic()
  count = tree.take_changes().size
  Console.print(
    "{name}: {edited - start}, and {Clock.monotonic() - edited} to report {count} changes"
  )
  if count != expected { panic("expected {expected} changes") }
}
