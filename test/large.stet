// Times edits to large trees: one like a document, one very wide and one very deep. It also
// times a long chain of references. It fails if an edit changes other than the expected number of
// values, or if styling by hand or through the chain takes as long as a second.

import cascade { Node, NodeId, Reference, Rule, Tree, Work, root }

const size = 100_000
const rule_count = 1000
const chain_size = 20_000

fn main() {
  time_document()
  time_wide()
  time_setting_again()
  time_ends()
  time_deep()
  time_chain()
  time_reversed_chain()
}

// Each section has ten nodes: itself, three rows, and a label and an icon in each row.
fn time_document() {
  var tree = new_tree(), rows = List<NodeId>()
  tree.add_rules([
    Rule("base", "page", [("color", 0), ("font", 0)]),
    Rule("base", ".hot", [("color", 1)]),
  ])
  tree.add_rules(List.filled_by(rule_count, n => Rule("base", ".s{n} > row, .s{n} label", [
    ("gap", n),
    ("border", n),
  ])))
  sections = size / 10

  // Every node inherits two values, and the rows and labels have two more.
  timed(edit tree, "document: build", 2 * (size + 1) + 2 * 6 * sections, (edit it) => {
    for n in 0..sections {
      section = it.add(:last_in(root), Node { kind: "section", tags: ["s{n % rule_count}"] })
      for _ in 0..3 {
        row = it.add(:last_in(section), Node { kind: "row" })
        it.add(:last_in(row), Node { kind: "label" })
        it.add(:last_in(row), Node { kind: "icon" })
        rows.push(row)
      }
    }
  })

  timed(edit tree, "document: tag each row", 3 * rows.size, (edit it) => {
    for row in rows { it.set_tag(row, "hot", true) }
  })

  timed(edit tree, "document: add a rule that matches nothing", 0, (edit it) => {
    it.add_rule(Rule("theme", ".large", [("font", 1)]))
  })

  timed(edit tree, "document: change what all inherit", tree.size(), (edit it) => {
    it.set_tag(root, "large", true)
  })

  leaves = rows[..10_000].map(row => tree.children(row)[0])
  work = tree.work()
  quick(edit tree, "document: give leaves their own fills", leaves.size, (edit it) => {
    for n, leaf in leaves { it.set_own(leaf, "theme", "fill", n) }
  })

  if tree.work()
      != Work { matched: work.matched + leaves.size, settled: work.settled + leaves.size } {
    panic("expected only the leaves to be looked at")
  }
}

fn time_wide() {
  var tree = new_tree(), rows = List<NodeId>()
  tree.add_rules([
    Rule("base", "row + row", [("gap", 1)]),
    Rule("base", ".mark ~ row", [("color", 1)]),
  ])
  timed(edit tree, "wide: add each row at the front", size - 1, (edit it) => {
    for _ in 0..size { rows.push(it.add(:first_in(root), Node { kind: "row" })) }
  })

  timed(edit tree, "wide: reverse the rows", 2, (edit it) => {
    for row in rows { it.move(row, :last_in(root)) }
  })

  timed(edit tree, "wide: mark the first", size - 1, (edit it) => it.set_tag(rows[0], "mark", true))
  timed(edit tree, "wide: remove the first", size, (edit it) => { it.remove(rows[0]) })
}

fn time_setting_again() {
  var tree = new_tree()
  for _ in 1..size { tree.add(:last_in(root), Node { kind: "row" }) }
  tree.set_own(root, "user", "color", 1)
  tree.take_changes()

  work = tree.work()
  quick(edit tree, "again: set the root's color 1,000 times", 0, (edit it) => {
    for _ in 0..1000 { it.set_own(root, "user", "color", 1) }
  })

  if tree.work() != work { panic("expected no node to be looked at") }
  timed(edit tree, "again: set another", size, (edit it) => it.set_own(root, "user", "color", 2))
}

// Every edit here gives the list another first or last row.
fn time_ends() {
  var tree = new_tree(), rows = List<NodeId>()
  tree.add_rules([
    Rule("base", "row:first-child", [("corner", 1)]),
    Rule("base", "row:last-child", [("corner", 2)]),
    Rule("base", "row:not(:last-child)", [("divider", 1)]),
  ])
  timed(edit tree, "ends: add each row at the back", size + 1, (edit it) => {
    for _ in 0..size { rows.push(it.add(:last_in(root), Node { kind: "row" })) }
  })

  timed(edit tree, "ends: reverse the rows", 4, (edit it) => {
    for row in reverse rows { it.move(row, :last_in(root)) }
  })

  timed(edit tree, "ends: remove all but one, from the back", 2, (edit it) => {
    for row in rows[..size - 1] { it.remove(row) }
  })
}

fn time_deep() {
  var tree = new_tree(), last = root
  tree.add_rules([
    Rule("base", "page", [("font", 0)]),
    Rule("base", ".dark box box box box", [("color", 1)]),
  ])
  timed(edit tree, "deep: build", size + 1, (edit it) => {
    for _ in 0..size { last = it.add(:last_in(last), Node { kind: "box" }) }
  })

  timed(edit tree, "deep: tag the root", size - 3, (edit it) => it.set_tag(root, "dark", true))
  timed(edit tree, "deep: explain the last", 0, (edit it) => { _ = it.explain(last) })
  timed(edit tree, "deep: remove all", 0, (edit it) => { it.remove(it.children(root)[0]) })
}

// Each property refers to the next, and the last is 7.
fn time_chain() {
  var tree = new_tree()
  last = "p{chain_size}"
  references = List.filled_by(chain_size - 1, n => ("p{n + 1}", Reference<Int>.new("p{n + 2}")))
  quick(edit tree, "chain: add its rule", chain_size, (edit it) => {
    it.add_rule(Rule("base", "page", [(last, 7)], references))
  })

  if tree.values(root).count((_, value) => value == 7) != chain_size {
    panic("expected all to be 7")
  }

  quick(edit tree, "chain: make it a circle", chain_size, (edit it) => {
    it.set_own_reference(root, "user", last, Reference("p1"))
  })

  if not tree.values(root).is_empty() { panic("expected no values") }
  quick(edit tree, "chain: explain the circle", 0, (edit it) => {
    if it.explain(root).count(each => each.winner.outcome == :circle) != chain_size {
      panic("expected all to be in the circle")
    }
  })
}

// Its properties are declared in the opposite order to the one that they were first seen in. If
// that moves all the others along each time, it takes some twenty times as long as declaring them
// did.
fn time_reversed_chain() {
  var tree = new_tree()
  references = List.filled_by(size, n => ("p{n}", Reference<Int>.new("p{n + 1}", fallback: 7)))
  start = Clock.monotonic()
  id = tree.add_rule(Rule("base", "page", references: references))
  added = Clock.monotonic()
  tree.replace_rule(id, Rule("base", "page", references: references.reversed()))
  (first, second) = (added - start, Clock.monotonic() - added)
  Console.print("long chain: {first} to add its rule, and {second} to reverse that")
  if second > first * 10 { panic("expected the two to take about as long") }
  if tree.values(root).size != size { panic("expected all to have values") }
}

fn new_tree() -> Tree<Int> {
  Tree<Int>.new(Node { kind: "page" }, ["base", "theme", "user"], inherited: ["color", "font"])
}

fn quick<E>(edit tree: Tree<Int>, name: Str, expected: Int, change: fn(edit Tree<Int>) fails E) {
  start = Clock.monotonic()
  timed(edit tree, name, expected, change)
  if Clock.monotonic() - start >= 1s { panic("expected it to take well under a second") }
}

fn timed<E>(edit tree: Tree<Int>, name: Str, expected: Int, change: fn(edit Tree<Int>) fails E) {
  start = Clock.monotonic()
  change(edit tree)
  edited = Clock.monotonic()
  count = tree.take_changes().size
  Console.print(
    "{name}: {edited - start}, and {Clock.monotonic() - edited} to report {count} changes"
  )
  if count != expected { panic("expected {expected} changes") }
}
