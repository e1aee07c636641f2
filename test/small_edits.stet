// Checks that an edit which affects few nodes is quick, however many others there are. `work()`
// can't show that, since it doesn't count the search for what to restyle.
//
// Each edit is compared with tagging a row, so the machine's speed doesn't matter. One that goes
// through all the rows takes a hundred times as long as that.

import cascade { Node, NodeId, Rule, Tree, root }
import random

const row_count = 40_000
const edit_count = 1000
const most_times_as_long = 20

type Table { tree: Tree<Int>, rows: List<NodeId> }

fn main() -> u8 {
  plain = Table.new()
  limit = plain.time((edit tree, row) => tree.set_tag(row, "hot", true)) * most_times_as_long
  taken = plain.time((edit tree, row) => tree.move(row, :first_in(root)))
  if report("sort the rows", taken, limit) { 0 } else { 1 }
}

// Returns a table whose `rows` are listed in a random order.
fn Table.new() -> Table {
  var tree = Tree<Int>.new(Node { kind: "table" }, ["base"]), rows = List<NodeId>()
  tree.add_rule(Rule("base", "row + row", [("gap", 1)]))
  for _ in 0..row_count { rows.push(tree.add(:last_in(root), Node { kind: "row" })) }

  var rng = random.new(1)
  rng.shuffle(edit rows)
  Table { tree, rows }
}

// Returns how long the edits take. It's the best of several runs, since the machine may be busy.
fn Table.time<E>(self, change: fn(edit Tree<Int>, NodeId) fails E) -> Duration {
  var best = 1h
  for _ in 0..5 {
    var tree = copy @tree
    start = Clock.monotonic()
    for row in @rows[..edit_count] { change(edit tree, row) }
    best = min(best, Clock.monotonic() - start)
  }

  best
}

// Returns whether the edit was quick enough.
fn report(name: Str, taken: Duration, limit: Duration) -> Bool {
  Console.print("{name}: {taken}{if taken > limit { ", but the limit is {limit}" } else { "" }}")
  taken <= limit
}
