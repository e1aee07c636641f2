// Checks that an edit which affects few nodes is quick, however many other nodes and rules there
// are. `work()` can't show that, since it doesn't count the search for either.
//
// Each edit is compared with tagging a row, so the machine's speed doesn't matter. One that goes
// through all the rows or all the rules takes about a hundred times as long as that.

import cascade { Node, NodeId, Place, Rule, Tree, root }
import random

const row_count = 40_000
const rule_count = 5000
const edit_count = 1000
const most_times_as_long = 20

type Edit =
  | describe
  | set_tag
  | set_attribute
  | set_own
  | clear_own
  | add(Side)
  | move(Side)
  | remove
  | read

// "Any" is another row each time, and "one" is always the same.
type Side = first | last | before_any | after_any | inside_any | before_one | after_one

// `rows` is in a random order.
type Table { tree: Tree<Int>, rows: List<NodeId> }

fn main() -> u8 {
  var edits: List<Edit> = [:describe, :set_attribute, :set_own, :clear_own, :remove, :read]
  for side in Side.all { edits.extend([:add(side), :move(side)]) }

  plain = Table.new()
  limit = plain.time(:set_tag) * most_times_as_long
  var slow = edits.count(each => is_slow("{each}", plain.time(each), limit))
  slow += selectors().count(each => is_slow(each, Table.new(each).time(:set_tag), limit))

  var ends = copy plain
  ends.tree.add_rule(Rule("base", ":first-child, :last-child, :not(:last-child) ~ *", [("gap", 2)]))
  slow += edits.count(each => is_slow("{each}, with ends", ends.time(each), limit))
  if slow == 0 { 0 } else { 1 }
}

// Returns selectors that have one test of their own, of each sort, among tests that every row
// passes.
fn selectors() -> List<Text> {
  common = "#item.item[role][role=item]"
  var all: List<Text> = ["nN{common}"]
  for own in ["#nN", ".nN", "[nN]", "[key=N]"] {
    all.extend(["row{own}", "row{own}{common}", "row{common}{own}", "{common}{own} > *"])
  }

  all
}

// Given a selector, there's a rule for each of many numbers, with the number in place of its N.
fn Table.new(selector: Str? = none) -> Table {
  var tree = Tree<Int>.new(Node { kind: "table" }, ["base"]), rows = List<NodeId>()
  tree.add_rule(Rule("base", "row + row", [("gap", 1)]))
  if selector is some(text) {
    tree.add_rules(List.filled_by(rule_count, n => Rule("base", text.replace("N", "{n}"), [
      ("gap", n),
    ])))
  }

  for n in 0..row_count { rows.push(tree.add(:last_in(root), numbered_row(n))) }
  tree.take_changes()

  var rng = random.new(1)
  rng.shuffle(edit rows)
  Table { tree, rows }
}

fn numbered_row(n: Int) -> Node {
  attributes = Map<Text, Text>.of_pairs([("role", "item"), ("key", "{n}")])
  Node { kind: "row", id: "item", tags: ["item", "n{n}"], attributes }
}

// Returns how long the edits take. It's the best of several runs, since the machine may be busy.
fn Table.time(self, change: Edit) -> Duration {
  var best = 1h, edited = copy self
  for run in 0..5 {
    start = Clock.monotonic()
    for at in run * edit_count..(run + 1) * edit_count { edited.make(change, at) }
    best = min(best, Clock.monotonic() - start)
  }

  best
}

fn Table.make(edit self, change: Edit, at: Int) {
  row = @rows[at]
  match change {
    :describe => @tree.describe(row, Node { ..@tree.node(row), kind: "heading" })
    :set_tag => @tree.set_tag(row, "hot", true)
    :set_attribute => @tree.set_attribute(row, "due", "monday")
    :set_own => @tree.set_own(row, "base", "fill", at)
    :clear_own => {
      @tree.set_own(row, "base", "fill", at)
      @tree.clear_own(row, "base", "fill")
    }
    :add(side) => _ = @tree.add(@place(side, at), @tree.node(row))
    :move(side) => @tree.move(row, @place(side, at))
    :remove => _ = @tree.remove(row)
    :read => _ = (@tree.value(row, "gap"), @tree.values(row), @tree.explain(row))
  }

  @tree.take_changes()
}

// The rows that are edited come from the start of the list, and these from its end.
fn Table.place(self, side: Side, at: Int) -> Place {
  one = @rows[@rows.size - 1]
  other = @rows[@rows.size - 1 - at]
  match side {
    :first => :first_in(root)
    :last => :last_in(root)
    :before_any => :before(other)
    :after_any => :after(other)
    :inside_any => :first_in(other)
    :before_one => :before(one)
    :after_one => :after(one)
  }
}

fn is_slow(name: Str, taken: Duration, limit: Duration) -> Bool {
  Console.print("{name}: {taken}{if taken > limit { ", but the limit is {limit}" } else { "" }}")
  taken > limit
}
