# cascade

A Stet package that styles any tree by rule: a diagram, a document or a tree of widgets. You describe the nodes and write selectors. It settles each property by layer, then specificity, then order, and passes inheritable ones down. After an edit it recomputes only the nodes that could be affected, and tells you which values changed.

Add it to your program with `stet add PATH_TO_THIS_FOLDER local/cascade`.

```stet
import local/cascade { Node, Rule, Tree, root }

fn main() {
  // Later layers beat earlier ones. Values are Texts here, but can be of any type that has ==.
  var tree = Tree<Text>.new(Node { kind: "window" }, ["base", "theme"], inherited: ["color"])
  tree.add_rules([
    Rule("base", "window", [("color", "black")]),
    Rule("theme", "window > button.danger", [("color", "red")]),
  ])

  button = tree.add(:last_in(root), Node { kind: "button" })
  label = tree.add(:last_in(button), Node { kind: "label" })
  Console.print(tree.value(label, "color") else "none")  // black

  tree.take_changes()  // Starts the next report from here.
  tree.set_tag(button, "danger", true)
  for change in tree.take_changes() {
    // button: color is now red, and then the same for the label
    Console.print("{tree.node(change.node).kind}: {change.property} is now {change.after else "unset"}")
  }

  for each in tree.explain(button) {
    // red beat black (inherited)
    for loser in each.losers {
      Console.print("{each.winner.value} beat {loser.source.value} ({loser.reason})")
    }
  }
}
```

demo/main.stet is a longer example.

## Calls

| To | Call |
|-|-|
| Change the tree | `add(place, node)`, `move(id, place)`, `remove(id)`. A place is `:first_in(id)`, `:last_in(id)`, `:before(id)` or `:after(id)` |
| Change a node | `set_tag(id, tag, is_on)`, `set_attribute(id, name, value)`, `describe(id, node)` |
| Change the rules | `add_rule`, `add_rules`, `replace_rule`, `remove_rule`, `remove_rules` |
| Read values | `value(id, property)`, `values(id)` |
| List the winning and losing declarations | `explain(id)` |
| Get the values that differ since you last asked | `take_changes()` |
| Look around | `node(id)`, `parent(id)`, `children(id)`, `has(id)`, `size()`, `work()` |

An edit restyles what it affects before it returns, so a value is never out of date. An edit that's refused fails with a `NodeError` or a `RuleError`, and changes nothing. cascade.stet documents each call.

## Selectors

| Selector | Matches a node that | Specificity |
|-|-|-|
| `*` | is any node | (0, 0, 0) |
| `button` | is of that kind | (0, 0, 1) |
| `.danger` | has that tag | (0, 1, 0) |
| `[to]`, `[to=home]` | has that attribute, or has it with that value | (0, 1, 0) |
| `[to^=a]`, `[to$=a]`, `[to*=a]` | has a value that starts with, ends with or contains `a` | (0, 1, 0) |
| `#save` | has that `id` | (1, 0, 0) |
| `:not(.danger)` | fails one test of a kind, tag, attribute or id | that test's |
| `button.danger[to]` | passes all of those | their sum |
| `A B`, `A > B` | matches B, and has an ancestor, or a parent, that matches A | their sum |
| `A ~ B`, `A + B` | matches B, and has an earlier sibling, or one just before it, that matches A | their sum |
| `A, B` | matches either | the greatest of those that match |

Specificities are compared from the left. Names are case-sensitive, and may have letters, digits, `-`, `_` and anything outside ASCII. Put any other name or value in double quotes, as in `."my tag"`. `cascade.quote(name)` does that, so use it for any name that comes from data. There's no `!important`, and no pseudo-class but `:not`.

## Speed

An edit to a node spreads to its descendants and later siblings, and stops wherever nothing that they depend on has changed. A change of rules takes a quick look at every node, so pass many rules in one call. Nothing recurses, so a tree can be as deep as you like.

With 100,000 nodes and 1,000 rules (test/large.stet), tagging a row takes about 2 µs, adding a rule that matches nothing 15 ms, and changing a value that every node inherits 50 ms.

## What's proved

- No number of tags outweighs one identifier, and no number of kinds outweighs one tag, when two specificities are compared. Counting a selector's parts is only tested.
- Of the declarations that match a node, one that nothing beats by layer, then specificity, then order gives the value. An inherited value is used exactly when none of them is for that property. Finding the declarations that match, and giving them their ranks, is only tested.
- If every node's style was what working it out again from its parent and earlier siblings would give, that's still so after a node is added, moved, removed or changed. That a new tree starts that way, and that a change of rules keeps it so, is only tested.
- An edit that's refused changes nothing.

The last two are checked for trees whose values are Ints, and not for every type of value. The proofs cover the calls that return. They don't rule out a panic or an endless loop in the package's own bookkeeping.

## What's only tested

Selector parsing and matching, which properties are inheritable, explanations, reports of changes, and how much an edit recomputes. tests/fresh_pass.tests makes random edits to nodes and rules, and compares each value, explanation and report with those of a plain cascade that starts afresh each time. It also checks that an edit settles a node's values again only if the node is new, or matches or inherits something else.
