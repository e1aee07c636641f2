# cascade

This is a Stet package that styles any tree by rule, such as a diagram, a document or a tree of widgets. You describe the nodes, and write rules whose selectors look much like those of CSS. The package works out each property of each node, and passes the inheritable ones down. Where rules disagree, the later layer wins, then the more specific selector, then the later rule.

After an edit, it recomputes only the nodes that could be affected, and tells you which values changed, so you know what to draw again. It can also explain why a node has the values that it has.

## Getting started

1. Make a program, and add the package to it. **On four cores, adding it takes about four minutes, and your program's first release about two more,** or six if it makes every call with five types of value. That time goes on proofs, which later releases reuse. `stet add` warns of 8 unproved guards and 11 loops that may not end, which is expected (see [Where the proofs stop](#where-the-proofs-stop)).

   ```sh
   stet new hello tool empty
   cd hello
   stet add PATH_TO_THIS_FOLDER local/cascade
   ```

2. Put the example below in src/main.stet, and run it with `stet run src/main.stet`. Every other example here is a whole program too.
3. When you're ready to ship, run `stet release`, which writes out/main.

```stet
import local/cascade { Node, Rule, Tree, root }

fn main() {
  // Later layers beat earlier ones. Values are Texts here, but can be of any type that has ==.
  var tree = Tree<Text>.new(Node { kind: "window" }, ["base", "theme"], inherited: ["color"])
  tree.add_rules([
    Rule("base", "window", [("color", "black")]),
    Rule("theme", "window > button.danger", [("color", "red")]),
  ])

  button = tree.add(:last_in(root), Node { kind: "button" })
  label = tree.add(:last_in(button), Node { kind: "label" })
  Console.print(tree.value(label, "color") else "none")

  tree.take_changes()  // Starts the next report from here.
  tree.set_tag(button, "danger", true)
  for change in tree.take_changes() {
    Console.print("{tree.node(change.node).kind}: {change.property} is now {change.after else "unset"}")
  }

  for each in tree.explain(button) {
    for loser in each.losers {
      Console.print("{each.winner.value else "none"} beat {loser.source.value else "none"} ({loser.reason})")
    }
  }
}
```

It prints:

```text
black
button: color is now red
label: color is now red
red beat black (inherited)
```

For a longer example, run `stet run demo/main.stet` in this folder.

## Styling a node by hand

A node can have declarations of its own, which need no selector.

```stet
import local/cascade { Node, Rule, Tree, root }

fn main() {
  var tree = Tree<Text>.new(Node { kind: "window" }, ["base", "theme"])
  tree.add_rule(Rule("theme", "button", [("color", "red")]))
  button = tree.add(:last_in(root), Node { kind: "button" })

  tree.set_own(button, "theme", "color", "green")  // This beats every rule in base and theme.
  Console.print(tree.value(button, "color") else "none")

  tree.clear_own(button, "theme", "color")
  Console.print(tree.value(button, "color") else "none")
}
```

It prints:

```text
green
red
```

A node's own declaration beats every rule of its layer, loses to a later layer, and is inherited like any other. It stays when the node is moved or described anew, and selectors can't see it. In an explanation its `origin` is `:own`, and a rule of its layer loses with `:beaten_by_own`.

Setting what's already set recomputes no node, so you can apply your styles again on every redraw. Values are compared with `==`, as in reports, and of two equal ones the earlier stays: setting -0.0 where there's 0.0 leaves 0.0. A NaN equals nothing, so it's always set anew. Two references are equal if their properties and fallbacks are, and a reference never equals a plain value.

## Styling from a palette

A declaration can name another property in place of a value. A palette is just some inheritable properties.

```stet
import local/cascade { Node, Reference, Rule, Tree, root }

fn main() {
  window = Node { kind: "window", tags: ["dark"] }
  var tree = Tree<Text>.new(window, ["base"], inherited: ["accent"])
  tree.add_rules([
    Rule("base", ".light", [("accent", "blue")]),
    Rule("base", ".dark", [("accent", "gold")]),
    Rule("base", "button", references: [("fill", Reference("accent"))]),
  ])

  box = tree.add(:last_in(root), Node { kind: "box", tags: ["light"] })
  button = tree.add(:last_in(box), Node { kind: "button" })
  tree.set_own_reference(button, "base", "border", Reference("brand", fallback: "gray"))
  for property, value in tree.values(button) { Console.print("{property} is {value}") }
}
```

It prints:

```text
accent is blue
border is gray
fill is blue
```

A winning reference gives what the named property has on the same node, or else its fallback, or else no value. Descendants inherit what it found. References that form a circle have no values, whatever their fallbacks. In an explanation, a source's `reference` is what it names, and a winning one's `outcome` is `:named_value`, `:fallback`, `:nothing` or `:circle`.

## Copies and undo

A copy of a tree is a separate tree. It starts with the original's nodes, rules, ids and unreported changes, and from then on neither affects the other. Ids that either gives out later belong to that one alone, and may coincide.

**So putting a copy back isn't reported.** A tree only reports its own edits, and can't know what your screen shows. After an undo, draw the screen afresh, and forget any id that you got since you made the copy.

```stet
import local/cascade { Node, NodeId, Rule, Tree, root }

// What's drawn for each node.
type Screen = Map<NodeId, Text>

fn main() {
  var tree = Tree<Text>.new(Node { kind: "window" }, ["base"], inherited: ["color"])
  tree.add_rule(Rule("base", "window", [("color", "black")]))
  var screen = draw_afresh(edit tree)
  saved = copy tree

  tree.add(:last_in(root), Node { kind: "button" })
  tree.set_own(root, "base", "color", "red")
  for change in tree.take_changes() { screen[change.node] = draw(tree, change.node) }
  Console.print(screen.values().join(", "))

  tree = saved  // Undo.
  screen = draw_afresh(edit tree)
  Console.print(screen.values().join(", "))
}

fn draw_afresh(edit tree: Tree<Text>) -> Screen {
  tree.take_changes()  // The next report has to start from what's drawn now.
  var screen: Screen = Map(), pending: List<NodeId> = [root]
  while pending.pop() is some(id) {
    screen[id] = draw(tree, id)
    pending.append(tree.children(id))
  }

  screen
}

fn draw(tree: Tree<Text>, id: NodeId) -> Text {
  "{tree.node(id).kind} is {tree.value(id, "color") else "unset"}"
}
```

It prints:

```text
window is red, button is red
window is black
```

## Calls

| To | Call |
|-|-|
| Change the tree | `add(place, node)`, `move(id, place)`, `remove(id)`. A place is `:first_in(id)`, `:last_in(id)`, `:before(id)` or `:after(id)` |
| Change a node | `set_tag(id, tag, is_on)`, `set_attribute(id, name, value)`, `describe(id, node)` |
| Style a node by hand | `set_own(id, layer, property, value)`, `set_own_reference(id, layer, property, reference)`, `clear_own(id, layer, property)`, `own_declarations(id)` |
| Change the rules | `add_rule`, `add_rules`, `replace_rule`, `remove_rule`, `remove_rules` |
| Read values | `value(id, property)`, `values(id)` |
| List the winning and losing declarations | `explain(id)` |
| Get the values that differ since you last asked | `take_changes()` |
| Look around | `node(id)`, `parent(id)`, `children(id)`, `has(id)`, `size()`, `work()` |

An edit restyles what it affects before it returns, so a value is never out of date. An edit that's refused fails with a `NodeError` or a `RuleError`, and changes nothing. The id of a removed node or rule is refused from then on. cascade.stet documents each call.

## Selectors

| Selector | Matches a node that | Specificity |
|-|-|-|
| `*` | is any node | (0, 0, 0) |
| `button` | is of that kind | (0, 0, 1) |
| `.danger` | has that tag | (0, 1, 0) |
| `[to]`, `[to=home]` | has that attribute, or has it with that value | (0, 1, 0) |
| `[to^=a]`, `[to$=a]`, `[to*=a]` | has a value that starts with, ends with or contains `a` | (0, 1, 0) |
| `#save` | has that `id` | (1, 0, 0) |
| `:first-child` | comes first among its parent's children, of whatever kinds | (0, 1, 0) |
| `:last-child` | comes last among them | (0, 1, 0) |
| `:not(.danger)`, `:not(:last-child)` | fails one test of a kind, tag, attribute or id, or of being first or last | that test's |
| `button.danger[to]` | passes all of those | their sum |
| `A B`, `A > B` | matches B, and has an ancestor, or a parent, that matches A | their sum |
| `A ~ B`, `A + B` | matches B, and has an earlier sibling, or one just before it, that matches A | their sum |
| `A, B` | matches either | the greatest of those that match |

Specificities are compared from the left. Names are case-sensitive, and may have letters, digits, `-`, `_` and anything outside ASCII but the look-alikes below. Put any other name or value in double quotes, as in `."my tag"`. `cascade.quote(name)` does that, so use it for any name that comes from data. There's no `!important`, and no pseudo-class but `:first-child`, `:last-child` and `:not`.

Unlike in CSS, `[to^=""]`, `[to$=""]` and `[to*=""]` match any node that has the attribute. So a rule that highlights what's typed in a search box highlights every such node while the box is empty.

Pasted text often has characters that can't be seen, or that pass for a space, a quote or a comma. Outside double quotes these are refused, with the column and the code point, as in U+00A0:

- All of Unicode's white space outside ASCII: U+0085, the no-break space U+00A0, U+1680, U+2000 to U+200A, U+2028, U+2029, U+202F, U+205F and U+3000.
- The zero-width space U+200B and the byte order mark U+FEFF.
- The curly quotes U+2018, U+2019, U+201C and U+201D, and the fullwidth comma U+FF0C.

Inside double quotes they're ordinary characters. Other look-alikes, such as a fullwidth `＞`, count as part of a name.

An only child is both first and last, and the root is neither. So `row:not(:last-child)` puts a divider under every row but the last, and stays right as rows are added, moved and removed.

## Speed

An edit to a node spreads to its descendants and later siblings, and stops wherever nothing that they depend on has changed. If a rule has `:last-child`, it also starts from a sibling that becomes or stops being last. A change of rules takes a quick look at every node, so pass many rules in one call. Nothing recurses, so a tree can be as deep as you like.

With 100,000 nodes and 1,000 rules (test/large.stet), tagging a row takes about 2 µs, adding a rule that matches nothing 15 ms, and changing a value that every node inherits 50 ms. Moving a row takes about 5 µs however many siblings it has, and a rule with a kind, id, tag, attribute or `[name=value]` of its own doesn't slow down the nodes that lack it. Setting an own declaration costs about what tagging does, and a chain of 20,000 references takes about 30 ms.

These cost more than you might expect:

| What | Why | For example |
|-|-|-|
| Adding rules one at a time | Each call looks at every node | 10,000 nodes, each added with its own rule: 5 s |
| Many own declarations on one node | Each call settles all of that node's values | 3,000, one at a time: 1 s |
| Many inherited properties | Each node has its own list of values | 300 on 100,000 nodes: 500 MB |
| Rules that differ only in a `:not`, `^=`, `$=` or `*=` | A node tries them all | 10,000 on 10,000 nodes: 3 s |
| `move` or `explain`, far from the root | It walks up the ancestors | At a depth of 10,000: 0.2 ms |
| `explain`, under a rule with a very long selector | It copies the selector for each declaration that it lists | A rule with 100,000 ids and ten values: 55 s to explain each of those nodes once |
| Many different `A` in `A B` or `A ~ B`, matched along one branch or row | Each node that matches one keeps a list of all so far, which takes both memory and time | `#n0 ~ row` to `#n9999 ~ row`: 400 MB, 9 s to add those rows, and 8 s to then add a rule for a color that they inherit |
| Removing many rules that have the same selector | Each removal goes through the rest | 100,000: 25 s |
| One rule with many selectors and many declarations | It's kept once for each pair | 2,000 of each: 200 MB |

## What's proved

You can rely on these four things, for a new tree and after any sequence of edits:

1. Every value is the one that styling the whole tree afresh would give.
2. A report lists every value that changed on a node that's still there, and no other. Values are compared with `==`.
3. An edit changes just the nodes, rules or declarations that you ask it to, and one that's refused changes nothing.
4. The package's own code has no endless loop, and no index or lookup in it fails.

The proofs begin once a selector has been parsed, and are checked for five types of value. Reading a selector's text, the losers in an explanation and how little an edit recomputes are only tested. The rest of this page gives the details.

### The proofs in full

- **Values.** `value` and `values` return just what styling the whole tree afresh would give. That means the following, which src/meaning.stet states in full:
  - A rule applies to exactly the nodes that its selector describes, as in the table above.
  - `:first-child` matches just the first of the nodes that `children` lists, and `:last-child` just the last. The root matches neither.
  - The later layer wins, then a node's own declaration, then the more specific selector, then the later declaration.
  - No number of tags outweighs one identifier, and no number of kinds outweighs one tag.
  - A node takes its parent's value exactly when the property is inheritable and no declaration of it applies.
  - A winning reference gives nothing if it's in a circle. Otherwise it gives the named property's value on that node, or else its fallback.
- **Reports.** For the nodes that are still in the tree, `take_changes` lists every value that has changed since the last report, and no other, with the right `before` and `after`. A new node counts as having had no values, and a removed node isn't listed. Values are compared with `==`, so a change from 0.0 to -0.0 isn't listed, and a NaN may be listed as changing to a NaN.
- **Explanations.** `explain` lists every property that has a value on the node, and each winner shows the same value as `value` does. Which declaration it names as the winner, and which as losers, is only tested.
- **The tree.** Every node is under the root, and none is its own ancestor. `node`, `parent` and `children` show the tree that selectors are matched against.
- **Edits to nodes.** `add` and `move` put a node at the place that you name, `remove` takes out just that subtree, `describe` stores the node that you give, and `set_tag` and `set_attribute` change just that tag or attribute. No other node gets another parent, description or order among its siblings, and no other call changes a node. They're refused only for an unknown id, for removing the root or giving it a sibling, and for moving a node into itself.
- **Own declarations.** `set_own`, `set_own_reference` and `clear_own` change just the one that you name, and are refused only for an unknown node or layer. If it's already equal to what you give, or there's none to clear, nothing changes at all, not even the counts of `work`. `remove` drops those of the removed nodes, and no other call changes any.
- **Edits to rules.** Just the rules that you name are added, replaced or removed, and new ones go last. They're refused only for an unknown id, an unknown layer or a selector that the parser refuses. A list of layers is refused only if it has one twice. The layers and the inheritable properties never change.
- **An edit that's refused changes nothing.**
- **No panic, and no endless loop.** In the package's own code, no index or lookup fails and every loop ends.

### Where the proofs stop

- They start from a selector once it's parsed. Parsing is proved to end without a panic, but that it reads the text rightly is only tested.
- They're checked for values that are Ints, Texts, F64s, a variant and a record (proved.stet), and not for every type at once. With a type of your own, `stet prove` or `stet release` in your program checks the package's inner workings, such as that no lookup fails, but doesn't prove again that values, reports and edits are right.
- An id is only a number. One from another tree isn't noticed, and is taken for this tree's node or rule of that number, if there is one.
- Eight additions to 64-bit counters, such as the next id, are checked for overflow at run time.
- They don't cover running out of memory, or a panic or endless loop in the standard library or in your type's `==`.

The 8 unproved guards that `stet add` warns of are those additions. The 11 loops that it warns of are proved to end, by claims that `stet add` doesn't use.

## What's only tested

Tests check the following, and no proof does:

- That a program which adds the package can be released. slow/release.sh tries each example above, and a program that makes every call with five types of value.
- That the examples above print what's shown, which test/guide.sh checks.
- How a selector's text is read, and `quote`. Selectors of any shape are written out and read back, and every character outside ASCII is tried with and without quotes.
- Which error a refusal gives, and its message.
- That a tree never gives out the id of a removed node or rule again.
- That a copy and its original don't affect each other.
- That `set_tag` and `set_attribute` leave a node's other tags and attributes in their order.
- An explanation's losers and their reasons, the origin, layer, node, reference and outcome that it names, and that it lists a property whose winner gives no value.
- What `own_declarations` lists.
- The order of reports, values and explanations, and that none lists an item twice.
- `size`, and that a removed rule's selectors and values, and a cleared own declaration's value, are freed. Properties' names never are.
- How much an edit recomputes. It settles a node's values again only if the node is new, or matches, owns or inherits something else, and the declarations of a rule that's replaced count as new. So setting or clearing an own declaration stays within the node's subtree. It matches a node again only if the node is at the edit, or the edit changed how it stands to some selector. The sibling before a last child counts as being at the edit only while a rule has `:last-child`.

tests/fresh_pass.tests makes random edits of every kind, some of which are refused. It compares each value, explanation and report with those of a plain cascade that starts afresh each time, and checks both counts of work. test/small_edits.stet checks that a small edit stays quick among many siblings and many rules.

To check all this yourself, run `stet prove --thorough` and then `stet test --thorough --scripts` in this folder.
