# Reviews

## 2027-01-07, at 49dca5e

**No bug found.**

### What I tried
- **A second model,** in Python, with its own selector parser, written from README.md and NOTES.md. It agreed with the package over 3,000 runs of 120 random edits, on every value, report, explanation (losers, reasons, origins and outcomes), listing of own declarations, and refusal. The runs had many ties, circles of references, and `:first-child` and `:last-child` in every position. Names were empty, outside ASCII, or looked like syntax (`:last-child`, `a,b`, `*`, quotes and backslashes). A fifth of the selectors had a character added, dropped or changed, and both parsers refused the same 12,876.
- **Messages:** the line and column are right after text outside ASCII, and in a selector of several lines.
- **Types of value that the proofs don't cover:** optionals (with none as a value and as a fallback), Bool, u8, a tuple, a list, an array, an empty record, a recursive variant, Frozen and Duration. All gave the right answers.
- **Size:** ten ways of adding, moving and removing 20,000 siblings under each of eleven selectors, 10,000 rules of twelve shapes, selectors of 100,000 parts, and a tree 1,000,000 deep. Nothing panicked. What was slow is in README.md's table or below, apart from giving one node 20,000 tags one at a time (3 s).
- **As a user:** `stet add` in a new program, and then README.md's examples, which give what they say.

### For the owner to decide
README.md or NOTES.md allows each of these, but each could hurt a user.

1. **An id from another tree is accepted, and edits the wrong thing.** Two trees each had one rule. Giving the first tree's rule id to the second tree's `remove_rule` removed the second's own rule, with no error. Copies of a tree, such as those kept for undo, give out the same ids too. After a node was added to each copy, one copy's id read the other's new node.
2. **Some changes aren't reported.** After a value went from 0.0 to -0.0 and a node with a value was removed, `take_changes` was empty. A caller who keeps a copy of the values has to drop the ids that `remove` returns.
3. **An edit at the end of a list can match a whole neighboring subtree again.** The root held one list of 100,000 rows, the only rule was `:last-child > icon`, and there were no icons. Adding a node after the list and removing it matched 200,003 nodes, took 29 ms and changed no value. With `row:last-child` it matched 3. `:first-child icon` does the same at the front.
4. **Setting an own declaration to the value that it has restyles all that inherit it.** On the root of 100,000 nodes, that took 31 ms a call.
5. **Many different `A` in `A ~ B` cost time as well as memory.** With the 10,000 rules `#n0 ~ row` to `#n9999 ~ row`, adding those 10,000 rows took 9 s, and then adding one rule for an inherited color took 8 s. README.md gives only the memory.
6. **Adding the package is slow.** `stet add` took 7 minutes on four cores that were also running another proof. The program's first `stet prove` then took 94 s.

## 2027-01-07, at fea1cc3

**One bug found: a program that adds the package and reads a value can't be released.** I saw no wrong value, report or explanation.

### The bug
**Input.** Make a program with `stet new DIR tool`, and delete its sample files. In it, run `stet add PATH_TO_THIS_FOLDER local/cascade`, put README.md's first example in src/main.stet, and run `stet check --fix`, `stet accept` and `stet release`. This smaller program fails too:

```stet
import local/cascade { Node, Tree, root }

fn main() {
  tree = Tree<Text>.new(Node { kind: "window" }, ["base"])
  Console.print(tree.value(root, "color") else "none")
}
```

**The right answer** is a release in out/main. SPEC.md asks for "a package that other programs import", and `stet release` is how they ship. README.md says that it's proved that no index or lookup fails, with Texts among the types, and warns of nothing like this.

**What it did.** The release exits with 1 and builds nothing. For the smaller program, it says:

```
deps/local.cascade/src/sheet.stet:208:3: error: unproved: This index may be out of range, and `must only panic explicitly` covers it. This is in package `local/cascade`. Its author needs to fix it.
```

- README.md's example gets 8 such errors: src/explain.stet lines 83, 140 and 319, and src/sheet.stet lines 182, 189, 195, 201 and 208.
- A program that makes most of the calls, with Texts and two types of its own, gets 11. The others are cascade.stet line 496, and two on src/sheet.stet line 224.
- README.md's example fails in the same way with `--thorough`, with `--fresh`, and after `stet prove deps` has passed.
- Nothing fails sooner. That program's `stet add`, `stet check`, `stet run`, `stet prove` and `stet build` all pass. So do `stet release` and `stet release demo/main.stet` in the package's own folder.
- With `tree.size()` in place of `tree.value(…)`, the smaller program is released.

### What else I tried
- **Other builds, and several cores.** I ran 80,000 random edits with each of three types of value, as a native program and as JavaScript. The values, reports, explanations and messages were the same. They were also the same when copies of one tree were edited through `tasks.map` and `cores.map`.
- **Long runs.** Eight kinds of edit, refused ones among them, ran 1,000,000 times each, with and without reports. Memory stayed at 13 MB or less, and none slowed down.
- **The ticket's "as quickly".** The 17 timings of test/large.stet from before the ticket take from 0.91 to 1.13 times as long now.
- **Other shapes.** These included 2,000,000 rows inserted at one spot, 100,000 layers, one rule that lists 100,000 ids, 50,000 long names that differ only in the middle, and 50,000 rules over nodes with 20 tags each. Only the last point below was slower than README.md or the last review would suggest.
- **Selectors.** I tried 47 odd ones, mostly CSS that the package doesn't have, which it refuses. `quote` is right for a name that holds every Unicode character.

### For the owner to decide
README.md or NOTES.md allows each of these, but each could hurt a user.

1. **Going back to a copy of the tree isn't reported.** I copied a tree, turned its root from black to red, took the report, and put the copy back, as undo would. The root was black again and `take_changes` was empty, so a screen that's drawn from reports stays red.
2. **A reference that finds nothing wipes out a good value.** A button had color blue in base, and its parent had black. A theme rule then had color refer to the misspelled `acent`. The button and its child had no color, and the child's explanation didn't mention color. Likewise `accent` referring to `accent`, with a fallback, gives neither the parent's accent nor the fallback.
3. **Spaces and punctuation outside ASCII are read as part of a name.** `list row` with a no-break space, `row` after a byte order mark, `list，row` and `[to=“home”]` are all accepted, and match none of the nodes that they seem to describe. Pasted text can have any of these.
4. **`[name*=""]` matches every node that has the attribute,** where in CSS it matches none. So a rule that highlights what's typed in a search box highlights everything while the box is empty.
5. **Explaining a node is slow under a rule with a very long selector.** One rule listed 100,000 ids and gave ten values. Explaining each of those nodes once took 55 s in all, against 1.6 s for 20,000. README.md's table of costs doesn't have this.
