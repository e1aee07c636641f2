# Reviews

## 2027-01-07, at 49dca5e

**No bug found.**

### What I tried
- **A second model,** in Python, with its own selector parser, written from README.md and NOTES.md. It agreed with the package over 3,000 runs of 120 random edits, on every value, report, explanation (losers, reasons, origins and outcomes), listing of own declarations, and refusal. The runs had many ties, circles of references, and `:first-child` and `:last-child` in every position. Names were empty, outside ASCII, or looked like syntax (`:last-child`, `a,b`, `*`, quotes and backslashes). A fifth of the selectors had a character added, dropped or changed, and both parsers refused the same 12,876.
- **Messages:** the line and column are right after text outside ASCII, and in a selector of several lines.
- **Types of value that the proofs don't cover:** optionals (with none as a value and as a fallback), Bool, u8, a tuple, a list, an array, an empty record, a recursive variant, Frozen and Duration. All gave the right answers.
- **Size:** ten ways of adding, moving and removing 20,000 siblings under each of eleven selectors, 10,000 rules of twelve shapes, selectors of 100,000 parts, and a tree 1,000,000 deep. Nothing panicked. What was slow is in README.md's table or below, apart from giving one node 20,000 tags one at a time (3 s).
- **As a user:** `stet add` in a new program, and then README.md's examples, which give what they say.

### For the owner to decide
README.md or NOTES.md allows each of these, but each could hurt a user.

1. **An id from another tree is accepted, and edits the wrong thing.** Two trees each had one rule. Giving the first tree's rule id to the second tree's `remove_rule` removed the second's own rule, with no error. Copies of a tree, such as those kept for undo, give out the same ids too. After a node was added to each copy, one copy's id read the other's new node.
2. **Some changes aren't reported.** After a value went from 0.0 to -0.0 and a node with a value was removed, `take_changes` was empty. A caller who keeps a copy of the values has to drop the ids that `remove` returns.
3. **An edit at the end of a list can match a whole neighboring subtree again.** The root held one list of 100,000 rows, the only rule was `:last-child > icon`, and there were no icons. Adding a node after the list and removing it matched 200,003 nodes, took 29 ms and changed no value. With `row:last-child` it matched 3. `:first-child icon` does the same at the front.
4. **Setting an own declaration to the value that it has restyles all that inherit it.** On the root of 100,000 nodes, that took 31 ms a call.
5. **Many different `A` in `A ~ B` cost time as well as memory.** With the 10,000 rules `#n0 ~ row` to `#n9999 ~ row`, adding those 10,000 rows took 9 s, and then adding one rule for an inherited color took 8 s. README.md gives only the memory.
6. **Adding the package is slow.** `stet add` took 7 minutes on four cores that were also running another proof. The program's first `stet prove` then took 94 s.
