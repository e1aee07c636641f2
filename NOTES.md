# Notes

## Open questions about the spec
- **What is a node's identifier?** The spec ranks identifiers, but describes a node only by kind, tags and attributes. Here a node also has an optional `id`, which `#name` tests. An attribute called "id" is an ordinary attribute.
- **What is "a declaration on the node itself"?** Here it's one from a rule whose selector matches the node. Nodes carry no declarations of their own, since the spec gives those no layer or specificity.
- **Where do attribute tests count in specificity?** With the tags, as in CSS.
- **May a change of rules look at every node?** The spec says that only the nodes that could be affected are recomputed. Here the others are still tried against the changed selectors, and replacing a rule settles every node that inherits from it, even if that declaration is as it was. Avoiding the look takes an index of nodes by name, which every edit to a node would pay for.
- **Do an ancestor's losers count among a node's losing declarations?** Here they don't. An explanation lists the declarations that match the node, and the one value that it would inherit. For the rest, explain the `node` that it names.
- **Should an id from another tree be refused?** Here it's taken for this tree's node or rule of the same number, so an edit silently goes to the wrong one. Refusing it needs a mark for each tree, which the caller would have to supply.
- **Should `[a^=""]`, `[a$=""]` and `[a*=""]` match?** Here they match any node that has the attribute. In CSS they match nothing.
- **Is a NaN that stays a NaN a change?** Here it's reported whenever it comes from another declaration, as after its rule is replaced, since `==` is all that the package has to compare values with. For the same reason, a change from 0.0 to -0.0 isn't reported.

## Rules that must always hold
1. A rule applies to exactly the nodes that its selector describes.
2. The later layer wins, then the more specific selector, then the later declaration.
3. No number of tags outweighs one identifier, and no number of kinds outweighs one tag.
4. An inherited value never beats a declaration on the node itself, and only inheritable properties are passed down.
5. After any edit, every node has exactly the values that a fresh pass would give it. An edit that's refused changes nothing.
6. I'm told of every value that changed, and of none that didn't.
7. An edit recomputes only the nodes that it could affect.

## Other rules that a user would notice
- A tree has one root, which can't be removed, moved or given siblings.
- The layers and the inheritable properties are fixed when the tree is made. Listing a layer twice is refused.
- A property has no default. With no declaration and nothing inherited, it has no value.
- Order is the order that rules were added in, and a replaced rule keeps its place. If a rule declares a property twice, the later one wins.
- Identifiers needn't be unique, and `#name` matches every node that has it.
- Setting or removing a tag or an attribute leaves the node's others in their order.
- A report has the net change since the last one. A new node counts as having had no values, and a removed node isn't listed, since `remove` returns its id.
- Values are compared with `==`, so a new winner with an equal value isn't reported.
- The id of a removed node or rule is refused from then on.
- Moving a node to where it already is, or to just before or after itself, does nothing.
