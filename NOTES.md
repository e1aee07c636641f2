# Notes

## Open questions about the spec
- **What is a node's identifier?** The spec ranks identifiers, but describes a node only by kind, tags and attributes. Here a node also has an optional `id`, which `#name` tests. An attribute called "id" is an ordinary attribute.
- **What is "a declaration on the node itself"?** Here it's one from a rule whose selector matches the node. Nodes carry no declarations of their own, since the spec gives those no layer or specificity.
- **Where do attribute tests count in specificity?** With the tags, as in CSS.

## Rules that must always hold
1. A rule applies to exactly the nodes that its selector describes.
2. The later layer wins, then the more specific selector, then the later declaration.
3. No number of tags outweighs one identifier, and no number of kinds outweighs one tag.
4. An inherited value never beats a declaration on the node itself, and only inheritable properties are passed down.
5. After any edit, every node has exactly the values that a fresh pass would give it. An edit that's refused changes nothing.
6. I'm told of every value that changed, and of none that didn't.
7. An edit recomputes only the nodes that it could affect.

## Other rules that a user would notice
- A tree has one root, which can't be removed, moved or given siblings.
- The layers and the inheritable properties are fixed when the tree is made. Listing a layer twice is refused.
- A property has no default. With no declaration and nothing inherited, it has no value.
- Order is the order that rules were added in, and a replaced rule keeps its place. If a rule declares a property twice, the later one wins.
- Identifiers needn't be unique, and `#name` matches every node that has it.
- `[a^=""]`, `[a$=""]` and `[a*=""]` match any node that has the attribute, though in CSS they match nothing.
- A report has the net change since the last one. A new node counts as having had no values, and a removed node isn't listed, since `remove` returns its id.
- Values are compared with `==`, so a new winner with an equal value isn't reported.
- An explanation lists the declarations that match the node, and the one value that it would inherit. It doesn't list what lost on an ancestor.
- The id of a removed node or rule is refused from then on. An id from another tree isn't detected.
- Moving a node to where it already is, or to just before or after itself, does nothing.
