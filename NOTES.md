# Notes

## Open questions about the spec
- **What is a node's identifier?** The spec ranks identifiers, but describes a node only by kind, tags and attributes. Here a node also has an optional `id`, which `#name` tests. An attribute called "id" is an ordinary attribute.
- **What is "a declaration on the node itself"?** Here it's one from a rule whose selector matches the node. Nodes carry no declarations of their own, since the spec gives those no layer or specificity.
- **Where do attribute tests count in specificity?** With the tags, as in CSS.

## Rules that must always hold
1. A rule applies to exactly the nodes that its selector describes.
2. The later layer wins, then the more specific selector, then the later declaration.
3. No number of tags outweighs one identifier, and no number of kinds outweighs one tag.
4. An inherited value never beats a declaration on the node itself, and only inheritable properties are passed down.
5. After any edit, every node has exactly the values that a fresh pass would give it. An edit that's refused changes nothing.
6. I'm told of every value that changed, and of none that didn't.
7. An edit recomputes only the nodes that it could affect.
