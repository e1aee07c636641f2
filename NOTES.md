# Notes

## Rules that must always hold
1. A rule applies to exactly the nodes that its selector describes. `:first-child` describes just the first child of each parent, and `:last-child` just the last, so the root is neither and no tag makes a node one. A quoted name describes just that name, whatever characters it has.
2. The later layer wins, then a node's own declaration, then the more specific selector, then the later declaration. So a node's own declaration beats every rule of its layer and earlier ones, and none of a later layer.
3. No number of tags outweighs one identifier, and no number of kinds outweighs one tag.
4. An inherited value never beats a declaration on the node itself, whether that's the node's own or a matching rule's. Only inheritable properties are passed down.
5. A winning reference outside a circle gives what its named property has on that node, or else its fallback.
6. After any edits, every node has exactly the values that a fresh pass would give it. An edit that's refused changes nothing.
7. A report lists every value that changed, also through references, and none that didn't.
8. An edit recomputes only the nodes that it could affect. It recomputes none for being first or last unless a rule uses `:first-child` or `:last-child`. Setting or clearing a node's own declaration recomputes none outside its subtree, and setting one that's equal to what's there recomputes none at all.
9. An edit to a copy of a tree never changes the original's values or reports, nor the other way round.
10. Any program that adds the package and uses it as README.md shows can be released, also with a type of value of its own.

## Other rules that a user would notice
- A property has no default. With no declaration and nothing inherited, it has no value.
- A replaced rule keeps its place in the order. If a rule declares a property twice, the later one wins. A rule's references come after its plain values.
- Identifiers needn't be unique, and `#name` matches every node that has it. An attribute called "id" is an ordinary attribute.
- An unknown pseudo-class is refused at its colon, also inside `:not( )`, with a message that names the three that there are.
- A selector with look-alike characters outside quotes is refused for the first of them, even if it has another mistake before that.
- A NaN that stays a NaN is reported whenever it comes from another declaration.
- Moving a node to where it already is, or to just before or after itself, does nothing.
- A node has at most one own declaration for each layer and property, so setting another replaces it. They're listed in order of layer, and then of property name.
- Setting or clearing an own declaration is refused for an unknown node, and otherwise for an unknown layer.
- A reference ranks like any other declaration, and has no effect if it loses. Chains may be of any length.
- If a winning reference gives no value, the node passes none down. Neither a losing declaration nor the parent's value steps in.
- A reference to its own property is a circle. One that only leads into a circle uses its fallback. No edit is refused for making a circle.
- An explanation lists the declarations on the node itself, and the one that it would inherit a value from. It leaves out what lost on an ancestor.
- A property whose winner gives no value is explained on that node, but isn't listed as inherited below it.
