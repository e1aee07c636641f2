# Notes

## Open questions about the spec
None.

## Rules that must always hold
1. A rule applies to exactly the nodes that its selector describes.
2. The later layer wins, then a node's own declaration, then the more specific selector, then the later declaration. So a node's own declaration beats every rule of its layer and earlier ones, and none of a later layer.
3. No number of tags outweighs one identifier, and no number of kinds outweighs one tag.
4. An inherited value never beats a declaration on the node itself, whether that's the node's own or a matching rule's. Only inheritable properties are passed down.
5. After any edit, every node has exactly the values that a fresh pass would give it. An edit that's refused changes nothing.
6. I'm told of every value that changed, also through references, and of none that didn't.
7. An edit recomputes only the nodes that it could affect. Setting or clearing a node's own declaration recomputes none outside its subtree, and setting one that's equal to what's there recomputes none at all.
8. A winning reference outside a circle always gives what its named property has on that node now, or else its fallback, whatever edits came before.
9. `:first-child` matches just the first child of each parent, and `:last-child` just the last, whatever edits came before. The root matches neither, and no tag makes one match.
10. Rules that use neither `:first-child` nor `:last-child` pay nothing for them: no edit recomputes a node on their account.
11. Any program that adds the package and uses it as README.md shows can be released, also with a type of value of its own.
12. An edit to a copy of a tree never changes the original's values or reports, nor the other way round.
13. A quoted name matches just that name, whatever characters it has.

## Other rules that a user would notice
- A tree has one root, which can't be removed, moved or given siblings.
- The layers and the inheritable properties are fixed when the tree is made. Listing a layer twice is refused.
- A property has no default. With no declaration and nothing inherited, it has no value.
- Order is the order that rules were added in, and a replaced rule keeps its place. If a rule declares a property twice, the later one wins. A rule's references come after its plain values.
- A node's identifier is its optional `id`, which `#name` tests. An attribute called "id" is an ordinary attribute.
- Identifiers needn't be unique, and `#name` matches every node that has it.
- In specificity, a test of an attribute counts as a tag, and so do `:first-child` and `:last-child`.
- An unknown pseudo-class is refused at its colon, also inside `:not( )`, with a message that names the three that there are.
- A selector with look-alike characters outside quotes is refused for the first of them, even if it has another mistake before that.
- While any rule uses `:last-child`, an edit also matches again each node that becomes or stops being a last child.
- `[a^=""]`, `[a$=""]` and `[a*=""]` match any node that has the attribute.
- Setting or removing a tag or an attribute leaves the node's others in their order.
- A change of rules may try the changed selectors on every node. Replacing a rule settles every node that matches it or inherits from it, even if the value is as it was.
- A report has the net change since the last one. A new node counts as having had no values, and a removed node isn't listed, since `remove` returns its id.
- Values are compared with `==`, so a new winner with an equal value isn't reported, and nor is a change from 0.0 to -0.0. A NaN that stays a NaN is reported whenever it comes from another declaration.
- The id of a removed node or rule is refused from then on. An id from another tree is taken for this tree's node or rule of the same number.
- Moving a node to where it already is, or to just before or after itself, does nothing.

### A node's own declarations
- A node has at most one for each layer and property. Setting it again replaces it, unless the two are equal, and clearing one that isn't there does nothing.
- Setting or clearing one is refused for an unknown node, and otherwise for an unknown layer.
- They stay when the node is moved or described anew, and go when it's removed. Selectors can't see them.
- They're listed in order of layer, and then of property name.

### References
- Any declaration may name another property in place of a value, with an optional fallback. It ranks like any other, and has no effect if it loses. Chains may be of any length.
- Descendants inherit the value that was found, and don't look the reference up again.
- If the named property has no value and there's no fallback, the property has no value on that node and passes none down. Neither a losing declaration nor the parent's value steps in.
- No property in a circle of winning references, even a circle of one, has a value, whatever its fallback. A reference that only leads into a circle uses its fallback. No edit is refused for making a circle.
- Values and reports show only the values that were found.

### Explanations
- An explanation lists the declarations on the node itself, and the one that it would inherit a value from. It leaves out what lost on an ancestor.
- It shows which declarations are a node's own, and each reference's property and fallback. A rule that loses to an own declaration of the same layer has a reason of its own.
- For a reference that won on its node, it says what came of it there: the named value, the fallback, nothing, or a circle.
- A property whose winner gives no value is explained on that node, but isn't listed as inherited below it.
