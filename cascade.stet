// Assigns properties to the nodes of a tree through selectors, specificity, layers and inheritance.
//
//     var tree = Tree<Text>.new(Node { kind: "window" }, ["base", "theme"], inherited: ["color"])
//     button = tree.add(:last_in(cascade.root), Node { kind: "button" })
//     tree.add_rule(Rule("base", "window", [("color", "black")]))
//     expect tree.value(button, "color") == "black"
//
// Every edit restyles what it affects before it returns, so no value is ever out of date. An edit
// that fails changes nothing.

pub module

must only panic explicitly
must terminate

import ./src/explain as explaining
import ./src/impossible { impossible }
import ./src/meaning { is_cascaded, values_are_cascaded, values_are_current }
import ./src/node as nodes
import ./src/records
import ./src/report { differs }
import ./src/rulebook { Touched }
import ./src/selector as selectors
import ./src/shape
import ./src/sheet { Sheet, are_distinct, reports_are_kept }
import ./src/styled as styling { Styled }
import ./src/syntax
import ./src/values as ranking

// No call takes these five. They're only public because the claims about a Node or a Rule name
// them.
pub type Declaration<V: Owned> = records.Declaration<V>
pub type Condition = nodes.Condition
pub type Ends = nodes.Ends
pub type Pattern = nodes.Pattern
pub type Test = nodes.Test

// What selectors can see of a node: its `kind`, and optionally an `id`, `tags` and `attributes`.
pub type Node = nodes.Node

// A tree never gives out an id twice. Use one only with the tree that it came from, or with a copy
// that was made since.
pub type NodeId = shape.NodeId
pub type RuleId = ranking.RuleId

// Where a node goes: `:first_in(parent)`, `:last_in(parent)`, `:before(node)` or `:after(node)`.
pub type Place = shape.Place

// Make one with `Rule(layer, selector, [(property, value), …])`. To have properties refer to
// others, add `references: [(property, reference), …]`, which count as coming after the plain
// values.
pub type Rule<V: Owned> = records.Rule<V>

// Stands for the value that another `property` has on the same node, or else for the `fallback`.
// Make one with `Reference(property)` or `Reference(property, fallback: value)`.
pub type Reference<V: Owned> = records.Reference<V>

// Either `:value(value)` or `:reference(reference)`.
pub type Declared<V: Owned> = records.Declared<V>

// A declaration that a node has of its own: its `layer`, its `property` and what's `declared`.
pub type OwnDeclaration<V: Owned> = records.OwnDeclaration<V>

// A `node`'s `property`, with its value `before` and `after`, either of which may be none.
pub type Change<V: Owned> = report.Change<V>

// A `property`, the `winner` that decides its value, and the `losers`, best first.
pub type Explanation<V: Owned> = explaining.Explanation<V>

// A declaration's `value`, `layer` and `origin`, and the `node` that it's on, which is an ancestor
// if the value is inherited. A reference also has its `reference`. If it won on that node, it has
// an `outcome`, and `value` is whatever it found. If it lost there, both are none.
pub type Source<V: Owned> = explaining.Source<V>

// What came of a winning reference: `:named_value`, `:fallback`, `:nothing` or `:circle`.
pub type Outcome = explaining.Outcome

// Either `:own`, for a node's own declaration, or `:rule(id, selector, specificity)`.
pub type Origin = explaining.Origin

// A `source`, and the `reason` that it lost.
pub type Loser<V: Owned> = explaining.Loser<V>

// One of `:earlier_layer`, `:beaten_by_own`, `:less_specific`, `:earlier_in_order` and
// `:inherited`.
pub type Reason = explaining.Reason

// How many times a node has been `matched` against the selectors, and how many of those times its
// values had to be `settled` again. The quick look at every node that a change of rules takes isn't
// counted.
pub type Work = styling.Work

pub type Specificity = selectors.Specificity
pub type NodeError = shape.NodeError
pub type RuleError = records.RuleError

// The node that a tree starts with.
pub const root: NodeId = shape.root

// Returns a name or a value as a selector can hold it, whatever characters it has.
pub fn quote(name: Str) -> Text { syntax.quote(name) }

// A tree of nodes, and the rules that give their properties values of type V. A copy is a separate
// tree, so putting one back isn't reported. README.md shows how to undo.
pub type Tree<V: Owned + Copy + Equal> { sheet: Sheet<V>, styled: Styled }
  claim every method {
    if fails { identical(self, old self) }
  }
  // Every node has the style that a fresh pass would give it.
  claim @styled.is_fresh(@sheet.book)
  claim @sheet.is_tidy()
  // A node is styled with just its own declarations, and one that isn't there has none.
  claim every id: NodeId { @styled.own_of(id) == @sheet.own_list(id) }
  claim every method except [set_own, set_own_reference, declare_own, clear_own, remove] {
    @sheet.has_own_of(old @sheet)
  }
  claim every method except [add_rule, add_rules, replace_rule, remove_rule, remove_rules] {
    every id: RuleId { identical(@sheet.rule(id), (old @sheet).rule(id)) }
  }
  claim every method except [add, move, remove, describe, set_tag, set_attribute] {
    @has_nodes_of(old self)
  }
  // The layers and the inheritable properties are fixed.
  claim every method { @sheet.has_terms_of(old @sheet) }
  // Only a report changes what the next report will be compared with.
  claim every id: NodeId {
    not @styled.shape.has(id) or @sheet.can_report(@styled.baseline(id))
  }
  claim every method except [take_changes] {
    every id: NodeId {
      every property: Text {
        not @has(id)
          or identical(@last_reported(id, property), (old self).last_reported(id, property))
      }
    }
  }

// What `value` would return, or none if the node isn't there.
spec fn Tree.current(self, id: NodeId, property: Str) -> V? {
  if @has(id) { @sheet.lookup(@styled.style_of(id).values, property) } else { none }
}

// What `value` would have returned at the last report, or none if the node wasn't there.
spec fn Tree.last_reported(self, id: NodeId, property: Str) -> V? {
  if @has(id) { @sheet.lookup(@styled.baseline(id), property) } else { none }
}

// Whether the own declarations are those of `before`, but for this one. If it was equal already,
// nothing at all may differ, not even the counts of work.
spec fn Tree.has_set_own(
  self,
  id: NodeId,
  layer: Str,
  property: Str,
  declared: Declared<V>?,
  before: Tree<V>,
) -> Bool {
  slot = before.sheet.slot(layer, property) catch _ { return false }
  if before.sheet.own_at(id, slot) == declared { return identical(self, before) }
  @sheet.has_set_own(id, slot, declared, before.sheet)
}

spec fn Tree.has_nodes_of(self, before: Tree<V>) -> Bool {
  identical(@styled.shape, before.styled.shape) and @styled.has_nodes_of(before.styled)
}

// Returns a tree that has only its root. Each layer beats the ones that are listed before it, and
// only the properties in `inherited` are passed down.
pub fn Tree.new(take root_node: Node, layers: [Text], inherited: [Text] = []) -> Tree<V>
    fails RuleError {
  claim succeeds == are_distinct(layers)
  claim if succeeds {
    every id: NodeId {
      identical(result.styled.node_of(id), if id == root { root_node } else { none })
    }
  }

  claim if succeeds { result.sheet.has_layers(layers) }
  claim if succeeds {
    every property: Text {
      result.sheet.is_inheritable(property) == inherited.has(property)
    }
  }

  claim if succeeds {
    every id: RuleId { result.sheet.rule(id) is none }
  }

  claim if succeeds {
    every id: NodeId {
      every property: Text { result.last_reported(id, property) is none }
    }
  }

  Tree { sheet: Sheet<V>.new(layers, inherited), styled: Styled.new(root_node) }
}

// Returns a property's value. That's none if the node neither has a declaration nor inherits one,
// or if a reference wins and finds nothing.
pub fn Tree.value(self, id: NodeId, property: Str) -> read V? fails NodeError {
  from self
  claim fails == not @has(id)
  claim if succeeds { is_cascaded(@sheet, @styled, id, property, result) }
  claim if succeeds { identical(result, @current(id, property)) }

  values = @styled.entry(id).style.values
  proof values_are_cascaded(@sheet, @styled, id, property)
  proof values_are_current(@sheet, @styled, id)
  @sheet.value_in(values, try @sheet.property_id(property))
}

// Returns all of a node's values, in order of their properties' names.
pub fn Tree.values(self, id: NodeId) -> Map<Text, V> fails NodeError {
  claim fails == not @has(id)
  claim if succeeds {
    every property: Text {
      is_cascaded(@sheet, @styled, id, property, result.get(property))
    }
  }

  values = @styled.entry(id).style.values
  proof values_are_current(@sheet, @styled, id)
  prove every property: Text {
    is_cascaded(@sheet, @styled, id, property, @sheet.lookup(values, property))
  } by {
    values_are_cascaded(@sheet, @styled, id, property)
  }

  @sheet.by_name(values)
}

// Returns the winning and losing declarations for each property that's declared on a node or
// inherited by it, in order of their names.
pub fn Tree.explain(self, id: NodeId) -> List<Explanation<V>> fails NodeError {
  claim fails == not @has(id)

  // Each winner is the node's value, and each value has a winner.
  claim if succeeds {
    every each in result { identical(each.winner.value, @current(id, each.property)) }
  }

  claim if succeeds {
    every property: Text {
      @current(id, property) is none or result.any(each => each.property == property)
    }
  }

  explaining.explain(@sheet, @styled, id)
}

// Returns every value that differs from what it was at the last call, and starts afresh. A new node
// counts as having had no values, and a removed one isn't listed. The changes are in the order that
// their nodes were added, and then in order of their properties' names.
pub fn Tree.take_changes(edit self) -> ignorable List<Change<V>> {
  // Each change is real.
  claim every change in result {
    @has(change.node)
      and identical(change.before, (old self).last_reported(change.node, change.property))
      and identical(change.after, @current(change.node, change.property))
      and change.before != change.after
  }

  // None is missed.
  claim every id: NodeId {
    every property: Text {
      not differs((old self).last_reported(id, property), @current(id, property))
        or result.any(change => change.node == id and change.property == property)
    }
  }

  // No value is changed by asking, and the next report starts from here.
  claim every id: NodeId {
    every property: Text {
      identical(@current(id, property), (old self).current(id, property))
        and identical(@last_reported(id, property), @current(id, property))
    }
  }

  prove every id: NodeId {
    not @has(id) or @sheet.are_current(@styled.style_of(id).values)
  } by {
    if @has(id) { values_are_current(@sheet, @styled, id) }
  }

  var changes = List<Change<V>>()
  settled = @styled.take_reported()
  for at, (id, before) in settled {
    invariant every change in changes {
      (old self).has(change.node)
        and report.is_real(
          change,
          @sheet,
          (old self).styled.baseline(change.node),
          @styled.style_of(change.node).values,
        )
    }

    invariant every (done, _) in settled[..at] {
      every property: Text {
        not differs((old self).last_reported(done, property), (old self).current(done, property))
          or changes.any(change => change.node == done and change.property == property)
      }
    }

    changes.append(report.changes(@sheet, id, before, @styled.at(id).style.values))
  }

  prove every id: NodeId {
    every property: Text {
      not differs((old self).last_reported(id, property), (old self).current(id, property))
        or changes.any(change => change.node == id and change.property == property)
    }
  }

  @sheet.mark_reported()
  prove every id: NodeId {
    if @styled.shape.has(id) {
      @sheet.can_report(@styled.baseline(id))
        and @sheet.reads_alike(old @sheet, @styled.baseline(id))
    }
  } by {
    prove if @styled.shape.has(id) { (old @sheet).are_current(@styled.baseline(id)) }
  }

  changes
}

// Returns how many nodes there are.
pub fn Tree.size(self) -> Size { @styled.size() }

pub fn Tree.has(self, id: NodeId) -> Bool { @styled.shape.has(id) }

pub fn Tree.node(self, id: NodeId) -> read Node fails NodeError {
  claim fails == not @has(id)
  claim if succeeds { identical(some(result), @styled.node_of(id)) }

  @styled.entry(id).node
}

// Returns a node's own declarations, in order of layer and then of property name.
pub fn Tree.own_declarations(self, id: NodeId) -> List<OwnDeclaration<V>> fails NodeError {
  claim fails == not @has(id)

  @styled.refuse_unknown(id)
  @sheet.own_declarations(id)
}

// Returns none for the root.
pub fn Tree.parent(self, id: NodeId) -> NodeId? fails NodeError {
  claim fails == not @has(id)
  claim if succeeds { result == @styled.shape.above(id) }

  @styled.shape.links_of(id).parent
}

pub fn Tree.children(self, id: NodeId) -> List<NodeId> fails NodeError {
  claim fails == not @has(id)
  claim if succeeds { @styled.shape.has_children(id, result) }

  @styled.shape.children(id)
}

// Returns the work that all the edits so far have taken.
pub fn Tree.work(self) -> Work { @styled.work }

pub fn Tree.add(edit self, place: Place, take node: Node) -> ignorable NodeId fails NodeError {
  claim fails == ((old @styled.shape).parent_at(place) is none)
  claim if succeeds {
    not (old self).has(result) and @styled.has_put(node, result, old @styled)
  }

  claim if succeeds { @styled.shape.has_placed(result, place, old @styled.shape) }

  @styled.add(@sheet.book, place, node)
}

// Moves a node, along with its descendants.
pub fn Tree.move(edit self, id: NodeId, place: Place) fails NodeError {
  claim succeeds == (old @styled.shape).can_move(id, place)
  claim if succeeds { @styled.shape.has_placed(id, place, old @styled.shape) }
  claim @styled.has_nodes_of(old @styled)

  @styled.move(@sheet.book, id, place)
}

// Removes a node and its descendants, with their own declarations, and returns their ids.
pub fn Tree.remove(edit self, id: NodeId) -> ignorable List<NodeId> fails NodeError {
  claim fails == (id == root or not (old self).has(id))
  claim if succeeds { @styled.has_cut(id, result, old @styled) }
  claim if succeeds { @styled.shape.keeps_others(id, old @styled.shape) }
  claim if succeeds { @sheet.has_forgotten(result, old @sheet) }

  removed = @styled.remove(@sheet.book, id)
  @sheet.forget(removed)
  proof reports_are_kept(old @sheet, @sheet)
  removed
}

// Replaces a node's kind, identifier, tags and attributes.
pub fn Tree.describe(edit self, id: NodeId, take node: Node) fails NodeError {
  claim succeeds == @has(id)
  claim if succeeds { @styled.has_put(node, id, old @styled) }
  claim identical(@styled.shape, old @styled.shape)

  @styled.describe(@sheet.book, id, node)
}

pub fn Tree.set_tag(edit self, id: NodeId, tag: Str, is_on: Bool) fails NodeError {
  claim succeeds == @has(id)
  claim if succeeds {
    @styled.node_of(id) is some(now)
      and (old @styled).node_of(id) is some(was)
      and now.has_set_tag(tag, is_on, was)
      and @styled.has_put(now, id, old @styled)
  }

  claim identical(@styled.shape, old @styled.shape)

  var node = copy @node(id)
  if is_on { node.tags.push_unique(tag) } else { node.tags.retain(each => each != tag) }
  @describe(id, node)
}

// Sets an attribute, or removes it if `value` is none.
pub fn Tree.set_attribute(edit self, id: NodeId, name: Str, value: Str?) fails NodeError {
  claim succeeds == @has(id)
  claim if succeeds {
    @styled.node_of(id) is some(now)
      and (old @styled).node_of(id) is some(was)
      and now.has_set_attribute(name, value, was)
      and @styled.has_put(now, id, old @styled)
  }

  claim identical(@styled.shape, old @styled.shape)

  var node = copy @node(id)
  if value is some(text) {
    node.attributes[name] = text
  } else {
    node.attributes.retain((each, _) => each != name)
  }

  @describe(id, node)
}

// Gives a node a declaration of its own, in place of any that it has for that layer and property.
// It beats every rule of its layer, and loses to a later layer. If the one that's there is equal by
// `==`, that one stays, and no node is recomputed.
pub fn Tree.set_own(edit self, id: NodeId, layer: Str, property: Str, take value: V)
    fails NodeError | RuleError {
  claim succeeds == (@has(id) and @sheet.has_layer(layer))
  claim if succeeds {
    @has_set_own(id, layer, property, Declared<V>.value(value), old self)
  }

  @declare_own(id, layer, property, :value(value))
}

// Like set_own, with a reference in place of a value.
pub fn Tree.set_own_reference(
  edit self,
  id: NodeId,
  layer: Str,
  property: Str,
  take reference: Reference<V>,
) fails NodeError | RuleError {
  claim succeeds == (@has(id) and @sheet.has_layer(layer))
  claim if succeeds {
    @has_set_own(id, layer, property, Declared<V>.reference(reference), old self)
  }

  @declare_own(id, layer, property, :reference(reference))
}

fn Tree.declare_own(edit self, id: NodeId, layer: Str, property: Str, take declared: Declared<V>)
    fails NodeError | RuleError {
  claim succeeds == (@has(id) and @sheet.has_layer(layer))
  claim if succeeds { @has_set_own(id, layer, property, declared, old self) }

  @styled.refuse_unknown(id)
  slot = @sheet.slot(layer, property)
  if @sheet.has_equal_own(id, slot, declared) { return }

  @sheet.set_own(id, slot, declared)
  proof reports_are_kept(old @sheet, @sheet)
  @styled.set_own(@sheet.book, id, @sheet.own_candidates(id))
}

// Does nothing if the node has no declaration of its own for that layer and property.
pub fn Tree.clear_own(edit self, id: NodeId, layer: Str, property: Str)
    fails NodeError | RuleError {
  claim succeeds == (@has(id) and @sheet.has_layer(layer))
  claim if succeeds { @has_set_own(id, layer, property, none, old self) }

  @styled.refuse_unknown(id)
  was_there = @sheet.clear_own(id, @sheet.slot(layer, property))
  proof reports_are_kept(old @sheet, @sheet)
  if was_there { @styled.set_own(@sheet.book, id, @sheet.own_candidates(id)) }
}

// Adds a rule after all the others.
pub fn Tree.add_rule(edit self, take rule: Rule<V>) -> ignorable RuleId fails RuleError {
  claim succeeds == (old @sheet).accepts(rule)
  claim if succeeds { @sheet.has_added([rule], [result], old @sheet) }

  @add_rules([rule]).first() else impossible()
}

// Adds all of these rules or none. That takes one pass over the tree, and not one for each rule.
pub fn Tree.add_rules(edit self, rules: [Rule<V>]) -> ignorable List<RuleId> fails RuleError {
  claim succeeds == every rule in rules { (old @sheet).accepts(rule) }
  claim if succeeds {
    result.size == rules.size and @sheet.has_added(rules, result, old @sheet)
  }

  checked = @sheet.check_rules(rules)
  var ids = List<RuleId>(), touched: Touched = Map()
  for at, rule in take checked {
    invariant ids.size == at and @sheet.has_added(rules[..at], ids, old @sheet)
    invariant @sheet.book.differs_by(old @sheet.book, touched) and @sheet.is_tidy()
    invariant @sheet.keeps(old @sheet)

    ids.push(@sheet.add(rule, edit touched))
  }

  proof reports_are_kept(old @sheet, @sheet)
  @styled.apply_rules(@sheet.book, touched, earlier: proof_only(old @sheet.book))
  ids
}

// Gives a rule another layer, selector or declarations, and leaves it where it is in the order.
pub fn Tree.replace_rule(edit self, id: RuleId, take rule: Rule<V>) fails RuleError {
  claim succeeds == ((old @sheet).rule(id) is not none and (old @sheet).accepts(rule))
  claim if succeeds { identical(@sheet.rule(id)?.rule, some(rule)) }
  claim every other: RuleId {
    other == id or identical(@sheet.rule(other), (old @sheet).rule(other))
  }

  var touched: Touched = Map()
  @sheet.replace(id, @sheet.check_rule(rule), edit touched)
  proof reports_are_kept(old @sheet, @sheet)
  @styled.apply_rules(@sheet.book, touched, earlier: proof_only(old @sheet.book))
}

pub fn Tree.remove_rule(edit self, id: RuleId) fails RuleError {
  claim fails == ((old @sheet).rule(id) is none)
  claim if succeeds { @sheet.has_dropped([id], old @sheet) }

  @remove_rules([id])
}

// Removes all of these rules or none, with one pass over the tree.
pub fn Tree.remove_rules(edit self, ids: [RuleId]) fails RuleError {
  claim fails == ids.any(id => (old @sheet).rule(id) is none)
  claim if succeeds { @sheet.has_dropped(ids, old @sheet) }

  var touched: Touched = Map()
  @sheet.remove(ids, edit touched)
  proof reports_are_kept(old @sheet, @sheet)
  @styled.apply_rules(@sheet.book, touched, earlier: proof_only(old @sheet.book))
}
