// The user's layers, rules, property names and values. The rest of the package works with the
// numbers that they get here. This file has the Sheet and reads values from it, and each of its
// parts has one other job.

part numbering, filing, storing, own, proofs/filing, proofs/storing, proofs/own

import ./impossible { impossible }
import ./records { Declaration, Declared, OwnDeclaration, Rule, RuleError, declarations_of }
import ./references { Pointer }
import ./rulebook { Rulebook, Touched }
import ./selector { Selector }
import ./shape { NodeId }
import ./steps { StepId }
import ./syntax
import ./values { Candidate, DeclarationId, PropertyId, Rank, RuleId, Values }

pub type Sheet<V: Owned + Copy> {
  pub readonly book: Rulebook,
  layers: Set<Text>,
  // A property's id is its position here, and the inheritable ones come first.
  properties: Set<Text>,
  rules: Map<RuleId, Filed<V>> = Map(),
  own: OwnByNode<V> = Map(),
  // The declarations of all the rules and nodes, and the retired ones.
  store: Map<DeclarationId, Declaration<V>> = Map(),
  next_rule: Int = 0,
  next_declaration: Int = 0,
  // The next report may need the old value of a declaration that has been removed, but only if the
  // declaration is older than the last report. So these can't pile up, even if nobody asks for one.
  retired: List<DeclarationId> = [],
  first_unreported: DeclarationId = DeclarationId(0),
}
  // The book counts each rule's selectors, so it keeps their steps.
  claim every step: StepId { @book.endings(step) >= endings_in(@rules, step) }
  claim every id, _ in @rules { Int(id) < @next_rule }
  // Each rule's selectors and declarations are where they'll be looked for.
  claim every id, filed in @rules { filed.is_ranked(id, @properties.keys()) }
  claim every _, filed in @rules {
    @layers.keys().get(filed.checked.layer) == filed.checked.rule.layer
  }
  claim every _, filed in @rules { filed.is_booked(@book) }
  claim every _, filed in @rules { filed.is_declared(@store) }
  // A declaration has one rule at most, and a retired one has none.
  claim every id, filed in @rules {
    every other_id, other in @rules { id == other_id or filed.is_apart_from(other) }
  }
  claim every _, filed in @rules {
    every id in @retired { not filed.owns(id) }
  }
  claim every _, filed in @rules { filed.end() <= @next_declaration }
  // The same goes for the nodes' own declarations.
  claim are_own_stored(@own, @store, @properties.keys(), @layers.size)
  claim are_own_apart(@own)
  claim every id: DeclarationId {
    not is_own(@own, id) or (Int(id) < @next_declaration and not @retired.has(id))
  }
  claim every _, filed in @rules { filed.has_no_own(@own) }
  claim every id in @retired { id < @first_unreported }
  claim Int(@book.inheritable_below) <= @properties.size
  claim Int(@first_unreported) <= @next_declaration
  claim every method except [mark_reported] { @keeps(old self) }
  claim every pub method {
    if fails { identical(self, old self) }
  }
  claim every pub method {
    if (old self).is_tidy() { @is_tidy() }
  }

pub fn Sheet.new(layers: [Text], inheritable: [Text]) -> Sheet<V> fails RuleError {
  claim succeeds == are_distinct(layers)
  claim if succeeds { result.book.index.steps.is_empty() and result.is_tidy() }
  claim if succeeds { result.has_layers(layers) }
  claim if succeeds {
    every node: NodeId { result.own_list(node).is_empty() }
  }

  claim if succeeds {
    every name: Text { result.is_inheritable(name) == inheritable.has(name) }
  }

  claim if succeeds {
    every id: RuleId { result.rule(id) is none }
  }

  var layer_names = Set<Text>(), properties = Set<Text>()
  for at, name in layers {
    invariant layer_names.keys() == layers[..at]

    if not layer_names.add(name) { fail :repeated_layer(name) }
  }

  for at, name in inheritable {
    invariant every each: Text { properties.has(each) == inheritable[..at].has(each) }

    properties.add(name)
  }

  Sheet { book: Rulebook.new(PropertyId(properties.size)), layers: layer_names, properties }
}

pub fn Sheet.value_in(self, values: Values, property: PropertyId) -> read V? {
  from self
  proved require @can_read(values)

  @declaration(try values.get(property)).held()
}

// Returns each property's value, in order of their names.
pub fn Sheet.by_name(self, values: Values) -> Map<Text, V> {
  proved require @are_current(values)
  claim every name: Text { identical(result.get(name), @lookup(values, name)) }

  var pairs = List<(Text, V)>()
  for at, setting in values.settings {
    invariant every pair in pairs { identical(@lookup(values, pair.0), some(pair.1)) }
    invariant every done in values.settings[..at] {
      pairs.any(pair => @property_id(pair.0) == done.property)
    }

    prove values.get(setting.property) == setting.declaration
    value = @declaration(setting.declaration).held() else impossible()
    pairs.push((@property_name(setting.property), value))
  }

  prove every name: Text {
    @lookup(values, name) is none or pairs.any(pair => pair.0 == name)
  }

  pairs.sort_by(pair => pair.0[..])
  Map.of_pairs(pairs)
}

// The claims are written in terms of these definitions, which are never compiled.

// The value that a node's settings give the property of this name.
pub spec fn Sheet.lookup(self, values: Values, name: Str) -> V? {
  opaque
  property = @property_id(name) else return none
  id = values.get(property) else return none
  @stored(id)?.held()
}

pub spec fn Sheet.reads_alike(self, other: Sheet<V>, values: Values) -> Bool {
  every name: Text { identical(@lookup(values, name), other.lookup(values, name)) }
}

// Whether the sheet can still give these properties' names and values.
pub spec fn Sheet.can_read(self, values: Values) -> Bool {
  every property: PropertyId {
    if values.get(property) is some(id) { @stored(id) is not none and @has_property(property) }
  }
}

pub spec fn Sheet.are_current(self, values: Values) -> Bool {
  every property: PropertyId {
    if values.get(property) is some(id) { @has_property(property) and @holds_value(id) }
  }
}

// Whether the sheet can say where a declaration of this rank comes from.
pub spec fn Sheet.can_cite(self, rank: Rank) -> Bool {
  opaque
  @stored(rank.declaration) is not none
    and @layer_at(rank.layer) is not none
    and (rank.is_own or @rule(rank.rule) is not none)
}
