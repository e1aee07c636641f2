// A slow, plain cascade, written from the spec. It remembers nothing between questions, so each
// answer is a fresh pass. It uses only the package's ids and records, and calls none of its code.

import cascade {
  Change, Declared, Explanation, Loser, Node, NodeError, NodeId, Origin, Outcome, OwnDeclaration,
  Place, Reason, RuleId, Source, Specificity, root,
}

pub const layers: List<Text> = ["base", "theme", "user"]
pub const inheritable: List<Text> = ["font", "color"]
pub const properties: List<Text> = ["border", "color", "font", "gap"]

pub type Check =
  | kind(Text)
  | id(Text)
  | tag(Text)
  | attribute(Text)
  | equals(Text, Text)
  | starts(Text, Text)
  | ends(Text, Text)
  | contains(Text, Text)
  | first_child
  | last_child

// The combinator joins this part to the one before, and is ignored in the first.
pub data Part { combinator: Text, checks: List<Check>, negated: List<Check> }

// Each edit that adds or replaces a rule gives it a new version.
pub data PlainRule {
  version: Int = 0,
  layer: Int,
  selectors: List<List<Part>>,
  declarations: List<(Text, Declared<Int>)>,
}

// So does each edit that sets a node's own declaration, unless it's equal to the one that's there.
pub data PlainOwn { version: Int, layer: Int, property: Text, declared: Declared<Int> }

pub data Placed {
  node: Node,
  parent: NodeId?,
  children: List<NodeId> = [],
  own: List<PlainOwn> = [],
}

pub type Model {
  pub readonly nodes: Map<NodeId, Placed>,
  pub readonly rules: List<(RuleId, PlainRule)> = [],
  versions: Int = 0,
}

// A declaration that competes for a property. A node's own has no rule.
data PlainCandidate {
  node: NodeId,
  rule: RuleId? = none,
  version: Int,
  declared: Declared<Int>,
  layer: Int,
  selector: Text = "",
  specificity: (Int, Int, Int) = (0, 0, 0),
  order: (Int, Int) = (0, 0),
}

// A value, and the declaration that it's written in, as a version and a position.
pub data Found { value: Int, written_in: (Int, Int) }

// Every value, by node and property.
pub type Snapshot = Map<(NodeId, Text), Int>

pub fn Model.new(node: Node) -> Model {
  Model { nodes: Map.of_pairs([(root, Placed { node, parent: none })]) }
}

// What a tree should answer.

pub fn Model.values(self, id: NodeId) -> Map<Text, Int> {
  var values = Map<Text, Int>()
  for property in properties {
    if @found(id, property) is some(found) { values[property] = found.value }
  }

  values
}

pub fn Model.snapshot(self) -> Snapshot {
  var snapshot: Snapshot = Map()
  for id, _ in @nodes {
    for property, value in @values(id) { snapshot[(id, property)] = value }
  }

  snapshot
}

pub fn Model.changes_since(self, earlier: Snapshot) -> List<Change<Int>> {
  var changes = List<Change<Int>>()
  for node in @nodes.keys().sorted() {
    for property in properties {
      before = earlier.get((node, property))
      after = @found(node, property)?.value
      if before != after { changes.push(Change { node, property, before, after }) }
    }
  }

  changes
}

pub fn Model.own_declarations(self, id: NodeId) -> List<OwnDeclaration<Int>> {
  @nodes[id].own.sorted_by(each => (each.layer, each.property[..])).map(each => OwnDeclaration {
    layer: layers[each.layer],
    property: each.property,
    declared: each.declared,
  })
}

pub fn Model.explain(self, id: NodeId) -> List<Explanation<Int>> {
  var explanations = List<Explanation<Int>>()
  for property in properties {
    ranked = @candidates(id, property)
    winner = ranked.first() else continue
    losers = ranked[1..].map(loser => Loser {
      source: @source_of(loser, property, has_won: loser.node != id),
      reason: reason_for(winner, loser),
    })

    explanations.push(Explanation {
      property,
      winner: @source_of(winner, property, has_won: true),
      losers,
    })
  }

  explanations
}

// `has_won` says whether the declaration won on the node that it's on.
fn Model.source_of(self, candidate: PlainCandidate, property: Str, has_won: Bool) -> Source<Int> {
  (identifiers, tags, kinds) = candidate.specificity
  origin: Origin = if candidate.rule is some(rule) {
    :rule(rule, candidate.selector, Specificity { identifiers, tags, kinds })
  } else {
    :own
  }

  bare = Source<Int> { value: none, node: candidate.node, layer: layers[candidate.layer], origin }
  match candidate.declared {
    :value(value) => Source { ..bare, value }
    :reference(reference) if has_won => Source {
      ..bare,
      reference,
      value: @found(candidate.node, property)?.value,
      outcome: @outcome(candidate.node, property),
    }
    :reference(reference) => Source { ..bare, reference }
  }
}

fn reason_for(winner: PlainCandidate, loser: PlainCandidate) -> Reason {
  if loser.node != winner.node { return :inherited }
  if loser.layer < winner.layer { return :earlier_layer }
  if winner.rule is none { return :beaten_by_own }
  if loser.specificity < winner.specificity { :less_specific } else { :earlier_in_order }
}

fn Model.found(self, id: NodeId, property: Str) -> Found? {
  winner = @declared_on(id, property).first() else return @inherited(id, property)
  written_in = (winner.version, winner.order.1)
  match winner.declared {
    :value(value) => Found { value, written_in }
    :reference(reference) => match try @outcome(id, property) {
      :named_value => @found(id, reference.property)
      :fallback => Found { value: try reference.fallback, written_in }
      :nothing | :circle => none
    }
  }
}

// Returns none unless a reference on this node wins.
fn Model.outcome(self, id: NodeId, property: Str) -> Outcome? {
  winner = try @declared_on(id, property).first()
  :reference(reference) = winner.declared else return none

  // A circle can't be longer than the number of properties.
  var named = copy reference.property
  for _ in properties {
    if named == property { return :circle }
    if @declared_on(id, named).first()?.declared is some(:reference(next)) { named = next.property }
  }

  if @found(id, reference.property) is not none { return :named_value }
  if reference.fallback is none { :nothing } else { :fallback }
}

// Returns the declarations that compete for a node's property. The first is the winner.
fn Model.candidates(self, id: NodeId, property: Str) -> List<PlainCandidate> {
  var all = @declared_on(id, property)
  if @inherited(id, property) is not none and @nodes[id].parent is some(parent) {
    all.push(@candidates(parent, property)[0])
  }

  all
}

fn Model.declared_on(self, id: NodeId, property: Str) -> List<PlainCandidate> {
  var found = List<PlainCandidate>()
  for rule_order, (rule_id, rule) in @rules {
    for position, (name, declared) in rule.declarations {
      if name != property { continue }
      matching = rule.selectors.filter(parts => @selects(parts, id))
      specificity = matching.map(parts => specificity_of(parts)).max() else continue
      found.push(PlainCandidate {
        node: id,
        rule: rule_id,
        version: rule.version,
        declared,
        layer: rule.layer,
        selector: rule.selector_text(),
        specificity,
        order: (rule_order, position),
      })
    }
  }

  found.sort_by(each => (each.layer, each.specificity, each.order))
  found.reverse()

  // An own declaration goes ahead of everything but the later layers.
  for own in @nodes[id].own.filter(each => each.property == property) {
    candidate = PlainCandidate {
      node: id,
      version: own.version,
      declared: own.declared,
      layer: own.layer,
    }

    found.insert(found.count(each => each.layer > own.layer), candidate)
  }

  found
}

pub fn Model.inherited(self, id: NodeId, property: Str) -> Found? {
  if not inheritable.has(property) { return none }
  @found(try @nodes[id].parent, property)
}

pub fn Model.selects(self, parts: [Part], id: NodeId) -> Bool {
  last = parts[parts.size - 1]
  if not last.checks.all(each => @holds(each, id)) { return false }
  if last.negated.any(each => @holds(each, id)) { return false }
  if parts.size == 1 { return true }
  @has_relative(last.combinator, parts[..parts.size - 1], id)
}

// Whether these parts select a node that the combinator leads back to.
pub fn Model.has_relative(self, combinator: Str, parts: [Part], id: NodeId) -> Bool {
  relatives = match combinator {
    " " => @ancestors(id)
    ">" => copy @ancestors(id).first_items(1)
    "~" => @earlier_siblings(id)
    else => copy @earlier_siblings(id).last_items(1)
  }

  relatives.any(relative => @selects(parts, relative))
}

// Nearest first.
fn Model.ancestors(self, id: NodeId) -> List<NodeId> {
  parent = @nodes[id].parent else return []
  [parent] + @ancestors(parent)
}

pub fn Model.next_sibling(self, id: NodeId) -> NodeId? {
  parent = try @nodes[id].parent
  @nodes[parent].children.get(@position(parent, id) + 1)
}

// Returns the sibling just before a last child, if any rule has :last-child.
pub fn Model.next_to_last(self, id: NodeId) -> NodeId? {
  is_tested = @rules.any(entry => entry.1.selector_text().contains(":last-child"))
  if is_tested and @holds(:last_child, id) { @earlier_siblings(id).last() } else { none }
}

fn Model.earlier_siblings(self, id: NodeId) -> List<NodeId> {
  parent = @nodes[id].parent else return []
  copy @nodes[parent].children[..@position(parent, id)]
}

fn Model.holds(self, wanted: Check, id: NodeId) -> Bool {
  node = @nodes[id].node
  match wanted {
    :kind(kind) => node.kind == kind
    :id(name) => node.id == name
    :tag(tag) => node.tags.has(tag)
    :attribute(name) => node.attributes.has(name)
    :equals(name, value) => node.attributes.get(name) == value
    :starts(name, part) => node.attributes.get(name) is some(value) and value.starts_with(part)
    :ends(name, part) => node.attributes.get(name) is some(value) and value.ends_with(part)
    :contains(name, part) => node.attributes.get(name) is some(value) and value.contains(part)
    :first_child => @nodes[id].parent is some(parent) and @nodes[parent].children.first() == id
    :last_child => @nodes[id].parent is some(parent) and @nodes[parent].children.last() == id
  }
}

fn specificity_of(parts: [Part]) -> (Int, Int, Int) {
  checks = parts.flat_map(part => part.checks + part.negated)
  identifiers = checks.count(each => each is :id(_))
  kinds = checks.count(each => each is :kind(_))
  (identifiers, checks.size - identifiers - kinds, kinds)
}

pub fn PlainRule.selector_text(self) -> Text {
  @selectors.map(parts => parts_text(parts)).join(", ")
}

pub fn parts_text(parts: [Part]) -> Text {
  var text = ""
  for at, part in parts {
    if at > 0 { text.add(part.combinator) }
    if part.checks.first() is not some(:kind(_)) { text.add("*") }
    for each in part.checks { text.add(check_text(each)) }
    for each in part.negated { text.add(":not({check_text(each)})") }
  }

  text
}

fn check_text(wanted: Check) -> Text {
  match wanted {
    :kind(kind) => kind
    :id(id) => "#{id}"
    :tag(tag) => ".{tag}"
    :attribute(name) => "[{name}]"
    :equals(name, value) => "[{name}=\"{value}\"]"
    :starts(name, part) => "[{name}^=\"{part}\"]"
    :ends(name, part) => "[{name}$=\"{part}\"]"
    :contains(name, part) => "[{name}*=\"{part}\"]"
    :first_child => ":first-child"
    :last_child => ":last-child"
  }
}

// What each edit should do.

// Returns why no node can be added at a place, or none if one can.
pub fn Model.refusal_to_add(self, place: Place) -> NodeError? {
  if @parent_at(place) is none { :beside_root } else { none }
}

pub fn Model.refusal_to_move(self, id: NodeId, place: Place) -> NodeError? {
  parent = @parent_at(place) else return :beside_root
  if parent == id or @ancestors(parent).has(id) { :inside_itself } else { none }
}

pub fn Model.add(edit self, id: NodeId, place: Place, node: Node) {
  @nodes[id] = Placed { node, parent: none }
  @move(id, place)
}

pub fn Model.move(edit self, id: NodeId, place: Place) {
  if place == :before(id) or place == :after(id) { return }
  parent = @parent_at(place) else panic("the place is beside the root")
  @unlink(id)
  at = match place {
    :first_in(_) => 0
    :last_in(_) => @nodes[parent].children.size
    :before(sibling) => @position(parent, sibling)
    :after(sibling) => @position(parent, sibling) + 1
  }

  @nodes[parent].children.insert(at, id)
  @nodes[id].parent = parent
}

// Removes a node and its descendants, and returns them.
pub fn Model.remove(edit self, id: NodeId) -> List<NodeId> {
  var removed: List<NodeId> = [id]
  for child in copy @nodes[id].children { removed.append(@remove(child)) }
  @unlink(id)
  @nodes.swap_remove(id)
  removed
}

pub fn Model.describe(edit self, id: NodeId, node: Node) { @nodes[id].node = node }

pub fn Model.set_tag(edit self, id: NodeId, tag: Str, is_on: Bool) {
  edit tags = @nodes[id].node.tags
  if not is_on { tags = tags.filter(each => each != tag) }
  if is_on and not tags.has(tag) { tags.push(tag) }
}

pub fn Model.set_attribute(edit self, id: NodeId, name: Str, value: Str?) {
  edit attributes = @nodes[id].node.attributes
  if value is some(text) {
    attributes[name] = text
  } else {
    attributes.retain((each, _) => each != name)
  }
}

pub fn Model.set_own(edit self, id: NodeId, layer: Int, property: Str, declared: Declared<Int>) {
  is_there = @nodes[id].own.any(
    each => each.layer == layer and each.property == property and each.declared == declared
  )
  if is_there { return }

  @clear_own(id, layer, property)
  version = @next_version()
  @nodes[id].own.push(PlainOwn { version, layer, property, declared })
}

pub fn Model.clear_own(edit self, id: NodeId, layer: Int, property: Str) {
  @nodes[id].own.retain(each => (each.layer, each.property) != (layer, property))
}

pub fn Model.add_rule(edit self, id: RuleId, rule: PlainRule) {
  version = @next_version()
  @rules.push((id, PlainRule { ..rule, version }))
}

pub fn Model.replace_rule(edit self, id: RuleId, rule: PlainRule) {
  at = @rules.find_where(entry => entry.0 == id) else panic("the rule isn't there")
  version = @next_version()
  @rules[at].1 = PlainRule { ..rule, version }
}

pub fn Model.remove_rules(edit self, ids: [RuleId]) { @rules.retain(entry => not ids.has(entry.0)) }

fn Model.next_version(edit self) -> Int {
  @versions += 1
  @versions
}

// Returns none for a place that's beside the root.
fn Model.parent_at(self, place: Place) -> NodeId? {
  match place {
    :first_in(parent) | :last_in(parent) => parent
    :before(sibling) | :after(sibling) => @nodes[sibling].parent
  }
}

fn Model.unlink(edit self, id: NodeId) {
  parent = @nodes[id].parent else return
  @nodes[parent].children.retain(child => child != id)
}

fn Model.position(self, parent: NodeId, child: NodeId) -> Int {
  @nodes[parent].children.find(child) else panic("a node is one of its parent's children")
}
