// The user's layers, rules, property names and values. The rest of the package works with the
// numbers that they get here.

part own, proofs/own, proofs/sheet

import ./impossible { impossible }
import ./records { Declaration, Declared, OwnDeclaration, Rule, RuleError, declarations_of }
import ./references { Pointer }
import ./rulebook { Rulebook, Touched }
import ./selector { Selector }
import ./shape { NodeId }
import ./steps { StepId }
import ./syntax
import ./values { Candidate, DeclarationId, PropertyId, Rank, RuleId, Values }

// A declaration that has been stored, as the rest of the package knows it.
data Numbered { id: DeclarationId, property: PropertyId, pointer: Pointer? }

// A rule that's sure to be accepted. Checking comes first so that a refusal changes nothing.
pub type Checked<V: Owned> {
  pub readonly rule: Rule<V>,
  pub readonly layer: Size,
  pub readonly selectors: List<Selector>,
  // The rule's plain values, and then its references.
  pub readonly declarations: List<Declaration<V>>,
}
  claim @rule.lists(@declarations)

type Filed<V: Owned> {
  selector: Text,
  subjects: List<StepId>,
  declarations: Set<DeclarationId>,
  // What the rule was filed from, the number of its first declaration, and each selector's
  // candidates. Only proofs have these.
  source: ProofOnly<Checked<V>>,
  first: ProofOnly<DeclarationId>,
  candidates: ProofOnly<List<List<Candidate>>>,
}

pub type Sheet<V: Owned + Copy> {
  pub readonly book: Rulebook,
  layers: Set<Text>,
  // A property's id is its position here, and the inheritable ones come first.
  properties: Set<Text>,
  rules: Map<RuleId, Filed<V>> = Map(),
  own: OwnByNode<V> = Map(),
  declarations: Map<DeclarationId, Declaration<V>> = Map(),
  next_rule: Int = 0,
  next_declaration: Int = 0,
  // The next report may need the old value of a declaration that has been removed, but only if the
  // declaration is older than the last report. So these can't pile up, even if nobody asks for one.
  retired: List<DeclarationId> = [],
  first_unreported: DeclarationId = DeclarationId(0),
}
  // The book counts each rule's selectors, so it keeps their steps.
  claim every step: StepId { @book.endings(step) >= endings_in(@rules, step) }
  claim every id, _ in @rules { Int(id) < @next_rule }
  // Each rule's selectors and declarations are where they'll be looked for.
  claim every id, filed in @rules { filed.is_ranked(id, @properties.keys()) }
  claim every _, filed in @rules {
    @layers.keys().get(filed.source.layer) == filed.source.rule.layer
  }
  claim every _, filed in @rules { filed.is_booked(@book) }
  claim every _, filed in @rules { filed.is_declared(@declarations) }
  // A declaration has one rule at most, and a retired one has none.
  claim every id, filed in @rules {
    every other_id, other in @rules { id == other_id or filed.is_apart_from(other) }
  }
  claim every _, filed in @rules {
    every id in @retired { not filed.owns(id) }
  }
  claim every _, filed in @rules { filed.end() <= @next_declaration }
  // The same goes for the nodes' own declarations.
  claim are_own_stored(@own, @declarations, @properties.keys(), @layers.size)
  claim are_own_apart(@own)
  claim every id: DeclarationId {
    not is_own(@own, id) or (Int(id) < @next_declaration and not @retired.has(id))
  }
  claim every _, filed in @rules { filed.has_no_own(@own) }
  claim every id in @retired { id < @first_unreported }
  claim Int(@book.inheritable_below) <= @properties.size
  claim Int(@first_unreported) <= @next_declaration
  claim every method except [mark_reported] { @keeps(old self) }
  claim every pub method {
    if fails { identical(self, old self) }
  }
  claim every pub method {
    if (old self).is_tidy() { @is_tidy() }
  }

pub fn Sheet.new(layers: [Text], inheritable: [Text]) -> Sheet<V> fails RuleError {
  claim succeeds == are_distinct(layers)
  claim if succeeds { result.book.index.steps.is_empty() and result.is_tidy() }
  claim if succeeds { result.has_layers(layers) }
  claim if succeeds {
    every node: NodeId { result.own_list(node).is_empty() }
  }

  claim if succeeds {
    every name: Text { result.is_inheritable(name) == inheritable.has(name) }
  }

  claim if succeeds {
    every id: RuleId { result.rule(id) is none }
  }

  var layer_names = Set<Text>(), properties = Set<Text>()
  for at, name in layers {
    invariant layer_names.keys() == layers[..at]

    if not layer_names.add(name) { fail :repeated_layer(name) }
  }

  for at, name in inheritable {
    invariant every each: Text { properties.has(each) == inheritable[..at].has(each) }

    properties.add(name)
  }

  Sheet { book: Rulebook.new(PropertyId(properties.size)), layers: layer_names, properties }
}

pub fn Sheet.property_id(self, name: Str) -> PropertyId? {
  PropertyId(try @properties.position(name))
}

pub fn Sheet.declaration(self, id: DeclarationId) -> read Declaration<V> {
  proved require @stored(id) is not none

  @declarations.get(id) else impossible()
}

pub fn Sheet.property_name(self, id: PropertyId) -> Str {
  proved require @has_property(id)
  claim @property_id(result) == id

  name_at(@properties, Int(id))
}

pub fn Sheet.layer_name(self, layer: Size) -> Str {
  proved require @layer_at(layer) is not none

  name_at(@layers, layer)
}

// This isn't generic, for the same reason as `impossible`.
fn name_at(names: Set<Text>, at: Int) -> Str {
  proved require 0 <= at < names.size

  names.key_at(at)
}

pub fn Sheet.selector_of(self, rule: RuleId) -> Str {
  proved require @rule(rule) is not none

  @rules.get(rule)?.selector else impossible()
}

pub fn Sheet.value_in(self, values: Values, property: PropertyId) -> read V? {
  from self
  proved require @can_read(values)

  @declaration(try values.get(property)).held()
}

// Returns each property's value, in order of their names.
pub fn Sheet.by_name(self, values: Values) -> Map<Text, V> {
  proved require @are_current(values)
  claim every name: Text { identical(result.get(name), @lookup(values, name)) }

  var pairs = List<(Text, V)>()
  for at, setting in values.settings {
    invariant every pair in pairs { identical(@lookup(values, pair.0), some(pair.1)) }
    invariant every done in values.settings[..at] {
      pairs.any(pair => @property_id(pair.0) == done.property)
    }

    prove values.get(setting.property) == setting.declaration
    value = @declaration(setting.declaration).held() else impossible()
    pairs.push((@property_name(setting.property), value))
  }

  prove every name: Text {
    @lookup(values, name) is none or pairs.any(pair => pair.0 == name)
  }

  pairs.sort_by(pair => pair.0[..])
  Map.of_pairs(pairs)
}

pub fn Sheet.check_rule(self, take rule: Rule<V>) -> Checked<V> fails RuleError {
  claim succeeds == @accepts(rule)
  claim if succeeds { reads_as(rule.selector, result.selectors) }
  claim if succeeds { identical(result.rule, rule) and @has_layer_of(result) }

  layer = @layers.position(rule.layer) else fail :unknown_layer(rule.layer)
  selectors = syntax.parse(rule.selector) catch e { fail RuleError.bad_selector(rule.selector, e) }

  declarations = declarations_of(rule)
  Checked { rule, layer, selectors, declarations }
}

pub fn Sheet.check_rules(self, rules: [Rule<V>]) -> List<Checked<V>> fails RuleError {
  claim succeeds == every rule in rules { @accepts(rule) }
  claim if succeeds {
    result.size == rules.size
      and every at, each in result { identical(each.rule, rules[at]) and @has_layer_of(each) }
  }

  var checked = List<Checked<V>>()
  for done, rule in rules {
    invariant checked.size == done and every each in rules[..done] { @accepts(each) }

    checked.push(@check_rule(rule))
  }

  checked
}

// Adds a rule after all the others.
pub fn Sheet.add(edit self, take checked: Checked<V>, edit touched: Touched) -> RuleId {
  proved require @has_layer_of(checked)
  claim every id: RuleId { (old self).rule(id) is none or id < result }
  claim @has_put(checked, result, old self)
  claim @book.follows(old @book, old touched, touched)

  id = RuleId(@next_rule)
  @next_rule += 1
  @rules[id] = @file(id, checked, edit touched)
  id
}

// Gives a rule other contents, and leaves it where it is in the order.
pub fn Sheet.replace(edit self, id: RuleId, checked: Checked<V>, edit touched: Touched)
    fails RuleError {
  proved require @has_layer_of(checked)
  claim fails == ((old self).rule(id) is none)
  claim if succeeds { @has_put(checked, id, old self) }
  claim @book.follows(old @book, old touched, touched)

  previous = @rules.swap_remove(id) else fail :unknown_rule(id)

  // Filing comes first so that the steps that both versions have keep their ids. Otherwise a new
  // value for `.dark label` would change the context of everything under `.dark`.
  proof loses_one_rule(old self, self, id, previous)
  spec unfiled = self
  @rules[id] = @file(id, checked, edit touched)
  proof stays_tidy_but_for(unfiled, self, id, previous)
  prove every _, other in @rules { previous.is_apart_from(other) }
  prove previous.has_no_own(@own)
  prove every step: StepId {
    @book.endings(step) >= endings_in(@rules, step) + previous.subjects.count_of(step)
  }

  prove @keeps(old self) and @book.follows(old @book, old touched, touched)
  prove @has_put(checked, id, old self)

  @unfile(previous, edit touched)
}

pub fn Sheet.remove(edit self, ids: [RuleId], edit touched: Touched) fails RuleError {
  claim fails == ids.any(id => (old self).rule(id) is none)
  claim if succeeds { @has_dropped(ids, old self) }
  claim @book.follows(old @book, old touched, touched)

  if ids.first_where(id => not @rules.has(id)) is some(unknown) { fail :unknown_rule(unknown) }
  for at, id in ids {
    invariant @has_dropped(ids[..at], old self)
    invariant @keeps(old self) and (not (old self).is_tidy() or @is_tidy())
    invariant @book.follows(old @book, old touched, touched)

    spec before = self

    // A rule that's listed twice is already gone the second time.
    if @rules.swap_remove(id) is some(filed) {
      proof loses_one_rule(before, self, id, filed)
      @unfile(filed, edit touched)
    }
  }
}

// Drops the declarations that were only kept for the report that has just been made.
pub fn Sheet.mark_reported(edit self) {
  claim every values: Values {
    if (old self).are_current(values) { @can_report(values) and @reads_alike(old self, values) }
  }

  while @retired.pop() is some(id) {
    invariant every each in @retired { (old @retired).has(each) }
    invariant every each: DeclarationId {
      (old @retired).has(each) or identical(@declarations.get(each), (old @declarations).get(each))
    }

    spec stored = @declarations
    @declarations.swap_remove(id)
    proof own_stay_stored(
      @own,
      stored,
      @declarations,
      @properties.keys(),
      @properties.keys(),
      @layers.size,
    )
    proof stay_declared(@rules, stored, @declarations, id)
  }

  @first_unreported = DeclarationId(@next_declaration)
}

fn Sheet.file(edit self, rule: RuleId, checked: Checked<V>, edit touched: Touched) -> Filed<V> {
  claim identical(@rules, old @rules) and @next_rule == old @next_rule and @retired == old @retired
  claim @book.follows(old @book, old touched, touched)
  claim every step: StepId {
    @book.endings(step) == (old @book).endings(step) + result.subjects.count_of(step)
  }

  claim identical(result.source, checked) and result.has_no_own(@own)
  claim Int(result.first) == old @next_declaration and result.end() == @next_declaration
  claim result.is_ranked(rule, @properties.keys())
  claim result.is_booked(@book) and result.is_declared(@declarations)
  claim every step: StepId {
    every each in @book.brought_by(step) {
      (old @book).brought_by(step).has(each)
        or (each.rank.rule == rule and result.brings(step, each))
    }
  }

  first: ProofOnly<DeclarationId> = proof_only(DeclarationId(@next_declaration))
  numbered = @declare_all(checked.declarations)

  // Each selector of a list has a specificity of its own.
  var subjects = List<StepId>()
  spec var brought: List<List<Candidate>> = []
  for at, selector in checked.selectors {
    invariant subjects.size == at and brought.size == at
    invariant @book.inheritable_below == old @book.inheritable_below
    invariant @book.follows(old @book, old touched, touched)
    invariant every step: StepId {
      @book.endings(step) == (old @book).endings(step) + subjects.count_of(step)
    }

    invariant every _, filed in @rules { filed.is_booked(@book) }
    invariant every done in 0..at {
      is_booked(@book, subjects[done], checked.selectors[done], brought[done])
    }

    invariant every done in 0..at {
      are_ranked(brought[done], checked, done, rule, first, @properties.keys())
    }

    invariant every step: StepId {
      every each in @book.brought_by(step) {
        (old @book).brought_by(step).has(each)
          or (each.rank.rule == rule
            and any done in 0..at { subjects[done] == step and brought[done].has(each) })
      }
    }

    specificity = selector.specificity()
    candidates = numbered.map(each => Candidate {
      property: each.property,
      rank: Rank { layer: checked.layer, specificity, rule, declaration: each.id },
      pointer: each.pointer,
    })

    prove are_ranked(candidates, checked, at, rule, first, @properties.keys())
    subjects.push(@book.add(selector, candidates, edit touched))
    spec brought = brought + [candidates]
  }

  declarations = Set.of(numbered.map(each => each.id))
  prove every id: DeclarationId {
    declarations.has(id) == (first <= id and Int(id) < @next_declaration)
  } by {
    prove if first <= id and Int(id) < @next_declaration { numbered[Int(id) - Int(first)].id == id }
  }

  Filed {
    selector: checked.rule.selector,
    subjects,
    declarations,
    source: proof_only(checked),
    first,
    candidates: proof_only(brought),
  }
}

fn Sheet.unfile(edit self, filed: Filed<V>, edit touched: Touched) {
  proved require every step: StepId {
    @book.endings(step) >= endings_in(@rules, step) + filed.subjects.count_of(step)
  }

  proved require every id: DeclarationId { filed.declarations.has(id) == filed.owns(id) }
  proved require every _, other in @rules { filed.is_apart_from(other) }
  proved require filed.has_no_own(@own)
  claim identical(@rules, old @rules)
  claim @book.follows(old @book, old touched, touched)
  claim if (old self).is_tidy_but_for(filed) { @is_tidy() }

  for at, subject in filed.subjects {
    invariant @book.inheritable_below == old @book.inheritable_below
    invariant @book.follows(old @book, old touched, touched)
    invariant every step: StepId {
      @book.endings(step) >= endings_in(@rules, step) + filed.subjects[at..].count_of(step)
    }

    invariant every _, other in @rules { other.is_booked(@book) }
    invariant every step: StepId {
      every each in @book.brought_by(step) {
        (old @book).brought_by(step).has(each)
          and not (filed.subjects[..at].has(step) and filed.owns(each.rank.declaration))
      }
    }

    spec before = @book
    @book.remove(subject, filed.declarations, edit touched)
    prove every step: StepId { @book.endings(step) >= endings_in(@rules, step) }
    proof stay_booked(@rules, @properties.keys(), before, @book, filed, subject)
  }

  for id in filed.declarations {
    invariant @keeps(old self)

    prove every _, other in @rules { not other.owns(id) }
    @retire(id)
  }
}

// Drops a declaration, or keeps it for the next report if that may need its value.
fn Sheet.retire(edit self, id: DeclarationId) {
  proved require not is_own(@own, id), every _, filed in @rules { not filed.owns(id) }

  if id < @first_unreported { @retired.push(id) } else { @declarations.swap_remove(id) }
  proof stay_declared(@rules, old @declarations, @declarations, id)
  proof own_stay_stored(
    @own,
    old @declarations,
    @declarations,
    @properties.keys(),
    @properties.keys(),
    @layers.size,
  )
}

// Gives each of a rule's declarations a number, and each of their properties that has none yet.
fn Sheet.declare_all(edit self, declarations: [Declaration<V>]) -> List<Numbered> {
  claim result.size == declarations.size
    and @next_declaration == old @next_declaration + result.size
  claim every at, each in result {
    Int(each.id) == old @next_declaration + at
      and is_numbered(declarations[at], each.property, each.pointer, @properties.keys())
      and is_stored(@declarations, each.id, declarations[at])
  }

  var numbered = List<Numbered>()
  for done, declaration in declarations {
    invariant numbered.size == done and @next_declaration == old @next_declaration + done

    // The ids go up in the order written, which is why the later of two declarations wins.
    invariant every at, each in numbered {
      Int(each.id) == old @next_declaration + at
        and is_numbered(declarations[at], each.property, each.pointer, @properties.keys())
        and is_stored(@declarations, each.id, declarations[at])
    }

    numbered.push(@declare(declaration))
  }

  numbered
}

fn Sheet.declare(edit self, take declaration: Declaration<V>) -> Numbered {
  claim Int(result.id) == old @next_declaration and @next_declaration == old @next_declaration + 1
  claim is_numbered(declaration, result.property, result.pointer, @properties.keys())
  claim every id: DeclarationId {
    identical(
      @declarations.get(id),
      if id == result.id { declaration } else { (old @declarations).get(id) },
    )
  }

  property = number_of(edit @properties, declaration.property)
  pointer: Pointer? = match declaration.declared {
    :value(_) => none
    :reference(reference) => Pointer {
      target: number_of(edit @properties, reference.property),
      has_fallback: reference.fallback is not none,
    }
  }

  id = DeclarationId(@next_declaration)
  @next_declaration += 1
  @declarations[id] = declaration
  proof stay_ranked(@rules, (old @properties).keys(), @properties.keys())
  proof own_stay_stored(
    @own,
    old @declarations,
    @declarations,
    (old @properties).keys(),
    @properties.keys(),
    @layers.size,
  )
  Numbered { id, property, pointer }
}

// Returns a property's number, and gives it one if it has none yet.
fn number_of(edit properties: Set<Text>, name: Str) -> PropertyId {
  claim (old properties).keys().is_prefix_of(properties.keys())
  claim properties.keys().get(Int(result)) == name

  properties.add(name)
  PropertyId(properties.position(name) else never)
}

// The claims are written in terms of these definitions, which are never compiled.

pub spec fn Sheet.rule(self, id: RuleId) -> Checked<V>? { @rules.get(id)?.source }

pub spec fn Sheet.accepts(self, rule: Rule<V>) -> Bool {
  opaque
  @layers.has(rule.layer) and syntax.parse(rule.selector) succeeds
}

spec fn reads_as(text: Text, selectors: [Selector]) -> Bool {
  opaque
  parsed = syntax.parse(text) catch _ { return false }
  parsed == selectors
}

pub spec fn are_distinct(names: [Text]) -> Bool {
  every j in 0..names.size {
    every i in 0..j { names[i] != names[j] }
  }
}

// Whether the rules are those of `before`, but for this one.
pub spec fn Sheet.has_put(self, checked: Checked<V>, id: RuleId, before: Sheet<V>) -> Bool {
  every each: RuleId {
    identical(@rule(each), if each == id { checked } else { before.rule(each) })
  }
}

// Whether the rules are those of `before`, and then these, in order.
pub spec fn Sheet.has_added(self, rules: [Rule<V>], ids: [RuleId], before: Sheet<V>) -> Bool {
  are_there = every at, id in ids {
    @rule(id) is some(checked) and identical(some(checked.rule), rules.get(at))
  }

  are_in_order = every j in 0..ids.size {
    every i in 0..j { ids[i] < ids[j] }
  }

  are_last = every id in ids {
    every other: RuleId { before.rule(other) is none or other < id }
  }

  are_there and are_in_order and are_last and every other: RuleId {
    ids.has(other) or identical(@rule(other), before.rule(other))
  }
}

// Whether the rules are those of `before`, without these.
pub spec fn Sheet.has_dropped(self, ids: [RuleId], before: Sheet<V>) -> Bool {
  every each: RuleId {
    identical(@rule(each), if ids.has(each) { none } else { before.rule(each) })
  }
}

pub spec fn Sheet.has_layers(self, names: [Text]) -> Bool { @layers.keys() == names }

// Whether the two have the same layers and the same inheritable properties.
pub spec fn Sheet.has_terms_of(self, other: Sheet<V>) -> Bool {
  @has_layers(other.layers.keys())
    and every name: Text { @is_inheritable(name) == other.is_inheritable(name) }
}

// One of a rule's declarations, taken with one of its selectors. Both are positions in the rule.
pub spec data Entrant { rule: RuleId, selector: Int, position: Int }

pub spec fn Sheet.selector(self, entrant: Entrant) -> Selector? {
  @rule(entrant.rule)?.selectors.get(entrant.selector)
}

pub spec fn Sheet.declared_by(self, entrant: Entrant) -> Declared<V>? {
  @rule(entrant.rule)?.declarations.get(entrant.position)?.declared
}

pub spec fn Sheet.is_inheritable(self, name: Str) -> Bool {
  @property_id(name) is some(property) and property < @book.inheritable_below
}

pub spec fn Sheet.stored(self, id: DeclarationId) -> Declaration<V>? { @declarations.get(id) }

// Whether this is a declaration that a rule or a node has now, and is numbered rightly.
pub spec fn Sheet.is_current(self, candidate: Candidate) -> Bool {
  @stored(candidate.rank.declaration) is some(declaration)
    and @property_id(declaration.property) == candidate.property
    and @is_live(candidate.rank.declaration)
    and match declaration.declared {
      :value(_) => candidate.pointer is none
      :reference(reference) => candidate.pointer is some(pointer)
        and @property_id(reference.property) == pointer.target
        and pointer.has_fallback == (reference.fallback is not none)
    }
}

pub spec fn Sheet.is_live(self, id: DeclarationId) -> Bool {
  Int(id) < @next_declaration and not @retired.has(id)
}

pub spec fn Sheet.holds_value(self, id: DeclarationId) -> Bool {
  @stored(id)?.held() is not none and @is_live(id)
}

pub spec fn Sheet.are_current(self, values: Values) -> Bool {
  every property: PropertyId {
    if values.get(property) is some(id) { @has_property(property) and @holds_value(id) }
  }
}

// Whether the sheet can still give these properties' names and values.
pub spec fn Sheet.can_read(self, values: Values) -> Bool {
  every property: PropertyId {
    if values.get(property) is some(id) { @stored(id) is not none and @has_property(property) }
  }
}

// Whether it can, and will be able to until the next report.
pub spec fn Sheet.can_report(self, values: Values) -> Bool {
  opaque
  @can_read(values) and every property: PropertyId {
    if values.get(property) is some(id) { id < @first_unreported }
  }
}

// Every property that a declaration has been for, or has named.
pub spec fn Sheet.property_names(self) -> [Text] { @properties.keys() }

pub spec fn Sheet.layer_at(self, layer: Int) -> Text? { @layers.keys().get(layer) }

pub spec fn Sheet.has_layer_of(self, checked: Checked<V>) -> Bool {
  @layer_at(checked.layer) == checked.rule.layer
}

// Whether the sheet can say where a declaration of this rank comes from.
pub spec fn Sheet.can_cite(self, rank: Rank) -> Bool {
  opaque
  @stored(rank.declaration) is not none
    and @layer_at(rank.layer) is not none
    and (rank.is_own or @rule(rank.rule) is not none)
}

pub spec fn Sheet.has_property(self, id: PropertyId) -> Bool { 0 <= Int(id) < @properties.size }

pub spec fn Sheet.reads_alike(self, other: Sheet<V>, values: Values) -> Bool {
  every name: Text { identical(@lookup(values, name), other.lookup(values, name)) }
}

// The value that a node's settings give the property of this name.
pub spec fn Sheet.lookup(self, values: Values, name: Str) -> V? {
  opaque
  property = @property_id(name) else return none
  id = values.get(property) else return none
  @stored(id)?.held()
}

// Whether an edit kept the layers, the properties' numbers and what the next report may need.
pub spec fn Sheet.keeps(self, before: Sheet<V>) -> Bool {
  has_values = every id: DeclarationId {
    id >= @first_unreported or identical(@declarations.get(id), before.declarations.get(id))
  }

  has_values
    and @first_unreported == before.first_unreported
    and identical(@layers, before.layers)
    and before.properties.keys().is_prefix_of(@properties.keys())
    and @book.inheritable_below == before.book.inheritable_below
}

// Whether the book has nothing left of a rule that was removed or replaced.
pub spec fn Sheet.is_tidy(self) -> Bool {
  opaque
  every step: StepId {
    every each in @book.brought_by(step) {
      @rules.get(each.rank.rule) is some(filed) and filed.brings(step, each)
    }
  }
}
