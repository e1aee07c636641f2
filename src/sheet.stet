// The user's layers, rules, property names and values. The rest of the package works with the
// numbers that they get here.

import scan { ParseError }
import ./rulebook { Rulebook, Touched }
import ./selector { Selector }
import ./steps { StepId }
import ./syntax
import ./values { Candidate, DeclarationId, PropertyId, Rank, RuleId, Values }

// Each declaration is a property and its value.
pub data Rule<V: Owned> { layer: Text, selector: Text, declarations: List<(Text, V)> }

pub fn Rule.new(layer: Str, selector: Str, take declarations: List<(Text, V)>) -> Rule<V> {
  Rule { layer, selector, declarations }
}

pub type RuleError =
  | repeated_layer(Text)
  | unknown_layer(Text)
  | bad_selector(Text, ParseError)
  | unknown_rule(RuleId)

pub RuleError is Shown {
  fn text(self) -> Text {
    match self {
      :repeated_layer(name) => "the layer {syntax.quote(name)} is listed twice"
      :unknown_layer(name) => "there's no layer {syntax.quote(name)}"
      :bad_selector(text, problem) => "can't read the selector {syntax.quote(text)}: {problem}"
      :unknown_rule(id) => "rule {id} isn't in the tree"
    }
  }
}

pub data Declaration<V: Owned> { property: Text, value: V }

// A rule that's sure to be accepted. Checking comes first so that a refusal changes nothing.
pub type Checked<V: Owned> { rule: Rule<V>, layer: Size, selectors: List<Selector> }

type Filed { selector: Text, subjects: List<StepId>, declarations: Set<DeclarationId> }

pub type Sheet<V: Owned + Copy> {
  pub readonly book: Rulebook,
  layers: Set<Text>,
  // A property's id is its position here, and the inheritable ones come first.
  properties: Set<Text>,
  rules: Map<RuleId, Filed> = Map(),
  declarations: Map<DeclarationId, Declaration<V>> = Map(),
  next_rule: Int = 0,
  next_declaration: Int = 0,
  // The next report may need the old value of a declaration that has been removed, but only if the
  // declaration is older than the last report. So these can't pile up, even if nobody asks for one.
  retired: List<DeclarationId> = [],
  first_unreported: DeclarationId = DeclarationId(0),
}
  // The book counts each rule's selectors, so it keeps their steps.
  claim every step: StepId { @book.endings(step) >= endings_in(@rules, step) }
  claim every id, _ in @rules { Int(id) < @next_rule }

pub fn Sheet.new(layers: [Text], inheritable: [Text]) -> Sheet<V> fails RuleError {
  claim if succeeds { result.book.index.steps.is_empty() }

  var layer_names = Set<Text>(), properties = Set<Text>()
  for name in layers {
    if not layer_names.add(name) { fail :repeated_layer(name) }
  }

  for name in inheritable { properties.add(name) }
  Sheet { book: Rulebook.new(PropertyId(properties.size)), layers: layer_names, properties }
}

pub fn Sheet.property_id(self, name: Str) -> PropertyId? {
  PropertyId(try @properties.position(name))
}

pub fn Sheet.declaration(self, id: DeclarationId) -> read Declaration<V> { @declarations[id] }

pub fn Sheet.property_name(self, id: PropertyId) -> Str { @properties.key_at(Int(id)) }

pub fn Sheet.layer_name(self, layer: Size) -> Str { @layers.key_at(layer) }

pub fn Sheet.selector_of(self, rule: RuleId) -> Str { @rules[rule].selector }

pub fn Sheet.value_in(self, values: Values, property: PropertyId) -> read V? {
  from self

  @declarations[try values.get(property)].value
}

pub fn Sheet.check_rule(self, take rule: Rule<V>) -> Checked<V> fails RuleError {
  layer = @layers.position(rule.layer) else fail :unknown_layer(rule.layer)
  selectors = syntax.parse(rule.selector) catch e { fail RuleError.bad_selector(rule.selector, e) }
  Checked { rule, layer, selectors }
}

// Adds a rule after all the others.
pub fn Sheet.add(edit self, take checked: Checked<V>, edit touched: Touched) -> RuleId {
  claim @book.follows(old @book, old touched, touched)

  id = RuleId(@next_rule)
  @next_rule += 1
  @rules[id] = @file(id, checked, edit touched)
  id
}

// Gives a rule other contents, and leaves it where it is in the order.
pub fn Sheet.replace(edit self, id: RuleId, checked: Checked<V>, edit touched: Touched)
    fails RuleError {
  claim @book.follows(old @book, old touched, touched)

  previous = @rules.swap_remove(id) else fail :unknown_rule(id)

  // Filing comes first so that the steps that both versions have keep their ids. Otherwise a new
  // value for `.dark label` would change the context of everything under `.dark`.
  @rules[id] = @file(id, checked, edit touched)
  @unfile(previous, edit touched)
}

pub fn Sheet.remove(edit self, ids: [RuleId], edit touched: Touched) fails RuleError {
  claim @book.follows(old @book, old touched, touched)

  if ids.first_where(id => not @rules.has(id)) is some(unknown) { fail :unknown_rule(unknown) }
  for id in ids {
    invariant @book.follows(old @book, old touched, touched)

    // A rule that's listed twice is already gone the second time.
    if @rules.swap_remove(id) is some(filed) { @unfile(filed, edit touched) }
  }
}

// Drops the declarations that were only kept for the report that has just been made.
pub fn Sheet.mark_reported(edit self) {
  while @retired.pop() is some(id) { @declarations.swap_remove(id) }
  @first_unreported = DeclarationId(@next_declaration)
}

fn Sheet.file(edit self, rule: RuleId, checked: Checked<V>, edit touched: Touched) -> Filed {
  claim identical(@rules, old @rules) and @next_rule == old @next_rule
  claim every step: StepId {
    @book.endings(step) == (old @book).endings(step) + result.subjects.count_of(step)
  }

  claim @book.follows(old @book, old touched, touched)

  var settings = List<(PropertyId, DeclarationId)>()
  for (property, value) in checked.rule.declarations {
    settings.push(@declare(Declaration { property, value }))
  }

  // Each selector of a list has a specificity of its own.
  var subjects = List<StepId>()
  for selector in checked.selectors {
    invariant every step: StepId {
      @book.endings(step) == (old @book).endings(step) + subjects.count_of(step)
    }

    invariant @book.follows(old @book, old touched, touched)

    specificity = selector.specificity()
    candidates = settings.map(((property, declaration)) => Candidate {
      property,
      rank: Rank { layer: checked.layer, specificity, rule, declaration },
    })

    subjects.push(@book.add(selector, candidates, edit touched))
  }

  declarations = Set.of(settings.map(setting => setting.1))
  Filed { selector: checked.rule.selector, subjects, declarations }
}

fn Sheet.unfile(edit self, filed: Filed, edit touched: Touched) {
  proved require every step: StepId {
    @book.endings(step) >= endings_in(@rules, step) + filed.subjects.count_of(step)
  }

  claim @book.follows(old @book, old touched, touched)

  for at, subject in filed.subjects {
    invariant every step: StepId {
      @book.endings(step) >= endings_in(@rules, step) + filed.subjects[at..].count_of(step)
    }

    invariant @book.follows(old @book, old touched, touched)

    @book.remove(subject, filed.declarations, edit touched)
  }

  for id in filed.declarations {
    if id < @first_unreported { @retired.push(id) } else { @declarations.swap_remove(id) }
  }
}

fn Sheet.declare(edit self, take declaration: Declaration<V>) -> (PropertyId, DeclarationId) {
  @properties.add(declaration.property)
  property = @property_id(declaration.property) else panic("it was just added")
  id = DeclarationId(@next_declaration)
  @next_declaration += 1
  @declarations[id] = declaration
  (property, id)
}

// The claims are written in terms of these definitions, which are never compiled.

spec fn endings_in(rules: Map<RuleId, Filed>, step: StepId) -> Int {
  rules.values().sum(filed => filed.subjects.count_of(step))
}
