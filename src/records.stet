// The records that a user writes rules and declarations with, and why a rule may be refused.

import scan { ParseError }
import ./syntax
import ./values { RuleId }

// `declarations` has just the plain ones, each a property and its value. The references count as
// coming after them.
pub data Rule<V: Owned> {
  layer: Text,
  selector: Text,
  declarations: List<(Text, V)>,
  references: List<(Text, Reference<V>)> = [],
}

pub fn Rule.new(
  layer: Str,
  selector: Str,
  take declarations: List<(Text, V)> = [],
  take references: List<(Text, Reference<V>)> = [],
) -> Rule<V> {
  Rule { layer, selector, declarations, references }
}

// Stands for the value that `property` has on the same node.
pub data Reference<V: Owned> { property: Text, fallback: V? = none }

pub fn Reference.new(property: Str, take fallback: V? = none) -> Reference<V> {
  Reference { property, fallback }
}

pub type Declared<V: Owned> = value(V) | reference(Reference<V>)

pub data OwnDeclaration<V: Owned> { layer: Text, property: Text, declared: Declared<V> }

pub type RuleError =
  | repeated_layer(Text)
  | unknown_layer(Text)
  | bad_selector(Text, ParseError)
  | unknown_rule(RuleId)

pub RuleError is Shown {
  fn text(self) -> Text {
    match self {
      :repeated_layer(name) => "the layer {syntax.quote(name)} is listed twice"
      :unknown_layer(name) => "there's no layer {syntax.quote(name)}"
      :bad_selector(text, problem) => "can't read the selector {syntax.quote(text)}: {problem}"
      :unknown_rule(id) => "rule {id} isn't in the tree"
    }
  }
}

pub data Declaration<V: Owned> { property: Text, declared: Declared<V> }

// Returns a plain declaration's value, or a reference's fallback.
pub fn Declaration.held(self) -> read V? {
  match @declared {
    :value(value) => value
    :reference(reference) => reference.fallback
  }
}

pub fn declarations_of<V: Owned + Copy>(rule: Rule<V>) -> List<Declaration<V>> {
  claim rule.lists(result)

  rule.declarations.map(((property, value)) => Declaration { property, declared: :value(value) })
    + rule.references.map(((property, reference)) => Declaration {
      property,
      declared: :reference(reference),
    })
}

// The claims are written in terms of this definition, which is never compiled.

// Whether these are a rule's plain values, and then its references.
pub spec fn Rule.lists(self, all: [Declaration<V>]) -> Bool {
  opaque
  all.size == @declarations.size + @references.size and every at, each in all {
    match each.declared {
      :value(value) => @declarations.get(at) is some(given)
        and given.0 == each.property
        and identical(given.1, value)
      :reference(reference) => @references.get(at - @declarations.size) is some(given)
        and given.0 == each.property
        and identical(given.1, reference)
    }
  }
}
