// What a selector can see of one node, and the tests that it can make of that.

pub data Node {
  kind: Text,
  id: Text? = none,
  tags: List<Text> = [],
  attributes: Map<Text, Text> = Map(),
}

// What an attribute's value has to be.
pub type Pattern = anything | equal(Text) | prefix(Text) | suffix(Text) | substring(Text)

pub type Test = kind(Text) | id(Text) | tag(Text) | attribute(Text, Pattern)

pub data Condition { test: Test, is_negated: Bool = false }

internal fn Node.meets(self, conditions: [Condition]) -> Bool {
  conditions.all(condition => @passes(condition.test) != condition.is_negated)
}

fn Node.passes(self, wanted: Test) -> Bool {
  match wanted {
    :kind(kind) => @kind == kind
    :id(id) => @id == id
    :tag(tag) => @tags.has(tag)
    :attribute(name, pattern) => @attributes.get(name) is some(value) and pattern.accepts(value)
  }
}

fn Pattern.accepts(self, value: Str) -> Bool {
  match self {
    :anything => true
    :equal(text) => value == text
    :prefix(text) => value.starts_with(text)
    :suffix(text) => value.ends_with(text)
    :substring(text) => value.contains(text)
  }
}
