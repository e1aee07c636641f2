// What a selector can see of one node, and the tests that it can make of that.

pub data Node {
  kind: Text,
  id: Text? = none,
  tags: List<Text> = [],
  attributes: Map<Text, Text> = Map(),
}

// Which ends of its parent's children a node is at. The root is at neither.
pub data Ends { is_first: Bool = false, is_last: Bool = false }

// What an attribute's value has to be.
pub type Pattern = anything | equal(Text) | prefix(Text) | suffix(Text) | substring(Text)

pub type Test =
  | kind(Text)
  | id(Text)
  | tag(Text)
  | attribute(Text, Pattern)
  | first_child
  | last_child

pub data Condition { test: Test, is_negated: Bool = false }

internal fn Node.meets(self, conditions: [Condition], ends: Ends) -> Bool {
  claim result == @satisfies(conditions, ends)

  conditions.all(condition => @passes(condition.test, ends) != condition.is_negated)
}

fn Node.passes(self, wanted: Test, ends: Ends) -> Bool {
  match wanted {
    :kind(kind) => @kind == kind
    :id(id) => @id == id
    :tag(tag) => @tags.has(tag)
    :attribute(name, pattern) => @attributes.get(name) is some(value) and pattern.accepts(value)
    :first_child => ends.is_first
    :last_child => ends.is_last
  }
}

fn Pattern.accepts(self, value: Str) -> Bool {
  match self {
    :anything => true
    :equal(text) => value == text
    :prefix(text) => value.starts_with(text)
    :suffix(text) => value.ends_with(text)
    :substring(text) => value.contains(text)
  }
}

// What the conditions mean, as README.md's table of selectors has it. This is never compiled.
pub spec fn Node.satisfies(self, conditions: [Condition], ends: Ends) -> Bool {
  opaque
  every condition in conditions {
    @is_described_by(condition.test, ends) != condition.is_negated
  }
}

pub spec fn Node.is_described_by(self, wanted: Test, ends: Ends) -> Bool {
  match wanted {
    :kind(kind) => @kind == kind
    :id(id) => @id == id
    :tag(tag) => any each in @tags { each == tag }
    :attribute(name, :anything) => @attributes.has(name)
    :attribute(name, :equal(text)) => @attributes.get(name) == text
    :attribute(name, :prefix(text)) =>
      @attributes.get(name) is some(value) and value.starts_with(text)
    :attribute(name, :suffix(text)) =>
      @attributes.get(name) is some(value) and value.ends_with(text)
    :attribute(name, :substring(text)) =>
      @attributes.get(name) is some(value) and value.contains(text)
    :first_child => ends.is_first
    :last_child => ends.is_last
  }
}

// Whether this is `before`, but for whether it has one tag.
pub spec fn Node.has_set_tag(self, tag: Str, is_on: Bool, before: Node) -> Bool {
  identical(self, Node { ..before, tags: @tags }) and every each: Text {
    @tags.has(each) == if each == tag { is_on } else { before.tags.has(each) }
  }
}

// Whether this is `before`, but for one attribute.
pub spec fn Node.has_set_attribute(self, name: Str, value: Str?, before: Node) -> Bool {
  identical(self, Node { ..before, attributes: @attributes }) and every each: Text {
    @attributes.get(each) == if each == name { value } else { before.attributes.get(each) }
  }
}
