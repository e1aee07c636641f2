// The numbers of the layers and the properties. Each is its name's position in the sheet's list.

part of sheet

pub fn Sheet.property_id(self, name: Str) -> PropertyId? {
  PropertyId(try @properties.position(name))
}

pub fn Sheet.property_name(self, id: PropertyId) -> Str {
  proved require @has_property(id)
  claim @property_id(result) == id

  name_at(@properties, Int(id))
}

pub fn Sheet.layer_name(self, layer: Size) -> Str {
  proved require @layer_at(layer) is not none

  name_at(@layers, layer)
}

// This isn't generic, for the same reason as `impossible`.
fn name_at(names: Set<Text>, at: Int) -> Str {
  proved require 0 <= at < names.size

  names.key_at(at)
}

// Returns a property's number, and gives it one if it has none yet.
fn number_of(edit properties: Set<Text>, name: Str) -> PropertyId {
  claim (old properties).keys().is_prefix_of(properties.keys())
  claim properties.keys().get(Int(result)) == name

  properties.add(name)
  PropertyId(properties.position(name) else never)
}

// The claims are written in terms of these definitions, which are never compiled.

pub spec fn are_distinct(names: [Text]) -> Bool {
  every j in 0..names.size {
    every i in 0..j { names[i] != names[j] }
  }
}

pub spec fn Sheet.has_layer(self, name: Str) -> Bool { @layers.has(name) }

pub spec fn Sheet.has_layers(self, names: [Text]) -> Bool { @layers.keys() == names }

// Whether the two have the same layers and the same inheritable properties.
pub spec fn Sheet.has_terms_of(self, other: Sheet<V>) -> Bool {
  @has_layers(other.layers.keys())
    and every name: Text { @is_inheritable(name) == other.is_inheritable(name) }
}

pub spec fn Sheet.layer_at(self, layer: Int) -> Text? { @layers.keys().get(layer) }

pub spec fn Sheet.is_inheritable(self, name: Str) -> Bool {
  @property_id(name) is some(property) and property < @book.inheritable_below
}

pub spec fn Sheet.has_property(self, id: PropertyId) -> Bool { 0 <= Int(id) < @properties.size }

// Every property that a declaration has been for, or has named.
pub spec fn Sheet.property_names(self) -> [Text] { @properties.keys() }
