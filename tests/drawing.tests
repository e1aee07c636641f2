// Draws random nodes, places and rules. It has very few names and values to draw from, so that
// selectors often match and often tie.

import cascade { Declared, Node, NodeId, Place, Reference }
import random { Rng }
import ./model { Check, Part, PlainRule, layers, properties }

pub fn random_place_at(edit rng: Rng, id: NodeId) -> Place {
  match rng.below(4) {
    0 => :first_in(id)
    1 => :last_in(id)
    2 => :before(id)
    else => :after(id)
  }
}

pub fn random_rule(edit rng: Rng) -> PlainRule {
  PlainRule {
    layer: rng.below(layers.size),
    selectors: List.filled_by(
      1 + rng.below(2),
      _ => List.filled_by(1 + rng.below(4), _ => random_part(edit rng)),
    ),
    declarations: random_declarations(edit rng),
  }
}

// A rule's references come last.
fn random_declarations(edit rng: Rng) -> List<(Text, Declared<Int>)> {
  all = List.filled_by(rng.below(5), _ => (random_property(edit rng), random_declared(edit rng)))
  all.sorted_by(each => each.1 is :reference(_))
}

pub fn random_declared(edit rng: Rng) -> Declared<Int> {
  match rng.below(5) {
    0 => :reference(Reference(random_property(edit rng)))
    1 => :reference(Reference(random_property(edit rng), fallback: rng.below(3)))
    else => :value(rng.below(3))
  }
}

pub fn random_node(edit rng: Rng) -> Node {
  var node = Node { kind: random_name(edit rng) }
  if rng.below(2) == 0 { node.id = random_name(edit rng) }
  for _ in 0..rng.below(3) { node.tags.push(random_name(edit rng)) }
  for _ in 0..rng.below(3) {
    node.attributes[random_name(edit rng)] = random_value(edit rng)
  }

  node
}

fn random_part(edit rng: Rng) -> Part {
  var part = Part { combinator: [" ", ">", "+", "~"][rng.below(4)], checks: [], negated: [] }
  if rng.below(3) == 0 { part.checks.push(:kind(random_name(edit rng))) }
  if rng.below(2) == 0 { part.checks.push(random_check(edit rng)) }
  if rng.below(8) == 0 { part.negated.push(random_check(edit rng)) }
  if rng.below(16) == 0 { part.negated.push(:kind(random_name(edit rng))) }
  part
}

fn random_check(edit rng: Rng) -> Check {
  name = random_name(edit rng)
  match rng.below(14) {
    0..=1 => :id(name)
    2 => :attribute(name)
    3 => :equals(name, random_value(edit rng))
    4 => :starts(name, random_value(edit rng))
    5 => :ends(name, random_value(edit rng))
    6 => :contains(name, random_value(edit rng))
    7..=8 => :first_child
    9..=10 => :last_child
    else => :tag(name)
  }
}

pub fn random_property(edit rng: Rng) -> Text { properties[rng.below(properties.size)] }

pub fn random_name(edit rng: Rng) -> Text {
  if rng.below(2) == 0 { "a" } else { "b" }
}

// Each of =, ^=, $= and *= accepts another set of these.
pub fn random_value(edit rng: Rng) -> Text { ["", "a", "a", "b", "ab", "ba", "bab"][rng.below(7)] }
