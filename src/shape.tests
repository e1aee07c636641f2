// Draws a subtree as in "0(1 2(3))", and checks on the way that the links agree with each other.
fn Shape.outline(self, id: NodeId = root) -> Text {
  children = @children(id)
  expect @at(id).last_child == children.last()
  for at, child in children {
    expect @at(child).parent == id and @at(child).previous == children.get(at - 1)
  }

  if children.is_empty() { return "{id}" }
  "{id}({children.map(child => @outline(child)).join(" ")})"
}

fn sample() -> Shape {
  var shape = Shape.new()
  for parent in [0, 0, 0, 2, 2, 4] { _ = shape.add(:last_in(NodeId(parent))) }
  expect shape.outline() == "0(1 2(4(6) 5) 3)"
  shape
}

test "a node can be added at any place" {
  (place, outline) = each(
    (Place.first_in(root), "0(7 1 2(4(6) 5) 3)"),
    (:first_in(NodeId(1)), "0(1(7) 2(4(6) 5) 3)"),
    (:last_in(NodeId(2)), "0(1 2(4(6) 5 7) 3)"),
    (:before(NodeId(4)), "0(1 2(7 4(6) 5) 3)"),
    (:before(NodeId(2)), "0(1 7 2(4(6) 5) 3)"),
    (:after(NodeId(3)), "0(1 2(4(6) 5) 3 7)"),
  )

  var shape = sample()
  _ = shape.add(place)
  expect shape.outline() == outline
}

test "a node takes its descendants along when it moves" {
  (place, outline) = each(
    (Place.first_in(root), "0(2(4(6) 5) 1 3)"),
    (:last_in(root), "0(1 3 2(4(6) 5))"),
    (:last_in(NodeId(3)), "0(1 3(2(4(6) 5)))"),
    (:after(NodeId(1)), "0(1 2(4(6) 5) 3)"),
    (:before(NodeId(2)), "0(1 2(4(6) 5) 3)"),
    (:after(NodeId(2)), "0(1 2(4(6) 5) 3)"),
  )

  var shape = sample()
  shape.move(NodeId(2), place)
  expect shape.outline() == outline
}

test "a removed node takes its descendants, and their ids aren't used again" {
  var shape = sample()
  expect shape.remove(NodeId(2)).map(id => Int(id)) == [2, 4, 6, 5]
  expect not shape.has(NodeId(6))
  _ = shape.add(:last_in(root))
  expect shape.outline() == "0(1 3 7)"
}

test "an edit that wouldn't leave a tree is refused, and changes nothing" {
  var shape = sample()
  expect shape.add(:after(root)) fails :beside_root
  expect shape.add(:last_in(NodeId(9))) fails :unknown_node(NodeId(9))
  expect shape.move(NodeId(9), :last_in(root)) fails :unknown_node(NodeId(9))
  expect shape.move(NodeId(2), :before(root)) fails :beside_root
  expect shape.move(NodeId(2), :first_in(NodeId(2))) fails :inside_itself
  expect shape.move(NodeId(2), :after(NodeId(6))) fails :inside_itself
  expect shape.move(root, :last_in(NodeId(1))) fails :inside_itself
  expect shape.remove(root) fails :removing_root
  expect shape.links == sample().links and shape.next_id == sample().next_id
}
