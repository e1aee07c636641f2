import ./shape { Place }

type Numbered { shape: Shape = Shape.new(), order: Order = Order.new() }

fn Numbered.add(edit self, place: Place) -> NodeId {
  id = @shape.add(place)
  @order.place(@shape, id)
  id
}

test "a node is upstream of its later siblings, and of its own and their descendants" {
  var tree = Numbered {}
  for parent in [0, 0, 0, 2, 2, 4] { _ = tree.add(:last_in(NodeId(parent))) }
  downstream = List.filled_by(7, first => {
    tree.shape.subtree(root)
      .filter(id => tree.order.is_upstream(tree.shape, NodeId(first), id))
      .map(id => "{id}")
      .join("")
  })

  expect downstream == ["0124653", "124653", "24653", "3", "465", "5", "6"]
}

type Spot = first | last | before_one | after_one | before_newest | after_newest | between_newest

test "siblings stay in order wherever they crowd in, even as their numbers wrap around" {
  spot = each(Spot.all)
  var tree = Numbered {}
  one = tree.add(:last_in(root))
  tree.order.numbers[one] = each(0, Int.min_value(), Int.max_value())
  for _ in 0..3 { _ = (tree.add(:first_in(root)), tree.add(:last_in(root))) }

  var newest = one
  for count in 0..200 {
    newest = tree.add(match spot {
      :first => :first_in(root)
      :last => :last_in(root)
      :before_one => :before(one)
      :after_one => :after(one)
      :before_newest => :before(newest)
      :after_newest => :after(newest)
      :between_newest => if count % 2 == 0 { :before(newest) } else { :after(newest) }
    })

    row = tree.shape.children(root)
    for at in 1..row.size {
      expect tree.order.is_upstream(tree.shape, row[at - 1], row[at])
      expect not tree.order.is_upstream(tree.shape, row[at], row[at - 1])
    }
  }
}
