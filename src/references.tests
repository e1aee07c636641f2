// Each pair is a property and the one that it names.
fn order_of(pairs: [(Int, Int)]) -> List<Int> {
  references = Map.of(
    pairs,
    ((property, target)) => (
      PropertyId(property),
      Pointer { target: PropertyId(target), has_fallback: false },
    ),
  )
  outside_circles(references).map(property => Int(property))
}

test "a reference comes after the one that it names" {
  expect order_of([(1, 2), (2, 3), (3, 9)]) == [3, 2, 1]
  expect order_of([(3, 9), (1, 2), (2, 3), (4, 2)]) == [3, 2, 1, 4]
}

test "a circle is left out, even of one, but what leads into it isn't" {
  expect order_of([(1, 1)]).is_empty()
  expect order_of([(1, 2), (2, 3), (3, 4), (4, 3)]) == [2, 1]
  expect order_of([(3, 4), (4, 3), (1, 2), (2, 4), (5, 5)]) == [2, 1]
}
