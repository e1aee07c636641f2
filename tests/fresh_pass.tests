// Makes the same random edits to a Tree and to the model, and compares them after each.

import random
import ./recomputing { causes_in, standings_in }
import ./world { World }

test "after any edits, the values, explanations and reports are those of a fresh pass" (seed: u64) {
  var world = World.new(seed)
  for _ in 0..60 {
    world.random_edit()
    world.compare()
  }
}

// Each tree has a model of its own, which never hears of the other's edits.
test "an edit to a copy never changes the original, nor the other way round" (seed: u64) {
  var rng = random.new(seed), worlds = List.filled(2, World.new(seed))
  for _ in 0..30 {
    at = rng.below(2)
    if rng.below(6) == 0 { worlds[at] = worlds[1 - at] }

    // Otherwise the copy would make the same edits as the original.
    worlds[at].rng = random.new(u64(rng.below(1_000_000)))
    worlds[at].random_edit()
    for edit world in worlds { world.compare() }
  }
}

test "an edit settles a node only if it's new, or matches, owns or inherits something else" (
  seed: u64,
) {
  var world = World.new(seed)
  var before = causes_in(world.model)
  for _ in 0..60 {
    settled = world.tree.work().settled
    world.random_edit()
    after = causes_in(world.model)
    affected = after.count((id, causes) => before.get(id) != causes)
    expect world.tree.work().settled - settled == affected
    before = after
  }
}

test "an edit matches a node again only if it's at the edit, or stands in some other way" (
  seed: u64,
) {
  var world = World.new(seed)
  var before = standings_in(world.model)
  for _ in 0..60 {
    matched = world.tree.work().matched
    world.random_edit()
    after = standings_in(world.model)
    affected = after.count((id, standing) => before.get(id) != standing or world.disturbed.has(id))

    // An edit starts at each node that it disturbs, and one start may spread to those after it.
    repeats = max(world.disturbed.size - 1, 0)
    expect world.tree.work().matched - matched <= affected + repeats
    before = after
  }
}
