// Matches one node against many selectors, without looking at any other node.
//
// A selector is cut into steps, one for each node that it has to find. A node matches a step if it
// meets the step's conditions, and the right relative matched the step before. What the relatives
// matched is handed to the node as its Context. So matching never walks the tree or backtracks, and
// an edit can only affect a node by changing its Context.

import ./node { Condition, Node, Test }
import ./selector { Relation }

pub type StepId = distinct Int

// A step that a relative has to have matched.
pub data Link { step: StepId, relation: Relation }

// `then` says what this step's node is to the next step's. It's none for a selector's subject.
pub data Step { after: Link?, conditions: List<Condition>, then: Relation? }

pub data Match { step: StepId, then: Relation? }

// A node shares a set with its relatives unless it adds to it. The steps are in order, and an empty
// set is none, so that it allocates nothing.
type StepSet { steps: Frozen<List<StepId>>? = none }

// The steps that a node's relatives matched, and that a later step can go on from.
pub type Context {
  ancestors: StepSet = StepSet {},
  parent: StepSet = StepSet {},
  earlier_siblings: StepSet = StepSet {},
  previous_sibling: StepSet = StepSet {},
}

// Returns the root's context.
pub fn Context.new() -> Context { Context {} }

// Returns the context of the first child of a node that has this one.
pub fn Context.for_first_child(self, matches: [Match]) -> Context {
  Context {
    ancestors: @ancestors.extended(matches, :ancestor),
    parent: StepSet {}.extended(matches, :parent),
  }
}

// Returns the context of the next sibling of a node that has this one.
pub fn Context.for_next_sibling(self, matches: [Match]) -> Context {
  Context {
    ancestors: @ancestors,
    parent: @parent,
    earlier_siblings: @earlier_siblings.extended(matches, :earlier_sibling),
    previous_sibling: StepSet {}.extended(matches, :previous_sibling),
  }
}

fn Context.has(self, link: Link) -> Bool {
  match link.relation {
    :ancestor => @ancestors.has(link.step)
    :parent => @parent.has(link.step)
    :earlier_sibling => @earlier_siblings.has(link.step)
    :previous_sibling => @previous_sibling.has(link.step)
  }
}

fn StepSet.extended(self, matches: [Match], relation: Relation) -> StepSet {
  var steps = List<StepId>()
  for found in matches {
    if found.then == relation and not @has(found.step) { steps.push(found.step) }
  }

  if steps.is_empty() { return self }
  if @steps is some(earlier) { steps.extend(earlier.value) }
  steps.sort()
  StepSet { steps: Frozen.of(steps) }
}

fn StepSet.has(self, step: StepId) -> Bool {
  @steps is some(steps) and steps.get(steps.partition_point(each => each < step)) == step
}

type Bucket = Map<StepId, Step>

// Each step is filed under one name that its node has to have, so a node is only tried against
// the steps that are filed under its own names.
pub type Index {
  by_id: Map<Text, Bucket> = Map(),
  by_tag: Map<Text, Bucket> = Map(),
  by_attribute: Map<Text, Bucket> = Map(),
  by_kind: Map<Text, Bucket> = Map(),
  unfiled: Bucket = Map(),
}

pub fn Index.new() -> Index { Index {} }

pub fn Index.add(edit self, id: StepId, step: Step) {
  @change_bucket(step, (edit bucket) => { bucket[id] = step })
}

pub fn Index.remove(edit self, id: StepId, step: Step) {
  @change_bucket(step, (edit bucket) => { bucket.swap_remove(id) })
}

// Returns the steps that a node matches, in order.
pub fn Index.matches(self, node: Node, context: Context) -> List<Match> {
  var found = List<Match>()
  try_bucket(@unfiled, node, context, edit found)
  try_bucket(@by_kind.get(node.kind), node, context, edit found)
  if node.id is some(id) { try_bucket(@by_id.get(id), node, context, edit found) }
  for tag in node.tags { try_bucket(@by_tag.get(tag), node, context, edit found) }
  for name, _ in node.attributes {
    try_bucket(@by_attribute.get(name), node, context, edit found)
  }

  found.sort_by(each => each.step)
  found.dedup()  // A node may list a tag twice.
  found
}

fn try_bucket(bucket: read Bucket?, node: Node, context: Context, edit found: List<Match>) {
  steps = bucket else return
  for id, step in steps {
    if step.after is some(link) and not context.has(link) { continue }
    if node.meets(step.conditions) { found.push(Match { step: id, then: step.then }) }
  }
}

fn Index.change_bucket(edit self, step: Step, change: fn(edit Bucket)) {
  required = step.conditions.filter(condition => not condition.is_negated)
  rarest = required.max_by(condition => rarity(condition.test)) else return change(edit @unfiled)
  match rarest.test {
    :id(name) => change_named(edit @by_id, name, change)
    :tag(name) => change_named(edit @by_tag, name, change)
    :attribute(name, _) => change_named(edit @by_attribute, name, change)
    :kind(name) => change_named(edit @by_kind, name, change)
  }
}

fn change_named(edit buckets: Map<Text, Bucket>, name: Str, change: fn(edit Bucket)) {
  change(edit buckets.get_or_insert(name, Map()))
  if buckets[name].is_empty() { buckets.swap_remove(name) }
}

// A guess at which test the fewest nodes pass. It only affects speed.
table rarity(wanted: Test) -> Int {
  :id(_)           => 3
  :tag(_)          => 2
  :attribute(_, _) => 1
  :kind(_)         => 0
}
