// Matches one node against many selectors, without looking at any other node.
//
// A selector is cut into steps, one for each node that it has to find. A node matches a step if it
// meets the step's conditions, and the right relative matched the step before. What the relatives
// matched is handed to the node as its Context. So matching never walks the tree or backtracks, and
// an edit can only affect another node by changing its Context or its Ends.

part proofs/steps

import ./node { Condition, Ends, Node, Test }
import ./selector { Relation }

pub type StepId = distinct Int

// A step that a relative has to have matched.
pub data Link { step: StepId, relation: Relation }

// `then` says what this step's node is to the next step's. It's none for a selector's subject.
pub data Step { after: Link?, conditions: List<Condition>, then: Relation? }

pub data Match { step: StepId, then: Relation? }

// A node shares a set with its relatives unless it adds to it. The steps are in order, and an empty
// set is none, so that it allocates nothing.
type StepSet { steps: Frozen<List<StepId>>? = none }
  claim if @steps is some(steps) { steps.value.is_sorted() }

// The steps that a node's relatives matched, and that a later step can go on from.
pub type Context {
  ancestors: StepSet = StepSet {},
  parent: StepSet = StepSet {},
  earlier_siblings: StepSet = StepSet {},
  previous_sibling: StepSet = StepSet {},
}

// Returns the root's context.
pub fn Context.new() -> Context {
  claim every link: Link { not result.holds(link) }

  Context {}
}

// Returns the context of the first child of a node that has this one.
pub fn Context.for_first_child(self, matches: [Match]) -> Context {
  claim every link: Link {
    result.holds(link) == @hands_down(link, matches.has(link.needed_match()))
  }

  Context {
    ancestors: @ancestors.extended(matches, :ancestor),
    parent: StepSet {}.extended(matches, :parent),
  }
}

// Returns the context of the next sibling of a node that has this one.
pub fn Context.for_next_sibling(self, matches: [Match]) -> Context {
  claim every link: Link {
    result.holds(link) == @hands_on(link, matches.has(link.needed_match()))
  }

  Context {
    ancestors: @ancestors,
    parent: @parent,
    earlier_siblings: @earlier_siblings.extended(matches, :earlier_sibling),
    previous_sibling: StepSet {}.extended(matches, :previous_sibling),
  }
}

fn Context.has(self, link: Link) -> Bool {
  claim result == @holds(link)

  @matched_by(link.relation).has(link.step)
}

fn Context.size(self) -> Int {
  Relation.all.sum(relation => @matched_by(relation).list().size)
}

fn Context.links(self) -> List<Link> {
  claim every link: Link { result.has(link) == @holds(link) }

  Relation.all.flat_map(relation => @matched_by(relation)
    .list()
    .map(step => Link { step, relation }))
}

fn Context.matched_by(self, relation: Relation) -> read StepSet {
  match relation {
    :ancestor => @ancestors
    :parent => @parent
    :earlier_sibling => @earlier_siblings
    :previous_sibling => @previous_sibling
  }
}

fn StepSet.extended(self, matches: [Match], relation: Relation) -> StepSet {
  claim every step: StepId {
    result.list().has(step) == (@list().has(step) or matches.has(Match { step, then: relation }))
  }

  var steps = List<StepId>()
  for at, found in matches {
    invariant every step: StepId {
      steps.has(step)
        == (not @list().has(step) and matches[..at].has(Match { step, then: relation }))
    }

    if found.then == relation and not @has(found.step) { steps.push(found.step) }
  }

  if steps.is_empty() { return self }
  steps.extend(@list())
  steps.sort()
  StepSet { steps: Frozen.of(steps) }
}

fn StepSet.has(self, step: StepId) -> Bool {
  claim result == @list().has(step)

  @list().get(@list().partition_point(each => each < step)) == step
}

fn StepSet.list(self) -> [StepId] {
  if @steps is some(steps) { steps.value[..] } else { [] }
}

type Group = Map<StepId, Step>

// The steps that are filed under one name, grouped by the step that they go on from.
type Bucket = Map<Link?, Group>

// The one name that a step is filed under, which its node has to have. A `value` is an attribute's
// name along with its value.
type Heading = id(Text) | tag(Text) | value(Text, Text) | attribute(Text) | kind(Text) | unfiled

type Buckets {
  by_id: Map<Text, Bucket> = Map(),
  by_tag: Map<Text, Bucket> = Map(),
  by_value: Map<Text, Map<Text, Bucket>> = Map(),
  by_attribute: Map<Text, Bucket> = Map(),
  by_kind: Map<Text, Bucket> = Map(),
  unfiled: Bucket = Map(),
}

// A node is only tried against the steps that are filed under its own names.
pub type Index {
  buckets: Buckets,
  headings: Map<StepId, Heading> = Map(),
  last_child_steps: Set<StepId> = Set(),
  pub readonly steps: ProofOnly<SpecMap<StepId, Step>>,
}
  // Each step is filed where it will be looked for, and nothing else is filed.
  claim every id, step in @steps {
    @headings.get(id) is some(heading)
      and step.needs(heading)
      and @buckets.filed(heading, step.after, id) == step
  }
  claim every heading: Heading {
    every after: Link? {
      every id: StepId {
        if @buckets.filed(heading, after, id) is some(step) {
          @steps.get(id) == step and @headings.get(id) == heading and step.after == after
        }
      }
    }
  }
  claim every id: StepId {
    @last_child_steps.has(id) == (@steps.get(id) is some(step) and step.tests_last_child())
  }

pub fn Index.new() -> Index {
  claim result.steps.is_empty()

  Index { buckets: Buckets {}, steps: proof_only(SpecMap<StepId, Step>()) }
}

pub fn Index.of(steps: Map<StepId, Step>) -> Index {
  claim every id: StepId { result.steps.get(id) == steps.get(id) }

  var index = Index.new()
  for id, step in steps { index.add(id, step) }

  index
}

// Whether any step cares if its node is a last child.
pub fn Index.tests_last_child(self) -> Bool { not @last_child_steps.is_empty() }

fn Step.tests_last_child(self) -> Bool { @conditions.any(each => each.test is :last_child) }

pub fn Index.add(edit self, id: StepId, step: Step) {
  proved require not @steps.has(id)
  claim every other: StepId {
    @steps.get(other) == if other == id { step } else { (old self).steps.get(other) }
  }

  heading = @buckets.heading_for(step)
  @buckets.add(heading, id, step)
  @headings[id] = heading
  if step.tests_last_child() { @last_child_steps.add(id) }
  @steps = proof_only(@steps.with_entry(id, step))
}

pub fn Index.remove(edit self, id: StepId, step: Step) {
  proved require @steps.get(id) == step
  claim every other: StepId {
    @steps.get(other) == if other == id { none } else { (old self).steps.get(other) }
  }

  @buckets.remove(@headings[id], step.after, id)
  @headings.swap_remove(id)
  @last_child_steps.swap_remove(id)
  @steps = proof_only(@steps.without(id))
}

// Returns the steps that a node matches, in order.
pub fn Index.matches(self, node: Node, ends: Ends, context: Context) -> List<Match> {
  claim every each: Match { result.has(each) == @gives(each, node, ends, context) }

  var found = @buckets.search(node, ends, context)
  prove every each: Match {
    @buckets.leads_to(each, node, ends, context) == @gives(each, node, ends, context)
  } by {
    index_misses_nothing(self, each, node, ends, context)
    index_adds_nothing(self, each, node, ends, context)
  }

  found.sort_by(each => each.step)
  found.dedup()  // A node may list a tag twice.
  found
}

fn Buckets.search(self, node: Node, ends: Ends, context: Context) -> List<Match> {
  claim every each: Match { result.has(each) == @leads_to(each, node, ends, context) }

  var found = List<Match>()
  try_bucket(@unfiled, node, ends, context, edit found)
  try_bucket(@by_kind.get(node.kind), node, ends, context, edit found)
  if node.id is some(id) { try_bucket(@by_id.get(id), node, ends, context, edit found) }

  spec untagged = found
  for at, tag in node.tags {
    invariant every each: Match {
      found.has(each)
        == (untagged.has(each)
          or any done in node.tags[..at] { offers(@by_tag.get(done), each, node, ends, context) })
    }

    try_bucket(@by_tag.get(tag), node, ends, context, edit found)
  }

  spec tagged = found
  for name, value in node.attributes {
    invariant every each: Match {
      found.has(each)
        == (tagged.has(each) or any done, text in node.attributes {
          not _rest.has(done) and @attribute_offers(done, text, each, node, ends, context)
        })
    }

    try_bucket(@by_attribute.get(name), node, ends, context, edit found)
    try_bucket(@by_value.get(name)?.get(value), node, ends, context, edit found)
  }

  found
}

fn try_bucket(
  bucket: read Bucket?,
  node: Node,
  ends: Ends,
  context: Context,
  edit found: List<Match>,
) {
  claim every each: Match {
    found.has(each) == ((old found).has(each) or offers(bucket, each, node, ends, context))
  }

  groups = bucket else return

  // A sheet may have thousands of selectors that end in `label`, and a context may be as large, so
  // this goes through whichever is smaller.
  if context.size() < groups.size {
    try_group(groups.get(none), node, ends, edit found)
    for link in context.links() { try_group(groups.get(link), node, ends, edit found) }
  } else {
    for after, group in groups {
      invariant every each in found {
        (old found).has(each) or offers(bucket, each, node, ends, context)
      }

      invariant every each in old found { found.has(each) }
      invariant every done: Link? {
        every each: Match {
          if not _rest.has(done)
              and context.allows(done)
              and takes(groups.get(done), each, node, ends) {
            found.has(each)
          }
        }
      }

      prove identical(groups.get(after), some(group))
      if after is some(link) and not context.has(link) { continue }
      try_group(group, node, ends, edit found)
    }
  }
}

fn try_group(group: read Group?, node: Node, ends: Ends, edit found: List<Match>) {
  claim every each: Match {
    found.has(each) == ((old found).has(each) or takes(group, each, node, ends))
  }

  steps = group else return
  for id, step in steps {
    invariant every each: Match {
      found.has(each)
        == ((old found).has(each) or (takes(group, each, node, ends) and not _rest.has(each.step)))
    }

    if node.meets(step.conditions, ends) { found.push(Match { step: id, then: step.then }) }
  }
}

fn Buckets.add(edit self, heading: Heading, id: StepId, step: Step) {
  claim @differs_only_at(old self, heading, step.after, id)
  claim @filed(heading, step.after, id) == step

  @change(heading, (edit bucket) => { bucket.get_or_insert(step.after, Map())[id] = step })
}

fn Buckets.remove(edit self, heading: Heading, after: Link?, id: StepId) {
  proved require @filed(heading, after, id) is not none
  claim @differs_only_at(old self, heading, after, id)
  claim @filed(heading, after, id) is none

  @change(heading, (edit bucket) => {
    bucket[after].swap_remove(id)
    if bucket[after].is_empty() { bucket.swap_remove(after) }
  })
}

inline fn Buckets.change(edit self, heading: Heading, change: fn(edit Bucket)) {
  match heading {
    :id(name) => change_named(edit @by_id, name, change)
    :tag(name) => change_named(edit @by_tag, name, change)
    :value(name, value) => {
      change_named(edit @by_value.get_or_insert(name, Map()), value, change)
      if @by_value[name].is_empty() { @by_value.swap_remove(name) }
    }
    :attribute(name) => change_named(edit @by_attribute, name, change)
    :kind(name) => change_named(edit @by_kind, name, change)
    :unfiled => change(edit @unfiled)
  }
}

inline fn change_named(edit buckets: Map<Text, Bucket>, name: Str, change: fn(edit Bucket)) {
  change(edit buckets.get_or_insert(name, Map()))
  if buckets[name].is_empty() { buckets.swap_remove(name) }
}

// Returns whichever of a step's names has the fewest steps so far. So a thousand rules like
// `.row.n17` aren't all filed under `row`, where every row would have to try them.
fn Buckets.heading_for(self, step: Step) -> Heading {
  claim step.needs(result)

  best = step.conditions.min_by(each => {
    heading = heading_of(each)
    (heading is :unfiled, @at(heading)?.get(step.after)?.size else 0, -rarity(each.test))
  }) else return :unfiled

  heading_of(best)
}

fn heading_of(condition: Condition) -> Heading {
  if condition.is_negated { return :unfiled }
  match condition.test {
    :id(name) => :id(name)
    :tag(name) => :tag(name)
    :attribute(name, :equal(value)) => :value(name, value)
    :attribute(name, _) => :attribute(name)
    :kind(name) => :kind(name)
    :first_child | :last_child => :unfiled
  }
}

// A guess at which test the fewest nodes pass. It only affects speed.
table rarity(wanted: Test) -> Int {
  :id(_)           => 3
  :tag(_)          => 2
  :attribute(_, _) => 1
  else             => 0
}

fn Buckets.at(self, heading: Heading) -> read Bucket? {
  from self

  match heading {
    :id(name) => @by_id.get(name)
    :tag(name) => @by_tag.get(name)
    :value(name, value) => @by_value.get(name)?.get(value)
    :attribute(name) => @by_attribute.get(name)
    :kind(name) => @by_kind.get(name)
    :unfiled => @unfiled
  }
}

// The claims are written in terms of these definitions, which are never compiled.

// Whether the right relative has matched the link's step.
pub spec fn Context.holds(self, link: Link) -> Bool {
  @matched_by(link.relation).list().has(link.step)
}

// The match that a relative needs, for a node to have this link.
pub spec fn Link.needed_match(self) -> Match { Match { step: @step, then: @relation } }

// Whether a node's first child has a link, given whether the node itself matched its step.
pub spec fn Context.hands_down(self, link: Link, is_matched: Bool) -> Bool {
  match link.relation {
    :ancestor => is_matched or @holds(link)
    :parent => is_matched
    :earlier_sibling | :previous_sibling => false
  }
}

// The same, for its next sibling.
pub spec fn Context.hands_on(self, link: Link, is_matched: Bool) -> Bool {
  match link.relation {
    :ancestor | :parent => @holds(link)
    :earlier_sibling => is_matched or @holds(link)
    :previous_sibling => is_matched
  }
}

// Whether a node matches a step, given what its relatives matched.
pub spec fn Step.accepts(self, node: Node, ends: Ends, context: Context) -> Bool {
  node.satisfies(@conditions, ends) and context.allows(@after)
}

pub spec fn Context.allows(self, after: Link?) -> Bool {
  if after is some(link) { @holds(link) } else { true }
}

// Whether trying every step on a node, with no index, would give this match.
pub spec fn Index.gives(self, found: Match, node: Node, ends: Ends, context: Context) -> Bool {
  @steps.get(found.step) is some(step)
    and step.then == found.then
    and step.accepts(node, ends, context)
}

// Whether two Ends differ only in what no step tests.
pub spec fn Index.sees_alike(self, a: Ends, b: Ends) -> Bool {
  a.is_first == b.is_first and (a.is_last == b.is_last or not @tests_last_child())
}
