// Why the index finds just the steps that trying every one would.

part of steps

spec fn is_under(node: Node, heading: Heading) -> Bool {
  match heading {
    :id(name) => node.id == name
    :tag(name) => node.tags.has(name)
    :attribute(name) => node.attributes.has(name)
    :kind(name) => node.kind == name
    :unfiled => true
  }
}

spec fn Buckets.at(self, heading: Heading) -> Bucket? {
  match heading {
    :id(name) => @by_id.get(name)
    :tag(name) => @by_tag.get(name)
    :attribute(name) => @by_attribute.get(name)
    :kind(name) => @by_kind.get(name)
    :unfiled => @unfiled
  }
}

spec fn Buckets.filed(self, heading: Heading, after: Link?, id: StepId) -> Step? {
  @at(heading)?.get(after)?.get(id)
}

spec fn Buckets.differs_only_at(
  self,
  other: Buckets,
  heading: Heading,
  after: Link?,
  id: StepId,
) -> Bool {
  every each_heading: Heading {
    every each_after: Link? {
      every each_id: StepId {
        (each_heading == heading and each_after == after and each_id == id)
          or @filed(each_heading, each_after, each_id)
            == other.filed(each_heading, each_after, each_id)
      }
    }
  }
}

spec fn takes(group: Group?, found: Match, node: Node) -> Bool {
  group?.get(found.step) is some(step)
    and step.then == found.then
    and node.satisfies(step.conditions)
}

spec fn offers(bucket: Bucket?, found: Match, node: Node, context: Context) -> Bool {
  opaque
  any after: Link? {
    context.allows(after) and takes(bucket?.get(after), found, node)
  }
}

spec fn Buckets.leads_to(self, found: Match, node: Node, context: Context) -> Bool {
  offers(@unfiled, found, node, context)
    or offers(@by_kind.get(node.kind), found, node, context)
    or (node.id is some(id) and offers(@by_id.get(id), found, node, context))
    or (any tag in node.tags { offers(@by_tag.get(tag), found, node, context) })
    or (any name, _ in node.attributes { offers(@by_attribute.get(name), found, node, context) })
}

proof fn index_misses_nothing(index: Index, found: Match, node: Node, context: Context) {
  claim if index.gives(found, node, context) { index.buckets.leads_to(found, node, context) }

  if index.gives(found, node, context) and index.steps.get(found.step) is some(step) {
    prove is_under(node, step.heading())

    // The step is filed under that heading and the step before it, and the search looks there.
    prove takes(index.buckets.at(step.heading())?.get(step.after), found, node)

    // So its bucket offers it, whichever sort of heading it has.
    prove offers(index.buckets.at(step.heading()), found, node, context)
  }
}

proof fn index_adds_nothing(index: Index, found: Match, node: Node, context: Context) {
  claim if index.buckets.leads_to(found, node, context) { index.gives(found, node, context) }

  prove every heading: Heading {
    if offers(index.buckets.at(heading), found, node, context) { index.gives(found, node, context) }
  }

  prove not offers(index.buckets.at(:unfiled), found, node, context)
    or index.gives(found, node, context)
  prove every name: Text {
    index.gives(found, node, context)
      or not (offers(index.buckets.at(:kind(name)), found, node, context)
        or offers(index.buckets.at(:id(name)), found, node, context)
        or offers(index.buckets.at(:tag(name)), found, node, context)
        or offers(index.buckets.at(:attribute(name)), found, node, context))
  }
}
