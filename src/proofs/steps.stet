// Why the index finds just the steps that trying every one would.

part of steps

spec fn is_under(node: Node, heading: Heading) -> Bool {
  match heading {
    :id(name) => node.id == name
    :tag(name) => node.tags.has(name)
    :value(name, value) => node.attributes.get(name) == value
    :attribute(name) => node.attributes.has(name)
    :kind(name) => node.kind == name
    :unfiled => true
  }
}

// Whether every node that meets the step's conditions is under this heading.
spec fn Step.needs(self, heading: Heading) -> Bool {
  opaque
  every node: Node {
    every ends: Ends {
      not node.satisfies(@conditions, ends) or is_under(node, heading)
    }
  }
}

spec fn Buckets.filed(self, heading: Heading, after: Link?, id: StepId) -> Step? {
  @at(heading)?.get(after)?.get(id)
}

spec fn Buckets.differs_only_at(
  self,
  other: Buckets,
  heading: Heading,
  after: Link?,
  id: StepId,
) -> Bool {
  every each_heading: Heading {
    every each_after: Link? {
      every each_id: StepId {
        (each_heading == heading and each_after == after and each_id == id)
          or @filed(each_heading, each_after, each_id)
            == other.filed(each_heading, each_after, each_id)
      }
    }
  }
}

spec fn takes(group: Group?, found: Match, node: Node, ends: Ends) -> Bool {
  group?.get(found.step) is some(step)
    and step.then == found.then
    and node.satisfies(step.conditions, ends)
}

spec fn offers(bucket: Bucket?, found: Match, node: Node, ends: Ends, context: Context) -> Bool {
  opaque
  any after: Link? {
    context.allows(after) and takes(bucket?.get(after), found, node, ends)
  }
}

spec fn Buckets.leads_to(self, found: Match, node: Node, ends: Ends, context: Context) -> Bool {
  offers(@unfiled, found, node, ends, context)
    or offers(@by_kind.get(node.kind), found, node, ends, context)
    or (node.id is some(id) and offers(@by_id.get(id), found, node, ends, context))
    or (any tag in node.tags { offers(@by_tag.get(tag), found, node, ends, context) })
    or (any name, value in node.attributes {
      @attribute_offers(name, value, found, node, ends, context)
    })
}

spec fn Buckets.attribute_offers(
  self,
  name: Text,
  value: Text,
  found: Match,
  node: Node,
  ends: Ends,
  context: Context,
) -> Bool {
  offers(@by_attribute.get(name), found, node, ends, context)
    or offers(@by_value.get(name)?.get(value), found, node, ends, context)
}

proof fn index_misses_nothing(
  index: Index,
  found: Match,
  node: Node,
  ends: Ends,
  context: Context,
) {
  claim if index.gives(found, node, ends, context) {
    index.buckets.leads_to(found, node, ends, context)
  }

  if index.gives(found, node, ends, context)
      and index.steps.get(found.step) is some(step)
      and index.headings.get(found.step) is some(heading) {
    prove is_under(node, heading)

    // The step is filed under that heading and the step before it, and the search looks there.
    prove takes(index.buckets.at(heading)?.get(step.after), found, node, ends)

    // So its bucket offers it, whichever sort of heading it has.
    prove offers(index.buckets.at(heading), found, node, ends, context)
  }
}

proof fn index_adds_nothing(index: Index, found: Match, node: Node, ends: Ends, context: Context) {
  claim if index.buckets.leads_to(found, node, ends, context) {
    index.gives(found, node, ends, context)
  }

  prove every heading: Heading {
    if offers(index.buckets.at(heading), found, node, ends, context) {
      index.gives(found, node, ends, context)
    }
  }

  prove not offers(index.buckets.at(:unfiled), found, node, ends, context)
    or index.gives(found, node, ends, context)
  prove every name: Text {
    index.gives(found, node, ends, context)
      or not (offers(index.buckets.at(:kind(name)), found, node, ends, context)
        or offers(index.buckets.at(:id(name)), found, node, ends, context)
        or offers(index.buckets.at(:tag(name)), found, node, ends, context)
        or offers(index.buckets.at(:attribute(name)), found, node, ends, context))
  }

  prove every name: Text {
    every value: Text {
      index.gives(found, node, ends, context)
        or not offers(index.buckets.at(:value(name, value)), found, node, ends, context)
    }
  }
}

pub proof fn alike_ends_match_alike(index: Index, node: Node, a: Ends, b: Ends, context: Context) {
  require index.sees_alike(a, b)
  claim every found: Match {
    index.gives(found, node, a, context) == index.gives(found, node, b, context)
  }
}
