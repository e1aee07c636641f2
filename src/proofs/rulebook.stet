// Why a selector keeps its steps while others are added and removed.

part of rulebook

// A call of `add` that hasn't been undone, and the steps that it counts as a user of.
spec data Use { subject: StepId, steps: List<StepId> }

spec fn users_of(made: [Use], id: StepId) -> Int { made.count(use => use.steps.has(id)) }

// Whether a step also counts the selector that's being added or removed.
spec fn Rulebook.is_held(self, id: StepId) -> Bool {
  @entries.get(id) is some(entry) and entry.users > users_of(@uses_made, id)
}

// Whether these steps are all there, and only go on from each other.
spec fn is_closed(path: [StepId], index: Index) -> Bool {
  every id in path {
    index.steps.get(id) is some(step)
      and if step.after is some(link) { path.has(link.step) } else { true }
  }
}

spec fn Rulebook.only_adds_to(self, before: Rulebook) -> Bool {
  @uses_made == before.uses_made and every id: StepId {
    @brought_by(id) == before.brought_by(id)
      and (not before.index.steps.has(id) or @index.steps.get(id) == before.index.steps.get(id))
      and (not before.is_held(id) or @is_held(id))
  }
}

spec fn Rulebook.only_takes_from(self, before: Rulebook) -> Bool {
  @uses_made == before.uses_made and every id: StepId {
    not @entries.has(id)
      or (@brought_by(id) == before.brought_by(id)
        and @index.steps.get(id) == before.index.steps.get(id))
  }
}

proof fn used_step_is_kept(book: Rulebook, id: StepId) {
  claim book.endings(id) == 0 or book.entries.has(id)
}

proof fn more_steps_lead_alike(a: Index, b: Index, after: Link?, leads: [Lead]) {
  require every id: StepId { not a.steps.has(id) or b.steps.get(id) == a.steps.get(id) }
  decreases leads.size
  claim if leads_to(a, after, leads) { leads_to(b, after, leads) }

  if leads.size > 0 and after is some(link) and a.steps.get(link.step) is some(step) {
    more_steps_lead_alike(a, b, step.after, leads[..leads.size - 1])
  }
}

proof fn more_steps_spell_alike(a: Rulebook, b: Rulebook) {
  require every id: StepId {
    not a.index.steps.has(id) or b.index.steps.get(id) == a.index.steps.get(id)
  }

  claim b.keeps_spellings(a)

  prove every subject: StepId {
    every selector: Selector {
      not a.spells(subject, selector) or b.spells(subject, selector)
    }
  } by {
    more_steps_lead_alike(a.index, b.index, a.index.steps.get(subject)?.after, selector.leads)
  }
}

proof fn used_steps_lead_alike(a: Index, b: Index, path: [StepId], after: Link?, leads: [Lead]) {
  require every id: StepId { not b.steps.has(id) or b.steps.get(id) == a.steps.get(id) }
  require is_closed(path, b), if after is some(link) { path.has(link.step) }
  decreases leads.size
  claim if leads_to(a, after, leads) { leads_to(b, after, leads) }

  if leads.size > 0 and after is some(link) and a.steps.get(link.step) is some(step) {
    used_steps_lead_alike(a, b, path, step.after, leads[..leads.size - 1])
  }
}

proof fn used_steps_spell_alike(a: Rulebook, b: Rulebook) {
  require every id: StepId {
    not b.index.steps.has(id) or b.index.steps.get(id) == a.index.steps.get(id)
  }

  claim b.keeps_spellings(a)

  prove every subject: StepId {
    every selector: Selector {
      not a.spells(subject, selector) or b.endings(subject) == 0 or b.spells(subject, selector)
    }
  } by {
    if b.uses_made.first_where(use => use.subject == subject) is some(use) {
      used_steps_lead_alike(
        a.index,
        b.index,
        use.steps,
        a.index.steps.get(subject)?.after,
        selector.leads,
      )
    }
  }
}
