// The steps of all the rules' selectors, and the declarations that matching each one brings.
//
// Selectors that begin in the same way share those steps, so a thousand rules that begin with
// `.dark` add one step to a context.

part proofs/rulebook

import ./selector { Lead, Selector }
import ./steps { Index, Link, Step, StepId }
import ./values { Candidate, DeclarationId, PropertyId }

// `users` counts the selectors that have this step.
type Entry { step: Step, users: Int = 0, candidates: List<Candidate> = [] }

pub type Rulebook {
  pub readonly inheritable_below: PropertyId,
  pub readonly index: Index = Index.new(),
  ids: Map<Step, StepId> = Map(),
  entries: Map<StepId, Entry> = Map(),
  next_id: Int = 0,
  uses_made: ProofOnly<List<Use>> = proof_only([]),
}
  // The index and the two maps have the same steps.
  claim every id: StepId { @index.steps.get(id) == @entries.get(id)?.step }
  claim every step, id in @ids { @entries.get(id)?.step == step }
  claim every id, entry in @entries { @ids.get(entry.step) == id and 0 <= Int(id) < @next_id }
  claim @next_id >= 0
  // A step only goes on from an older one, and is kept for as long as a selector has it.
  claim every id, entry in @entries {
    if entry.step.after is some(link) { link.step < id }
  }
  claim every id, entry in @entries { entry.users >= users_of(@uses_made, id) }
  claim every use in @uses_made { use.steps.has(use.subject) and is_closed(use.steps, @index) }

// The steps that a change of rules added, removed or gave other declarations. The change can only
// start at a node that matches one of them.
pub type Touched = Map<StepId, Step>

pub fn Rulebook.new(inheritable_below: PropertyId) -> Rulebook {
  claim result.inheritable_below == inheritable_below and result.index.steps.is_empty()
  claim every id: StepId { result.endings(id) == 0 and result.brought_by(id).is_empty() }

  Rulebook { inheritable_below }
}

// Returns the declarations for a node that matches these steps.
pub fn Rulebook.candidates(self, subjects: [StepId]) -> List<Candidate> {
  proved require every subject in subjects { @index.steps.has(subject) }
  claim result == @brought_by_all(subjects)

  var candidates = List<Candidate>()
  for subject in subjects { candidates.extend(@entries[subject].candidates) }
  candidates
}

// Adds a selector, and returns its last step.
pub fn Rulebook.add(
  edit self,
  selector: Selector,
  candidates: [Candidate],
  edit touched: Touched,
) -> StepId {
  claim @follows(old self, old touched, touched)
  claim @spells(result, selector) and @keeps_spellings(old self)
  claim every id: StepId {
    @endings(id) == (old self).endings(id) + if id == result { 1 } else { 0 }
  }

  claim every id: StepId {
    @brought_by(id) == (old self).brought_by(id) + if id == result { candidates } else { [] }
  }

  var after: Link? = none
  spec var path: List<StepId> = []
  for at, lead in selector.leads {
    invariant @follows(old self, old touched, touched) and @only_adds_to(old self)
    invariant is_closed(path, @index) and every id in path { @is_held(id) }
    invariant if after is some(link) { path.has(link.step) }
    invariant leads_to(@index, after, selector.leads[..at])

    spec before = @index
    step = Step { after, conditions: lead.conditions, then: lead.relation }
    id = @use_step(step, edit touched)
    proof more_steps_lead_alike(before, @index, after, selector.leads[..at])
    spec path = path + [id]
    after = Link { step: id, relation: lead.relation }
  }

  spec before = @index
  subject = @use_step(Step { after, conditions: selector.subject, then: none }, edit touched)
  proof more_steps_lead_alike(before, @index, after, selector.leads)
  prove is_closed(path + [subject], @index)
  @uses_made = proof_only(@uses_made + [Use { subject, steps: path + [subject] }])
  @entries[subject].candidates.extend(candidates)
  touched[subject] = @entries[subject].step
  proof more_steps_spell_alike(old self, self)
  subject
}

// Undoes one call of `add`, given what that returned and the declarations that it added.
pub fn Rulebook.remove(
  edit self,
  subject: StepId,
  declarations: Set<DeclarationId>,
  edit touched: Touched,
) {
  proved require @endings(subject) > 0
  claim @follows(old self, old touched, touched)
  claim @keeps_spellings(old self)
  claim every id: StepId {
    @endings(id) == (old self).endings(id) - if id == subject { 1 } else { 0 }
  }

  claim @has_lost(declarations, subject, old self)

  spec at = @uses_made.find_where(use => use.subject == subject) else 0
  spec path = @uses_made[at].steps
  @uses_made = proof_only(@uses_made.without(at))
  @entries[subject].candidates.retain(each => not declarations.has(each.rank.declaration))
  touched[subject] = @entries[subject].step

  spec start = self
  var next = some(subject)
  while next is some(id) {
    invariant @follows(old self, old touched, touched) and @only_takes_from(start)
    invariant if next is some(due) {
      path.has(due) and every each in path { each > due or @is_held(each) }
    }

    decreases if next is some(due) { Int(due) + 1 } else { 0 }

    next = @entries[id].step.after?.step
    @release_step(id, edit touched)
  }

  proof used_steps_spell_alike(old self, self)
  prove every id: StepId { @endings(id) == 0 or @entries.has(id) } by {
    used_step_is_kept(self, id)
  }
}

fn Rulebook.use_step(edit self, step: Step, edit touched: Touched) -> StepId {
  proved require if step.after is some(link) { @index.steps.has(link.step) }
  claim @follows(old self, old touched, touched) and @only_adds_to(old self)
  claim @index.steps.get(result) == step and @is_held(result)

  id = @ids.get(step) else { @add_step(step, edit touched) }
  @entries[id].users += 1
  id
}

// An id is never used again, since nodes still hold a removed step's until they're restyled.
fn Rulebook.add_step(edit self, step: Step, edit touched: Touched) -> StepId {
  proved require not @ids.has(step)
  proved require if step.after is some(link) { @index.steps.has(link.step) }
  claim @index.steps.get(result) == step and @only_adds_to(old self)
  claim @follows(old self, old touched, touched)

  id = StepId(@next_id)
  prove every use in @uses_made { not use.steps.has(id) }
  @next_id += 1
  @ids[step] = id
  @entries[id] = Entry { step }
  @index.add(id, step)
  touched[id] = step
  id
}

fn Rulebook.release_step(edit self, id: StepId, edit touched: Touched) {
  proved require @is_held(id)
  claim @follows(old self, old touched, touched) and @only_takes_from(old self)
  claim every other: StepId { other == id or @is_held(other) == (old self).is_held(other) }

  @entries[id].users -= 1
  if @entries[id].users > 0 { return }

  prove every use in @uses_made { not use.steps.has(id) }
  step = @entries[id].step
  @ids.swap_remove(step)
  @entries.swap_remove(id)
  @index.remove(id, step)
  touched[id] = step
}

// The claims are written in terms of these definitions, which are never compiled.

// The declarations of the selectors that end at this step.
pub spec fn Rulebook.brought_by(self, subject: StepId) -> [Candidate] {
  if @entries.get(subject) is some(entry) { entry.candidates } else { [] }
}

pub spec fn Rulebook.brought_by_all(self, subjects: [StepId]) -> [Candidate] {
  subjects.flat_map(subject => @brought_by(subject))
}

// Whether `touched` has every step that differs between the two books.
pub spec fn Rulebook.differs_by(self, earlier: Rulebook, touched: Touched) -> Bool {
  opaque
  is_recorded = every id: StepId {
    was = earlier.index.steps.get(id)
    now = @index.steps.get(id)
    if touched.get(id) is some(step) {
      Int(id) < @next_id and (was is none or was == step) and (now is none or now == step)
    } else {
      now == was and @brought_by(id) == earlier.brought_by(id)
    }
  }

  is_recorded and @inheritable_below == earlier.inheritable_below and @next_id >= earlier.next_id
}

// Whether an edit kept `touched` complete, whichever book the change of rules began from.
pub spec fn Rulebook.follows(
  self,
  before: Rulebook,
  was_touched: Touched,
  touched: Touched,
) -> Bool {
  every earlier: Rulebook {
    not before.differs_by(earlier, was_touched) or @differs_by(earlier, touched)
  }
}

// How many of the selectors end at this step.
pub spec fn Rulebook.endings(self, subject: StepId) -> Int {
  claim result >= 0

  @uses_made.count(use => use.subject == subject)
}

// Whether the steps that end at `subject` are those of this selector.
pub spec fn Rulebook.spells(self, subject: StepId, selector: Selector) -> Bool {
  opaque
  @index.steps.get(subject) is some(step)
    and step.conditions == selector.subject
    and step.then is none
    and leads_to(@index, step.after, selector.leads)
}

// Whether the steps that end at a link are those of these leads.
pub spec fn leads_to(index: Index, after: Link?, leads: [Lead]) -> Bool {
  decreases leads.size

  lead = leads.last() else return after is none
  after is some(link)
    and link.relation == lead.relation
    and index.steps.get(link.step) is some(step)
    and step.conditions == lead.conditions
    and step.then == lead.relation
    and leads_to(index, step.after, leads[..leads.size - 1])
}

// Whether each selector that's still in the book has the steps that it had.
pub spec fn Rulebook.keeps_spellings(self, before: Rulebook) -> Bool {
  opaque
  every subject: StepId {
    every selector: Selector {
      if before.spells(subject, selector) and @endings(subject) > 0 { @spells(subject, selector) }
    }
  }
}

// Whether just these declarations have gone from one step, and any from a step that's unused.
pub spec fn Rulebook.has_lost(
  self,
  declarations: Set<DeclarationId>,
  subject: StepId,
  before: Rulebook,
) -> Bool {
  opaque
  every id: StepId {
    every each: Candidate {
      is_kept = before.brought_by(id).has(each)
        and not (id == subject and declarations.has(each.rank.declaration))
      if @brought_by(id).has(each) { is_kept } else { not is_kept or @endings(id) == 0 }
    }
  }
}
