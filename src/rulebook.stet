// The steps of all the rules' selectors, and the declarations that matching each one brings.
//
// Selectors that begin in the same way share those steps, so a thousand rules that begin with
// `.dark` add one step to a context.

import ./selector { Selector }
import ./steps { Index, Link, Step, StepId }
import ./values { Candidate, DeclarationId, PropertyId }

// `users` counts the selectors that have this step.
type Entry { step: Step, users: Int = 0, candidates: List<Candidate> = [] }

pub type Rulebook {
  pub readonly inheritable_below: PropertyId,
  pub readonly index: Index = Index.new(),
  ids: Map<Step, StepId> = Map(),
  entries: Map<StepId, Entry> = Map(),
  next_id: Int = 0,
}
  // The index and the two maps have the same steps.
  claim every id: StepId { @index.steps.get(id) == @entries.get(id)?.step }
  claim every step, id in @ids { @entries.get(id)?.step == step }
  claim every id, entry in @entries { @ids.get(entry.step) == id and 0 <= Int(id) < @next_id }
  claim @next_id >= 0

// The steps that a change of rules added, removed or gave other declarations. The change can only
// start at a node that matches one of them.
pub type Touched = Map<StepId, Step>

pub fn Rulebook.new(inheritable_below: PropertyId) -> Rulebook { Rulebook { inheritable_below } }

// Returns the declarations for a node that matches these steps.
pub fn Rulebook.candidates(self, subjects: [StepId]) -> List<Candidate> {
  claim result == @brought_by_all(subjects)

  var candidates = List<Candidate>()
  for subject in subjects { candidates.extend(@entries[subject].candidates) }
  candidates
}

// Adds a selector, and returns its last step.
pub fn Rulebook.add(
  edit self,
  selector: Selector,
  candidates: [Candidate],
  edit touched: Touched,
) -> StepId {
  claim @follows(old self, old touched, touched)

  var after: Link? = none
  for lead in selector.leads {
    invariant @follows(old self, old touched, touched)

    step = Step { after, conditions: lead.conditions, then: lead.relation }
    after = Link { step: @use_step(step, edit touched), relation: lead.relation }
  }

  subject = @use_step(Step { after, conditions: selector.subject, then: none }, edit touched)
  @entries[subject].candidates.extend(candidates)
  touched[subject] = @entries[subject].step
  subject
}

// Undoes one call of `add`, given what that returned and the declarations that it added.
pub fn Rulebook.remove(
  edit self,
  subject: StepId,
  declarations: Set<DeclarationId>,
  edit touched: Touched,
) {
  claim @follows(old self, old touched, touched)

  @entries[subject].candidates.retain(each => not declarations.has(each.rank.declaration))
  touched[subject] = @entries[subject].step

  var next = some(subject)
  while next is some(id) {
    invariant @follows(old self, old touched, touched)

    next = @entries[id].step.after?.step
    @release_step(id, edit touched)
  }
}

fn Rulebook.use_step(edit self, step: Step, edit touched: Touched) -> StepId {
  claim @follows(old self, old touched, touched)

  id = @ids.get(step) else { @add_step(step, edit touched) }
  @entries[id].users += 1
  id
}

// An id is never used again, since nodes still hold a removed step's until they're restyled.
fn Rulebook.add_step(edit self, step: Step, edit touched: Touched) -> StepId {
  proved require not @ids.has(step)
  claim @follows(old self, old touched, touched)

  id = StepId(@next_id)
  @next_id += 1
  @ids[step] = id
  @entries[id] = Entry { step }
  @index.add(id, step)
  touched[id] = step
  id
}

fn Rulebook.release_step(edit self, id: StepId, edit touched: Touched) {
  claim @follows(old self, old touched, touched)

  @entries[id].users -= 1
  if @entries[id].users > 0 { return }

  step = @entries[id].step
  @ids.swap_remove(step)
  @entries.swap_remove(id)
  @index.remove(id, step)
  touched[id] = step
}

// The claims are written in terms of these definitions, which are never compiled.

// The declarations of the selectors that end at this step.
pub spec fn Rulebook.brought_by(self, subject: StepId) -> [Candidate] {
  if @entries.get(subject) is some(entry) { entry.candidates } else { [] }
}

pub spec fn Rulebook.brought_by_all(self, subjects: [StepId]) -> [Candidate] {
  subjects.flat_map(subject => @brought_by(subject))
}

// Whether `touched` has every step that differs between the two books.
pub spec fn Rulebook.differs_by(self, earlier: Rulebook, touched: Touched) -> Bool {
  is_recorded = every id: StepId {
    was = earlier.index.steps.get(id)
    now = @index.steps.get(id)
    if touched.get(id) is some(step) {
      Int(id) < @next_id and (was is none or was == step) and (now is none or now == step)
    } else {
      now == was and @brought_by(id) == earlier.brought_by(id)
    }
  }

  is_recorded and @inheritable_below == earlier.inheritable_below and @next_id >= earlier.next_id
}

// Whether an edit kept `touched` complete, whichever book the change of rules began from.
pub spec fn Rulebook.follows(
  self,
  before: Rulebook,
  was_touched: Touched,
  touched: Touched,
) -> Bool {
  every earlier: Rulebook {
    not before.differs_by(earlier, was_touched) or @differs_by(earlier, touched)
  }
}
