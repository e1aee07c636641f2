// What it takes for the sheet's rules to be filed rightly, and why they stay so.

part of sheet

spec fn endings_in<V: Owned>(rules: Map<RuleId, Filed<V>>, step: StepId) -> Int {
  rules.values().sum(filed => filed.subjects.count_of(step))
}

spec fn Sheet.is_tidy_but_for(self, gone: Filed<V>) -> Bool {
  opaque
  every step: StepId {
    every each in @book.brought_by(step) {
      (@rules.get(each.rank.rule) is some(filed) and filed.brings(step, each))
        or (gone.subjects.has(step) and gone.owns(each.rank.declaration))
    }
  }
}

spec fn Filed.end(self) -> Int { Int(@first) + @checked.all_declarations.size }

spec fn Filed.owns(self, id: DeclarationId) -> Bool { Int(@first) <= Int(id) < @end() }

spec fn Filed.is_apart_from(self, other: Filed<V>) -> Bool {
  @end() <= Int(other.first) or other.end() <= Int(@first)
}

spec fn Filed.brings(self, step: StepId, candidate: Candidate) -> Bool {
  opaque
  any at, subject in @subjects {
    subject == step and @candidates.get(at) is some(all) and all.has(candidate)
  }
}

spec fn Filed.is_ranked(self, rule: RuleId, properties: [Text]) -> Bool {
  opaque
  @selector == @checked.rule.selector
    and @candidates.size == @checked.selectors.size
    and (every id: DeclarationId { @declaration_ids.has(id) == @owns(id) })
    and every at, all in @candidates { are_ranked(all, @checked, at, rule, @first, properties) }
}

// Whether these are a rule's declarations, in order, with the ranks that one selector gives them.
spec fn are_ranked<V: Owned>(
  candidates: [Candidate],
  checked: Checked<V>,
  selector: Int,
  rule: RuleId,
  first: DeclarationId,
  properties: [Text],
) -> Bool {
  candidates.size == checked.all_declarations.size and every at, each in candidates {
    is_numbered(checked.all_declarations[at], each.property, each.pointer, properties)
      and each.rank.layer == checked.layer
      and (checked.selectors.get(selector) is some(matched)
        and matched.weighs(each.rank.specificity))
      and not each.rank.is_own
      and each.rank.rule == rule
      and Int(each.rank.declaration) == Int(first) + at
  }
}

// The same, for declarations that have been numbered.
spec fn are_candidates(
  candidates: [Candidate],
  selector: Selector,
  numbered: [Numbered],
  layer: Size,
  rule: RuleId,
) -> Bool {
  candidates.size == numbered.size and every at, each in candidates {
    each.property == numbered[at].property
      and each.pointer == numbered[at].pointer
      and each.rank.declaration == numbered[at].id
      and each.rank.layer == layer
      and selector.weighs(each.rank.specificity)
      and not each.rank.is_own
      and each.rank.rule == rule
  }
}

// Whether a book still has each selector that it had, and all that those brought.
spec fn has_all_of(book: Rulebook, before: Rulebook) -> Bool {
  opaque
  every subject: StepId {
    every selector: Selector {
      if before.spells(subject, selector) and before.endings(subject) > 0 {
        book.spells(subject, selector) and book.endings(subject) > 0
      }
    }
  }
    and every subject: StepId {
      every each in before.brought_by(subject) { book.brought_by(subject).has(each) }
    }
}

// Whether all that's new in a book is from selectors that end at these subjects and bring these
// candidates.
spec fn has_gained(
  book: Rulebook,
  subjects: [StepId],
  candidates: [List<Candidate>],
  before: Rulebook,
) -> Bool {
  has_endings = every step: StepId {
    book.endings(step) == before.endings(step) + subjects.count_of(step)
  }

  has_endings and book.inheritable_below == before.inheritable_below and every step: StepId {
    every each in book.brought_by(step) {
      before.brought_by(step).has(each) or any at, subject in subjects {
        subject == step and candidates.get(at) is some(all) and all.has(each)
      }
    }
  }
}

spec fn Filed.is_booked(self, book: Rulebook) -> Bool {
  opaque
  @subjects.size == @checked.selectors.size
    and @subjects.size == @candidates.size
    and every at, subject in @subjects {
      is_booked(book, subject, @checked.selectors[at], @candidates[at])
    }
}

spec fn is_booked(
  book: Rulebook,
  subject: StepId,
  selector: Selector,
  candidates: [Candidate],
) -> Bool {
  book.spells(subject, selector)
    and book.endings(subject) > 0
    and every each in candidates { book.brought_by(subject).has(each) }
}

spec fn Filed.is_declared(self, store: Map<DeclarationId, Declaration<V>>) -> Bool {
  opaque
  every id: DeclarationId {
    not @owns(id) or is_stored(store, id, @checked.all_declarations[Int(id) - Int(@first)])
  }
}

// Putting more selectors in the book leaves the rules in it.
proof fn stay_booked_with_more<V: Owned>(
  rules: Map<RuleId, Filed<V>>,
  before: Rulebook,
  book: Rulebook,
) {
  require has_all_of(book, before), every _, filed in rules { filed.is_booked(before) }
  claim every _, filed in rules { filed.is_booked(book) }
}

// Taking one rule's selector out of the book leaves the other rules in it.
proof fn stay_booked<V: Owned>(
  rules: Map<RuleId, Filed<V>>,
  properties: [Text],
  before: Rulebook,
  book: Rulebook,
  gone: Filed<V>,
  subject: StepId,
) {
  require every id, filed in rules {
    filed.is_booked(before) and filed.is_ranked(id, properties) and gone.is_apart_from(filed)
  }

  require every id: DeclarationId { gone.declaration_ids.has(id) == gone.owns(id) }
  require book.keeps_spellings(before), book.has_lost(gone.declaration_ids, subject, before)
  require every step: StepId { book.endings(step) >= endings_in(rules, step) }
  claim every _, filed in rules { filed.is_booked(book) }

  prove every _, filed in rules { filed.is_booked(book) } by {
    prove every step in filed.subjects { endings_in(rules, step) > 0 }

    stays_booked(filed, before, book, gone.declaration_ids, subject)
  }
}

proof fn stays_booked<V: Owned>(
  filed: Filed<V>,
  before: Rulebook,
  book: Rulebook,
  lost: Set<DeclarationId>,
  subject: StepId,
) {
  require filed.is_booked(before), every step in filed.subjects { book.endings(step) > 0 }
  require every all in filed.candidates {
    every each in all { not lost.has(each.rank.declaration) }
  }

  require book.keeps_spellings(before), book.has_lost(lost, subject, before)
  claim filed.is_booked(book)
}

proof fn brings_its_own<V: Owned>(filed: Filed<V>, id: RuleId, properties: [Text]) {
  require filed.is_ranked(id, properties)
  claim every step: StepId {
    every each: Candidate {
      if filed.brings(step, each) {
        filed.subjects.has(step) and filed.owns(each.rank.declaration)
      }
    }
  }
}

pub spec fn Sheet.subject(self, address: RuleAddress) -> StepId? {
  opaque
  @rules.get(address.rule)?.subjects.get(address.selector)
}

pub spec fn Sheet.candidate(self, address: RuleAddress) -> Candidate? {
  opaque
  @rules.get(address.rule)?.candidates.get(address.selector)?.get(address.position)
}

pub spec fn Sheet.first_of(self, rule: RuleId) -> Int {
  if @rules.get(rule) is some(filed) { Int(filed.first) } else { 0 }
}

// Each declaration of each rule is in the book, under each of the rule's selectors.
pub proof fn rule_address_is_filed<V: Owned + Copy>(sheet: Sheet<V>, address: RuleAddress) {
  claim (sheet.candidate(address) is not none)
    == (sheet.selector(address) is not none and sheet.declared_by(address) is not none)
  claim if sheet.candidate(address) is some(candidate) {
    sheet.subject(address) is some(subject)
      and sheet.selector(address) is some(selector)
      and sheet.book.spells(subject, selector)
      and sheet.book.brought_by(subject).has(candidate)
      and selector.weighs(candidate.rank.specificity)
  }

  claim if sheet.candidate(address) is some(candidate) {
    sheet.rule(address.rule) is some(checked)
      and checked.all_declarations.get(address.position) is some(declaration)
      and sheet.property_id(declaration.property) == candidate.property
      and candidate.rank.layer == checked.layer
      and not candidate.rank.is_own
      and candidate.rank.rule == address.rule
      and Int(candidate.rank.declaration) == sheet.first_of(address.rule) + address.position
      and sheet.stored(candidate.rank.declaration) is some(stored)
      and identical(stored, declaration)
  }

  claim if sheet.candidate(address) is some(candidate) { sheet.is_current(candidate) }

  if sheet.rules.get(address.rule) is some(filed) and sheet.candidate(address) is some(candidate) {
    prove are_ranked(
      filed.candidates[address.selector],
      filed.checked,
      address.selector,
      address.rule,
      filed.first,
      sheet.properties.keys(),
    )
    prove filed.owns(candidate.rank.declaration)
  }
}

// Whatever the book has comes from one of the rules.
pub proof fn booked_has_address<V: Owned + Copy>(
  sheet: Sheet<V>,
  subject: StepId,
  candidate: Candidate,
) {
  require sheet.is_tidy(), sheet.book.brought_by(subject).has(candidate)
  claim any address: RuleAddress {
    sheet.candidate(address) == candidate and sheet.subject(address) == subject
  }

  filed = sheet.rules[candidate.rank.rule]
  prove filed.brings(subject, candidate)
  prove every at, all in filed.candidates {
    if filed.subjects[at] == subject and all.has(candidate) {
      any address: RuleAddress {
        sheet.candidate(address) == candidate and sheet.subject(address) == subject
      }
    }
  } by {
    address = RuleAddress {
      rule: candidate.rank.rule,
      selector: at,
      position: all.find(candidate) else 0,
    }

    prove sheet.candidate(address) == candidate and sheet.subject(address) == subject
  }
}

pub proof fn candidates_are_current<V: Owned + Copy>(sheet: Sheet<V>, subjects: [StepId]) {
  require sheet.is_tidy()
  claim every each in sheet.book.brought_by_all(subjects) {
    sheet.is_current(each) and sheet.can_cite(each.rank)
  }

  prove every subject: StepId {
    every each in sheet.book.brought_by(subject) {
      sheet.is_current(each) and sheet.can_cite(each.rank)
    }
  } by {
    booked_has_address(sheet, subject, each)
    prove every address: RuleAddress {
      sheet.candidate(address) != each or (sheet.is_current(each) and sheet.can_cite(each.rank))
    } by {
      rule_address_is_filed(sheet, address)
    }
  }
}

proof fn loses_one_rule<V: Owned + Copy>(
  before: Sheet<V>,
  sheet: Sheet<V>,
  id: RuleId,
  gone: Filed<V>,
) {
  require identical(before.rules.get(id), some(gone)), identical(before.book, sheet.book)
  require every other: RuleId {
    other == id or identical(sheet.rules.get(other), before.rules.get(other))
  }

  claim if before.is_tidy() { sheet.is_tidy_but_for(gone) }
  claim every each: DeclarationId { gone.declaration_ids.has(each) == gone.owns(each) }

  brings_its_own(gone, id, before.properties.keys())
}

proof fn stays_tidy_but_for<V: Owned + Copy>(
  before: Sheet<V>,
  sheet: Sheet<V>,
  id: RuleId,
  gone: Filed<V>,
) {
  require not before.rules.has(id), sheet.rules.has(id)
  require every other: RuleId {
    other == id or identical(sheet.rules.get(other), before.rules.get(other))
  }

  require every step: StepId {
    every each in sheet.book.brought_by(step) {
      before.book.brought_by(step).has(each)
        or (each.rank.rule == id and sheet.rules[id].brings(step, each))
    }
  }

  claim if before.is_tidy_but_for(gone) { sheet.is_tidy_but_for(gone) }
}
