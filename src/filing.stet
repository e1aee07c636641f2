// Checks rules, puts their selectors and declarations in the book, and takes them out again.

part of sheet

// A rule that's sure to be accepted. Checking comes first so that a refusal changes nothing.
pub type Checked<V: Owned> {
  pub readonly rule: Rule<V>,
  pub readonly layer: Size,
  pub readonly selectors: List<Selector>,
  // The rule's plain values, and then its references.
  pub readonly all_declarations: List<Declaration<V>>,
}
  claim @rule.lists(@all_declarations)

type Filed<V: Owned> {
  selector: Text,
  subjects: List<StepId>,
  declaration_ids: Set<DeclarationId>,
  // What the rule was filed from, the number of its first declaration, and each selector's
  // candidates. Only proofs have these.
  checked: ProofOnly<Checked<V>>,
  first: ProofOnly<DeclarationId>,
  candidates: ProofOnly<List<List<Candidate>>>,
}

// For each of a rule's selectors, its last step and the candidates that it brings.
data Booked { subjects: List<StepId>, candidates: ProofOnly<List<List<Candidate>>> }

pub fn Sheet.selector_of(self, rule: RuleId) -> Str {
  proved require @rule(rule) is not none

  @rules.get(rule)?.selector else impossible()
}

pub fn Sheet.check_rule(self, take rule: Rule<V>) -> Checked<V> fails RuleError {
  claim succeeds == @accepts(rule)
  claim if succeeds { reads_as(rule.selector, result.selectors) }
  claim if succeeds { identical(result.rule, rule) and @has_layer_of(result) }

  layer = @layers.position(rule.layer) else fail :unknown_layer(rule.layer)
  selectors = syntax.parse(rule.selector) catch e { fail RuleError.bad_selector(rule.selector, e) }

  all_declarations = declarations_of(rule)
  Checked { rule, layer, selectors, all_declarations }
}

pub fn Sheet.check_rules(self, rules: [Rule<V>]) -> List<Checked<V>> fails RuleError {
  claim succeeds == every rule in rules { @accepts(rule) }
  claim if succeeds {
    result.size == rules.size
      and every at, each in result { identical(each.rule, rules[at]) and @has_layer_of(each) }
  }

  var checked = List<Checked<V>>()
  for done, rule in rules {
    invariant checked.size == done and every each in rules[..done] { @accepts(each) }

    checked.push(@check_rule(rule))
  }

  checked
}

// Adds a rule after all the others.
pub fn Sheet.add(edit self, take checked: Checked<V>, edit touched: Touched) -> RuleId {
  proved require @has_layer_of(checked)
  claim every id: RuleId { (old self).rule(id) is none or id < result }
  claim @has_put(checked, result, old self)
  claim @book.follows(old @book, old touched, touched)

  id = RuleId(@next_rule)
  @next_rule += 1
  @rules[id] = @file(id, checked, edit touched)
  id
}

// Gives a rule other contents, and leaves it where it is in the order.
pub fn Sheet.replace(edit self, id: RuleId, checked: Checked<V>, edit touched: Touched)
    fails RuleError {
  proved require @has_layer_of(checked)
  claim fails == ((old self).rule(id) is none)
  claim if succeeds { @has_put(checked, id, old self) }
  claim @book.follows(old @book, old touched, touched)

  previous = @rules.swap_remove(id) else fail :unknown_rule(id)

  // Filing comes first so that the steps that both versions have keep their ids. Otherwise a new
  // value for `.dark label` would change the context of everything under `.dark`.
  proof loses_one_rule(old self, self, id, previous)
  spec unfiled = self
  @rules[id] = @file(id, checked, edit touched)
  proof stays_tidy_but_for(unfiled, self, id, previous)
  prove every _, other in @rules { previous.is_apart_from(other) }
  prove previous.has_no_own(@own)
  prove every step: StepId {
    @book.endings(step) >= endings_in(@rules, step) + previous.subjects.count_of(step)
  }

  prove @keeps(old self) and @book.follows(old @book, old touched, touched)
  prove @has_put(checked, id, old self)

  @unfile(previous, edit touched)
}

pub fn Sheet.remove(edit self, ids: [RuleId], edit touched: Touched) fails RuleError {
  claim fails == ids.any(id => (old self).rule(id) is none)
  claim if succeeds { @has_dropped(ids, old self) }
  claim @book.follows(old @book, old touched, touched)

  if ids.first_where(id => not @rules.has(id)) is some(unknown) { fail :unknown_rule(unknown) }
  for at, id in ids {
    invariant @has_dropped(ids[..at], old self)
    invariant @keeps(old self) and (not (old self).is_tidy() or @is_tidy())
    invariant @book.follows(old @book, old touched, touched)

    spec before = self

    // A rule that's listed twice is already gone the second time.
    if @rules.swap_remove(id) is some(filed) {
      proof loses_one_rule(before, self, id, filed)
      @unfile(filed, edit touched)
    }
  }
}

fn Sheet.file(edit self, rule: RuleId, checked: Checked<V>, edit touched: Touched) -> Filed<V> {
  claim identical(@rules, old @rules) and @next_rule == old @next_rule and @retired == old @retired
  claim @book.follows(old @book, old touched, touched)
  claim every step: StepId {
    @book.endings(step) == (old @book).endings(step) + result.subjects.count_of(step)
  }

  claim identical(result.checked, checked) and result.has_no_own(@own)
  claim Int(result.first) == old @next_declaration and result.end() == @next_declaration
  claim result.is_ranked(rule, @properties.keys())
  claim result.is_booked(@book) and result.is_declared(@store)
  claim every step: StepId {
    every each in @book.brought_by(step) {
      (old @book).brought_by(step).has(each)
        or (each.rank.rule == rule and result.brings(step, each))
    }
  }

  first: ProofOnly<DeclarationId> = proof_only(DeclarationId(@next_declaration))
  numbered = @declare_all(checked.all_declarations)
  booked =
    book_selectors(edit @book, checked.selectors, numbered, checked.layer, rule, edit touched)
  proof stay_booked_with_more(@rules, old @book, @book)

  declaration_ids = Set.of(numbered.map(each => each.id))
  prove every id: DeclarationId {
    declaration_ids.has(id) == (first <= id and Int(id) < @next_declaration)
  } by {
    prove if first <= id and Int(id) < @next_declaration { numbered[Int(id) - Int(first)].id == id }
  }

  Filed {
    selector: checked.rule.selector,
    subjects: booked.subjects,
    declaration_ids,
    checked: proof_only(checked),
    first,
    candidates: booked.candidates,
  }
}

// Puts each of a rule's selectors in the book, with all of the rule's declarations.
fn book_selectors(
  edit book: Rulebook,
  selectors: [Selector],
  numbered: [Numbered],
  layer: Size,
  rule: RuleId,
  edit touched: Touched,
) -> Booked {
  claim book.follows(old book, old touched, touched) and has_all_of(book, old book)
  claim has_gained(book, result.subjects, result.candidates, old book)
  claim result.subjects.size == selectors.size and result.candidates.size == selectors.size
  claim every at, selector in selectors {
    is_booked(book, result.subjects[at], selector, result.candidates[at])
      and are_candidates(result.candidates[at], selector, numbered, layer, rule)
  }

  var subjects = List<StepId>()
  spec var brought: List<List<Candidate>> = []
  for at, selector in selectors {
    invariant subjects.size == at and brought.size == at
    invariant book.follows(old book, old touched, touched) and has_all_of(book, old book)
    invariant has_gained(book, subjects, brought, old book)
    invariant every done in 0..at {
      is_booked(book, subjects[done], selectors[done], brought[done])
    }

    invariant every done in 0..at {
      are_candidates(brought[done], selectors[done], numbered, layer, rule)
    }

    // Each selector of a list has a specificity of its own.
    specificity = selector.specificity()
    candidates = numbered.map(each => Candidate {
      property: each.property,
      rank: Rank { layer, specificity, rule, declaration: each.id },
      pointer: each.pointer,
    })

    subjects.push(book.add(selector, candidates, edit touched))
    spec brought = brought + [candidates]
  }

  Booked { subjects, candidates: proof_only(brought) }
}

fn Sheet.unfile(edit self, filed: Filed<V>, edit touched: Touched) {
  proved require every step: StepId {
    @book.endings(step) >= endings_in(@rules, step) + filed.subjects.count_of(step)
  }

  proved require every id: DeclarationId { filed.declaration_ids.has(id) == filed.owns(id) }
  proved require every _, other in @rules { filed.is_apart_from(other) }
  proved require filed.has_no_own(@own)
  claim identical(@rules, old @rules)
  claim @book.follows(old @book, old touched, touched)
  claim if (old self).is_tidy_but_for(filed) { @is_tidy() }

  for at, subject in filed.subjects {
    invariant @book.inheritable_below == old @book.inheritable_below
    invariant @book.follows(old @book, old touched, touched)
    invariant every step: StepId {
      @book.endings(step) >= endings_in(@rules, step) + filed.subjects[at..].count_of(step)
    }

    invariant every _, other in @rules { other.is_booked(@book) }
    invariant every step: StepId {
      every each in @book.brought_by(step) {
        (old @book).brought_by(step).has(each)
          and not (filed.subjects[..at].has(step) and filed.owns(each.rank.declaration))
      }
    }

    spec before = @book
    @book.remove(subject, filed.declaration_ids, edit touched)
    prove every step: StepId { @book.endings(step) >= endings_in(@rules, step) }
    proof stay_booked(@rules, @properties.keys(), before, @book, filed, subject)
  }

  for id in filed.declaration_ids {
    invariant @keeps(old self)

    prove every _, other in @rules { not other.owns(id) }
    @retire(id)
  }
}

// The claims are written in terms of these definitions, which are never compiled.

pub spec fn Sheet.rule(self, id: RuleId) -> Checked<V>? { @rules.get(id)?.checked }

pub spec fn Sheet.accepts(self, rule: Rule<V>) -> Bool {
  opaque
  @layers.has(rule.layer) and syntax.parse(rule.selector) succeeds
}

spec fn reads_as(text: Text, selectors: [Selector]) -> Bool {
  opaque
  parsed = syntax.parse(text) catch _ { return false }
  parsed == selectors
}

pub spec fn Sheet.has_layer_of(self, checked: Checked<V>) -> Bool {
  @layer_at(checked.layer) == checked.rule.layer
}

// Whether the rules are those of `before`, but for this one.
pub spec fn Sheet.has_put(self, checked: Checked<V>, id: RuleId, before: Sheet<V>) -> Bool {
  every each: RuleId {
    identical(@rule(each), if each == id { checked } else { before.rule(each) })
  }
}

// Whether the rules are those of `before`, and then these, in order.
pub spec fn Sheet.has_added(self, rules: [Rule<V>], ids: [RuleId], before: Sheet<V>) -> Bool {
  are_there = every at, id in ids {
    @rule(id) is some(checked) and identical(some(checked.rule), rules.get(at))
  }

  are_in_order = every j in 0..ids.size {
    every i in 0..j { ids[i] < ids[j] }
  }

  are_last = every id in ids {
    every other: RuleId { before.rule(other) is none or other < id }
  }

  are_there and are_in_order and are_last and every other: RuleId {
    ids.has(other) or identical(@rule(other), before.rule(other))
  }
}

// Whether the rules are those of `before`, without these.
pub spec fn Sheet.has_dropped(self, ids: [RuleId], before: Sheet<V>) -> Bool {
  every each: RuleId {
    identical(@rule(each), if ids.has(each) { none } else { before.rule(each) })
  }
}

// Whether the book has nothing left of a rule that was removed or replaced.
pub spec fn Sheet.is_tidy(self) -> Bool {
  opaque
  every step: StepId {
    every each in @book.brought_by(step) {
      @rules.get(each.rank.rule) is some(filed) and filed.brings(step, each)
    }
  }
}

// Where to find one of a rule's declarations, along with one of its selectors. Both are positions
// in the rule.
pub spec data RuleAddress { rule: RuleId, selector: Int, position: Int }

pub spec fn Sheet.selector(self, address: RuleAddress) -> Selector? {
  @rule(address.rule)?.selectors.get(address.selector)
}

pub spec fn Sheet.declared_by(self, address: RuleAddress) -> Declared<V>? {
  @rule(address.rule)?.all_declarations.get(address.position)?.declared
}
