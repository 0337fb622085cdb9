// What's always true of the saved lemmas. Only claims use this.
part of state

// The order in which lemmas were published. It isn't saved: it's enough that there is one.
spec type History = start | then(earlier: History, lemma: Text)

spec fn History.length(self) -> Int {
  claim result >= 0

  match self {
    :start => 0
    :then(earlier, _) => earlier.length() + 1
  }
}

// When it was last published, or 0 if it never was.
spec fn History.turn_of(self, name: Text) -> Int {
  claim 0 <= result <= @length()

  match self {
    :start => 0
    :then(earlier, lemma) => if lemma == name { @length() } else { earlier.turn_of(name) }
  }
}

pub spec fn State.is_lemma(self, name: Text) -> Bool { @published.row(name) is not none }

pub spec fn State.rule_count(self) -> Int { @rules.size() }

// The only change is that there's now this supplied rule.
pub spec fn State.gains_rule(self, before: State, rule: Rule) -> Bool {
  @rules.row(rule.name) == rule
    and @rules.differs_only_at(before.rules, rule.name)
    and identical(self, State { ..before, rules: @rules })
}

// The only change is that there's now this lemma.
pub spec fn State.gains_lemma(self, before: State, lemma: Rule) -> Bool {
  @rules.row(lemma.name) == lemma
    and @rules.differs_only_at(before.rules, lemma.name)
    and @is_lemma(lemma.name)
    and @published.differs_only_at(before.published, lemma.name)
    and identical(self, State { ..before, rules: @rules, published: @published })
}

// The only change is that there's now no rule or lemma of this name.
pub spec fn State.loses_rule(self, before: State, name: Text) -> Bool {
  @rules.row(name) is none
    and @rules.differs_only_at(before.rules, name)
    and not @is_lemma(name)
    and @published.differs_only_at(before.published, name)
    and identical(self, State { ..before, rules: @rules, published: @published })
}

// The data is valid, and every lemma has a finished proof, which uses only earlier lemmas.
pub spec fn State.is_founded(self) -> Bool {
  @is_valid() and any history: History { @proves_lemmas(history) }
}

spec fn State.proves_lemmas(self, history: History) -> Bool {
  every name: Text {
    if @is_lemma(name) {
      any proof: Proof { @proves_lemma(name, proof, history) }
    }
  }
}

spec fn State.proves_lemma(self, name: Text, proof: Proof, history: History) -> Bool {
  @holds(name, proof)
    and @rules.row(name) is some(lemma)
    and establishes(proof, lemma)
    and every step in proof.steps {
      hypothesis_of(proof.theorem, step.rule.name) is not none
        or history.turn_of(step.rule.name) < history.turn_of(name)
    }
}

// ## What a lemma rests on

// A step of the proof gives that name as its rule.
spec fn State.cites(self, proof: Text, rule: Text) -> Bool {
  any number: Int { @steps.row((proof, number))?.rule == rule }
}

spec fn State.cites_only(self, proof: Text, used: Set<Text>) -> Bool {
  every number: Int {
    if @steps.row((proof, number)) is some(step) { used.has(step.rule) }
  }
}

// It's the proof that was asked about, or that of a lemma that's used.
spec fn State.is_source(self, proof: Text, top: Text, used: Set<Text>) -> Bool {
  proof == top or (used.has(proof) and @is_lemma(proof))
}

spec fn State.is_cited(self, rule: Text, top: Text, used: Set<Text>) -> Bool {
  any proof: Text { @is_source(proof, top, used) and @cites(proof, rule) }
}

// It lists, as they really are, all of the rules that the proof uses, or that a listed lemma does.
spec fn State.is_basis(self, name: Text, basis: [Listed]) -> Bool {
  @lists_rules_of(name, basis) and every listed in basis {
    @is_listed_as(listed) and if listed.is_lemma { @lists_rules_of(listed.rule.name, basis) }
  }
}

spec fn State.is_listed_as(self, listed: Listed) -> Bool {
  @rules.row(listed.rule.name) == listed.rule and listed.is_lemma == @is_lemma(listed.rule.name)
}

spec fn is_in_order(listing: [Listed]) -> Bool {
  every at, later in listing {
    every before in 0..at { listing[before].rule.name < later.rule.name }
  }
}

spec fn State.lists_rules_of(self, name: Text, basis: [Listed]) -> Bool {
  every number: Int {
    if @steps.row((name, number)) is some(step) and @rules.row(step.rule) is some(rule) {
      any listed in basis { listed.rule == rule }
    }
  }
}

// Every instance of a lemma follows from the supplied rules that BASIS lists for it.
pub proof fn lemma_follows_from_basis(
  state: State,
  name: Text,
  basis: [Listed],
  is_true: fn(Term) -> Bool,
) {
  require state.is_founded(), state.is_lemma(name), state.is_basis(name, basis)
  require every listed in basis { listed.is_lemma or respects(is_true, listed.rule) }
  claim state.group_rule(name) is some(lemma) and respects(is_true, lemma)

  prove every history: History {
    if state.proves_lemmas(history) {
      state.group_rule(name) is some(lemma) and respects(is_true, lemma)
    }
  } by {
    follows_in_turn(state, name, basis, is_true, history)
  }
}

proof fn follows_in_turn(
  state: State,
  name: Text,
  basis: [Listed],
  is_true: fn(Term) -> Bool,
  history: History,
) {
  require state.is_valid(), state.proves_lemmas(history)
  require state.is_lemma(name), state.is_basis(name, basis)
  require every listed in basis { listed.is_lemma or respects(is_true, listed.rule) }
  decreases history.turn_of(name)
  claim state.group_rule(name) is some(lemma) and respects(is_true, lemma)

  prove every listed in basis {
    if listed.is_lemma and history.turn_of(listed.rule.name) < history.turn_of(name) {
      respects(is_true, listed.rule)
    }
  } by {
    follows_in_turn(state, listed.rule.name, basis, is_true, history)
  }

  if state.group_rule(name) is some(lemma) {
    prove every proof: Proof {
      if state.proves_lemma(name, proof, history) { respects(is_true, lemma) }
    } by {
      // Each step uses a hypothesis, a supplied rule or an earlier lemma.
      prove every step in proof.steps { is_justified(is_true, proof, step) }
      instances.lemma_follows(is_true, proof, lemma)
    }
  }
}

// ## Every change keeps it so

pub proof fn new_state_is_founded() { claim State {}.is_founded() }

// No lemma is new, and none has had its proof changed.
spec fn State.keeps_lemmas(self, before: State) -> Bool {
  every name: Text {
    if @is_lemma(name) {
      before.is_lemma(name) and @rules.row(name) == before.rules.row(name) and every proof: Proof {
        if before.holds(name, proof) { @holds(name, proof) }
      }
    }
  }
}

pub proof fn stays_founded(before: State, after: State) {
  claim if before.is_founded() and after.is_valid() and after.keeps_lemmas(before) {
    after.is_founded()
  }
}

pub proof fn spares_lemmas(before: State, after: State, name: Text) {
  claim if before.is_founded()
      and after.is_valid()
      and after.differs_only_in(before, name)
      and not before.is_lemma(name) {
    after.is_founded()
  }

  keeps_other_proofs(before, after, name)
}

pub proof fn lemma_is_finished(state: State, name: Text, proof: Proof) {
  claim if state.is_founded() and state.is_lemma(name) and state.holds(name, proof) {
    proof.open.is_empty()
  }

  prove every other: Proof {
    if state.holds(name, proof) and state.holds(name, other) and other.open.is_empty() {
      proof.open.is_empty()
    }
  } by {
    holds_one(state, name, proof, other)
    proofs.has_the_same_goals(proof, other)
  }
}

// No step can use the new lemma yet, since there was no rule of its name. So it can come last.
proof fn new_lemma_comes_last(before: State, after: State, proof: Proof, lemma: Rule) {
  require before.is_founded(),
    after.is_valid(),
    before.holds(lemma.name, proof),
    establishes(proof, lemma)
  require before.rules.row(lemma.name) is none, after.rules.row(lemma.name) == lemma
  require after.rules.differs_only_at(before.rules, lemma.name)
  require after.published.differs_only_at(before.published, lemma.name)
  require identical(after.proofs, before.proofs), identical(after.steps, before.steps)
  claim after.is_founded()

  keeps_proofs(before, after)
  prove every history: History {
    if before.proves_lemmas(history) { after.proves_lemmas(:then(history, lemma.name)) }
  } by {
    spec later = History.then(history, lemma.name)
    prove after.proves_lemma(lemma.name, proof, later)
    prove every name: Text, other: Proof {
      if before.proves_lemma(name, other, history) { after.proves_lemma(name, other, later) }
    }
  }
}
