// What the saved rows mean, and what's always true of them. Only claims use this.
part of state

// Every saved proof is a Proof, whose steps check together within the limits. So each saved step
// stands on a goal that exists, and names a rule or a hypothesis that exists.
pub spec fn State.is_valid(self) -> Bool {
  (every name: Text {
    if @rules.row(name) is some(rule) { rule.name == name and rule_is_written(rule) }
  })
    and (every name: Text {
      if @proofs.row(name) is not none { @has_sound_proof(name) }
    })
    and every key: (Text, Int) {
      if @steps.row(key) is not none { @proofs.row(key.0) is not none }
    }
}

spec fn State.has_sound_proof(self, name: Text) -> Bool {
  any proof: Proof { @holds(name, proof) and is_sound(proof) }
}

pub spec fn is_sound(proof: Proof) -> Bool {
  belongs_to(proof.statement, 0)
    and has_board(proof.statement, proof.steps)
    and if proof.theorem is some(theorem) { rule_is_written(theorem) }
}

// This is the proof that's saved under the name, with all of its steps and no others.
pub spec fn State.holds(self, name: Text, proof: Proof) -> Bool {
  @proofs.row(name) is some(saved)
    and saved.states(name, proof)
    and saved.revision >= 0
    and (every step in proof.steps {
      step.choice.number <= saved.revision
        and @holds_step(name, step)
        and @supplies_rule(proof.theorem, step)
    })
    and every number: Int {
      if @steps.row((name, number)) is not none {
        any step in proof.steps { step.choice.number == number }
      }
    }
}

spec fn SavedProof.states(self, name: Text, proof: Proof) -> Bool {
  theorem = proof.theorem else return @premises is none and @statement == proof.statement
  theorem.name == name and theorem.conclusion == @statement and @premises?.value == theorem.premises
}

spec fn State.holds_step(self, name: Text, step: Step) -> Bool {
  @steps.row((name, step.choice.number)) is some(saved)
    and saved.author == step.choice.author
    and saved.goal == step.choice.goal
    and saved.rule == step.rule.name
}

// The step's rule is one of the theorem's hypotheses, or one of the group's rules with its unknowns
// renamed.
pub spec fn State.supplies_rule(self, theorem: Rule?, step: Step) -> Bool {
  @usable_rule(theorem, step.rule.name) is some(rule)
    and is_copy(step.rule, rule, step.choice.number)
}

pub spec fn State.usable_rule(self, theorem: Rule?, name: Text) -> Rule? {
  hypothesis_of(theorem, name) else @rules.row(name)
}

pub spec fn State.group_rule(self, name: Text) -> Rule? { @rules.row(name) }

pub spec fn State.proof_count(self) -> Int { @proofs.size() }

pub spec fn State.saved_revision(self, name: Text) -> Int { @proofs.row(name)?.revision else 0 }

pub spec fn State.uses_rule(self, name: Text) -> Bool {
  any key: (Text, Int) { @steps.row(key)?.rule == name }
}

pub spec fn State.has_nothing_of(self, name: Text) -> Bool {
  @proofs.row(name) is none and every number: Int {
    @steps.row((name, number)) is none
      and @retractions.row((name, number)) is none
      and @feed.update(name, number) is none
  }
}

// The rules, the lemmas and all the other proofs are as they were.
pub spec fn State.differs_only_in(self, before: State, name: Text) -> Bool {
  identical(@rules, before.rules)
    and identical(@published, before.published)
    and (every other: Text {
      other == name or @proofs.row(other) == before.proofs.row(other)
    })
    and every key: (Text, Int) { key.0 == name or @steps.row(key) == before.steps.row(key) }
}

// A proof stays as it was, or goes with a drop in the feed, or else its revision goes up by one,
// and that revision's update leads from its old board to its new one. No other update is added or
// changed.
pub spec fn State.announces_changes(self, before: State) -> Bool {
  (every name: Text, was: Proof {
    if before.holds(name, was) { @announces(before, name, was) }
  }) and @keeps_updates(before)
}

pub spec fn State.keeps_updates(self, before: State) -> Bool {
  every name: Text, revision: Int {
    @feed.update(name, revision) is none
      or @feed.update(name, revision) == before.feed.update(name, revision)
      or before.saved_revision(name) < revision == @saved_revision(name)
  }
}

spec fn State.announces(self, before: State, name: Text, was: Proof) -> Bool {
  if @proofs.row(name) is none {
    return any member: Text { @feed.gains_drop(before.feed, name, member) }
  }

  revision = @saved_revision(name)
  if revision == before.saved_revision(name) { return @holds(name, was) }
  revision == before.saved_revision(name) + 1
    and @feed.update(name, revision) is some(text)
    and any now: Proof { @holds(name, now) and is_update(text, was, now) }
}

// A step is only recorded as removed if the proof had it, and with the number of goals that it had.
pub spec fn State.records_real_steps(self, before: State) -> Bool {
  every key: (Text, Int) {
    if @retractions.row(key) is some(row) and before.retractions.row(key) != row {
      any was: Proof {
        before.holds(key.0, was) and counts_goals(row, key.1, was.steps)
      }
    }
  }
}

// ## Facts for the prover

pub proof fn new_state_is_valid() { claim State {}.is_valid() }

// A change to one proof changes no other.
proof fn keeps_other_proofs(before: State, after: State, name: Text) {
  claim every other: Text, saved: Proof {
    if after.differs_only_in(before, name) and other != name and before.holds(other, saved) {
      after.holds(other, saved)
    }
  }
}

pub proof fn stays_valid(before: State, after: State, name: Text, proof: Proof) {
  claim if before.is_valid()
      and after.differs_only_in(before, name)
      and after.holds(name, proof)
      and is_sound(proof) {
    after.is_valid()
  }

  keeps_other_proofs(before, after, name)
}

pub proof fn stays_valid_without(before: State, after: State, name: Text) {
  claim if before.is_valid()
      and after.differs_only_in(before, name)
      and after.has_nothing_of(name) {
    after.is_valid()
  }

  keeps_other_proofs(before, after, name)
}

// A change to the rules that no step uses changes no proof.
pub proof fn keeps_proofs(before: State, after: State) {
  require identical(after.proofs, before.proofs), identical(after.steps, before.steps)
  claim if every key: (Text, Int) {
    if before.steps.row(key) is some(step) and before.rules.row(step.rule) is some(rule) {
      after.rules.row(step.rule) == rule
    }
  } {
    every name: Text, proof: Proof {
      if before.holds(name, proof) { after.holds(name, proof) }
    }
  }
}

proof fn rows_line_up(state: State, name: Text, proof: Proof, rows: [((Text, Int), SavedStep)]) {
  require state.holds(name, proof), state.lists_steps(name, rows)
  claim rows.size == proof.steps.size
  claim every at, row in rows { row.0.1 == proof.steps[at].choice.number }

  same_members_sorted(
    rows.map(row => row.0.1),
    proof.steps.map(step => step.choice.number),
    (a, b) => a < b,
  )
}

spec fn State.lists_steps(self, name: Text, rows: [((Text, Int), SavedStep)]) -> Bool {
  (every row in rows { row.0.0 == name and @steps.row(row.0) == row.1 })
    and (every at, later in rows {
      every before in 0..at { rows[before].0.1 < later.0.1 }
    })
    and every number: Int {
      if @steps.row((name, number)) is not none {
        any row in rows { row.0.1 == number }
      }
    }
}

// Only one proof is saved under a name.
proof fn holds_one(state: State, name: Text, first: Proof, second: Proof) {
  require state.holds(name, first), state.holds(name, second)
  claim first.has_aim_of(second) and first.steps == second.steps

  same_members_sorted(
    first.steps.map(step => step.choice.number),
    second.steps.map(step => step.choice.number),
    (a, b) => a < b,
  )
}

pub proof fn is_announced(before: State, after: State, name: Text, was: Proof, now: Proof) {
  spec revision = before.saved_revision(name) + 1
  claim if before.holds(name, was)
      and after.holds(name, now)
      and after.differs_only_in(before, name)
      and after.saved_revision(name) == revision
      and after.feed.update(name, after.saved_revision(name)) is some(text)
      and is_update(text, was, now)
      and after.keeps_updates(before) {
    after.announces_changes(before)
  }

  prove every other: Proof, text: Text {
    if before.holds(name, was) and before.holds(name, other) and is_update(text, was, now) {
      is_update(text, other, now)
    }
  } by {
    holds_one(before, name, was, other)
    clients.is_update_of_either(text, was, other, now)
  }
}
