// What the saved rows mean, and what's always true of them. Only claims use this.
part of state

// Every saved proof is a Proof, whose steps check together within the limits. So each saved step
// stands on a goal that exists, and names a rule that exists.
pub spec fn State.is_valid(self) -> Bool {
  (every name: Text {
    if @rules.row(name) is some(rule) { rule.name == name and rule_belongs_to(rule, 0) }
  })
    and (every name: Text {
      if @proofs.row(name) is not none { @has_sound_proof(name) }
    })
    and every key: (Text, Int) {
      if @steps.row(key) is not none { @proofs.row(key.0) is not none }
    }
}

spec fn State.has_sound_proof(self, name: Text) -> Bool {
  any proof: Proof { @holds(name, proof) and is_sound(proof) }
}

pub spec fn is_sound(proof: Proof) -> Bool {
  belongs_to(proof.statement, 0) and has_board(proof.statement, proof.steps)
}

// This is the proof that's saved under the name, with all of its steps and no others.
pub spec fn State.holds(self, name: Text, proof: Proof) -> Bool {
  @proofs.row(name) is some(saved)
    and saved.statement == proof.statement
    and saved.revision >= 0
    and (every step in proof.steps {
      step.choice.number <= saved.revision and @holds_step(name, step)
    })
    and every number: Int {
      if @steps.row((name, number)) is not none {
        any step in proof.steps { step.choice.number == number }
      }
    }
}

spec fn State.holds_step(self, name: Text, step: Step) -> Bool {
  @steps.row((name, step.choice.number)) is some(saved)
    and saved.author == step.choice.author
    and saved.goal == step.choice.goal
    and saved.rule == step.rule.name
    and @supplies_rule(step)
}

// The step's rule is one of the group's, with its unknowns renamed.
pub spec fn State.supplies_rule(self, step: Step) -> Bool {
  @rules.row(step.rule.name) is some(rule) and is_copy(step.rule, rule, step.choice.number)
}

// ## Lemmas

proof fn rows_line_up(state: State, name: Text, proof: Proof, rows: [((Text, Int), SavedStep)]) {
  require state.holds(name, proof), state.lists_steps(name, rows)
  claim rows.size == proof.steps.size
  claim every at, row in rows { row.0.1 == proof.steps[at].choice.number }

  same_members_sorted(
    rows.map(row => row.0.1),
    proof.steps.map(step => step.choice.number),
    (a, b) => a < b,
  )
}

spec fn State.lists_steps(self, name: Text, rows: [((Text, Int), SavedStep)]) -> Bool {
  (every row in rows { row.0.0 == name and @steps.row(row.0) == row.1 })
    and (every at, later in rows {
      every before in 0..at { rows[before].0.1 < later.0.1 }
    })
    and every number: Int {
      if @steps.row((name, number)) is not none {
        any row in rows { row.0.1 == number }
      }
    }
}
