// The group's saved tables, and how their rows are read and written. Nothing here refuses a
// request: commands.stet decides, and then calls these.
part basis, foundations, validity

import server/saved_state
import server/store
import ./clients { is_update }
import ./copies { belongs_to, hypothesis_of, is_copy, rule_is_written }
import ./damage { damaged }
import ./feed { Feed }
import ./instances { establishes, is_justified, respects }
import ./lemmas { Listed }
import ./limits { has_board }
import ./proofs { Choice, GoalId, Proof, Step }
import ./retractions { counts_goals, RemovedStep, Retraction }
import ./terms { Rule, Term }

// These limits are this server's choices.
pub const max_rules = 2_000
pub const max_proofs = 10_000

// A theorem has these, even if the list is empty, and a PROVE doesn't.
pub type Premises = Frozen<List<Term>>

// `revision` counts the changes to a proof. A step's number is the revision that it made.
// The statement and the premises are as they were written.
data SavedProof { statement: Term, premises: Premises? = none, revision: Int = 0 }
data SavedStep { author: Text, goal: GoalId, rule: Text }

data StepIndexes { rule: store.Index<Text> }

StepIndexes is store.Indexes<(Text, Int), SavedStep> {
  fn add_keys(edit self, _key: (Text, Int), step: SavedStep) { @rule.add(step.rule) }
}

// The keys of `steps` and `retractions` are a proof's name and the number of a step.
pub type State {
  rules: store.Table<Text, Rule> = store.Table(max_rows: max_rules),
  published: store.Table<Text, ()> = store.Table(),  // The rules that are lemmas.
  proofs: store.Table<Text, SavedProof> = store.Table(max_rows: max_proofs),
  steps: store.Table<(Text, Int), SavedStep, store.InMemory, StepIndexes> = store.Table(),
  retractions: store.Table<(Text, Int), RemovedStep> = store.Table(),
  pub feed: Feed = Feed.new(),
}

pub State is store.Tables

pub State is saved_state.Stored {
  fn rules(before: State, after: State, edit _tx: saved_state.Tx) {
    // These are proved of every change that the server makes, and never run.
    proved require if before.is_valid() { after.is_valid() }
    proved require if before.is_valid() { after.announces_changes(before) }
    proved require if before.is_valid() { after.records_real_steps(before) }
    proved require if before.is_founded() { after.is_founded() }
  }
}

pub const database = saved_state.Database<State>.new()

pub fn State.new() -> State { State {} }

// ## Rules

pub fn State.save_rule(edit self, rule: Rule) { @rules.insert(rule.name, rule) }

// The lemma has the name of its proof.
pub fn State.save_lemma(edit self, lemma: Rule) {
  proved require @group_rule(lemma.name) is none
  claim if (old self).is_valid() and rule_is_written(lemma) {
    @is_valid() and @announces_changes(old self)
  }

  claim every proof: Proof {
    if (old self).is_founded()
        and rule_is_written(lemma)
        and (old self).holds(lemma.name, proof)
        and establishes(proof, lemma) {
      @is_founded()
    }
  }

  claim @gains_lemma(old self, lemma)

  spec before = self
  @save_rule(lemma)
  @published.insert(lemma.name, ())
  prove every proof: Proof {
    if before.is_founded()
        and @is_valid()
        and before.holds(lemma.name, proof)
        and establishes(proof, lemma) {
      @is_founded()
    }
  } by {
    new_lemma_comes_last(before, self, proof, lemma)
  }
}

pub fn State.remove_rule(edit self, name: Str) {
  @rules.remove(name)
  @published.remove(name)
}

pub fn State.has_rule(self, name: Str) -> Bool { @rules.has(name) }

pub fn State.has_room_for_rule(self) -> Bool { @rules.size() < max_rules }

// Returns the proof and the number of a step that uses the rule, or none if no step does.
pub fn State.step_using(self, rule: Str) -> (Text, Int)? {
  @steps.all_with_key(it => it.rule, rule).limit(1).keys().first()
}

// Whether the rule of this name is the lemma of the proof of this name.
pub fn State.is_published(self, name: Str) -> Bool { @published.has(name) }

pub fn State.all_rules(self) -> List<Listed> { @rules.all().values().map(rule => @listed(rule)) }

pub fn State.listed(self, rule: Rule) -> Listed {
  Listed { rule, is_lemma: @is_published(rule.name) }
}

// What a step of this proof means by the name.
pub fn State.rule_for(self, proof: Proof, name: Str) -> Rule? {
  claim result == @usable_rule(proof.theorem, name)

  proof.hypothesis(name) else @rules.get(name)
}

// ## Proofs

pub fn without_steps(name: Str, statement: Term, premises: Premises?) -> Proof {
  given = premises else return Proof(statement)
  Proof(statement.with_unknowns_fixed(), Rule {
    name,
    conclusion: statement,
    premises: given.value,
  })
}

pub fn State.save_proof(edit self, name: Str, statement: Term, premises: Premises?) {
  @proofs.insert(name, SavedProof { statement, premises })
}

pub fn State.remove_proof(edit self, name: Str) {
  @proofs.remove(name)
  _ = @steps.remove_range(:under(name))
  _ = @retractions.remove_range(:under(name))
}

pub fn State.has_proof(self, name: Str) -> Bool { @proofs.has(name) }

pub fn State.has_room_for_proof(self) -> Bool { @proofs.size() < max_proofs }

pub fn State.proof_names(self) -> List<Text> { @proofs.all().keys() }

pub fn State.proof(self, name: Str) -> Proof? {
  claim (result is none) == (@proofs.row(name) is none)
  claim if @is_valid() and result is some(found) { @holds(name, found) and is_sound(found) }
  claim every saved: Proof {
    if @holds(name, saved) {
      result is some(found) and found.has_aim_of(saved) and found.steps == saved.steps
    }
  }

  // Reading it back never finds a step that can't be added.
  claim before damaged(_) { not @is_valid() }
  claim before Proof.add(so_far, step) { so_far.can_add(step) or not @is_valid() }

  stated = try @proofs.get(name)
  rows = @step_rows(name)
  prove every saved: Proof {
    if @holds(name, saved) {
      rows.size == saved.steps.size
        and every at, row in rows { row.0.1 == saved.steps[at].choice.number }
    }
  } by {
    rows_line_up(self, name, saved, rows)
  }

  var proof = without_steps(name, stated.statement, stated.premises)
  spec start = proof
  for at, ((_, number), step) in rows {
    invariant proof.has_aim_of(start)
    invariant every saved: Proof {
      if @holds(name, saved) { proof.steps == saved.steps[..at] }
    }

    prove every saved: Proof {
      if @holds(name, saved) { proof.open.get(step.goal) == saved.steps[at].target }
    } by {
      proofs.next_goal_is_open(proof, saved)
    }

    choice = Choice { number, author: step.author, goal: step.goal }
    rule = @rule_for(proof, step.rule) else damaged("a saved step's rule is missing")
    proof.add(proof.step_for(choice, rule) else damaged("a saved step's goal isn't open"))
  }

  proof
}

fn State.step_rows(self, name: Str) -> List<((Text, Int), SavedStep)> {
  claim @lists_steps(name, result)

  @steps.all().under(name).to_list()
}

pub fn State.revision(self, name: Str) -> Int {
  @proofs.get(name)?.revision else damaged("a proof has gone")
}

pub fn State.save_step(edit self, name: Str, step: Step) {
  claim @differs_only_in(old self, name) and identical(@feed, old @feed)
  claim if (old self).has_proof(name) { @saved_revision(name) == step.choice.number }
  claim every before: Proof, after: Proof {
    if (old self).holds(name, before)
        and after.has_aim_of(before)
        and after.steps == before.steps + [step]
        and (old self).supplies_rule(before.theorem, step) {
      @holds(name, after)
    }
  }

  Choice { number, author, goal } = step.choice
  @steps.insert((name, number), SavedStep { author, goal, rule: step.rule.name })
  _ = @proofs.update(name, proof => { proof.revision = number })
}

// Removes the saved steps that aren't in `rest`. `whole` is the proof as it's saved now.
pub fn State.save_retraction(
  edit self,
  name: Str,
  whole: Proof,
  rest: Proof,
  retraction: Retraction,
) {
  proved require retraction.revision == @saved_revision(name) + 1
  claim @differs_only_in(old self, name) and identical(@feed, old @feed)
  claim if (old self).has_proof(name) { @saved_revision(name) == retraction.revision }
  claim if (old self).holds(name, whole) { @records_real_steps(old self) }
  claim if (old self).holds(name, whole)
      and rest.has_aim_of(whole)
      and every step in rest.steps { whole.steps.has(step) } {
    @holds(name, rest)
  }

  removed = whole.steps.filter(step => rest.step(step.choice.number) is none)
  retractions.remember(edit @retractions, name, removed, retraction)
  for at, step in removed {
    invariant every key: (Text, Int) {
      @steps.row(key)
        == if key.0 == name and removed[..at].any(done => done.choice.number == key.1) {
          none
        } else {
          (old @steps).row(key)
        }
    }

    @steps.remove((name, step.choice.number))
  }

  _ = @proofs.update(name, proof => { proof.revision = retraction.revision })
}

// Returns none if the proof never lost a step with that number, or has forgotten it.
pub fn State.removed_step(self, name: Str, number: Int) -> RemovedStep? {
  @retractions.get((name, number))
}
