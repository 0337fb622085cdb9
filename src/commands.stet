// Decides every request that changes the saved data, and BASIS. Each has one function, with all of
// its refusals in order. session.stet answers the rest, and knows which proof a member has joined.
import ./board { Board }
import ./copies { is_written, rule_is_written }
import ./damage { damaged }
import ./display
import ./feed { DropId }
import ./fillings { Filling, weight }
import ./lemmas { Listed }
import ./limits { has_board }
import ./obstacles
import ./proofs { all_check, Choice, GoalId, Proof, Step }
import ./refusal { Refusal }
import ./retractions { Retraction }
import ./state {
  is_announced, keeps_proofs, lemma_is_finished, max_proofs, max_rules, Premises, spares_lemmas,
  State, stays_founded, stays_valid, stays_valid_without, without_steps,
}
import ./terms { Rule, Term }
import ./unify { max_term_size }

// This server's choice.
const max_steps = 1_000

// ## RULE, PUBLISH and WITHDRAW
// A rule is never edited, or withdrawn while in use, since steps rely on what it said.

pub fn add_rule(edit state: State, rule: Rule) {
  proved require rule_is_written(rule)
  spec start = old state
  claim if start.is_valid() { state.is_valid() and state.announces_changes(start) }
  claim if start.is_founded() { state.is_founded() }
  claim if fails { identical(state, start) }

  // The refusals come in this order, and without one, it adds just the rule.
  claim if start.group_rule(rule.name) is not none {
    fails :name_in_use(_)
  } else if Listed { rule, is_lemma: false }.text().size > 4_096 {
    fails :rule_too_long
  } else if start.rule_count() >= 2_000 {
    fails :full(_, _)
  } else {
    succeeds and state.gains_rule(start, rule)
  }

  // What RULES prints for it is never too long to send back.
  claim if succeeds and start.is_founded() { state.listed(rule).text().size <= 4_096 }

  if state.has_rule(rule.name) { fail Refusal.name_in_use(rule.name) }
  if Listed { rule, is_lemma: false }.is_too_long() { fail Refusal.rule_too_long }
  if not state.has_room_for_rule() { fail Refusal.full("rules", max_rules) }

  state.save_rule(rule)
  proof stays_founded(start, state)
}

pub fn publish(edit state: State, name: Str) {
  spec start = old state
  claim if start.is_valid() { state.is_valid() and state.announces_changes(start) }
  claim if start.is_founded() { state.is_founded() }
  claim before damaged(_) { not start.is_valid() }
  claim if fails { identical(state, start) }
  claim if not start.has_proof(name) { fails :missing(_) }

  // The other refusals come in this order, and without one, it adds just the proof's lemma.
  claim if start.is_valid() and start.proof(name) is some(saved) and Board.of(saved) returns shown {
    if lemmas.lemma_of(name, shown) is some(lemma) {
      if start.group_rule(name) is not none {
        fails :name_in_use(_)
      } else if not lemmas.fits_length_and_depth(lemma) {
        fails :lemma_too_large
      } else if start.rule_count() >= 2_000 {
        fails :full(_, _)
      } else {
        succeeds and lemma.name == name and state.gains_lemma(start, lemma)
      }
    } else {
      fails :unfinished(_)
    }
  }

  proof = state.proof(name) else fail Refusal.missing("proof {name}")
  lemma = lemmas.lemma_of(name, Board.of_checked(proof)) else fail Refusal.unfinished(name)
  if state.has_rule(name) { fail Refusal.name_in_use(name) }
  if not lemmas.fits_length_and_depth(lemma) { fail Refusal.lemma_too_large }
  if not state.has_room_for_rule() { fail Refusal.full("rules", max_rules) }

  state.save_lemma(lemma)
}

pub fn withdraw_rule(edit state: State, name: Str) {
  spec start = old state
  claim if start.is_valid() { state.is_valid() and state.announces_changes(start) }
  claim if start.is_founded() { state.is_founded() }
  claim succeeds == (start.group_rule(name) is not none and not start.uses_rule(name))
  claim if fails { identical(state, start) }
  claim if succeeds { state.loses_rule(start, name) }

  if not state.has_rule(name) { fail Refusal.missing("rule {name}") }
  if state.step_using(name) is some((proof, step)) { fail Refusal.rule_in_use(proof, step) }

  state.remove_rule(name)
  proof keeps_proofs(start, state)
  proof stays_founded(start, state)
}

// ## PROVE, THEOREM and DROP

pub fn add_proof(edit state: State, name: Str, statement: Term, premises: Premises? = none) {
  proved require is_written(statement)
  proved require if premises is some(given) {
    every premise in given { is_written(premise) }
  }

  spec start = old state
  claim if start.is_valid() { state.is_valid() and state.announces_changes(start) }
  claim if start.is_founded() { state.is_founded() }
  claim succeeds
    == (not start.has_proof(name) and start.proof_count() < 10_000 and weight(statement) <= 4_000)
  claim if fails { identical(state, start) }
  claim if succeeds and start.is_valid() {
    state.holds(name, without_steps(name, statement, premises))
      and state.differs_only_in(start, name)
  }

  if state.has_proof(name) { fail Refusal.name_in_use(name) }
  if not state.has_room_for_proof() { fail Refusal.full("proofs", max_proofs) }
  if statement.size() > max_term_size { fail Refusal.too_large(none) }

  state.save_proof(name, statement, premises)
  spec added = without_steps(name, statement, premises)
  proof limits.statement_has_board(added.statement)
  proof stays_valid(start, state, name, added)
  proof spares_lemmas(start, state, name)
}

pub fn add_theorem(edit state: State, theorem: Rule) {
  proved require rule_is_written(theorem)
  spec start = old state
  claim if start.is_valid() { state.is_valid() and state.announces_changes(start) }
  claim if start.is_founded() { state.is_founded() }
  claim succeeds
    == (not start.has_proof(theorem.name)
      and start.proof_count() < 10_000
      and weight(theorem.conclusion) <= 4_000)
  claim if fails { identical(state, start) }
  claim if succeeds and start.is_valid() {
    state.differs_only_in(start, theorem.name) and any proof: Proof {
      state.holds(theorem.name, proof) and proof.theorem == theorem and proof.steps.is_empty()
    }
  }

  add_proof(edit state, theorem.name, theorem.conclusion, Frozen.of(theorem.premises))
}

// A lemma always has a proof, so it has to be withdrawn before its proof can go.
pub fn drop_proof(edit state: State, name: Str, member: Str, stale: [DropId] = []) {
  spec start = old state
  claim if start.is_valid() { state.is_valid() and state.announces_changes(start) }
  claim if start.is_founded() { state.is_founded() }
  claim succeeds == (start.has_proof(name) and not start.is_lemma(name))
  claim if fails { identical(state, start) }
  claim if succeeds {
    state.has_nothing_of(name) and state.feed.gains_drop(start.feed, name, member)
  }

  claim state.differs_only_in(start, name)

  // Nobody's work on another proof is touched.
  claim every other: Text, proof: Proof {
    if other != name and start.holds(other, proof) { state.holds(other, proof) }
  }

  if not state.has_proof(name) { fail Refusal.missing("proof {name}") }
  if state.is_published(name) { fail Refusal.cannot_drop_published(name) }

  state.remove_proof(name)
  state.feed.drop_proof(name, member, stale)
  proof stays_valid_without(start, state, name)
  proof spares_lemmas(start, state, name)
}

// ## APPLY and RETRACT
// Each checks the whole proof again before it's saved.

// Returns the new step's number.
pub fn apply(edit state: State, name: Str, member: Str, goal: GoalId, rule_name: Str) -> Int {
  spec start = old state
  claim if start.is_valid() { state.is_valid() and state.announces_changes(start) }
  claim if start.is_founded() { state.is_founded() }
  claim before damaged(_) { not start.is_valid() }
  claim if fails { identical(state, start) }
  claim if succeeds {
    state.differs_only_in(start, name)
      and result == start.saved_revision(name) + 1
      and result == state.saved_revision(name)
  }

  // What's read back is the same proof with one more step: this member's use of the group's rule.
  claim if succeeds
      and start.is_valid()
      and start.proof(name) is some(before)
      and state.proof(name) is some(after) {
    after.has_aim_of(before)
      and after.steps.size <= 1_000
      and after.steps.last() is some(step)
      and after.steps == before.steps + [step]
      and step.choice == Choice { number: result, author: member, goal }
      and start.usable_rule(before.theorem, rule_name) is some(rule)
      and before.step_for(step.choice, rule) == step
  }

  // A rule on an open goal is accepted exactly when the steps can then check within the limits.
  // It's only called a conflict if they can't check at any size, and only too large if it is.
  claim every step: Step {
    if start.is_valid()
        and start.proof(name) is some(before)
        and start.usable_rule(before.theorem, rule_name) is some(rule)
        and step.choice.number == start.saved_revision(name) + 1
        and step.choice.author == member
        and step.choice.goal == goal
        and before.step_for(step.choice, rule) == step
        and before.steps.size < 1_000 {
      succeeds == has_board(before.statement, before.steps + [step])
        and if fails refusal {
          (refusal is :too_large(blocker) and blocker == obstacles.find_for_size(before, step))
            or (refusal is :conflict(obstacle)
              and obstacle == obstacles.find(before, step)
              and every filling: Filling { not all_check(filling, before.steps + [step]) })
        }
        // Whatever the refusal, it names a step on another branch if it's only they that are in
        // the way.
        and if fails refusal and has_board(before.statement, before.branch_of(goal) + [step]) {
          any named in refusal.blockers() {
            before.steps.has(named) and not before.branch_of(goal).has(named)
          }
        }
    }
  }

  // If the goal is closed, the step that closed it is named.
  claim if start.proof(name) is some(before)
      and start.usable_rule(before.theorem, rule_name) is not none {
    every step in before.steps {
      if step.choice.goal == goal { fails refusal and refusal == :taken(step) }
    }
  }

  // Nobody else is said to have taken it.
  claim if start.proof(name) is some(before) and fails refusal and refusal is :taken(step) {
    before.steps.has(step) and step.choice.goal == goal
  }

  // A goal is only called retracted if it's among those that were counted for a removed step.
  claim if fails :retracted(_, _) {
    start.removed_step(name, goal.step) is some(removed)
      and if removed.goal_count is some(count) { 1 <= goal.premise <= count }
  }

  proof = state.proof(name) else fail Refusal.missing("proof {name}")
  choice = Choice { number: state.revision(name) + 1, author: member, goal }
  rule = state.rule_for(proof, rule_name) else fail Refusal.missing("rule {rule_name}")
  step = proof.step_for(choice, rule) else fail why_not_open(state, name, proof, goal)
  if proof.steps.size >= max_steps { fail Refusal.full("steps in a proof", max_steps) }

  var extended = copy proof
  extended.add(step)
  after = Board.of(extended) catch _ {
    obstacle = obstacles.find(proof, step)
    if obstacle.holds_at_any_size() { fail Refusal.conflict(obstacle) }
    fail Refusal.too_large(obstacles.find_for_size(proof, step))
  }

  before = Board.of_checked(proof)
  state.save_step(name, step)
  state.feed.add_update(name, choice.number, display.update(choice.number, member, before, after))
  prove if start.is_valid() { state.holds(name, extended) }
  proof stays_valid(start, state, name, extended)
  proof is_announced(start, state, name, proof, extended)
  proof lemma_is_finished(start, name, proof)
  proof spares_lemmas(start, state, name)
  choice.number
}

fn why_not_open(state: State, name: Str, proof: Proof, goal: GoalId) -> Refusal {
  if proof.steps.first_where(step => step.choice.goal == goal) is some(step) { return :taken(step) }
  if state.removed_step(name, goal.step) is some(removed) and removed.may_have_had(goal.premise) {
    return :retracted("goal {goal}", removed.retraction())
  }

  :missing("goal {goal}")
}

pub fn retract(edit state: State, name: Str, member: Str, number: Int) {
  spec start = old state
  claim if start.is_valid() { state.is_valid() and state.announces_changes(start) }
  claim if start.is_founded() { state.is_founded() }
  claim before damaged(_) { not start.is_valid() }
  claim if fails { identical(state, start) }
  claim if succeeds {
    state.differs_only_in(start, name)
      and state.saved_revision(name) == start.saved_revision(name) + 1
  }

  // Any step can be retracted unless the proof is published, and what's read back is the proof
  // without it.
  claim if start.proof(name) is some(before) {
    succeeds
      == (not start.is_lemma(name) and any step in before.steps { step.choice.number == number })
  }

  claim if succeeds
      and start.is_valid()
      and start.proof(name) is some(before)
      and state.proof(name) is some(after) {
    after.has_aim_of(before) and after.steps == before.without(number).steps
  }

  proof = state.proof(name) else fail Refusal.missing("proof {name}")
  if proof.step(number) is none { fail why_no_step(state, name, number) }
  if state.is_published(name) { fail Refusal.cannot_retract_published(name) }

  rest = proof.without(number)
  revision = state.revision(name) + 1
  state.save_retraction(name, proof, rest, Retraction { member, step: number, revision })
  update = display.update(revision, member, Board.of_checked(proof), Board.of_checked(rest))
  state.feed.add_update(name, revision, update)
  proof stays_valid(start, state, name, rest)
  proof is_announced(start, state, name, proof, rest)
  proof spares_lemmas(start, state, name)
}

fn why_no_step(state: State, name: Str, number: Int) -> Refusal {
  removed = state.removed_step(name, number) else return :missing("step {number}")
  :retracted("step {number}", removed.retraction())
}

// ## BASIS

pub fn basis(state: State, name: Str) -> List<Listed> {
  claim succeeds == state.has_proof(name)
  claim if succeeds { result == state.basis(name) }

  if not state.has_proof(name) { fail Refusal.missing("proof {name}") }
  state.basis(name)
}
