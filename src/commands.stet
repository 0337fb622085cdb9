// The commands that change a proof. Each one checks the whole proof again before it's saved.
import ./board { Board }
import ./display
import ./obstacles
import ./proofs { Choice, GoalId, Proof }
import ./refusal { Refusal, Retraction }
import ./state { State, stays_valid }

// This server's choice.
const max_steps = 1_000

// Returns the new step's number.
pub fn apply(edit state: State, name: Str, member: Str, goal: GoalId, rule_name: Str) -> Int {
  claim if (old state).is_valid() { state.is_valid() }

  spec start = state
  proof = state.proof(name)
  choice = Choice { number: state.revision(name) + 1, author: member, goal }
  step =
    proof.step_for(choice, state.rule(rule_name)) else fail why_not_open(state, name, proof, goal)
  if proof.steps.size >= max_steps { fail Refusal.full("steps in a proof", max_steps) }

  var extended = copy proof
  extended.add(step)
  after = Board.of(extended) catch conflict {
    if conflict is :too_large { fail Refusal.too_large }
    fail Refusal.conflict(obstacles.find(proof, step))
  }

  before = Board.of_checked(proof)
  state.save_step(name, step)
  state.feed.publish(name, choice.number, display.update(choice.number, member, before, after))
  proof stays_valid(start, state, name, extended)
  choice.number
}

pub fn retract(edit state: State, name: Str, member: Str, number: Int) {
  claim if (old state).is_valid() { state.is_valid() }

  spec start = state
  proof = state.proof(name)
  if proof.step(number) is none { fail why_gone(state, name, number, "step {number}") }

  rest = proof.without(number)
  revision = state.save_retraction(name, rest, Retraction { member, step: number })
  update = display.update(revision, member, Board.of_checked(proof), Board.of_checked(rest))
  state.feed.publish(name, revision, update)
  proof stays_valid(start, state, name, rest)
}

fn why_not_open(state: State, name: Str, proof: Proof, goal: GoalId) -> Refusal {
  if proof.steps.first_where(step => step.choice.goal == goal) is some(step) { return :taken(step) }
  why_gone(state, name, goal.step, "goal {goal}")
}

// `what` is the step with this number, or one of its goals.
fn why_gone(state: State, name: Str, number: Int, what: Text) -> Refusal {
  retraction = state.retraction_of(name, number) else return :missing(what)
  :retracted(what, retraction)
}
