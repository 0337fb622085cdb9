// The commands that change a proof. Each one checks the whole proof again before it's saved.
import ./board { Board }
import ./display
import ./proofs { Choice, GoalId, Proof }
import ./refusal { Refusal }
import ./state { State }

// This server's choice.
const max_steps = 1_000

// Returns the new step's number.
pub fn apply(edit state: State, name: Str, member: Str, goal: GoalId, rule_name: Str) -> Int {
  var proof = state.proof(name)
  choice = Choice { number: state.revision(name) + 1, author: member, goal }
  step = proof.step_for(choice, state.rule(rule_name)) else fail why_not_open(proof, goal)
  if proof.steps.size >= max_steps { fail Refusal.full("steps in a proof", max_steps) }

  before = Board.of_checked(proof)
  proof.add(step)
  after = Board.of(proof) catch conflict { fail Refusal.mismatch(conflict) }
  state.save_step(name, step)
  state.feed.publish(name, choice.number, display.update(choice.number, member, before, after))
  choice.number
}

fn why_not_open(proof: Proof, goal: GoalId) -> Refusal {
  step =
    proof.steps.first_where(step => step.choice.goal == goal) else return :missing("goal {goal}")
  :taken(step)
}
