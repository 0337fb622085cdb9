// What members see of a proof. The only way to get a Board is to check every one of the steps.
import ./proofs { Choice, GoalId, Proof, Step }
import ./terms { Term, Unknown }
import ./unify { Conflict, Solution }

// This server's choice, in symbols and unknowns. It covers every goal, open or not, and every
// value.
pub const max_board_size = 200_000

pub data CheckedStep { choice: Choice, rule: Text, statement: Term }

// All of its terms have their unknowns filled in.
pub type Board {
  pub readonly steps: List<CheckedStep>,
  pub readonly open: Map<GoalId, Term>,
  pub readonly values: Map<Unknown, Term>,
}

pub fn Board.of(proof: Proof) -> Board {
  var solution = solve(proof.steps), room = max_board_size

  var steps = List<CheckedStep>()
  for step in proof.steps {
    statement = fill_in(edit solution, step.target, edit room)
    steps.push(CheckedStep { choice: step.choice, rule: step.rule.name, statement })
  }

  var open = Map<GoalId, Term>()
  for goal, statement in proof.open { open[goal] = fill_in(edit solution, statement, edit room) }

  var values = Map<Unknown, Term>()
  for unknown in solution.set_unknowns() {
    values[unknown] = fill_in(edit solution, :unknown(unknown), edit room)
  }

  Board { steps, open, values }
}

// For a proof that was checked before, or is part of one that was.
pub fn Board.of_checked(proof: Proof) -> Board {
  Board.of(proof) catch _ { panic("steps that checked together still do") }
}

// Returns the statement that has been proved, or none if the proof isn't finished.
pub fn Board.theorem(self) -> Term? {
  if @open.is_empty() { @steps.first()?.statement } else { none }
}

fn solve(steps: [Step]) -> Solution {
  var solution = Solution.new()
  for step in steps { solution.unify(step.target, step.rule.conclusion) }
  solution
}

fn fill_in(edit solution: Solution, term: Term, edit room: Int) -> Term {
  filled_in = solution.resolve(term)
  room -= filled_in.size()
  if room < 0 { fail Conflict.too_large }
  filled_in
}
