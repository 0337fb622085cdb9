// The lines that carry a board, or a change to one. README.md describes them.
import ./proofs { Choice, GoalId }
import ./terms { Rule, Term, Unknown, with_premises }

pub type Line =
  | board(proof: Text, revision: Int)
  | theorem(Rule)
  | update(revision: Int, member: Text)
  | step(Choice, rule: Text)
  | unstep(Int)
  | set(Unknown, Term)
  | unset(Unknown)
  | goal(GoalId, Term)
  | ungoal(GoalId)
  | open(count: Int)
  | finished(Term, hypotheses: List<Term>)

fn Line.written(self) -> Text {
  claim result.starts_with("FINISHED") == (self is :finished(_, _))
  claim result.ends_with("\n")

  match self {
    :board(proof, revision) => "BOARD {proof} {revision}\n"
    :theorem(rule) => "THEOREM {rule}\n"
    :update(revision, member) => "UPDATE {revision} {member}\n"
    :step(choice, rule) => "STEP {choice.number} {choice.author} {choice.goal} {rule}\n"
    :unstep(number) => "UNSTEP {number}\n"
    :set(unknown, value) => "SET {unknown} {value}\n"
    :unset(unknown) => "UNSET {unknown}\n"
    :goal(goal, statement) => "GOAL {goal} {statement}\n"
    :ungoal(goal) => "UNGOAL {goal}\n"
    :open(count) => "OPEN {count}\n"
    :finished(statement, hypotheses) => "FINISHED {with_premises(statement, hypotheses)}\n"
  }
}

pub fn written(lines: [Line]) -> Text {
  claim result.bytes == lines.flat_map(line => line.written().bytes)

  lines.map(line => line.written()).join("")
}
