// Writes a board as the lines that README.md describes.
import ./board { Board, CheckedStep }

// Everything that a member who has just joined needs.
pub fn whole(name: Str, revision: Int, board: Board) -> Text {
  var text = "BOARD {name} {revision}\n"
  for step in board.steps { text.add(step_line(step)) }
  for unknown in board.values.keys().sorted() {
    text.add("SET {unknown} {board.values[unknown]}\n")
  }

  for goal in board.open.keys().sorted() { text.add("GOAL {goal} {board.open[goal]}\n") }
  text + status_line(board)
}

fn step_line(step: CheckedStep) -> Text {
  "STEP {step.choice.number} {step.choice.author} {step.choice.goal} {step.rule}\n"
}

fn status_line(board: Board) -> Text {
  if board.theorem() is some(theorem) { "FINISHED {theorem}\n" } else { "OPEN {board.open.size}\n" }
}
