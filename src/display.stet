// Writes a board, or a change to one, as the lines that README.md describes.
import ./board { Board, CheckedStep }
import ./proofs { GoalId }
import ./terms { Term }

// Everything that a member who has just joined needs.
pub fn whole(name: Str, revision: Int, board: Board) -> Text {
  "BOARD {name} {revision}\n"
    + board.steps.map(step_line).join("")
    + changed_lines("SET", Map(), board.values)
    + changed_lines("GOAL", Map(), board.open)
    + status_line(board)
}

// What a member who has the earlier board needs to have the later one.
pub fn update(revision: Int, member: Str, before: Board, after: Board) -> Text {
  old_steps = Set.of(before.steps.map(step => step.choice.number))
  new_steps = Set.of(after.steps.map(step => step.choice.number))
  "UPDATE {revision} {member}\n"
    + old_steps.difference(new_steps).keys().sorted().map(number => "UNSTEP {number}\n").join("")
    + after.steps.filter(step => not old_steps.has(step.choice.number)).map(step_line).join("")
    + removed_lines("UNSET", before.values, after.values)
    + changed_lines("SET", before.values, after.values)
    + removed_lines("UNGOAL", before.open, after.open)
    + changed_lines("GOAL", before.open, after.open)
    + status_line(after)
}

fn changed_lines<K: Key + Ordered + Shown + Copy>(
  word: Str,
  before: Map<K, Term>,
  after: Map<K, Term>,
) -> Text {
  changed = after.keys().filter(key => before.get(key) != after[key])
  changed.sorted().map(key => "{word} {key} {after[key]}\n").join("")
}

fn removed_lines<K: Key + Ordered + Shown + Copy>(
  word: Str,
  before: Map<K, Term>,
  after: Map<K, Term>,
) -> Text {
  removed = before.keys().filter(key => not after.has(key))
  removed.sorted().map(key => "{word} {key}\n").join("")
}

fn step_line(step: CheckedStep) -> Text {
  "STEP {step.choice.number} {step.choice.author} {step.choice.goal} {step.rule}\n"
}

fn status_line(board: Board) -> Text {
  if board.theorem() is some(theorem) { "FINISHED {theorem}\n" } else { "OPEN {board.open.size}\n" }
}

// ## For people

// The derivation, with each step's premises indented below it.
pub fn tree(board: Board) -> Text {
  var notes = Map<GoalId, Text>(), closers = Map<GoalId, Int>()
  for goal, statement in board.open { notes[goal] = "{statement}  [open: {goal}]" }
  for CheckedStep { choice, rule, statement } in board.steps {
    notes[choice.goal] = "{statement}  [step {choice.number}: {rule}, by {choice.author}]"
    closers[choice.goal] = choice.number
  }

  var text = ""
  add_branch(edit text, notes, closers, proofs.root, "")
  text
}

// allow(may-not-terminate): each level is a later step, and a proof has a limited number.
fn add_branch(
  edit text: Text,
  notes: Map<GoalId, Text>,
  closers: Map<GoalId, Int>,
  goal: GoalId,
  indent: Str,
) {
  text.add("TREE {indent}{notes[goal]}\n")
  step = closers.get(goal) else return
  var premise = GoalId { step, premise: 1 }
  while notes.has(premise) {
    add_branch(edit text, notes, closers, premise, "{indent}  ")
    premise.premise += 1
  }
}
