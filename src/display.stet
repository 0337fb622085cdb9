// Works out the lines that carry a board, or a change to one.
import ./board { Board, CheckedStep }
import ./clients {
  are_true_of, Client, is_update, lead_between, line_on, mention, step_line_on, Topic, turns,
}
import ./lines { Line, written }
import ./proofs { GoalId, Proof }
import ./terms { Term, Unknown }

// Everything that a member who has just joined needs.
pub fn whole(name: Str, revision: Int, board: Board) -> List<Line> {
  claim result.first() == Line.board(name, revision)
  claim every client: Client { client.after(result).sees(board) }
  claim every line in result {
    if line is :finished(statement, hypotheses) {
      board.proved() == statement and hypotheses == (board.theorem?.premises else [])
    }
  }

  body = theorem_lines(board)
    + step_lines([], board)
    + value_lines(Map(), board)
    + goal_lines(Map(), board)
    + [status_line(board)]
  prove every topic: Topic { line_on(topic, board) is none or mention(body, topic) }
  heading = Line.board(name, revision)
  prove every client: Client, topic: Topic {
    client.after([heading] + body).lines.get(topic) == line_on(topic, board)
  } by {
    clients.forgets_at_a_board(client, heading, body)
    clients.reads_true_lines(Client { lines: SpecMap<Topic, Line>() }, body, board, topic)
  }

  [heading] + body
}

// What a member who has the earlier board needs to have the later one.
pub fn update(revision: Int, member: Str, before: Board, after: Board) -> Text {
  proved require before.theorem == after.theorem
  claim every was: Proof, now: Proof {
    if before.is_of(was) and after.is_of(now) { is_update(result, was, now) }
  }

  changes = update_lines(revision, member, before, after)
  prove every was: Proof, now: Proof {
    if before.is_of(was) and after.is_of(now) { lead_between(changes, was, now) }
  } by {
    clients.holds_for_any_board(changes, before, after, was, now)
  }

  written(changes)
}

fn update_lines(revision: Int, member: Str, before: Board, after: Board) -> List<Line> {
  proved require before.theorem == after.theorem
  claim result.first() == Line.update(revision, member)
  claim turns(result, before, after)

  steps = step_lines(before.steps, after)
  values = value_lines(before.values, after)
  goals = goal_lines(before.open, after)
  spec parts = [steps, values, goals]
  changes = [Line.update(revision, member)] + steps + values + goals + [status_line(after)]
  prove every topic: Topic {
    if mention(parts[0], topic) or mention(parts[1], topic) or mention(parts[2], topic) {
      mention(changes, topic)
    }
  }

  // Every line is true of the later board, and there's one for everything that has changed.
  prove every topic: Topic {
    line_on(topic, before) == line_on(topic, after) or mention(changes, topic)
  }

  prove every client: Client, topic: Topic {
    if client.sees(before) {
      client.after(changes).lines.get(topic) == line_on(topic, after)
    }
  } by {
    clients.reads_true_lines(client, changes, after, topic)
  }

  changes
}

fn theorem_lines(board: Board) -> List<Line> {
  claim are_true_of(result, board)
  claim board.theorem is none or mention(result, :theorem)

  if board.theorem is some(theorem) { [:theorem(theorem)] } else { [] }
}

fn step_lines(before: [CheckedStep], after: Board) -> List<Line> {
  claim are_true_of(result, after)
  claim every number: Int {
    step_line_on(number, before) == step_line_on(number, after.steps)
      or mention(result, :step(number))
  }

  was = by_number(before)
  now = by_number(after.steps)
  removed(was, now).map(number => Line.unstep(number))
    + changed(was, now).map(number => copy now[number])
}

fn by_number(steps: [CheckedStep]) -> Map<Int, Line> {
  claim every number: Int { result.get(number) == step_line_on(number, steps) }

  var found = Map<Int, Line>()
  for at, step in steps {
    invariant every number: Int { found.get(number) == step_line_on(number, steps[..at]) }

    if not found.has(step.choice.number) {
      found[step.choice.number] = :step(step.choice, step.rule)
    }
  }

  found
}

fn value_lines(before: Map<Unknown, Term>, after: Board) -> List<Line> {
  claim are_true_of(result, after)
  claim every unknown: Unknown {
    before.get(unknown) == after.values.get(unknown) or mention(result, :value(unknown))
  }

  removed(before, after.values).map(unknown => Line.unset(unknown))
    + changed(before, after.values).map(unknown => Line.set(unknown, after.values[unknown]))
}

fn goal_lines(before: Map<GoalId, Term>, after: Board) -> List<Line> {
  claim are_true_of(result, after)
  claim every goal: GoalId {
    before.get(goal) == after.open.get(goal) or mention(result, :goal(goal))
  }

  removed(before, after.open).map(goal => Line.ungoal(goal))
    + changed(before, after.open).map(goal => Line.goal(goal, after.open[goal]))
}

fn changed<K: Key + Ordered + Copy, V: Equal>(before: Map<K, V>, after: Map<K, V>) -> List<K> {
  claim every key: K {
    result.has(key) == (after.has(key) and before.get(key) != after.get(key))
  }

  after.keys().filter(key => before.get(key) != after.get(key)).sorted()
}

fn removed<K: Key + Ordered + Copy, V>(before: Map<K, V>, after: Map<K, V>) -> List<K> {
  claim every key: K { result.has(key) == (before.has(key) and not after.has(key)) }

  before.keys().filter(key => not after.has(key)).sorted()
}

fn status_line(board: Board) -> Line {
  statement = board.proved() else return :open(board.open.size)
  :finished(statement, board.theorem?.premises else [])
}

// ## For people

// The derivation, with each step's premises indented below it.
pub fn tree(board: Board) -> Text {
  var notes = Map<GoalId, Text>(), closers = Map<GoalId, Int>()
  for goal, statement in board.open { notes[goal] = "{statement}  [open: {goal}]" }
  for CheckedStep { choice, rule, statement } in board.steps {
    notes[choice.goal] = "{statement}  [step {choice.number}: {rule}, by {choice.author}]"
    closers[choice.goal] = choice.number
  }

  var text = ""
  add_branch(edit text, notes, closers, proofs.root, 0)
  text
}

// allow(may-not-terminate): each level is a later step, and a proof has a limited number.
fn add_branch(
  edit text: Text,
  notes: Map<GoalId, Text>,
  closers: Map<GoalId, Int>,
  goal: GoalId,
  depth: Int,
) {
  text.add("TREE {margin(depth)}{notes[goal]}\n")
  step = closers.get(goal) else return
  var premise = GoalId { step, premise: 1 }
  while notes.has(premise) {
    add_branch(edit text, notes, closers, premise, depth + 1)
    premise.premise += 1
  }
}

// Indenting every level would make the tree's size its depth times its width.
const max_indent = 40

fn margin(depth: Int) -> Text {
  indent = "  ".repeat(min(depth, max_indent))
  if depth <= max_indent { indent } else { "{indent}({depth}) " }
}
