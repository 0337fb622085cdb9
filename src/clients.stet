// What a client makes of the lines that it's sent, as README.md tells it to. Only claims use this.
import ./board { Board, CheckedStep }
import ./lines { Line, written }
import ./proofs { GoalId, Proof }
import ./terms { Unknown }

// What a line is about. A client keeps the latest line on each topic.
pub type Topic = heading | theorem | step(Int) | value(Unknown) | goal(GoalId) | status

pub spec data Client { lines: SpecMap<Topic, Line> }

pub spec fn topic_of(line: Line) -> Topic {
  match line {
    :board(_, _) | :update(_, _) => :heading
    :theorem(_) => :theorem
    :step(choice, _) => :step(choice.number)
    :unstep(number) => :step(number)
    :set(unknown, _) | :unset(unknown) => :value(unknown)
    :goal(goal, _) | :ungoal(goal) => :goal(goal)
    :open(_) | :finished(_, _) => :status
  }
}

// What the client has on the line's topic once it has read the line.
pub spec fn kept(line: Line) -> Line? {
  if line is :board(_, _) | :update(_, _) | :unstep(_) | :unset(_) | :ungoal(_) {
    none
  } else {
    line
  }
}

pub spec fn Client.after(self, lines: [Line]) -> Client {
  line = lines.last() else return self
  if line is :board(_, _) { return Client { lines: SpecMap<Topic, Line>() } }
  earlier = @after(lines[..lines.size - 1]).lines
  if kept(line) is none { return Client { lines: earlier.without(topic_of(line)) } }
  Client { lines: earlier.with_entry(topic_of(line), line) }
}

// The line that a client who has the board should have on a topic.
pub spec fn line_on(topic: Topic, board: Board) -> Line? {
  match topic {
    :heading => none
    :theorem => if board.theorem is some(theorem) { :theorem(theorem) } else { none }
    :step(number) => step_line_on(number, board.steps)
    :value(unknown) => if board.values.get(unknown) is some(value) {
      :set(unknown, value)
    } else {
      none
    }
    :goal(goal) => if board.open.get(goal) is some(statement) {
      :goal(goal, statement)
    } else {
      none
    }
    :status => if board.proved() is some(statement) {
      :finished(statement, board.theorem?.premises else [])
    } else {
      :open(board.open.size)
    }
  }
}

pub spec fn step_line_on(number: Int, steps: [CheckedStep]) -> Line? {
  step = steps.first_where(each => each.choice.number == number) else return none
  :step(step.choice, step.rule)
}

pub spec fn Client.sees(self, board: Board) -> Bool {
  every topic: Topic { @lines.get(topic) == line_on(topic, board) }
}

// A client who has the one board is left with the other, and isn't shown a false FINISHED
// meanwhile.
pub spec fn turns(lines: [Line], before: Board, after: Board) -> Bool {
  (every client: Client {
    if client.sees(before) { client.after(lines).sees(after) }
  })
    and every line in lines {
      if line is :finished(_, _) { line_on(:status, after) == line }
    }
}

pub spec fn lead_between(lines: [Line], before: Proof, after: Proof) -> Bool {
  every was: Board, now: Board {
    if was.is_of(before) and now.is_of(after) { turns(lines, was, now) }
  }
}

// The text is made of lines that turn the one proof's board into the other's.
pub spec fn is_update(text: Text, before: Proof, after: Proof) -> Bool {
  any lines: List<Line> {
    written(lines) returns _ and written(lines) == text and lead_between(lines, before, after)
  }
}

// ## Facts for the prover

pub spec fn are_true_of(lines: [Line], board: Board) -> Bool {
  every line in lines {
    line is not :board(_, _) and kept(line) == line_on(topic_of(line), board)
  }
}

pub spec fn mention(lines: [Line], topic: Topic) -> Bool {
  any line in lines { topic_of(line) == topic }
}

// The order of true lines doesn't matter.
pub proof fn reads_true_lines(client: Client, lines: [Line], board: Board, topic: Topic) {
  require are_true_of(lines, board)
  claim client.after(lines).lines.get(topic)
    == if mention(lines, topic) { line_on(topic, board) } else { client.lines.get(topic) }

  if not lines.is_empty() {
    reads_true_lines(client, lines[..lines.size - 1], board, topic)
  }
}

pub proof fn forgets_at_a_board(client: Client, heading: Line, rest: [Line]) {
  require heading is :board(_, _)
  claim client.after([heading] + rest) == Client { lines: SpecMap<Topic, Line>() }.after(rest)

  if not rest.is_empty() { forgets_at_a_board(client, heading, rest[..rest.size - 1]) }
}

pub proof fn holds_for_any_board(
  lines: [Line],
  before: Board,
  after: Board,
  proof: Proof,
  changed: Proof,
) {
  require turns(lines, before, after), before.is_of(proof), after.is_of(changed)
  claim lead_between(lines, proof, changed)

  prove every was: Board, now: Board {
    if was.is_of(proof) and now.is_of(changed) { turns(lines, was, now) }
  } by {
    looks_the_same(was, before, proof)
    looks_the_same(now, after, changed)
  }
}

proof fn looks_the_same(first: Board, second: Board, proof: Proof) {
  require first.is_of(proof), second.is_of(proof)
  claim every topic: Topic { line_on(topic, first) == line_on(topic, second) }

  board.is_determined(first, proof, second, proof)
}

pub proof fn is_update_of_either(text: Text, first: Proof, second: Proof, after: Proof) {
  require first.has_aim_of(second), first.steps == second.steps
  claim if is_update(text, first, after) { is_update(text, second, after) }

  proofs.has_the_same_goals(first, second)
  prove every shown: Board { shown.is_of(first) == shown.is_of(second) }
}
