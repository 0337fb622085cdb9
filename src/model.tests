// A slow, plain blackboard, written from SPEC.md alone. It calls none of the server's code.

// An unknown has no arguments, and a name that begins with a question mark.
pub data Expression { name: Text, arguments: List<Expression> = [] }

pub fn Expression.written(self) -> Text {
  if @arguments.is_empty() { return @name }
  "{@name}({@arguments.map(argument => argument.written()).join(", ")})"
}

fn Expression.is_unknown(self) -> Bool { @name.starts_with("?") }

fn Expression.contains(self, name: Str) -> Bool {
  @name == name or @arguments.any(argument => argument.contains(name))
}

fn Expression.under(self, values: Map<Text, Expression>) -> Expression {
  values.get(@name)
    else Expression { name: @name, arguments: @arguments.map(argument => argument.under(values)) }
}

fn Expression.in_step(self, number: Int) -> Expression {
  Expression {
    name: if @is_unknown() { "{@name}.{number}" } else { @name },
    arguments: @arguments.map(argument => argument.in_step(number)),
  }
}

fn is_older(first: Str, second: Str) -> Bool { age(first) < age(second) }

fn age(unknown: Str) -> (Int, Text) {
  (name, step) = unknown.cut('.')
  (step?.to_int() else 0, name)
}

// Robinson's algorithm, which substitutes everywhere as soon as it sets an unknown.
fn most_general(take equations: List<(Expression, Expression)>) -> Map<Text, Expression>? {
  var values = Map<Text, Expression>()
  while equations.pop() is some((first, second)) {
    var left = first.under(values), right = second.under(values)
    if left == right { continue }
    if right.is_unknown() and (not left.is_unknown() or is_older(left.name, right.name)) {
      swap(edit left, edit right)
    }

    if left.is_unknown() {
      if right.contains(left.name) { return none }
      one = Map.of_pairs([(left.name, right)])
      for name in values.keys() { values[name] = values[name].under(one) }
      values[left.name] = right
    } else {
      if left.name != right.name or left.arguments.size != right.arguments.size { return none }
      for at, argument in left.arguments { equations.push((argument, right.arguments[at])) }
    }
  }

  values
}

pub data Move {
  number: Int,
  goal: Text,
  rule: Text,
  conclusion: Expression,
  premises: List<Expression>,
}

pub data Model { statement: Expression, moves: List<Move> = [] }

fn Model.all_goals(self) -> Map<Text, Expression> {
  var goals = Map<Text, Expression>()
  goals["root"] = @statement
  for move in @moves {
    for at, premise in move.premises {
      goals["{move.number}.{at + 1}"] = premise.in_step(move.number)
    }
  }

  goals
}

pub fn Model.open_goals(self) -> List<Text> {
  @all_goals().keys().filter(goal => not @moves.any(move => move.goal == goal))
}

// Returns none if the moves don't check together.
pub fn Model.values(self) -> Map<Text, Expression>? {
  goals = @all_goals()
  most_general(@moves.map(move => (goals[move.goal], move.conclusion.in_step(move.number))))
}

pub fn Model.with_move(self, move: Move) -> Model { Model { ..self, moves: @moves + [move] } }

pub fn Model.without(self, numbers: [Int]) -> Model {
  rest = Model { ..self, moves: @moves.filter(move => not numbers.has(move.number)) }
  orphans = rest.moves.filter(move => not rest.all_goals().has(move.goal))
  if orphans.is_empty() { rest } else { rest.without(orphans.map(move => move.number)) }
}

// The numbers of the moves that led to this goal.
pub fn Model.branch(self, goal: Str) -> List<Int> {
  opener = @moves.first_where(move => goal.starts_with("{move.number}.")) else return []
  @branch(opener.goal) + [opener.number]
}

// The lines that a member should have, sorted.
pub fn Model.lines(self) -> List<Text> {
  values = @values() else panic("the model took a move that doesn't check")
  open = @open_goals()
  status: Text = if open.is_empty() {
    "FINISHED {@statement.under(values).written()}"
  } else {
    "OPEN {open.size}"
  }

  lines = @moves.map(move => "STEP {move.number} ann {move.goal} {move.rule}")
    + values.map((name, value) => "SET {name} {value.written()}")
    + open.map(goal => "GOAL {goal} {@all_goals()[goal].under(values).written()}")
    + [status]
  lines.sorted()
}
