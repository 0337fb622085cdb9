// A slow, plain blackboard, written from SPEC.md and the tickets alone. It calls none of the
// server's code.

// An unknown has no arguments, and a name that begins with a question mark.
pub data Expression { name: Text, arguments: List<Expression> = [], is_fixed: Bool = false }

pub fn Expression.written(self) -> Text {
  if @arguments.is_empty() { return @name }
  "{@name}({@arguments.map(argument => argument.written()).join(", ")})"
}

fn Expression.is_unknown(self) -> Bool { @name.starts_with("?") and not @is_fixed }

fn Expression.contains(self, name: Str) -> Bool {
  @name == name or @arguments.any(argument => argument.contains(name))
}

fn Expression.under(self, values: Map<Text, Expression>) -> Expression {
  values.get(@name)
    else Expression { ..self, arguments: @arguments.map(argument => argument.under(values)) }
}

fn Expression.in_step(self, number: Int) -> Expression {
  Expression {
    ..self,
    name: if @is_unknown() { "{@name}.{number}" } else { @name },
    arguments: @arguments.map(argument => argument.in_step(number)),
  }
}

fn Expression.fixed(self) -> Expression {
  Expression {
    name: @name,
    arguments: @arguments.map(argument => argument.fixed()),
    is_fixed: @is_unknown(),
  }
}

fn Expression.numbered(self, edit seen: List<Text>) -> Expression {
  if @is_unknown() {
    seen.push_unique(@name)
    return Expression { name: "?{(seen.find(@name) else panic("it was just added")) + 1}" }
  }

  var arguments = List<Expression>()
  for argument in @arguments { arguments.push(argument.numbered(edit seen)) }
  Expression { name: @name, arguments }
}

pub data Inference { conclusion: Expression, premises: List<Expression> = [] }

pub fn Inference.written(self) -> Text {
  if @premises.is_empty() { return @conclusion.written() }
  "{@conclusion.written()} IF {@premises.map(premise => premise.written()).join(", ")}"
}

fn is_older(first: Str, second: Str) -> Bool { age(first) < age(second) }

fn age(unknown: Str) -> (Int, Text) {
  (name, step) = unknown.cut('.')
  (step?.to_int() else 0, name)
}

// Robinson's algorithm, which substitutes everywhere as soon as it sets an unknown.
fn most_general(take equations: List<(Expression, Expression)>) -> Map<Text, Expression>? {
  var values = Map<Text, Expression>()
  while equations.pop() is some((first, second)) {
    var left = first.under(values), right = second.under(values)
    if left == right { continue }
    if right.is_unknown() and (not left.is_unknown() or is_older(left.name, right.name)) {
      swap(edit left, edit right)
    }

    if left.is_unknown() {
      if right.contains(left.name) { return none }
      one = Map.of_pairs([(left.name, right)])
      for name in values.keys() { values[name] = values[name].under(one) }
      values[left.name] = right
    } else {
      if left.name != right.name or left.arguments.size != right.arguments.size { return none }
      for at, argument in left.arguments { equations.push((argument, right.arguments[at])) }
    }
  }

  values
}

pub data Move {
  number: Int,
  goal: Text,
  rule: Text,
  conclusion: Expression,
  premises: List<Expression>,
}

pub data Model {
  statement: Expression,
  theorem: Inference? = none,
  moves: List<Move> = [],
  past_goals: List<Text> = [],  // Those that it had just before each retraction.
}

pub fn Model.of_theorem(theorem: Inference) -> Model {
  Model { statement: theorem.conclusion.fixed(), theorem }
}

fn Model.hypotheses(self) -> List<Expression> { @theorem?.premises else [] }

fn Model.all_goals(self) -> Map<Text, Expression> {
  var goals = Map<Text, Expression>()
  goals["root"] = @statement
  for move in @moves {
    for at, premise in move.premises {
      goals["{move.number}.{at + 1}"] = premise.in_step(move.number)
    }
  }

  goals
}

pub fn Model.open_goals(self) -> List<Text> {
  @all_goals().keys().filter(goal => not @moves.any(move => move.goal == goal))
}

// The refusal's word, if the goal doesn't exist.
pub fn Model.why_absent(self, goal: Str) -> Text? {
  if @all_goals().has(goal) { return none }
  if @past_goals.has(goal) { "retracted" } else { "missing" }
}

// Returns none if the moves don't check together.
pub fn Model.values(self) -> Map<Text, Expression>? {
  goals = @all_goals()
  most_general(@moves.map(move => (goals[move.goal], move.conclusion.in_step(move.number))))
}

pub fn Model.with_move(self, move: Move) -> Model { Model { ..self, moves: @moves + [move] } }

pub fn Model.without(self, numbers: [Int]) -> Model {
  rest = Model { ..self, moves: @moves.filter(move => not numbers.has(move.number)) }
  orphans = rest.moves.filter(move => not rest.all_goals().has(move.goal))
  if orphans.is_empty() { rest } else { rest.without(orphans.map(move => move.number)) }
}

// The numbers of the moves that led to this goal.
pub fn Model.branch(self, goal: Str) -> List<Int> {
  opener = @moves.first_where(move => goal.starts_with("{move.number}.")) else return []
  @branch(opener.goal) + [opener.number]
}

// The lines that a member should have, sorted.
pub fn Model.lines(self, proof: Str) -> List<Text> {
  values = @values() else panic("the model took a move that doesn't check")
  open = @open_goals()
  status: Text = if open.is_empty() {
    proved = Inference { conclusion: @statement.under(values), premises: @hypotheses() }
    "FINISHED {proved.written()}"
  } else {
    "OPEN {open.size}"
  }

  var lines = @moves.map(move => "STEP {move.number} ann {move.goal} {move.rule}")
    + values.map((name, value) => "SET {name} {value.written()}")
    + open.map(goal => "GOAL {goal} {@all_goals()[goal].under(values).written()}")
    + [status]
  if @theorem is some(theorem) { lines.push("THEOREM {proof} {theorem.written()}") }
  lines.sorted()
}

// ## Several proofs, and their lemmas
// Each command returns `OK` or its refusal's word.

pub data Group {
  rules: Map<Text, Inference> = Map(),
  lemmas: Set<Text> = Set(),
  proofs: Map<Text, Model> = Map(),
}

pub fn Group.supply(edit self, name: Str, rule: Inference) -> Text {
  if @rules.has(name) { return "exists" }
  @rules[name] = rule
  "OK"
}

pub fn Group.withdraw(edit self, name: Str) -> Text {
  if not @rules.has(name) { return "missing" }
  if @proofs.any((_, proof) => proof.moves.any(move => move.rule == name)) { return "used" }
  @rules.swap_remove(name)
  @lemmas.swap_remove(name)
  "OK"
}

pub fn Group.publish(edit self, name: Str) -> Text {
  proof = @proofs.get(name) else return "missing"
  if not proof.open_goals().is_empty() { return "unfinished" }
  if @rules.has(name) { return "exists" }

  values = proof.values() else panic("the model took a move that doesn't check")
  var seen = List<Text>()
  @rules[name] = proof.theorem
    else Inference { conclusion: proof.statement.under(values).numbered(edit seen) }
  @lemmas.add(name)
  "OK"
}

pub fn Group.retract(edit self, name: Str, number: Int) -> Text {
  if @lemmas.has(name) { return "used" }
  @proofs[name].past_goals += @proofs[name].all_goals().keys()
  @proofs[name] = @proofs[name].without([number])
  "OK"
}

pub fn Group.drop_proof(edit self, name: Str) -> Text {
  if not @proofs.has(name) { return "missing" }
  if @lemmas.has(name) { return "used" }
  @proofs.swap_remove(name)
  "OK"
}

// What a step of the proof may apply.
pub fn Group.usable(self, proof: Str) -> Map<Text, Inference> {
  var usable = copy @rules
  for at, hypothesis in @proofs[proof].hypotheses() {
    usable["given.{at + 1}"] = Inference { conclusion: hypothesis.fixed() }
  }

  usable
}

// It would never end if an argument were circular.
pub fn Group.rests_on(self, proof: Str, rule: Str) -> Bool {
  @proofs[proof].moves.any(
    move => move.rule == rule or (@lemmas.has(move.rule) and @rests_on(move.rule, rule))
  )
}

pub fn Group.line(self, name: Str) -> Text {
  "{if @lemmas.has(name) { "LEMMA" } else { "RULE" }} {name} {@rules[name].written()}"
}
