import random
import ./helpers { rule, term }
import ./model { Expression, Group, Inference, Model, Move }
import ./news
import ./protocol

test "only so many retracted steps are remembered" {
  var state = State.new()
  add_rule(edit state, rule("axiom true"))
  add_proof(edit state, "demo", term("true"))
  for _ in 0..2_001 {
    retract(edit state, "demo", "bo", apply(edit state, "demo", "ann", proofs.root, "axiom"))
  }

  expect retract(edit state, "demo", "bo", 1) fails Refusal.missing("step 1")
  expect retract(edit state, "demo", "bo", 3) fails Refusal.retracted("step 3", Retraction {
    member: "bo",
    step: 3,
    revision: 4,
  })

  expect state.removed_step("demo", 3)?.goal_count == 0
}

test "a member whose old branch was just retracted is told who did it, however many went before" {
  var state = State.new()
  for text in ["axiom a", "again a IF a", "split both IF a, a"] { add_rule(edit state, rule(text)) }
  add_proof(edit state, "demo", term("both"))
  _ = apply(edit state, "demo", "ann", proofs.root, "split")
  branch = apply(edit state, "demo", "ann", GoalId { step: 1, premise: 1 }, "again")

  other = GoalId { step: 1, premise: 2 }
  for turn in 0..=2_000 {
    if turn == 2_000 { retract(edit state, "demo", "cy", branch) }
    retract(edit state, "demo", "bo", apply(edit state, "demo", "bo", other, "axiom"))
  }

  expect reply_to(() => {
    _ = apply(edit state, "demo", "ann", GoalId { step: branch, premise: 1 }, "axiom")
  }) == "REFUSED retracted goal 2.1 went when cy retracted step 2\n"
}

test "in whatever order steps are retracted, it's the last 2,000 to go that are remembered" {
  set_time_limit(120s)
  var rng = random.new(u64(each(0..3))), state = State.new()
  for text in ["axiom a", "fan all IF a, a, a, a"] { add_rule(edit state, rule(text)) }
  add_proof(edit state, "demo", term("all"))

  var gone = List<Int>()  // In the order that they went.
  while gone.size < 2_500 {
    proof = state.proof("demo") else panic("it was stated")
    if not proof.open.is_empty() and (proof.steps.is_empty() or rng.below(3) > 0) {
      goal = proof.open.keys()[rng.below(proof.open.size)]
      _ = apply(edit state, "demo", "ann", goal, if goal == proofs.root { "fan" } else { "axiom" })
      continue
    }

    numbers = proof.steps.map(step => step.choice.number)
    at = rng.below(numbers.size)
    retract(edit state, "demo", "bo", numbers[at])
    gone.extend(if at == 0 { numbers[..] } else { numbers[at..at + 1] })
    expect state.removed_step("demo", gone[max(gone.size - 2_000, 0)]) is not none
    expect gone.size <= 2_000 or state.removed_step("demo", gone[gone.size - 2_001]) is none
  }
}

fn reply_to(command: fn() fails Refusal) -> Text {
  command() catch refusal { return refusal.reply() }
  "OK\n"
}

test "a statement that's too large for a board isn't saved, whatever a line may hold" {
  var state = State.new()
  add_proof(edit state, "largest", term("f({"a, ".repeat(3_998)}a)"))
  expect Board.of(state.proof("largest") else panic("it was stated")) succeeds
  expect add_proof(edit state, "larger", term("f({"a, ".repeat(3_999)}a)")) fails Refusal.too_large(
    none
  )
}

test "RULE's refusals come in order" {
  var state = State.new()
  for at in 0..2_000 { add_rule(edit state, rule("r{at} ?p")) }
  long = "f({"a,".repeat(1_500)}a)"
  expect add_rule(edit state, rule("r1 {long}")) fails Refusal.name_in_use("r1")
  expect add_rule(edit state, rule("more {long}")) fails Refusal.rule_too_long
  expect add_rule(edit state, rule("more p")) fails Refusal.full("rules", 2_000)
}

test "PUBLISH's refusals come in order, and lemmas count among the 2,000 rules" {
  var state = State.new()
  for at in 0..1_998 { add_rule(edit state, rule("r{at} ?p")) }
  long = "f({"a,".repeat(1_500)}a)"
  for (name, statement) in [
    ("r1", long[..]),
    ("long", long[..]),
    ("a", "p"),
    ("b", "p"),
    ("c", "p"),
  ] {
    add_proof(edit state, name, term(statement))
    expect publish(edit state, name) fails :unfinished(_)
    _ = apply(edit state, name, "ann", proofs.root, "r0")
  }

  for name in ["a", "b"] { publish(edit state, name) }
  expect publish(edit state, "r2") fails Refusal.missing("proof r2")
  expect publish(edit state, "r1") fails Refusal.name_in_use("r1")
  expect reply_to(() => publish(edit state, "long")).starts_with("REFUSED large ")
  expect publish(edit state, "c") fails Refusal.full("rules", 2_000)
  expect add_rule(edit state, rule("more p")) fails Refusal.full("rules", 2_000)

  withdraw_rule(edit state, "a")
  expect publish(edit state, "c") succeeds
}

test "a dropped proof leaves nothing to the next of its name, and takes nothing from another" {
  var state = State.new()
  add_rule(edit state, rule("axiom ?p"))
  for name in ["dem", "demo", "demo2"] {
    add_proof(edit state, name, term("old"))
    retract(edit state, name, "bo", apply(edit state, name, "ann", proofs.root, "axiom"))
    _ = apply(edit state, name, "ann", proofs.root, "axiom")
  }

  before = copy state
  drop_proof(edit state, "demo", "bo")
  for name in ["dem", "demo2"] {
    expect news.since(state, name, none) == news.since(before, name, none)
    expect news.since(state, name, 0) == news.since(before, name, 0)
    expect retract(edit state, name, "bo", 1) fails :retracted(_, _)
  }

  add_proof(edit state, "demo", term("new"))
  expect whole_board(state) == "BOARD demo 0\nGOAL root new\nOPEN 1\n"
  expect retract(edit state, "demo", "bo", 1) fails Refusal.missing("step 1")
  expect apply(edit state, "demo", "cy", proofs.root, "axiom") == 1
  expect news.since(state, "demo", 0)
    == "UPDATE 1 cy\nSTEP 1 cy root axiom\nSET ?p.1 new\nUNGOAL root\nFINISHED new\n"
}

test "a dropped proof no longer counts among the 10,000" {
  var state = State.new()
  for at in 0..10_000 { add_proof(edit state, "p{at}", term("p")) }
  expect add_proof(edit state, "more", term("p")) fails Refusal.full("proofs", 10_000)
  drop_proof(edit state, "p7", "bo")
  expect add_proof(edit state, "more", term("p")) succeeds
  expect add_proof(edit state, "p7", term("p")) fails Refusal.full("proofs", 10_000)
}

// ## Against the model

fn random_expression(edit rng: random.Rng, depth: Int) -> Expression {
  if depth > 0 and rng.below(3) == 0 {
    return random_call(edit rng, "f", 1 + rng.below(2), depth - 1)
  }

  Expression { name: ["?x", "?y", "?z", "?x", "?y", "a", "b"][rng.below(7)] }
}

fn random_call(edit rng: random.Rng, name: Str, count: Int, depth: Int) -> Expression {
  var arguments = List<Expression>()
  for _ in 0..count { arguments.push(random_expression(edit rng, depth)) }
  Expression { name, arguments }
}

// What a client knows from the lines that it has been sent, by each line's first two words.
type Mirror { lines: Map<Text, Text> = Map() }

fn Mirror.read(edit self, text: Str) {
  for line in text.lines() {
    match line.words().list() {
      ["BOARD", ..] => @lines.clear()
      ["UPDATE", ..] => {}
      ["OPEN" | "FINISHED", ..] => @lines["status"] = line
      [word, key] if word.starts_with("UN") =>
        expect @lines.swap_remove("{word[2..]} {key}") is not none
      [word, key, ..] => @lines["{word} {key}"] = line
      else => panic("a line has one word")
    }
  }
}

fn whole_board(state: State) -> Text { news.since(state, "demo", none) }

fn expect_fair(refusal: Refusal, model: Model, move: Move) {
  expect model.with_move(move).values() is none
  branch = model.branch(move.goal)
  others = model.moves.map(it => it.number).filter(number => not branch.has(number))
  match refusal {
    :conflict(:own_branch(_, source)) => {
      expect model.without(others).with_move(move).values() is none
      expect if source is some(step) { branch.has(step.choice.number) } else { branch.is_empty() }
    }
    :conflict(:other_branches(blockers)) => {
      named = blockers.map(blocker => blocker.step.choice.number)
      expect named.all(number => others.has(number))
      expect model.without(named).with_move(move).values() is not none
      for kept in named {
        expect model.without(named.filter(it => it != kept)).with_move(move).values() is none
      }
    }
    else => panic("the wrong refusal: {refusal.reply()}")
  }
}

// Sends the move's APPLY. The model makes the move too, or else agrees with the refusal.
fn try_on_both(edit state: State, proof: Str, edit model: Model, move: Move) {
  number = send_apply(edit state, proof, move.goal, move.rule) catch refusal {
    return expect_fair(refusal, model, move)
  }

  expect number == move.number
  model = model.with_move(move)
}

fn send_apply(edit state: State, proof: Str, goal: Str, rule_name: Str) -> Int {
  request = protocol.parse("APPLY {goal} {rule_name}") catch e {
    panic("a test has a bad APPLY: {e}")
  }

  :apply(goal_id, parsed_name) = request else panic("it's an APPLY")
  apply(edit state, proof, "ann", goal_id, parsed_name)
}

// Makes up a rule, and applies it to one of the open goals.
fn try_a_new_rule(edit rng: random.Rng, edit state: State, edit model: Model, rule_name: Text) {
  open = model.open_goals()
  goal = open[rng.below(open.size)]
  conclusion = random_call(edit rng, "p", 2, 2)
  var premises = List<Expression>()
  for _ in 0..rng.below(4) { premises.push(random_call(edit rng, "p", 2, rng.below(2))) }

  add_rule(edit state, rule("{rule_name} {Inference { conclusion, premises }.written()}"))
  move = Move { number: state.revision("demo") + 1, goal, rule: rule_name, conclusion, premises }
  try_on_both(edit state, "demo", edit model, move)
}

fn play_a_session(seed: u64) {
  var rng = random.new(seed), state = State.new(), mirror = Mirror {}
  var model = Model { statement: random_call(edit rng, "p", 2, 1) }
  add_proof(edit state, "demo", term(model.statement.written()))
  mirror.read(whole_board(state))

  for turn in 0..40 {
    seen = state.revision("demo")
    if model.open_goals().is_empty() or (model.moves.size > 1 and rng.below(7) == 0) {
      number = model.moves[rng.below(model.moves.size)].number
      retract(edit state, "demo", "bo", number)
      model = model.without([number])
    } else {
      try_a_new_rule(edit rng, edit state, edit model, "rule{turn}")
    }

    mirror.read(state.feed.between("demo", seen, state.revision("demo")) else panic("no update"))
    expect mirror.lines.values().sorted() == model.lines("demo")
    expect whole_board(state).lines()[1..].sorted().join("\n") == model.lines("demo").join("\n")
  }
}

test "a member who is any number of updates behind catches up to the same board" {
  var state = State.new()
  for text in ["split and(?p, ?q) IF ?p, ?q", "pa p(a)", "qb q(?x, b)"] {
    add_rule(edit state, rule(text))
  }

  add_proof(edit state, "demo", term("and(p(?x), q(?x, ?y))"))

  var boards: List<Text> = [whole_board(state)]
  for _ in 0..20 {
    split = apply(edit state, "demo", "ann", proofs.root, "split")
    boards.push(whole_board(state))
    for at, rule_name in ["pa", "qb"] {
      _ = apply(edit state, "demo", "bo", GoalId { step: split, premise: at + 1 }, rule_name)
      boards.push(whole_board(state))
    }

    retract(edit state, "demo", "cy", split)
    boards.push(whole_board(state))
  }

  for seen, board in boards {
    missed = news.since(state, "demo", seen)
    expect missed.starts_with("BOARD") == (80 - seen > 64)

    var mirror = Mirror {}
    mirror.read(board + missed)
    expect mirror.lines.values().sorted() == ["GOAL root and(p(?x), q(?x, ?y))", "OPEN 1"]
  }
}

test "boards, updates and refusals agree with the model" {
  set_time_limit(120s)
  for seed in 0..500 { play_a_session(u64(seed)) }
}

// ## Theorems and lemmas, against the model

// The server, the model, and a client for each proof.
type Trial {
  rng: random.Rng,
  state: State = State.new(),
  group: Group = Group {},
  mirrors: Map<Text, Mirror> = Map(),
}

fn word_for(command: fn() fails Refusal) -> Text { reply_to(command).words().get(1) else "OK" }

fn Trial.random_rule(edit self) -> Inference {
  var premises = List<Expression>()
  for _ in 0..[0, 0, 1, 2][@rng.below(4)] { premises.push(random_call(edit @rng, "p", 2, 0)) }
  Inference { conclusion: random_call(edit @rng, "p", 2, 1), premises }
}

fn Trial.start_proof(edit self, name: Str) {
  stated = @random_rule()
  written = rule("{name} {stated.written()}")
  if @rng.below(2) == 0 {
    add_proof(edit @state, name, written.conclusion)
    @group.proofs[name] = Model { statement: stated.conclusion }
  } else {
    add_theorem(edit @state, written)
    @group.proofs[name] = Model.of_theorem(stated)
  }

  @mirrors.get_or_insert(name, Mirror {}).read(news.since(@state, name, none))
}

fn Trial.try_to_supply(edit self, name: Str, supplied: Inference) {
  expect word_for(() => add_rule(edit @state, rule("{name} {supplied.written()}")))
    == @group.supply(name, supplied)
}

fn Trial.try_a_step(edit self, name: Str) {
  open = @group.proofs[name].open_goals()
  goal = @rng.choice(open) else return
  names = @group.rules.keys() + ["given.1", "given.2"]
  rule_name = names[@rng.below(names.size)]
  usable = @group.usable(name)
  Inference { conclusion, premises } = usable.get(rule_name) else {
    expect send_apply(edit @state, name, goal, rule_name) fails :missing(_)
    return
  }

  move = Move { number: @state.revision(name) + 1, goal, rule: rule_name, conclusion, premises }
  try_on_both(edit @state, name, edit @group.proofs[name], move)
}

// If the proof goes, a new one takes its name.
fn Trial.try_to_drop(edit self, name: Str) {
  for _ in 0..2 {
    expect word_for(() => drop_proof(edit @state, name, "bo")) == @group.drop_proof(name)
  }

  expect @state.proof_names() == @group.proofs.keys().sorted()
  for other, model in @group.proofs {
    expect news.since(@state, other, none).lines()[1..].sorted().join("\n")
      == model.lines(other).join("\n")
  }

  if not @group.proofs.has(name) { @start_proof(name) }
}

fn Trial.try_a_command(edit self, name: Str) {
  match @rng.below(33) {
    0 => @try_to_supply(name, @random_rule())
    1..=3 => expect word_for(() => withdraw_rule(edit @state, name)) == @group.withdraw(name)
    4..=13 => expect word_for(() => publish(edit @state, name)) == @group.publish(name)
    14..=17 => {
      number = @rng.choice(@group.proofs[name].moves)?.number else return
      expect word_for(() => retract(edit @state, name, "bo", number))
        == @group.retract(name, number)
    }
    18 => @try_to_drop(name)
    else => @try_a_step(name)
  }
}

test "theorems, lemmas and what they rest on agree with the model" {
  set_time_limit(120s)
  names: List<Text> = ["a", "b", "c", "d", "e", "f", "g", "h"]  // Rules and proofs share them.
  var towers = 0
  for seed in 0..100 {
    var trial = Trial { rng: random.new(u64(seed)) }
    for name in names { trial.start_proof(name) }

    // Without an axiom that fits any goal, few proofs would ever be finished.
    trial.try_to_supply("axiom", Inference { conclusion: Expression { name: "?p" } })
    for _ in 0..200 {
      name = names[trial.rng.below(names.size)]
      seen = trial.state.revision(name)
      trial.try_a_command(name)
      trial.mirrors[name].read(news.since(trial.state, name, seen))

      Trial { state, group, mirrors, .. } = trial
      rules = group.rules.keys().sorted()
      rested_on = rules.filter(used => group.rests_on(name, used))
      expect mirrors[name].lines.values().sorted() == group.proofs[name].lines(name)
      expect state.all_rules().map(listed => "{listed}") == rules.map(it => group.line(it))
      expect basis(state, name).map(listed => "{listed}") == rested_on.map(it => group.line(it))
      if rested_on.count(used => group.lemmas.has(used)) > 1 { towers += 1 }
    }
  }

  expect towers > 100  // The sessions do get as far as proofs that rest on several lemmas.
}

test "a goal that's not there is called retracted exactly when it once was" {
  set_time_limit(120s)
  names: List<Text> = ["a", "b", "c"]
  var retracted = 0
  for seed in 0..100 {
    var trial = Trial { rng: random.new(u64(seed)) }
    trial.try_to_supply("axiom", Inference { conclusion: Expression { name: "?p" } })
    for name in names { trial.start_proof(name) }

    for _ in 0..100 {
      // A withdrawn rule is soon replaced, by one that may have more premises or fewer.
      name = names[trial.rng.below(names.size)]
      trial.try_to_supply(name, trial.random_rule())
      trial.try_a_command(name)
      for step in 1..=trial.state.revision(name) + 1 {
        for premise in 1..=3 {
          goal = GoalId { step, premise }
          word = trial.group.proofs[name].why_absent("{goal}") else continue
          expect word_for(() => { _ = apply(edit trial.state, name, "ann", goal, "axiom") }) == word
          if word == "retracted" { retracted += 1 }
        }
      }
    }
  }

  expect retracted > 1_000
}

// ## Copying the rules

fn random_spelling(edit rng: random.Rng, depth: Int) -> Text {
  if rng.below(3) == 0 {
    return ["?x", "?IF", "?α₁′", "?e\u{301}", "?1"][rng.below(5)]
  }

  name = ["a", "IF", "RULE", "≤", "n+1", "𝔸"][rng.below(6)]
  if depth == 0 or rng.below(2) == 0 { return name }
  var arguments = List<Text>()
  for _ in 0..=rng.below(4) { arguments.push(random_spelling(edit rng, depth - 1)) }
  "{name}({arguments.join(", ")})"
}

// A line of exactly this size, spaced as RULES would print it.
fn random_rule_line(edit rng: random.Rng, size: Int) -> Text {
  var line = "RULE {["r", "IF", "n<n+1", "名"][rng.below(4)]} {random_spelling(edit rng, 3)} IF "
  while size - line.size > 32 {
    premise = "{random_spelling(edit rng, rng.below(4))}, "
    if line.size + premise.size < size { line.add(premise) }
  }

  line + "z".repeat(size - line.size)
}

// What a new server lists after the request, or else its refusal's word.
fn listing_after(request: Str) -> Text {
  expect request.size <= 4_096
  :add_rule(parsed) = protocol.parse(request) else panic("it's a RULE")
  var state = State.new()
  word = word_for(() => add_rule(edit state, parsed))
  if word == "OK" { state.all_rules().map(listed => "{listed}").join("\n") } else { word }
}

test "a rule is accepted exactly when it can be sent to a new server as RULES prints it" {
  for seed in 0..300 {
    var rng = random.new(u64(seed))
    size = 4_090 + rng.below(12)
    line = random_rule_line(edit rng, size)
    typed = line.replace(", ", ",")
    if line.size > 4_096 {
      expect listing_after(typed) == "large"
    } else {
      expect listing_after(typed) == line and listing_after(line) == line
      expect protocol.parse(line) == protocol.parse(typed)
    }
  }
}
