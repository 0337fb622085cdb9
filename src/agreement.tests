// Plays random sessions on both the commands and the model, and expects them to agree.
import random
import ./commands {
  add_proof, add_rule, add_theorem, apply, basis, drop_proof, publish, retract, withdraw_rule,
}
import ./helpers { demo_board, Mirror, rule, term, word_for }
import ./model { Expression, Group, Inference, Model, Move }
import ./news
import ./proofs { GoalId }
import ./protocol
import ./refusal { Refusal }
import ./state { State }

fn random_expression(edit rng: random.Rng, depth: Int) -> Expression {
  if depth > 0 and rng.below(3) == 0 {
    return random_call(edit rng, "f", 1 + rng.below(2), depth - 1)
  }

  Expression { name: ["?x", "?y", "?z", "?x", "?y", "a", "b"][rng.below(7)] }
}

fn random_call(edit rng: random.Rng, name: Str, count: Int, depth: Int) -> Expression {
  var arguments = List<Expression>()
  for _ in 0..count { arguments.push(random_expression(edit rng, depth)) }
  Expression { name, arguments }
}

fn expect_fair(refusal: Refusal, model: Model, move: Move) {
  expect model.with_move(move).values() is none
  branch = model.branch(move.goal)
  others = model.moves.map(it => it.number).filter(number => not branch.has(number))
  match refusal {
    :conflict(:own_branch(_, source)) => {
      expect model.without(others).with_move(move).values() is none
      expect if source is some(step) { branch.has(step.choice.number) } else { branch.is_empty() }
    }
    :conflict(:other_branches(blockers)) => {
      named = blockers.map(blocker => blocker.step.choice.number)
      expect named.all(number => others.has(number))
      expect model.without(named).with_move(move).values() is not none
      for kept in named {
        expect model.without(named.filter(it => it != kept)).with_move(move).values() is none
      }
    }
    else => panic("the wrong refusal: {refusal.reply()}")
  }
}

// Sends the move's APPLY. The model makes the move too, or else agrees with the refusal.
fn try_on_both(edit state: State, proof: Str, edit model: Model, move: Move) {
  number = send_apply(edit state, proof, move.goal, move.rule) catch refusal {
    return expect_fair(refusal, model, move)
  }

  expect number == move.number
  model = model.with_move(move)
}

fn send_apply(edit state: State, proof: Str, goal: Str, rule_name: Str) -> Int {
  request = protocol.parse("APPLY {goal} {rule_name}") catch e {
    panic("a test has a bad APPLY: {e}")
  }

  :apply(goal_id, parsed_name) = request else panic("it's an APPLY")
  apply(edit state, proof, "ann", goal_id, parsed_name)
}

// ## One proof, with a new rule for each step

// Makes up a rule, and applies it to one of the open goals.
fn try_a_new_rule(edit rng: random.Rng, edit state: State, edit model: Model, rule_name: Text) {
  open = model.open_goals()
  goal = open[rng.below(open.size)]
  conclusion = random_call(edit rng, "p", 2, 2)
  var premises = List<Expression>()
  for _ in 0..rng.below(4) { premises.push(random_call(edit rng, "p", 2, rng.below(2))) }

  add_rule(edit state, rule("{rule_name} {Inference { conclusion, premises }.written()}"))
  move = Move { number: state.revision("demo") + 1, goal, rule: rule_name, conclusion, premises }
  try_on_both(edit state, "demo", edit model, move)
}

fn play_a_session(seed: u64) {
  var rng = random.new(seed), state = State.new(), mirror = Mirror {}
  var model = Model { statement: random_call(edit rng, "p", 2, 1) }
  add_proof(edit state, "demo", term(model.statement.written()))
  mirror.read(demo_board(state))

  for turn in 0..40 {
    seen = state.revision("demo")
    if model.open_goals().is_empty() or (model.moves.size > 1 and rng.below(7) == 0) {
      number = model.moves[rng.below(model.moves.size)].number
      retract(edit state, "demo", "bo", number)
      model = model.without([number])
    } else {
      try_a_new_rule(edit rng, edit state, edit model, "rule{turn}")
    }

    mirror.read(state.feed.between("demo", seen, state.revision("demo")) else panic("no update"))
    expect mirror.lines.values().sorted() == model.lines("demo")
    expect demo_board(state).lines()[1..].sorted().join("\n") == model.lines("demo").join("\n")
  }
}

test "boards, updates and refusals agree with the model" {
  set_time_limit(120s)
  for seed in 0..500 { play_a_session(u64(seed)) }
}

// ## A whole group, with theorems, lemmas and drops

// The server, the model, and a client for each proof.
type Trial {
  rng: random.Rng,
  state: State = State.new(),
  group: Group = Group {},
  mirrors: Map<Text, Mirror> = Map(),
}

fn Trial.random_rule(edit self) -> Inference {
  var premises = List<Expression>()
  for _ in 0..[0, 0, 1, 2][@rng.below(4)] { premises.push(random_call(edit @rng, "p", 2, 0)) }
  Inference { conclusion: random_call(edit @rng, "p", 2, 1), premises }
}

fn Trial.start_proof(edit self, name: Str) {
  stated = @random_rule()
  written = rule("{name} {stated.written()}")
  if @rng.below(2) == 0 {
    add_proof(edit @state, name, written.conclusion)
    @group.proofs[name] = Model { statement: stated.conclusion }
  } else {
    add_theorem(edit @state, written)
    @group.proofs[name] = Model.of_theorem(stated)
  }

  @mirrors.get_or_insert(name, Mirror {}).read(news.since(@state, name, none))
}

fn Trial.try_to_supply(edit self, name: Str, supplied: Inference) {
  expect word_for(() => add_rule(edit @state, rule("{name} {supplied.written()}")))
    == @group.supply(name, supplied)
}

fn Trial.try_a_step(edit self, name: Str) {
  open = @group.proofs[name].open_goals()
  goal = @rng.choice(open) else return
  names = @group.rules.keys() + ["given.1", "given.2"]
  rule_name = names[@rng.below(names.size)]
  usable = @group.usable(name)
  Inference { conclusion, premises } = usable.get(rule_name) else {
    expect send_apply(edit @state, name, goal, rule_name) fails :missing(_)
    return
  }

  move = Move { number: @state.revision(name) + 1, goal, rule: rule_name, conclusion, premises }
  try_on_both(edit @state, name, edit @group.proofs[name], move)
}

// If the proof goes, a new one takes its name.
fn Trial.try_to_drop(edit self, name: Str) {
  for _ in 0..2 {
    expect word_for(() => drop_proof(edit @state, name, "bo")) == @group.drop_proof(name)
  }

  expect @state.proof_names() == @group.proofs.keys().sorted()
  for other, model in @group.proofs {
    expect news.since(@state, other, none).lines()[1..].sorted().join("\n")
      == model.lines(other).join("\n")
  }

  if not @group.proofs.has(name) { @start_proof(name) }
}

fn Trial.try_a_command(edit self, name: Str) {
  match @rng.below(33) {
    0 => @try_to_supply(name, @random_rule())
    1..=3 => expect word_for(() => withdraw_rule(edit @state, name)) == @group.withdraw(name)
    4..=13 => expect word_for(() => publish(edit @state, name)) == @group.publish(name)
    14..=17 => {
      number = @rng.choice(@group.proofs[name].moves)?.number else return
      expect word_for(() => retract(edit @state, name, "bo", number))
        == @group.retract(name, number)
    }
    18 => @try_to_drop(name)
    else => @try_a_step(name)
  }
}

test "theorems, lemmas and what they rest on agree with the model" {
  set_time_limit(120s)
  names: List<Text> = ["a", "b", "c", "d", "e", "f", "g", "h"]  // Rules and proofs share them.
  var towers = 0
  for seed in 0..100 {
    var trial = Trial { rng: random.new(u64(seed)) }
    for name in names { trial.start_proof(name) }

    // Without an axiom that fits any goal, few proofs would ever be finished.
    trial.try_to_supply("axiom", Inference { conclusion: Expression { name: "?p" } })
    for _ in 0..200 {
      name = names[trial.rng.below(names.size)]
      seen = trial.state.revision(name)
      trial.try_a_command(name)
      trial.mirrors[name].read(news.since(trial.state, name, seen))

      Trial { state, group, mirrors, .. } = trial
      rules = group.rules.keys().sorted()
      rested_on = rules.filter(used => group.rests_on(name, used))
      expect mirrors[name].lines.values().sorted() == group.proofs[name].lines(name)
      expect state.all_rules().map(listed => "{listed}") == rules.map(it => group.line(it))
      expect basis(state, name).map(listed => "{listed}") == rested_on.map(it => group.line(it))
      if rested_on.count(used => group.lemmas.has(used)) > 1 { towers += 1 }
    }
  }

  expect towers > 100  // The sessions do get as far as proofs that rest on several lemmas.
}

test "a goal that's not there is called retracted exactly when it once was" {
  set_time_limit(120s)
  names: List<Text> = ["a", "b", "c"]
  var retracted = 0
  for seed in 0..100 {
    var trial = Trial { rng: random.new(u64(seed)) }
    trial.try_to_supply("axiom", Inference { conclusion: Expression { name: "?p" } })
    for name in names { trial.start_proof(name) }

    for _ in 0..100 {
      // A withdrawn rule is soon replaced, by one that may have more premises or fewer.
      name = names[trial.rng.below(names.size)]
      trial.try_to_supply(name, trial.random_rule())
      trial.try_a_command(name)
      for step in 1..=trial.state.revision(name) + 1 {
        for premise in 1..=3 {
          goal = GoalId { step, premise }
          word = trial.group.proofs[name].why_absent("{goal}") else continue
          expect word_for(() => { _ = apply(edit trial.state, name, "ann", goal, "axiom") }) == word
          if word == "retracted" { retracted += 1 }
        }
      }
    }
  }

  expect retracted > 1_000
}
