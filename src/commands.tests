import random
import ./helpers { demo_board, reply_to, rule, term, word_for }
import ./news
import ./protocol

// ## RULE, PUBLISH and WITHDRAW

test "RULE's refusals come in order" {
  var state = State.new()
  for at in 0..2_000 { add_rule(edit state, rule("r{at} ?p")) }
  long = "f({"a,".repeat(1_500)}a)"
  expect add_rule(edit state, rule("r1 {long}")) fails Refusal.name_in_use("r1")
  expect add_rule(edit state, rule("more {long}")) fails Refusal.rule_too_long
  expect add_rule(edit state, rule("more p")) fails Refusal.full("rules", 2_000)
}

test "PUBLISH's refusals come in order, and lemmas count among the 2,000 rules" {
  var state = State.new()
  for at in 0..1_998 { add_rule(edit state, rule("r{at} ?p")) }
  long = "f({"a,".repeat(1_500)}a)"
  for (name, statement) in [
    ("r1", long[..]),
    ("long", long[..]),
    ("a", "p"),
    ("b", "p"),
    ("c", "p"),
  ] {
    add_proof(edit state, name, term(statement))
    expect publish(edit state, name) fails :unfinished(_)
    _ = apply(edit state, name, "ann", proofs.root, "r0")
  }

  for name in ["a", "b"] { publish(edit state, name) }
  expect publish(edit state, "r2") fails Refusal.missing("proof r2")
  expect publish(edit state, "r1") fails Refusal.name_in_use("r1")
  expect reply_to(() => publish(edit state, "long")).starts_with("REFUSED large ")
  expect publish(edit state, "c") fails Refusal.full("rules", 2_000)
  expect add_rule(edit state, rule("more p")) fails Refusal.full("rules", 2_000)

  withdraw_rule(edit state, "a")
  expect publish(edit state, "c") succeeds
}

fn random_spelling(edit rng: random.Rng, depth: Int) -> Text {
  if rng.below(3) == 0 {
    return ["?x", "?IF", "?α₁′", "?e\u{301}", "?1"][rng.below(5)]
  }

  name = ["a", "IF", "RULE", "≤", "n+1", "𝔸"][rng.below(6)]
  if depth == 0 or rng.below(2) == 0 { return name }
  var arguments = List<Text>()
  for _ in 0..=rng.below(4) { arguments.push(random_spelling(edit rng, depth - 1)) }
  "{name}({arguments.join(", ")})"
}

// A line of exactly this size, spaced as RULES would print it.
fn random_rule_line(edit rng: random.Rng, size: Int) -> Text {
  var line = "RULE {["r", "IF", "n<n+1", "名"][rng.below(4)]} {random_spelling(edit rng, 3)} IF "
  while size - line.size > 32 {
    premise = "{random_spelling(edit rng, rng.below(4))}, "
    if line.size + premise.size < size { line.add(premise) }
  }

  line + "z".repeat(size - line.size)
}

// What a new server lists after the request, or else its refusal's word.
fn listing_after(request: Str) -> Text {
  expect request.size <= 4_096
  :add_rule(parsed) = protocol.parse(request) else panic("it's a RULE")
  var state = State.new()
  word = word_for(() => add_rule(edit state, parsed))
  if word == "OK" { state.all_rules().map(listed => "{listed}").join("\n") } else { word }
}

test "a rule is accepted exactly when it can be sent to a new server as RULES prints it" {
  for seed in 0..300 {
    var rng = random.new(u64(seed))
    size = 4_090 + rng.below(12)
    line = random_rule_line(edit rng, size)
    typed = line.replace(", ", ",")
    if line.size > 4_096 {
      expect listing_after(typed) == "large"
    } else {
      expect listing_after(typed) == line and listing_after(line) == line
      expect protocol.parse(line) == protocol.parse(typed)
    }
  }
}

// ## PROVE, THEOREM and DROP

test "a statement that's too large for a board isn't saved, whatever a line may hold" {
  var state = State.new()
  add_proof(edit state, "largest", term("f({"a, ".repeat(3_998)}a)"))
  expect Board.of(state.proof("largest") else panic("it was stated")) succeeds
  expect add_proof(edit state, "larger", term("f({"a, ".repeat(3_999)}a)")) fails Refusal.too_large(
    none
  )
}

test "a dropped proof leaves nothing to the next of its name, and takes nothing from another" {
  var state = State.new()
  add_rule(edit state, rule("axiom ?p"))
  for name in ["dem", "demo", "demo2"] {
    add_proof(edit state, name, term("old"))
    retract(edit state, name, "bo", apply(edit state, name, "ann", proofs.root, "axiom"))
    _ = apply(edit state, name, "ann", proofs.root, "axiom")
  }

  before = copy state
  drop_proof(edit state, "demo", "bo")
  for name in ["dem", "demo2"] {
    expect news.since(state, name, none) == news.since(before, name, none)
    expect news.since(state, name, 0) == news.since(before, name, 0)
    expect retract(edit state, name, "bo", 1) fails :retracted(_, _)
  }

  add_proof(edit state, "demo", term("new"))
  expect demo_board(state) == "BOARD demo 0\nGOAL root new\nOPEN 1\n"
  expect retract(edit state, "demo", "bo", 1) fails Refusal.missing("step 1")
  expect apply(edit state, "demo", "cy", proofs.root, "axiom") == 1
  expect news.since(state, "demo", 0)
    == "UPDATE 1 cy\nSTEP 1 cy root axiom\nSET ?p.1 new\nUNGOAL root\nFINISHED new\n"
}

test "a dropped proof no longer counts among the 10,000" {
  var state = State.new()
  for at in 0..10_000 { add_proof(edit state, "p{at}", term("p")) }
  expect add_proof(edit state, "more", term("p")) fails Refusal.full("proofs", 10_000)
  drop_proof(edit state, "p7", "bo")
  expect add_proof(edit state, "more", term("p")) succeeds
  expect add_proof(edit state, "p7", term("p")) fails Refusal.full("proofs", 10_000)
}

// ## APPLY and RETRACT

test "only so many retracted steps are remembered" {
  var state = State.new()
  add_rule(edit state, rule("axiom true"))
  add_proof(edit state, "demo", term("true"))
  for _ in 0..2_001 {
    retract(edit state, "demo", "bo", apply(edit state, "demo", "ann", proofs.root, "axiom"))
  }

  expect retract(edit state, "demo", "bo", 1) fails Refusal.missing("step 1")
  expect retract(edit state, "demo", "bo", 3) fails Refusal.retracted("step 3", Retraction {
    member: "bo",
    step: 3,
    revision: 4,
  })

  expect state.removed_step("demo", 3)?.goal_count == 0
}

test "a member whose old branch was just retracted is told who did it, however many went before" {
  var state = State.new()
  for text in ["axiom a", "again a IF a", "split both IF a, a"] { add_rule(edit state, rule(text)) }
  add_proof(edit state, "demo", term("both"))
  _ = apply(edit state, "demo", "ann", proofs.root, "split")
  branch = apply(edit state, "demo", "ann", GoalId { step: 1, premise: 1 }, "again")

  other = GoalId { step: 1, premise: 2 }
  for turn in 0..=2_000 {
    if turn == 2_000 { retract(edit state, "demo", "cy", branch) }
    retract(edit state, "demo", "bo", apply(edit state, "demo", "bo", other, "axiom"))
  }

  expect reply_to(() => {
    _ = apply(edit state, "demo", "ann", GoalId { step: branch, premise: 1 }, "axiom")
  }) == "REFUSED retracted goal 2.1 went when cy retracted step 2\n"
}

test "in whatever order steps are retracted, it's the last 2,000 to go that are remembered" {
  set_time_limit(120s)
  var rng = random.new(u64(each(0..3))), state = State.new()
  for text in ["axiom a", "fan all IF a, a, a, a"] { add_rule(edit state, rule(text)) }
  add_proof(edit state, "demo", term("all"))

  var gone = List<Int>()  // In the order that they went.
  while gone.size < 2_500 {
    proof = state.proof("demo") else panic("it was stated")
    if not proof.open.is_empty() and (proof.steps.is_empty() or rng.below(3) > 0) {
      goal = proof.open.keys()[rng.below(proof.open.size)]
      _ = apply(edit state, "demo", "ann", goal, if goal == proofs.root { "fan" } else { "axiom" })
      continue
    }

    numbers = proof.steps.map(step => step.choice.number)
    at = rng.below(numbers.size)
    retract(edit state, "demo", "bo", numbers[at])
    gone.extend(if at == 0 { numbers[..] } else { numbers[at..at + 1] })
    expect state.removed_step("demo", gone[max(gone.size - 2_000, 0)]) is not none
    expect gone.size <= 2_000 or state.removed_step("demo", gone[gone.size - 2_001]) is none
  }
}
