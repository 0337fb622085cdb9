import ./helpers { rule, term }

test "only so many retracted steps are remembered" {
  var state = State.new()
  state.add_rule(rule("axiom true"))
  state.add_proof("demo", term("true"))
  for _ in 0..2_001 {
    retract(edit state, "demo", "bo", apply(edit state, "demo", "ann", proofs.root, "axiom"))
  }

  expect retract(edit state, "demo", "bo", 1) fails Refusal.missing("step 1")
  expect retract(edit state, "demo", "bo", 3) fails Refusal.retracted("step 3", Retraction {
    member: "bo",
    step: 3,
  })
}
