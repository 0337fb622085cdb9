import ./helpers { next_step, proof_of }
import ./obstacles
import ./terms

test "a refusal doesn't repeat a large expression for each of its blockers" {
  // Each of 50 steps says that ?x is ?y, and the new one makes ?y a large expression that has ?x.
  part = "g({"abcdefghijklmnopqrstuvwxyz012345, ".repeat(99)}z)"
  fan = "root fan all(?e, ?p) IF ?p{", ?e".repeat(50)}"
  ties = List.filled_by(50, n => "1.{n + 2} tie e(?u, ?u)")
  proof = proof_of("all(e(?x, ?y), p({part}, ?x, ?y))", [fan] + ties)
  step = next_step(proof, "1.1 loop p(?k, ?u, f({"?k, ".repeat(35)}?u))")

  lines = Refusal.conflict(obstacles.find(proof, step)).reply().lines().map(line => Text(line))
  expect lines.size == 51
  for line in lines[..50] {
    expect line.size <= 1_100
    expect line.contains(" tie ?x would have to equal f(g(abcdefghijklmnopqrstuvwxyz012345, ")
    expect line.ends_with("…, which contains it")
  }
}

test "an expression is only cut if it's too long, and never inside a character" {
  expect terms.excerpt("a".repeat(1_000)) == "a".repeat(1_000)
  expect terms.excerpt("a".repeat(1_001)) == "{"a".repeat(997)}…"
  expect terms.excerpt("≤".repeat(334)) == "{"≤".repeat(332)}…"
}
