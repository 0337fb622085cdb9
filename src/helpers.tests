// Short ways to write terms, rules and proofs in tests.
import scan
import ./proofs { Choice, GoalId, Proof, Step }
import ./syntax
import ./terms { Rule, Term }

pub fn term(text: Str) -> Term {
  var input = scan.new(text)
  syntax.read_term(edit input) catch e { panic("a test has a bad term: {e}") }
}

pub fn rule(text: Str) -> Rule {
  var input = scan.new(text)
  syntax.read_rule(edit input) catch e { panic("a test has a bad rule: {e}") }
}

// `move` is a goal and then a whole rule, as in `1.2 zero even(z)`.
pub fn next_step(proof: Proof, move: Str) -> Step {
  (name, written_rule) = move.cut(' ')
  goal: GoalId = proof.open.keys().first_where(id => "{id}" == name) else panic("no goal {name}")
  choice = Choice { number: (proof.steps.last()?.choice.number else 0) + 1, author: "ann", goal }
  proof.step_for(choice, rule(written_rule else "")) else panic("the goal is open")
}

pub fn proof_of(statement: Str, moves: [Text]) -> Proof {
  var proof = Proof(term(statement))
  for move in moves { proof.add(next_step(proof, move)) }
  proof
}
