// Short ways to write terms, rules and proofs in tests, and to read what members are sent.
import scan
import ./news
import ./proofs { Choice, GoalId, Proof, Step }
import ./refusal { Refusal }
import ./state { State }
import ./syntax
import ./terms { Rule, Term }

pub fn term(text: Str) -> Term {
  var input = scan.new(text)
  syntax.read_term(edit input) catch e { panic("a test has a bad term: {e}") }
}

pub fn rule(text: Str) -> Rule {
  var input = scan.new(text)
  syntax.read_rule(edit input) catch e { panic("a test has a bad rule: {e}") }
}

// `move` is a goal and then a whole rule, as in `1.2 zero even(z)`.
pub fn next_step(proof: Proof, move: Str) -> Step {
  (name, written_rule) = move.cut(' ')
  goal: GoalId = proof.open.keys().first_where(id => "{id}" == name) else panic("no goal {name}")
  choice = Choice { number: (proof.steps.last()?.choice.number else 0) + 1, author: "ann", goal }
  proof.step_for(choice, rule(written_rule else "")) else panic("the goal is open")
}

pub fn proof_of(statement: Str, moves: [Text]) -> Proof {
  var proof = Proof(term(statement))
  for move in moves { proof.add(next_step(proof, move)) }
  proof
}

pub fn reply_to(command: fn() fails Refusal) -> Text {
  command() catch refusal { return refusal.reply() }
  "OK\n"
}

pub fn word_for(command: fn() fails Refusal) -> Text { reply_to(command).words().get(1) else "OK" }

pub fn demo_board(state: State) -> Text { news.since(state, "demo", none) }

// What a client knows from the lines that it has been sent, by each line's first two words.
pub data Mirror { lines: Map<Text, Text> = Map() }

pub fn Mirror.read(edit self, text: Str) {
  for line in text.lines() {
    match line.words().list() {
      ["BOARD", ..] => @lines.clear()
      ["UPDATE", ..] => {}
      ["OPEN" | "FINISHED", ..] => @lines["status"] = line
      [word, key] if word.starts_with("UN") =>
        expect @lines.swap_remove("{word[2..]} {key}") is not none
      [word, key, ..] => @lines["{word} {key}"] = line
      else => panic("a line has one word")
    }
  }
}
