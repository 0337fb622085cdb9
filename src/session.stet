// Carries out one member's requests. A change gets its reply only once it's safely on disk, and a
// read sees only what's on disk.
import error
import scan
import server/rules
import ./board { Board }
import ./commands
import ./display
import ./protocol { Request }
import ./refusal { Refusal }
import ./state { database, State }

pub type Session { member: Text, proof: Text? = none }

pub fn Session.new(member: Text) -> Session { Session { member } }

pub fn Session.respond(edit self, line: [u8]) -> Text {
  text = line.utf8() else return "REFUSED syntax a request has to be UTF-8\n"
  @run(protocol.parse(text)) catch e {
    match e {
      scan.ParseError(fault) => "REFUSED syntax {fault.message}, at column {fault.column}\n"
      Refusal(refusal) => refusal.reply()
      error.Error(failure) => {
        Log.line("can't save a change: {failure}")
        if failure.had_no_effect() {
          "REFUSED down the server can't save changes just now\n"
        } else {
          "UNSURE the change may or may not have been saved\n"
        }
      }
    }
  }
}

fn Session.run(edit self, request: Request) -> Text {
  match request {
    :add_rule(rule) => {
      change(state => state.add_rule(rule))
      "OK\n"
    }
    :list_rules => listing(database.state().all_rules().map(rule => "RULE {rule}"))
    :add_proof(name, statement) => {
      change(state => state.add_proof(name, statement))
      "OK\n"
    }
    :list_proofs => listing(database.state().proof_names().map(name => "PROOF {name}"))
    :join(name) => @join(name) + "OK\n"
    :apply(goal, rule) => {
      name = @joined_proof()
      number = change(state => commands.apply(edit state, name, @member, goal, rule))
      "OK {number}\n"
    }
  }
}

// Returns the whole board.
fn Session.join(edit self, name: Str) -> Text {
  state = database.state()
  board = Board.of_checked(state.proof(name))
  @proof = name
  display.whole(name, state.revision(name), board)
}

fn Session.joined_proof(self) -> Text { @proof else fail Refusal.not_joined }

fn listing(lines: [Text]) -> Text { lines.map(line => "{line}\n").join("") + "OK\n" }

fn change<T: Copy + Owned>(apply: pure fn(edit State) -> T fails Refusal) -> T {
  database.change(rules.no_caller(), (state, _) => apply(edit state))
}
