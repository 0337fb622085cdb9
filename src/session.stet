// Carries out one member's requests. A change gets its reply only once it's safely on disk, and a
// read sees only what's on disk.
import error
import scan
import server/rules
import server/saved_state { Watch }
import ./commands
import ./display
import ./news
import ./protocol { Request }
import ./refusal { Refusal }
import ./state { database, State }

// The proof that a member has joined, and the last revision that they were sent, if any.
data Seat { proof: Text, seen: Int? = none }

pub type Session { member: Text, seat: Seat? = none }

pub fn Session.new(member: Text) -> Session { Session { member } }

pub fn Session.respond(edit self, line: [u8]) -> Text {
  claim if result.starts_with("OK") { Session.run returned _ }

  text = line.utf8() else return "REFUSED syntax a request has to be UTF-8\n"
  @run(protocol.parse(text)) catch e {
    match e {
      scan.ParseError(fault) => "REFUSED syntax {fault.message}, at column {fault.column}\n"
      Refusal(refusal) => refusal.reply()
      error.Error(failure) => {
        Log.line("can't save a change: {failure}")
        if failure.had_no_effect() {
          "REFUSED down the server can't save changes just now\n"
        } else {
          "UNSURE the change may or may not have been saved\n"
        }
      }
    }
  }
}

fn Session.run(edit self, request: Request) -> Text {
  proved require request.is_as_written()

  // A change is only confirmed once the store has said that it's on disk.
  claim if succeeds
      and request is :add_rule(_)
        | :withdraw_rule(_)
        | :add_proof(_, _)
        | :add_theorem(_)
        | :apply(_, _)
        | :retract(_)
        | :publish(_) {
    saved_state.Database.change returned _
  }

  match request {
    :add_rule(rule) => {
      change(state => state.add_rule(rule))
      "OK\n"
    }
    :withdraw_rule(name) => {
      change(state => state.withdraw_rule(name))
      "OK\n"
    }
    :list_rules => listing(database.state().all_rules().map(listed => "{listed}"))
    :add_proof(name, statement) => {
      change(state => state.add_proof(name, statement))
      "OK\n"
    }
    :add_theorem(theorem) => {
      change(state => state.add_theorem(theorem))
      "OK\n"
    }
    :list_proofs => listing(database.state().proof_names().map(name => "PROOF {name}"))
    :join(proof) => {
      if not database.state().has_proof(proof) { fail Refusal.missing("proof {proof}") }
      @seat = Seat { proof }
      "OK\n"
    }
    :show => display.tree(news.board_of(database.state(), @joined_proof())) + "OK\n"
    :apply(goal, rule) => {
      name = @joined_proof()
      number = change(state => commands.apply(edit state, name, @member, goal, rule))
      "OK {number}\n"
    }
    :retract(step) => {
      name = @joined_proof()
      change(state => commands.retract(edit state, name, @member, step))
      "OK\n"
    }
    :publish(proof) => {
      change(state => commands.publish(edit state, proof))
      "OK\n"
    }
    :basis(proof) => listing(database.state().basis(proof).map(listed => "{listed}"))
  }
}

fn Session.joined_proof(self) -> Text { @seat?.proof else fail Refusal.not_joined }

fn listing(lines: [Text]) -> Text { lines.map(line => "{line}\n").join("") + "OK\n" }

fn change<T: Copy + Owned>(apply: pure fn(edit State) -> T fails Refusal) -> T {
  database.change(rules.no_caller(), (state, _) => apply(edit state))
}

// ## News

// Returns the lines that bring the member up to date, and counts them as sent.
pub fn Session.take_news(edit self) -> Text {
  edit seat = @seat else return ""
  state = database.state()
  news.since(state, seat.proof, replace(edit seat.seen, state.revision(seat.proof)))
}

// The Watch is due once there's news to take.
pub fn Session.watch(self) -> Watch {
  database.watch(state => @seat is some(seat) and seat.seen != state.revision(seat.proof))
}
