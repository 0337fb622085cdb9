// Carries out one member's requests. A change gets its reply only once it's safely on disk, and a
// read sees only what's on disk.
import error
import scan
import server/rules
import server/saved_state { Watch }
import ./commands
import ./display
import ./feed { ProofId }
import ./news
import ./protocol { Request }
import ./refusal { Refusal }
import ./seats { Seat, Seats }
import ./state { database, State }

// `notice` is a DROPPED line that the member has yet to be sent.
pub type Session { member: Text, seat: Seat? = none, notice: Text = "" }

pub fn Session.new(member: Text) -> Session { Session { member } }

pub fn Session.respond(edit self, line: [u8]) -> Text {
  claim if result.starts_with("OK") { Session.run returned _ }

  text = line.utf8() else return "REFUSED syntax a request has to be UTF-8\n"
  @run(protocol.parse(text)) catch e {
    match e {
      scan.ParseError(fault) => "REFUSED syntax {fault.message}, at column {fault.column}\n"
      Refusal(refusal) => refusal.reply()
      error.Error(failure) => {
        Log.line("can't save a change: {failure}")
        if failure.had_no_effect() {
          "REFUSED down the server can't save changes just now\n"
        } else {
          "UNSURE the change may or may not have been saved\n"
        }
      }
    }
  }
}

fn Session.run(edit self, request: Request) -> Text {
  proved require request.is_as_written()

  // A change is only confirmed once the store has said that it's on disk.
  claim if succeeds
      and request is :add_rule(_)
        | :withdraw_rule(_)
        | :add_proof(_, _)
        | :add_theorem(_)
        | :drop_proof(_)
        | :apply(_, _)
        | :retract(_)
        | :publish(_) {
    saved_state.Database.change returned _
  }

  match request {
    :add_rule(rule) => {
      change(state => commands.add_rule(edit state, rule))
      "OK\n"
    }
    :withdraw_rule(name) => {
      change(state => commands.withdraw_rule(edit state, name))
      "OK\n"
    }
    :list_rules => listing(database.state().all_rules().map(listed => "{listed}"))
    :add_proof(name, statement) => {
      change(state => commands.add_proof(edit state, name, statement))
      "OK\n"
    }
    :add_theorem(theorem) => {
      change(state => commands.add_theorem(edit state, theorem))
      "OK\n"
    }
    :drop_proof(name) => {
      // Only a drop that's on disk can be stale, since until then its proof can still be joined.
      stale = database.state().feed.stale_drops(Seats.proofs())
      change(state => commands.drop_proof(edit state, name, @member, stale))
      "OK\n"
    }
    :list_proofs => listing(database.state().proof_names().map(name => "PROOF {name}"))
    :join(name) => {
      state = database.state()
      if not state.has_proof(name) { fail Refusal.missing("proof {name}") }
      @leave_if_dropped(state)
      @seat = Seats.join(ProofId { name, drops_before: state.feed.drop_count() })
      "OK\n"
    }
    :show => {
      state = database.state()
      display.tree(news.board_of(state, name_of(state, @joined_proof()))) + "OK\n"
    }
    :apply(goal, rule) => {
      proof = @joined_proof()
      number =
        change(state => commands.apply(edit state, name_of(state, proof), @member, goal, rule))
      "OK {number}\n"
    }
    :retract(step) => {
      proof = @joined_proof()
      change(state => commands.retract(edit state, name_of(state, proof), @member, step))
      "OK\n"
    }
    :publish(proof) => {
      change(state => commands.publish(edit state, proof))
      "OK\n"
    }
    :basis(proof) => listing(commands.basis(database.state(), proof).map(listed => "{listed}"))
  }
}

fn Session.joined_proof(self) -> ProofId { @seat?.proof else fail Refusal.not_joined }

// A drop may overtake a request, which then mustn't reach a new proof of the same name.
fn name_of(state: State, proof: ProofId) -> Text {
  claim fails == state.feed.is_dropped(proof)

  if state.feed.dropper(proof) is not none { fail Refusal.not_joined }
  proof.name
}

fn listing(lines: [Text]) -> Text { lines.map(line => "{line}\n").join("") + "OK\n" }

fn change<T: Copy + Owned>(apply: pure fn(edit State) -> T fails Refusal) -> T {
  database.change(rules.no_caller(), (state, _) => apply(edit state))
}

// ## News

fn Session.leave_if_dropped(edit self, state: State) {
  seat = @seat else return
  dropper = state.feed.dropper(seat.proof) else return
  @notice.add("DROPPED {seat.proof.name} {dropper}\n")
  @seat = none
}

// Returns the lines that bring the member up to date, and counts them as sent.
pub fn Session.take_news(edit self) -> Text {
  state = database.state()
  @leave_if_dropped(state)
  notice = replace(edit @notice, "")
  edit seat = @seat else return notice
  name = seat.proof.name
  notice + news.since(state, name, replace(edit seat.seen, state.revision(name)))
}

// The Watch is due once there's news to take.
pub fn Session.watch(self) -> Watch {
  database.watch(state => @seat is some(seat) and has_news(state, seat))
}

fn has_news(state: State, seat: Seat) -> Bool {
  state.feed.dropper(seat.proof) is not none or seat.seen != state.revision(seat.proof.name)
}
