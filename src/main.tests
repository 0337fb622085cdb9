// What the tests in scenes/ share. They run the real main on a simulated network, disk and clock.
import tasks
import server/scenarios { close, power_loss, start, wait, write_bytes }

with scenarios

pub fn with_server(scenario: fn()) {
  members = ["ann", "bo", "cy"].map(name => "{name}:{token(name)}").join(",")
  scenarios.run(main, settings: ["--listen", "127.0.0.1:8090", "MEMBERS={members}"], () => {
    sign_in("ann")
    sign_in("bo")
    scenario()
  })
}

pub fn token(member: Str) -> Text { "{member}-0123456789abcdef" }

// Opens a connection that's named after the member.
pub fn sign_in(member: Str) {
  expect send(member, "HELLO {token(member)}") == "OK {member}"
}

// Sends a request on the named connection, which stays open, and returns the lines that arrive.
pub fn send(connection: Str, request: Str) -> Text {
  write_bytes(connection, "{request}\n", 10s).bytes().utf8_lossy().trim_end()
}

pub fn receive(connection: Str) -> Text {
  write_bytes(connection, "", 1s).bytes().utf8_lossy().trim_end()
}

// Ann sends each request, and none is refused.
pub fn carry_out(requests: List<Text>) {
  for request in requests {
    expect send("ann", request).lines().last() is some(line) and line.starts_with("OK")
  }
}

// Ann sends each request, and is sent nothing but OK.
pub fn carry_out_quietly(requests: List<Text>) {
  for request in requests { expect send("ann", request) == "OK" }
}

// The power fails, and then Ann and Bo sign in again.
pub fn restart() {
  power_loss()
  start([])
  for member in ["ann", "bo"] {
    close(member)
    sign_in(member)
  }
}

// Ann and Bo each send a request at the same moment.
pub fn send_together(first: Str, second: Str) -> (Text, Text) {
  tasks.all(() => send("ann", first), () => send("bo", second))
}

// A test that calls this runs many times, with the two requests' work in different orders.
pub fn race(first: Str, second: Str) -> (Text, Text) {
  simulate(only: [], () => send_together(first, second))
}

// Signs in once the saves have ended. A save goes on when its connection is cut, so one may
// still be under way when `simulate` returns.
pub fn sign_in_after_faults(member: Str) {
  wait(30s)
  sign_in(member)
}

// ## Where scenes begin

// Ann and Bo join a proof whose two branches, 1.1 and 1.2, share the unknown ?x.
pub fn with_two_branches(scenario: fn()) {
  with_server(() => {
    carry_out_quietly([
      "RULE split and(?p, ?q) IF ?p, ?q",
      "RULE even0 even(z)",
      "RULE even2 even(s(s(?n))) IF even(?n)",
      "RULE positive positive(s(?n))",
      "PROVE demo and(even(?x), positive(?x))",
    ])

    expect send("ann", "JOIN demo")
      == "BOARD demo 0\nGOAL root and(even(?x), positive(?x))\nOPEN 1\nOK"
    expect send("ann", "APPLY root split").ends_with("OK 1")
    expect send("bo", "JOIN demo").ends_with("OPEN 2\nOK")
    scenario()
  })
}

pub const trans = "trans le(?x, ?z) IF le(?x, ?y), le(?y, ?z)"
pub const up = "up le(?n, s(?n))"
pub const weak = "weak le(?a, s(?b)) IF le(?a, ?b)"

// Ann has stated the theorem, and joined its proof.
pub fn with_theorem(scenario: fn()) {
  with_server(() => {
    carry_out(["RULE {trans}", "RULE {up}", "RULE zero le(z, ?n)"])
    expect send("ann", "THEOREM {weak}") == "OK"
    expect send("ann", "JOIN weak")
      == "BOARD weak 0\nTHEOREM {weak}\nGOAL root le(?a, s(?b))\nOPEN 1\nOK"
    scenario()
  })
}

// The theorem is finished with steps 1, 4 and 5, and not yet published.
pub fn with_finished_theorem(scenario: fn()) {
  with_theorem(() => {
    expect send("ann", "PUBLISH weak") == "REFUSED unfinished the proof weak still has an open goal"
    carry_out([
      "APPLY root trans", "APPLY 1.1 up", "RETRACT 2", "APPLY 1.1 given.1", "APPLY 1.2 up",
    ])
    scenario()
  })
}

// The lemma `two` uses the lemma `weak`.
pub fn with_two_lemmas(scenario: fn()) {
  with_finished_theorem(() => {
    expect send("bo", "PUBLISH weak") == "OK"
    expect send("ann", "PUBLISH weak") == "REFUSED exists the name weak is in use"
    carry_out(["THEOREM two le(?k, s(s(?k)))", "JOIN two"])
    expect send("ann", "APPLY root weak")
      .contains("\nSET ?a.1 ?k\nSET ?b.1 s(?k)\nUNGOAL root\nGOAL 1.1 le(?k, s(?k))\n")
    expect send("ann", "APPLY 1.1 given.1") == "REFUSED missing there's no rule given.1"
    expect send("ann", "APPLY 1.1 up").ends_with("\nFINISHED le(?k, s(s(?k)))\nOK 2")
    expect send("ann", "PUBLISH two") == "OK"
    scenario()
  })
}
