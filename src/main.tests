// These tests run the real main on a simulated network, disk and clock.
import tasks
import server/scenarios {
  checkpoint, close, power_loss, send_sigterm, set_disk_fault, start, wait, write_bytes,
}

with scenarios

fn with_server(scenario: fn()) {
  members = ["ann", "bo", "cy"].map(name => "{name}:{token(name)}").join(",")
  scenarios.run(main, settings: ["--listen", "127.0.0.1:8090", "MEMBERS={members}"], () => {
    sign_in("ann")
    sign_in("bo")
    scenario()
  })
}

fn token(member: Str) -> Text { "{member}-0123456789abcdef" }

// Opens a connection that's named after the member.
fn sign_in(member: Str) {
  expect send(member, "HELLO {token(member)}") == "OK {member}"
}

// Sends a request on the named connection, which stays open, and returns the lines that arrive.
fn send(connection: Str, request: Str) -> Text {
  write_bytes(connection, "{request}\n", 10s).bytes().utf8_lossy().trim_end()
}

fn receive(connection: Str) -> Text {
  write_bytes(connection, "", 1s).bytes().utf8_lossy().trim_end()
}

// Ann sends each request, and none is refused.
fn carry_out(requests: List<Text>) {
  for request in requests {
    expect send("ann", request).lines().last() is some(line) and line.starts_with("OK")
  }
}

// Ann sends each request, and is sent nothing but OK.
fn carry_out_quietly(requests: List<Text>) {
  for request in requests { expect send("ann", request) == "OK" }
}

// The power fails, and then Ann and Bo sign in again.
fn restart() {
  power_loss()
  start([])
  for member in ["ann", "bo"] {
    close(member)
    sign_in(member)
  }
}

// Ann and Bo each send a request at the same moment.
fn send_together(first: Str, second: Str) -> (Text, Text) {
  tasks.all(() => send("ann", first), () => send("bo", second))
}

// A test that calls this runs many times, with the two requests' work in different orders.
fn race(first: Str, second: Str) -> (Text, Text) {
  simulate(only: [], () => send_together(first, second))
}

// Signs in once the saves have ended. A save goes on when its connection is cut, so one may
// still be under way when `simulate` returns.
fn sign_in_after_faults(member: Str) {
  wait(30s)
  sign_in(member)
}

test "a stranger is turned away, and none of their lines is run" {
  with_server(() => {
    for at, first_line in ["RULES", "HELLO", "HELLO ", "HELLO ann", "HELLO {token("eve")}"] {
      reply = write_bytes("stranger-{at}", "{first_line}\nRULE cheat ?anything\n", 1s)
      expect reply.bytes().starts_with("REFUSED stranger ")
        and reply.bytes().count(byte => byte == '\n') == 1
      expect reply.is_closed()
    }

    expect send("ann", "RULES") == "OK"
  })
}

test "HELLO has one space before the token and none after, and comes only once" {
  with_server(() => {
    for at, line in ["HELLO  {token("ann")}", "HELLO {token("ann")} "] {
      reply = write_bytes("stranger-{at}", "{line}\n", 1s)
      expect reply.bytes() == "REFUSED stranger that isn't a member's token\n" and reply.is_closed()
    }

    expect send("ann", "HELLO {token("bo")}")
      == "REFUSED syntax there's no such command, at column 1"
    expect send("ann", "RULES") == "OK"
  })
}

test "a member who has left is a stranger, and their step stays until it's retracted" {
  with_server(() => {
    carry_out(["RULE pick is(b)", "PROVE late is(?x)"])
    expect send("bo", "JOIN late").ends_with("\nOK")
    expect send("bo", "APPLY root pick").ends_with("\nOK 1")

    send_sigterm()
    start(["MEMBERS=ann:{token("ann")}"])
    for member in ["ann", "bo"] { close(member) }
    expect send("bo", "HELLO {token("bo")}") == "REFUSED stranger that isn't a member's token"
    sign_in("ann")
    expect send("ann", "JOIN late")
      == "BOARD late 1\nSTEP 1 bo root pick\nSET ?x b\nFINISHED is(b)\nOK"
    expect send("ann", "RETRACT 1")
      == "UPDATE 2 ann\nUNSTEP 1\nUNSET ?x\nGOAL root is(?x)\nOPEN 1\nOK"
  })
}

test "a member may be silent for hours" {
  with_server(() => {
    wait(3h, jumps: 3)
    expect send("ann", "RULES") == "OK"
  })
}

test "a client that's too slow over a line is told why its connection closes" {
  with_server(() => {
    // Ann has signed in, and the newcomer hasn't.
    (connection, start_of_line) = each(("ann", "RULE zero"), ("new", "HELLO"), ("new", ""))
    expect write_bytes(connection, start_of_line, 1s).bytes().is_empty()
    wait(2m)
    reply = write_bytes(connection, "", 1s)
    expect reply.bytes() == "BYE the server stopped waiting for a whole line\n"
      and reply.is_closed()
  })
}

test "the server doesn't start with a member whose name isn't one word" {
  scenarios.run(main, autostart: false, () => {
    since = checkpoint()
    start(["--listen", "127.0.0.1:8090", "MEMBERS=ann lee:{token("ann")}"])
    expect since.exit_codes() == [2]
  })
}

test "the group shares its rules, and none can be replaced" {
  with_server(() => {
    expect send("ann", "RULE zero even(z)") == "OK"
    expect send("bo", "RULE two even(s(s(?n))) IF even(?n)") == "OK"
    expect send("bo", "RULE zero odd(z)") == "REFUSED exists the name zero is in use"
    expect send("ann", "RULES") == "RULE two even(s(s(?n))) IF even(?n)\nRULE zero even(z)\nOK"
  })
}

test "the deepest rule survives a power failure" {
  with_server(() => {
    deep = "{"s(".repeat(99)}?n{")".repeat(99)}"
    expect send("ann", "RULE deep {deep} IF {deep}") == "OK"
    restart()
    sign_in("cy")
    expect send("cy", "RULES") == "RULE deep {deep} IF {deep}\nOK"
  })
}

test "a typing mistake leaves the connection open, and a line that's too long closes it" {
  with_server(() => {
    expect send("ann", "RULE zero") == "REFUSED syntax expected a name, at column 10"
    expect write_bytes("ann", [0xff, '\n'], 1s).bytes()
      == "REFUSED syntax a request has to be UTF-8\n"
    expect send("ann", "RULES") == "OK"
    expect send("ann", "x".repeat(5_000)) == "BYE a line has at most 4096 bytes"
  })
}

test "a change that can't be saved is refused" {
  with_server(() => {
    set_disk_fault(:full)
    expect send("ann", "RULE zero even(z)") == "REFUSED down the server can't save changes just now"
    expect send("ann", "RULES") == "OK"
  })
}

test "a shutdown doesn't wait for an idle client" {
  with_server(() => {
    expect send("ann", "RULES") == "OK"
    since = checkpoint()
    send_sigterm()
    expect since.exit_codes() == [0]
    expect checkpoint().at - since.at < 1000
  })
}

// Ann and Bo join a proof whose two branches, 1.1 and 1.2, share the unknown ?x.
fn with_two_branches(scenario: fn()) {
  with_server(() => {
    carry_out_quietly([
      "RULE split and(?p, ?q) IF ?p, ?q",
      "RULE even0 even(z)",
      "RULE even2 even(s(s(?n))) IF even(?n)",
      "RULE positive positive(s(?n))",
      "PROVE demo and(even(?x), positive(?x))",
    ])

    expect send("ann", "JOIN demo")
      == "BOARD demo 0\nGOAL root and(even(?x), positive(?x))\nOPEN 1\nOK"
    expect send("ann", "APPLY root split").ends_with("OK 1")
    expect send("bo", "JOIN demo").ends_with("OPEN 2\nOK")
    scenario()
  })
}

test "two members finish a proof, which is still there after a power failure" {
  with_two_branches(() => {
    expect send("bo", "APPLY 1.2 positive").ends_with("OK 2")
    expect send("ann", "APPLY 1.1 even2").ends_with("OK 3")
    expect receive("bo").ends_with("GOAL 3.1 even(?n.3)\nOPEN 1")
    expect send("ann", "APPLY 3.1 even0").ends_with("OK 4")

    restart()
    sign_in("cy")
    expect send("cy", "PROOFS") == "PROOF demo\nOK"
    expect send("cy", "JOIN demo") == """
      BOARD demo 4
      STEP 1 ann root split
      STEP 2 bo 1.2 positive
      STEP 3 ann 1.1 even2
      STEP 4 ann 3.1 even0
      SET ?x s(s(z))
      SET ?p.1 even(s(s(z)))
      SET ?q.1 positive(s(s(z)))
      SET ?n.2 s(z)
      SET ?n.3 z
      FINISHED and(even(s(s(z))), positive(s(s(z))))
      OK
      """
  })
}

test "a refused request is told why, and changes nothing" {
  with_two_branches(() => {
    board = send("ann", "JOIN demo")
    for (request, reply) in [
      ("PROVE demo true", "REFUSED exists the name demo is in use"),
      ("JOIN other", "REFUSED missing there's no proof other"),
      ("APPLY 1.1 odd1", "REFUSED missing there's no rule odd1"),
      ("APPLY 1.3 even0", "REFUSED missing there's no goal 1.3"),
      ("APPLY 0.0 split", "REFUSED syntax expected a number from 1 up, at column 7"),
      (
        "APPLY 99999999999999999999.1 split",
        "REFUSED syntax expected a number from 1 up, at column 7",
      ),
      (
        "APPLY 1.2 even0",
        "BLOCKER 1 ann root split positive(_) would have to equal even(_)\nREFUSED mismatch the rule doesn't fit the goal that its own branch led to",
      ),
      (
        "APPLY root split",
        "BLOCKER 1 ann root split it closed that goal\nREFUSED taken the goal is closed",
      ),
    ] {
      expect send("ann", request) == reply
    }

    expect send("ann", "JOIN demo") == board
    sign_in("cy")
    expect send("cy", "APPLY 1.1 even0") == "REFUSED unjoined JOIN a proof first"
  })
}

test "everyone at a proof is sent a step's goals and substitutions, and nobody else is" {
  with_two_branches(() => {
    sign_in("cy")
    expect send("cy", "PROVE other even(?x)") == "OK"
    expect send("cy", "JOIN demo").ends_with("OK") and send("cy", "JOIN other").ends_with("OK")

    update = """
      UPDATE 2 bo
      STEP 2 bo 1.2 positive
      SET ?x s(?n.2)
      SET ?p.1 even(s(?n.2))
      SET ?q.1 positive(s(?n.2))
      UNGOAL 1.2
      GOAL 1.1 even(s(?n.2))
      OPEN 1
      """
    expect send("bo", "APPLY 1.2 positive") == "{update}\nOK 2"
    expect receive("ann") == update
    expect receive("cy") == ""
  })
}

test "of two members who take one goal at once, one is refused, after being sent the other's step" {
  with_two_branches(() => {
    (first, second) = race("APPLY 1.1 even0", "APPLY 1.1 even0")
    (winner, won, lost) = if first.ends_with("OK 2") {
      ("ann", first, second)
    } else {
      ("bo", second, first)
    }

    expect won.ends_with("\nOK 2")
    expect lost
      == won.trim_suffix("OK 2")
        + "BLOCKER 2 {winner} 1.1 even0 it closed that goal\nREFUSED taken the goal is closed"
  })
}

test "a member who stops reading holds nobody up, and then gets the whole board" {
  with_server(() => {
    carry_out_quietly([
      "RULE again ?p IF ?p",
      "PROVE long f({"abcdefghijklmnopqrstuvwxyz, ".repeat(140)}z)",
    ])
    for member in ["ann", "bo"] { expect send(member, "JOIN long").ends_with("OK") }
    expect send("ann", "APPLY root again").ends_with("OK 1")
    for step in 1..60 {
      expect send("ann", "APPLY {step}.1 again").ends_with("OK {step + 1}")
    }

    backlog = receive("bo")
    expect backlog.starts_with("UPDATE 1 ann\n")
    expect backlog.ends_with(send("ann", "JOIN long").trim_suffix("\nOK"))
  })
}

// This runs many times, with a crash, a power loss or a disk fault at each write in turn.
test "whatever fails, a step that anyone was told of is kept, and a refused one isn't" {
  with_two_branches(() => {
    (reply, news) = simulate(() => (send("ann", "APPLY 1.1 even0"), receive("bo")))

    sign_in_after_faults("cy")
    board = send("cy", "JOIN demo")
    was_saved = board.starts_with("BOARD demo 2\n") and board.contains("SET ?x z\n")
    was_dropped = board.starts_with("BOARD demo 1\n") and not board.contains("SET ?x")
    was_told = reply.contains("STEP 2") or reply.contains("OK") or news.contains("STEP 2")
    expect (was_saved and not reply.contains("REFUSED")) or (was_dropped and not was_told)
  })
}

test "whatever fails, a step that a refusal names is kept" {
  with_two_branches(() => {
    (zero, positive) = simulate(() => send_together("APPLY 1.1 even0", "APPLY 1.2 positive"))

    sign_in_after_faults("cy")
    board = send("cy", "JOIN demo")
    expect board.ends_with("\nOK") and not board.contains("STEP 3")
    expect not zero.contains("BLOCKER") or board.contains("STEP 2 bo 1.2 positive\n")
    expect not positive.contains("BLOCKER") or board.contains("STEP 2 ann 1.1 even0\n")
  })
}

test "a step whose author is cut off during its save is kept, and sent to one who joins meanwhile" {
  with_two_branches(() => {
    set_disk_fault(:slow(2s))
    expect write_bytes("ann", "APPLY 1.1 even0\n", 200ms).bytes().is_empty()
    close("ann")

    sign_in("cy")
    expect send("cy", "JOIN demo").starts_with("BOARD demo 1\n")
    wait(5s)
    expect receive("cy").starts_with("UPDATE 2 ann\nSTEP 2 ann 1.1 even0\nSET ?x z\n")
  })
}

test "a refusal waits for the step that it names to be saved" {
  with_two_branches(() => {
    set_disk_fault(:slow(1s))
    (_, reply) = tasks.all(
      () => send("ann", "APPLY 1.1 even0"),
      () => {
        wait(200ms)
        send("bo", "APPLY 1.1 even2")
      },
    )
    expect reply.starts_with("UPDATE 2 ann\n")
      and reply.ends_with("REFUSED taken the goal is closed")
  })
}

test "a retraction takes the steps that stood on it, and the substitutions that only they required" {
  with_two_branches(() => {
    expect send("ann", "APPLY 1.1 even2").ends_with("OK 2")
    expect send("ann", "APPLY 2.1 even0").ends_with("OK 3")
    expect send("ann", "APPLY 1.2 positive")
      .ends_with("FINISHED and(even(s(s(z))), positive(s(s(z))))\nOK 4")
    _ = receive("bo")

    update = """
      UPDATE 5 bo
      UNSTEP 2
      UNSTEP 3
      UNSET ?n.2
      UNSET ?n.4
      SET ?x s(?n.4)
      SET ?p.1 even(s(?n.4))
      SET ?q.1 positive(s(?n.4))
      GOAL 1.1 even(s(?n.4))
      OPEN 1
      """
    expect send("bo", "RETRACT 2") == "{update}\nOK"
    expect send("ann", "APPLY 2.1 even2")
      == "{update}\nREFUSED retracted goal 2.1 went when bo retracted step 2"
    expect send("ann", "RETRACT 3") == "REFUSED retracted step 3 went when bo retracted step 2"
    expect send("ann", "RETRACT 5") == "REFUSED missing there's no step 5"

    board = send("ann", "JOIN demo")
    restart()
    sign_in("cy")
    expect send("cy", "JOIN demo") == board
    expect send("cy", "APPLY 1.1 even2").ends_with("OK 6")
  })
}

test "a step that races with the retraction of its branch is never left behind" {
  with_two_branches(() => {
    (step, retraction) = race("APPLY 1.1 even0", "RETRACT 1")
    expect retraction.ends_with("\nOK")
    expect step.contains("\nOK 2") or step.ends_with("went when bo retracted step 1")
    revision = if step.contains("\nOK 2") { 3 } else { 2 }
    expect send("ann", "JOIN demo")
      .ends_with("BOARD demo {revision}\nGOAL root and(even(?x), positive(?x))\nOPEN 1\nOK")
  })
}

test "of two steps in flight that can't both stand, the second is refused and names the first" {
  with_two_branches(() => {
    (zero, positive) = race("APPLY 1.1 even0", "APPLY 1.2 positive")
    (accepted, refused, blocker) = if zero.ends_with("OK 2") {
      (zero, positive, "2 ann 1.1 even0 s(_) would have to equal z")
    } else {
      (positive, zero, "2 bo 1.2 positive z would have to equal s(_)")
    }

    expect accepted.ends_with("\nOK 2")
    expect refused
      == accepted.trim_suffix("OK 2")
        + "BLOCKER {blocker}\nREFUSED conflict the rule doesn't fit what was chosen on another branch"
  })
}

test "a step that would set an unknown to an expression containing itself is refused" {
  with_server(() => {
    carry_out_quietly(["RULE refl eq(?a, ?a)", "PROVE loop eq(?x, s(?x))"])
    expect send("ann", "JOIN loop").ends_with("OK")
    expect send("ann", "APPLY root refl")
      == "REFUSED mismatch ?x would have to equal s(?x), which contains it"
  })
}

test "a proof is shown as a tree" {
  with_two_branches(() => {
    expect send("bo", "APPLY 1.1 even2").ends_with("OK 2")
    expect send("bo", "SHOW") == """
      TREE and(even(s(s(?n.2))), positive(s(s(?n.2))))  [step 1: split, by ann]
      TREE   even(s(s(?n.2)))  [step 2: even2, by bo]
      TREE     even(?n.2)  [open: 2.1]
      TREE   positive(s(s(?n.2)))  [open: 1.2]
      OK
      """
  })
}

test "a rule can be withdrawn, but not while a step uses it" {
  with_two_branches(() => {
    expect send("ann", "WITHDRAW split") == "REFUSED used step 1 of demo uses that rule"
    expect send("ann", "RETRACT 1").ends_with("OK")
    expect send("ann", "WITHDRAW split") == "OK"
    expect send("ann", "WITHDRAW split") == "REFUSED missing there's no rule split"
    expect send("ann", "APPLY root split") == "REFUSED missing there's no rule split"
  })
}

test "a step uses whichever rule has the name when it arrives" {
  with_server(() => {
    carry_out(["RULE pick is(a)", "PROVE late is(?x)"])
    expect send("bo", "JOIN late").ends_with("\nOK")
    for request in ["WITHDRAW pick", "RULE pick is(b)"] {
      expect send("ann", request) == "OK" and receive("bo") == ""
    }

    expect send("bo", "APPLY root pick").ends_with("\nSET ?x b\nUNGOAL root\nFINISHED is(b)\nOK 1")
  })
}

test "a rule is either used or withdrawn, when two members try both at once" {
  with_two_branches(() => {
    (step, withdrawal) = race("APPLY 1.1 even0", "WITHDRAW even0")
    if step.ends_with("OK 2") {
      expect withdrawal.ends_with("REFUSED used step 2 of demo uses that rule")
    } else {
      expect step == "REFUSED missing there's no rule even0" and withdrawal == "OK"
    }
  })
}

// Either step makes a hundred copies of something, so together they make ten thousand.
test "a step that's only too large because of another branch is told whose step that was" {
  hundred = "f({"?u, ".repeat(99)}?u)"
  (first, second) = each(("1.1 p", "1.2 q"), ("1.2 q", "1.1 p"))
  with_server(() => {
    carry_out_quietly([
      "RULE split all(?a, ?b, ?c) IF ?a, ?b, ?c",
      "RULE p p({hundred})",
      "RULE q q(?u, {hundred})",
      "RULE r r",
      "PROVE demo all(p(?x), q(?x, ?y), r)",
    ])

    for member in ["ann", "bo"] { expect send(member, "JOIN demo").ends_with("OK") }
    expect send("ann", "APPLY root split").ends_with("OK 1")
    expect send("bo", "APPLY {first}").ends_with("OK 2")
    expect send("ann", "APPLY 1.3 r").ends_with("OK 3")
    expect send("ann", "APPLY {second}") == """
      BLOCKER 2 bo {first} the proof would grow too large
      REFUSED large the proof's expressions would grow too large
      """
    expect send("ann", "RETRACT 2").ends_with("OK")
    expect send("ann", "APPLY {second}").ends_with("OK 5")
  })
}

test "a step that clashes with another branch is told of it, even if it's also too large" {
  hundred = "f({"?u, ".repeat(99)}?u)"
  with_server(() => {
    carry_out_quietly([
      "RULE split all(?a, ?b, ?c) IF ?a, ?b, ?c",
      "RULE p p({hundred})",
      "RULE q q(?u, {hundred}, b)",
      "RULE r r(a)",
      "PROVE demo all(p(?x), q(?x, ?y, ?z), r(?z))",
    ])

    expect send("ann", "JOIN demo").ends_with("OK")
    for at, move in ["root split", "1.3 r", "1.1 p"] {
      expect send("ann", "APPLY {move}").ends_with("\nOK {at + 1}")
    }

    expect send("ann", "APPLY 1.2 q") == """
      BLOCKER 2 ann 1.3 r b would have to equal a
      REFUSED conflict the rule doesn't fit what was chosen on another branch
      """
  })
}

// ## Theorems and lemmas

const trans = "trans le(?x, ?z) IF le(?x, ?y), le(?y, ?z)"
const up = "up le(?n, s(?n))"
const weak = "weak le(?a, s(?b)) IF le(?a, ?b)"

// Ann has stated the theorem, and joined its proof.
fn with_theorem(scenario: fn()) {
  with_server(() => {
    carry_out(["RULE {trans}", "RULE {up}", "RULE zero le(z, ?n)"])
    expect send("ann", "THEOREM {weak}") == "OK"
    expect send("ann", "JOIN weak")
      == "BOARD weak 0\nTHEOREM {weak}\nGOAL root le(?a, s(?b))\nOPEN 1\nOK"
    scenario()
  })
}

test "a theorem's unknowns are never set" {
  with_theorem(() => {
    expect send("ann", "APPLY root zero") == "REFUSED mismatch ?a would have to equal z"
    expect send("ann", "APPLY root up") == "REFUSED mismatch ?b would have to equal ?a"

    // One with no premises is still no PROVE, even once it's read back from the disk.
    carry_out(["THEOREM bare le(?n,s(?n))"])
    restart()
    expect send("ann", "JOIN bare").starts_with("BOARD bare 0\nTHEOREM bare le(?n, s(?n))\nGOAL ")
    expect send("ann", "APPLY root zero") == "REFUSED mismatch ?n would have to equal z"
    expect send("ann", "APPLY root up")
      .ends_with("\nSET ?n.1 ?n\nUNGOAL root\nFINISHED le(?n, s(?n))\nOK 1")
  })
}

test "THEOREM and PROVE share their names" {
  with_theorem(() => {
    expect send("ann", "PROVE weak p") == "REFUSED exists the name weak is in use"
    carry_out(["PROVE plain p", "THEOREM up p"])
    expect send("ann", "THEOREM plain p") == "REFUSED exists the name plain is in use"
    expect send("ann", "PROOFS") == "PROOF plain\nPROOF up\nPROOF weak\nOK"
  })
}

test "two members finish a theorem, with its hypothesis on one branch" {
  with_theorem(() => {
    expect send("ann", "APPLY root trans")
      .ends_with("GOAL 1.1 le(?a, ?y.1)\nGOAL 1.2 le(?y.1, s(?b))\nOPEN 2\nOK 1")
    expect send("bo", "JOIN weak").starts_with("BOARD weak 1\nTHEOREM {weak}\nSTEP 1 ")
    expect send("bo", "APPLY 1.1 up").ends_with("OK 2")
    _ = receive("ann")
    expect send("ann", "APPLY 1.2 up") == """
      BLOCKER 2 bo 1.1 up ?b would have to equal s(_)
      REFUSED conflict the rule doesn't fit what was chosen on another branch
      """
    expect send("ann", "RETRACT 2").contains("\nUNSTEP 2\nUNSET ?y.1\nUNSET ?n.2\nGOAL ")
    expect send("ann", "APPLY 1.1 given.1") == """
      UPDATE 4 ann
      STEP 4 ann 1.1 given.1
      SET ?y.1 ?b
      UNGOAL 1.1
      GOAL 1.2 le(?b, s(?b))
      OPEN 1
      OK 4
      """

    finished = "\nFINISHED le(?a, s(?b)) IF le(?a, ?b)"
    expect send("ann", "APPLY 1.2 up").ends_with("{finished}\nOK 5")
    expect receive("bo").ends_with(finished)
    expect send("ann", "SHOW").contains("\nTREE   le(?a, ?b)  [step 4: given.1, by ann]\n")
  })
}

test "a hypothesis isn't a rule, and belongs to its own proof" {
  with_theorem(() => {
    expect send("ann", "APPLY root given.1") == "REFUSED mismatch s(_) would have to equal ?b"
    for name in ["given.2", "given.0", "given.01", "given.99999999999999999999", "given"] {
      expect send("ann", "APPLY root {name}") == "REFUSED missing there's no rule {name}"
    }

    carry_out(["THEOREM flip le(?b, ?a) IF le(?a, ?b)", "JOIN flip"])
    expect send("ann", "APPLY root given.1") == "REFUSED mismatch ?b would have to equal ?a"
    expect send("ann", "JOIN flip").ends_with("\nOPEN 1\nOK")

    carry_out(["PROVE plain le(?a, ?b)", "JOIN plain"])
    expect send("ann", "APPLY root given.1") == "REFUSED missing there's no rule given.1"
  })
}

test "a rule called given is told apart from a hypothesis" {
  with_server(() => {
    carry_out(["RULE given q IF p", "THEOREM both q IF p", "JOIN both"])
    expect send("ann", "APPLY root given").ends_with("\nOK 1")
    expect send("ann", "APPLY 1.1 given.1").ends_with("\nFINISHED q IF p\nOK 2")
    expect send("ann", "BASIS both") == "RULE given q IF p\nOK"
    expect send("ann", "WITHDRAW given") == "REFUSED used step 1 of both uses that rule"
  })
}

test "FINISHED gives every hypothesis, whether it was used twice or never" {
  with_theorem(() => {
    carry_out(["THEOREM twice le(?a, ?a) IF odd(?c), le(?a, ?a)", "JOIN twice"])
    carry_out(["APPLY root trans", "APPLY 1.1 given.2", "APPLY 1.2 given.2"])
    board = send("ann", "JOIN twice")
    expect board.ends_with("\nFINISHED le(?a, ?a) IF odd(?c), le(?a, ?a)\nOK")
    restart()
    expect send("bo", "JOIN twice") == board
  })
}

// The theorem is finished with steps 1, 4 and 5, and not yet published.
fn with_finished_theorem(scenario: fn()) {
  with_theorem(() => {
    expect send("ann", "PUBLISH weak") == "REFUSED unfinished the proof weak still has an open goal"
    carry_out([
      "APPLY root trans", "APPLY 1.1 up", "RETRACT 2", "APPLY 1.1 given.1", "APPLY 1.2 up",
    ])
    scenario()
  })
}

// The lemma `two` uses the lemma `weak`.
fn with_two_lemmas(scenario: fn()) {
  with_finished_theorem(() => {
    expect send("bo", "PUBLISH weak") == "OK"
    expect send("ann", "PUBLISH weak") == "REFUSED exists the name weak is in use"
    carry_out(["THEOREM two le(?k, s(s(?k)))", "JOIN two"])
    expect send("ann", "APPLY root weak")
      .contains("\nSET ?a.1 ?k\nSET ?b.1 s(?k)\nUNGOAL root\nGOAL 1.1 le(?k, s(?k))\n")
    expect send("ann", "APPLY 1.1 given.1") == "REFUSED missing there's no rule given.1"
    expect send("ann", "APPLY 1.1 up").ends_with("\nFINISHED le(?k, s(s(?k)))\nOK 2")
    expect send("ann", "PUBLISH two") == "OK"
    scenario()
  })
}

test "a published proof is locked, even after a power failure" {
  with_two_lemmas(() => {
    restart()
    expect send("ann", "RULES") == """
      RULE {trans}
      LEMMA two le(?k, s(s(?k)))
      RULE {up}
      LEMMA {weak}
      RULE zero le(z, ?n)
      OK
      """
    carry_out(["JOIN weak"])
    expect send("ann", "RETRACT 5") == "REFUSED used the lemma weak rests on that step"
    expect send("ann", "RETRACT 2") == "REFUSED retracted step 2 went when ann retracted step 2"
    expect send("ann", "RETRACT 9") == "REFUSED missing there's no step 9"
    expect send("ann", "WITHDRAW weak") == "REFUSED used step 1 of two uses that rule"
  })
}

test "a withdrawn lemma's proof stays finished, and can be changed and published again" {
  with_two_lemmas(() => {
    expect send("ann", "WITHDRAW two") == "OK"
    expect send("ann", "JOIN two").ends_with("\nFINISHED le(?k, s(s(?k)))\nOK")
    carry_out(["RETRACT 1", "WITHDRAW weak", "JOIN weak"])
    expect send("ann", "RETRACT 5").ends_with("\nGOAL 1.2 le(?b, s(?b))\nOPEN 1\nOK")
    expect send("ann", "APPLY 1.2 weak") == "REFUSED missing there's no rule weak"
    expect send("ann", "APPLY 1.2 up").ends_with("\nOK 7")
    expect send("ann", "PUBLISH weak") == "OK"
  })
}

// The finished proof `use` has one step, which applies a PROVE's lemma.
fn with_published_prove(scenario: fn()) {
  with_server(() => {
    carry_out(["RULE pair pair(?m, s(?n))", "PROVE some pair(?n, ?w)", "JOIN some"])
    expect send("ann", "APPLY root pair").ends_with("\nFINISHED pair(?n, s(?n.1))\nOK 1")
    carry_out(["PUBLISH some", "PROVE use pair(a, s(b))", "JOIN use"])
    expect send("ann", "APPLY root some")
      .ends_with("\nSET ?1.1 a\nSET ?2.1 b\nUNGOAL root\nFINISHED pair(a, s(b))\nOK 1")
    scenario()
  })
}

test "a supplied rule that shares a proof's name is no lemma, and locks nothing" {
  with_published_prove(() => {
    carry_out(["RULE use false"])
    expect send("ann", "RULES")
      == "RULE pair pair(?m, s(?n))\nLEMMA some pair(?1, s(?2))\nRULE use false\nOK"
    expect send("ann", "PUBLISH use") == "REFUSED exists the name use is in use"
    expect send("ann", "PUBLISH nothing") == "REFUSED missing there's no proof nothing"
    carry_out(["RETRACT 1"])

    // Nor is one that says just what a withdrawn lemma did.
    carry_out(["WITHDRAW some", "RULE some pair(?1, s(?2))", "JOIN some", "RETRACT 1"])
    expect not send("ann", "RULES").contains("LEMMA")
  })
}

test "the deepest theorem and its lemma survive a power failure" {
  with_server(() => {
    deep = "{"s(".repeat(99)}?n{")".repeat(99)}"
    carry_out(["THEOREM deep {deep} IF {deep}", "JOIN deep", "APPLY root given.1", "PUBLISH deep"])
    restart()
    expect send("bo", "RULES") == "LEMMA deep {deep} IF {deep}\nOK"
    expect send("bo", "JOIN deep").ends_with("\nFINISHED {deep} IF {deep}\nOK")
  })
}

test "a proof with no steps rests on nothing" {
  with_theorem(() => { expect send("bo", "BASIS weak") == "OK" })
}

test "BASIS lists what a proof's present steps rest on, through its lemmas" {
  with_two_lemmas(() => {
    basis = "RULE {trans}\nRULE {up}\nLEMMA {weak}\nOK"
    expect send("bo", "BASIS two") == basis
    restart()
    expect send("bo", "BASIS two") == basis

    carry_out(["WITHDRAW two", "JOIN two", "RETRACT 2"])
    expect send("bo", "BASIS two") == basis
    carry_out(["RETRACT 1"])
    expect send("bo", "BASIS two") == "OK"
    expect send("bo", "BASIS nothing") == "REFUSED missing there's no proof nothing"
    expect send("bo", "BASIS up") == "REFUSED missing there's no proof up"
  })
}

test "BASIS doesn't take a supplied rule for the proof that shares its name" {
  with_published_prove(() => {
    carry_out(["RULE use false"])
    expect send("bo", "BASIS use") == "RULE pair pair(?m, s(?n))\nLEMMA some pair(?1, s(?2))\nOK"
    carry_out(["PROVE other false", "JOIN other", "APPLY root use"])
    expect send("bo", "BASIS other") == "RULE use false\nOK"
    carry_out(["PROVE pair ?x", "JOIN pair", "APPLY root pair"])
    expect send("bo", "BASIS pair") == "RULE pair pair(?m, s(?n))\nOK"
  })
}

test "BASIS has the order that RULES has" {
  with_server(() => {
    carry_out(["PROVE all p", "JOIN all"])
    for at, name in ["≤", "b", "a10", "𝔸", "a9", "B", "a", "ａ", "é", "+", "given"] {
      goal: Text = if at == 0 { "root" } else { "{at}.1" }
      carry_out(["RULE {name} p IF p", "APPLY {goal} {name}"])
    }

    expect send("bo", "BASIS all") == send("bo", "RULES")
  })
}

test "a proof is either published or reopened, when two members try both at once" {
  with_finished_theorem(() => {
    (retraction, publication) = race("RETRACT 5", "PUBLISH weak")
    if publication == "OK" {
      expect retraction.starts_with("REFUSED used ")
    } else {
      expect publication.starts_with("REFUSED unfinished ") and retraction.ends_with("\nOPEN 1\nOK")
    }

    expect send("bo", "RULES").contains("LEMMA") == (publication == "OK")
  })
}

test "a name goes to either a lemma or a supplied rule, when two members try both at once" {
  with_finished_theorem(() => {
    (publication, supply) = race("PUBLISH weak", "RULE weak false")
    is_lemma = publication == "OK"
    expect [publication, supply].sorted() == ["OK", "REFUSED exists the name weak is in use"]
    expect send("bo", "RULES").contains(if is_lemma { "LEMMA weak le(" } else { "RULE weak false" })
    expect send("ann", "RETRACT 5").starts_with("REFUSED used ") == is_lemma
  })
}

test "a lemma is either used or withdrawn, when two members try both at once" {
  with_finished_theorem(() => {
    carry_out(["PUBLISH weak", "PROVE user le(z, s(z))", "JOIN user"])
    (step, withdrawal) = race("APPLY root weak", "WITHDRAW weak")
    if step.ends_with("\nOK 1") {
      expect withdrawal == "REFUSED used step 1 of user uses that rule"
    } else {
      expect step == "REFUSED missing there's no rule weak" and withdrawal == "OK"
    }
  })
}

test "whatever fails, a lemma and its lock come and go together, and a confirmed change is kept" {
  publishes = each(true, false)
  with_finished_theorem(() => {
    if not publishes { carry_out(["PUBLISH weak"]) }
    reply = simulate(() => send("ann", if publishes { "PUBLISH weak" } else { "WITHDRAW weak" }))

    sign_in_after_faults("cy")
    rules = send("cy", "RULES")
    is_lemma = rules.contains("\nLEMMA {weak}\n")
    expect rules.ends_with("\nOK") and not rules.contains("RULE weak")
    expect if is_lemma == publishes { not reply.contains("REFUSED") } else { reply != "OK" }
    expect send("cy", "JOIN weak").contains("\nFINISHED ")
    expect send("cy", "RETRACT 5").starts_with("REFUSED used ") == is_lemma
  })
}

// ## Dropping a proof

const unjoined = "REFUSED unjoined JOIN a proof first"

test "a mistyped theorem can be dropped, and its name used again" {
  with_server(() => {
    expect send("ann", "THEOREM weak le(?a, s(?c)) IF le(?a, ?b)") == "OK"
    expect send("ann", "DROP weak") == "OK"
    expect send("ann", "PROOFS") == "OK"
    for command in ["JOIN", "BASIS", "PUBLISH", "DROP"] {
      expect send("ann", "{command} weak") == "REFUSED missing there's no proof weak"
    }

    expect send("ann", "THEOREM {weak}") == "OK"
  })
}

// Ann and Bo have joined `try`, where step 1 stands and step 2 was retracted.
fn with_false_start(scenario: fn()) {
  with_theorem(() => {
    carry_out(["PROVE try le(z, s(z))", "JOIN try"])
    expect send("bo", "JOIN try").ends_with("\nOK")
    expect send("ann", "APPLY root trans").ends_with("\nOK 1")
    expect send("ann", "APPLY 1.1 up").ends_with("\nOK 2")
    expect send("ann", "RETRACT 2").ends_with("\nOK")
    expect receive("bo").contains("UPDATE 3 ann\n")
    scenario()
  })
}

test "everyone at a dropped proof is told once and unjoined, and nobody else is" {
  with_false_start(() => {
    sign_in("cy")
    expect send("cy", "JOIN try").ends_with("OK") and send("cy", "JOIN weak").ends_with("OK")

    expect send("bo", "DROP try") == "DROPPED try bo\nOK"
    expect receive("ann") == "DROPPED try bo"
    for request in ["SHOW", "APPLY 1.1 up", "RETRACT 1"] {
      expect send("ann", request) == unjoined and send("bo", request) == unjoined
    }

    expect send("cy", "SHOW") == "TREE le(?a, s(?b))  [open: root]\nOK"
  })
}

test "a dropped proof's rules stay, and can then be withdrawn" {
  with_false_start(() => {
    expect send("ann", "WITHDRAW trans") == "REFUSED used step 1 of try uses that rule"
    carry_out(["DROP try"])
    expect send("ann", "RULES") == "RULE {trans}\nRULE {up}\nRULE zero le(z, ?n)\nOK"
    expect send("ann", "WITHDRAW trans") == "OK"
  })
}

test "a new proof of a dropped one's name starts clean, and can be dropped for good from elsewhere" {
  with_false_start(() => {
    expect send("bo", "DROP try") == "DROPPED try bo\nOK"
    expect send("ann", "PROVE try le(z, z)") == "DROPPED try bo\nOK"
    expect send("ann", "JOIN try") == "BOARD try 0\nGOAL root le(z, z)\nOPEN 1\nOK"
    expect send("ann", "RETRACT 2") == "REFUSED missing there's no step 2"
    expect send("ann", "APPLY root zero").ends_with("\nFINISHED le(z, z)\nOK 1")

    expect send("bo", "JOIN weak").starts_with("BOARD weak 0\n")
    expect send("bo", "DROP try") == "OK"
    expect receive("ann") == "DROPPED try bo"
    expect send("bo", "SHOW") == "TREE le(?a, s(?b))  [open: root]\nOK"

    restart()
    expect send("ann", "PROOFS") == "PROOF weak\nOK"
    expect send("ann", "JOIN try") == "REFUSED missing there's no proof try"
  })
}

test "a bad DROP removes nothing" {
  with_theorem(() => {
    expect send("ann", "DROP") == "REFUSED syntax expected a name, at column 5"
    expect send("ann", "DROP weak try").starts_with("REFUSED syntax ")
    expect send("ann", "DROP up") == "REFUSED missing there's no proof up"
    expect send("ann", "PROOFS") == "PROOF weak\nOK"
    expect send("ann", "RULES") == "RULE {trans}\nRULE {up}\nRULE zero le(z, ?n)\nOK"
  })
}

test "a published proof can't be dropped until its lemma is withdrawn" {
  with_two_lemmas(() => {
    rules = send("ann", "RULES")
    for name in ["weak", "two"] {
      expect send("ann", "DROP {name}") == "REFUSED used the lemma {name} rests on that proof"
    }

    expect send("ann", "RULES") == rules
    expect send("ann", "BASIS two") == "RULE {trans}\nRULE {up}\nLEMMA {weak}\nOK"
    carry_out(["WITHDRAW two", "DROP two", "WITHDRAW weak", "DROP weak"])
    expect send("ann", "PROOFS") == "OK"
  })
}

test "a supplied rule that shares a proof's name neither keeps it nor goes with it" {
  with_theorem(() => {
    carry_out(["THEOREM {up}", "JOIN up", "APPLY root up"])
    expect send("ann", "DROP up") == "DROPPED up ann\nOK"
    expect send("ann", "RULES").contains("\nRULE {up}\n")
  })
}

test "a request that a drop overtakes doesn't reach the next proof of that name" {
  request = each("APPLY root zero", "RETRACT 1")
  with_false_start(() => {
    sign_in("cy")
    set_disk_fault(:slow(1s))
    for (member, change) in [("bo", "DROP try"), ("cy", "PROVE try le(z, z)")] {
      expect write_bytes(member, "{change}\n", 200ms).bytes().is_empty()
    }

    expect write_bytes("ann", "{request}\n", 200ms).bytes().is_empty()
    wait(10s)
    expect receive("ann") == "DROPPED try bo\n{unjoined}"
    expect send("ann", "JOIN try") == "BOARD try 0\nGOAL root le(z, z)\nOPEN 1\nOK"
  })
}

test "a member who joins while a drop is being saved is told of it" {
  with_false_start(() => {
    sign_in("cy")
    set_disk_fault(:slow(1s))
    expect write_bytes("bo", "DROP try\n", 200ms).bytes().is_empty()
    expect send("cy", "JOIN try").starts_with("BOARD try 3\n")
    wait(10s)
    expect receive("cy") == "DROPPED try bo"
  })
}

test "a member who is behind is told who dropped their proof, whatever has had its name since" {
  (request, reply) =
    each(("SHOW", unjoined), ("JOIN long", "BOARD long 0\nGOAL root p\nOPEN 1\nOK"))
  with_server(() => {
    carry_out([
      "RULE again ?p IF ?p",
      "PROVE long f({"abcdefghijklmnopqrstuvwxyz, ".repeat(140)}z)",
    ])
    expect send("bo", "JOIN long").ends_with("OK")
    carry_out(["JOIN long", "APPLY root again"])
    for step in 1..30 { carry_out(["APPLY {step}.1 again"]) }

    carry_out(["DROP long", "PROVE long p"])
    sign_in("cy")
    for _ in 0..3 {
      expect send("cy", "DROP long") == "OK" and send("cy", "PROVE long p") == "OK"
    }

    backlog = send("bo", request)
    expect not backlog.contains("STEP 30 ") and backlog.count("DROPPED") == 1
    expect backlog.ends_with("\nOPEN 1\nDROPPED long ann\n{reply}")
  })
}

test "of two members who drop a proof at once, one is refused, and both are told who did" {
  with_false_start(() => {
    (first, second) = race("DROP try", "DROP try")
    (winner, won, lost) = if first.ends_with("OK") {
      ("ann", first, second)
    } else {
      ("bo", second, first)
    }

    expect won == "DROPPED try {winner}\nOK"
    expect lost == "DROPPED try {winner}\nREFUSED missing there's no proof try"
  })
}

test "a step that races with a drop is never left behind" {
  with_false_start(() => {
    (step, dropping) = race("APPLY 1.1 up", "DROP try")
    expect dropping.ends_with("DROPPED try bo\nOK")
    expect step.contains("\nOK 4") or step == "DROPPED try bo\n{unjoined}"
    expect (step + receive("ann")).count("DROPPED try bo") == 1
    expect send("ann", "WITHDRAW up") == "OK"
  })
}

test "a proof is either published or dropped, when two members try both at once" {
  with_finished_theorem(() => {
    (publication, dropping) = race("PUBLISH weak", "DROP weak")
    if publication == "OK" {
      expect dropping == "REFUSED used the lemma weak rests on that proof"
    } else {
      expect publication == "DROPPED weak bo\nREFUSED missing there's no proof weak"
      expect dropping == "OK"
    }

    expect send("bo", "RULES").contains("LEMMA") == (publication == "OK")
    expect send("bo", "PROOFS").contains("weak") == (publication == "OK")
  })
}

test "whatever fails, a drop is all or nothing, and one that anyone was told of is kept" {
  with_false_start(() => {
    board = send("ann", "JOIN try")
    (reply, news) = simulate(() => (send("bo", "DROP try"), receive("ann")))

    sign_in_after_faults("cy")
    if send("cy", "PROOFS") == "PROOF weak\nOK" {
      expect not reply.contains("REFUSED")
      expect send("cy", "WITHDRAW trans") == "OK" and send("cy", "PROVE try p") == "OK"
      expect send("cy", "JOIN try") == "BOARD try 0\nGOAL root p\nOPEN 1\nOK"
      expect send("cy", "RETRACT 2") == "REFUSED missing there's no step 2"
    } else {
      expect not reply.contains("OK") and not (reply + news).contains("DROPPED")
      expect send("cy", "JOIN try") == board
      expect send("cy", "RETRACT 2").starts_with("REFUSED retracted ")
    }
  })
}

test "a drop that can't be saved unjoins nobody, and they're told of the one that can" {
  (fault, word) =
    each((scenarios.DiskFault.full, "REFUSED down "), (scenarios.DiskFault.error, "UNSURE "))
  with_false_start(() => {
    carry_out(["DROP weak", "JOIN try"])
    set_disk_fault(fault)
    expect send("bo", "DROP try").starts_with(word)
    set_disk_fault(:ok)
    wait(1m)
    expect send("ann", "APPLY 1.1 up").starts_with("UPDATE 4 ann\n")
    expect send("bo", "DROP try").ends_with("\nDROPPED try bo\nOK")
    expect receive("ann") == "DROPPED try bo"
  })
}

// ## What a name may hold

test "an operator that's written against an unknown is refused" {
  with_server(() => {
    for (request, fault) in [
      ("RULE succ lt(?n, ?n+1)", "`+`, at column 20"),
      ("RULE nonneg ?n≥0", "`≥`, at column 15"),
      ("PROVE sq ge(?x², 0)", "`²`, at column 15"),
      ("THEOREM fact p IF gt(?n!, 0)", "`!`, at column 24"),
    ] {
      expect send("ann", request) == "REFUSED syntax an unknown can't hold {fault}"
    }

    expect send("ann", "RULES") == "OK" and send("ann", "PROOFS") == "OK"
  })
}

test "other names may have operators, and an unknown may have primes, subscripts and any script" {
  with_server(() => {
    carry_out(["RULE n<n+1 <(?n, +(?n, 1))", "RULE names p(?x', ?x′, ?x_1, ?x₁, ?α, ?名, ?1, ?2n)"])
    carry_out(["PROVE five <(5, 0)", "JOIN five"])
    expect send("ann", "APPLY root n<n+1").starts_with("REFUSED mismatch ")
    carry_out(["PROVE six <(5, +(5, 1))", "JOIN six"])
    expect send("ann", "APPLY root n<n+1").ends_with("\nFINISHED <(5, +(5, 1))\nOK 1")
  })
}

test "a name with an invisible character is refused" {
  with_theorem(() => {
    (rules, proofs) = (send("ann", "RULES"), send("ann", "PROOFS"))
    for (request, code, column) in [
      ("RULE refl eq(?x, ?x\u{200b})", "U+200B", 20),
      ("PROVE t le(z\u{200b}, z)", "U+200B", 13),
      ("THEOREM t\u{feff} p", "U+FEFF", 10),
      ("RULE r p(?x\u{3164})", "U+3164", 12),
      ("RULE r p(?x\u{fe0f})", "U+FE0F", 12),
    ] {
      expect send("ann", request)
        == "REFUSED syntax a name can't hold the invisible character {code}, at column {column}"
    }

    expect send("ann", "RULES") == rules and send("ann", "PROOFS") == proofs
  })
}

test "an invisible character is reported before any other fault, and a dot doesn't end an unknown" {
  with_server(() => {
    for (request, fault) in [
      (
        "RULE r p(?n+1, z\u{200b})",
        "a name can't hold the invisible character U+200B, at column 17",
      ),
      ("RULE r p(?n+1, z)", "an unknown can't hold `+`, at column 12"),
      ("RULE r p(?n.3)", "an unknown can't hold `.`, at column 12"),
    ] {
      expect send("ann", request) == "REFUSED syntax {fault}"
    }
  })
}

test "names that only look related are different" {
  with_server(() => {
    carry_out(["RULE latin p(a)", "PROVE alike p(\u{430})", "JOIN alike"])
    expect send("ann", "APPLY root latin") == "REFUSED mismatch \u{430} would have to equal a"

    carry_out(["RULE twice pair(?n, ?2n)", "PROVE apart pair(a, b)", "JOIN apart"])
    expect send("ann", "APPLY root twice")
      .ends_with("\nSET ?2n.1 b\nSET ?n.1 a\nUNGOAL root\nFINISHED pair(a, b)\nOK 1")
  })
}

// ## Copying the rules

test "a rule is refused if its line in RULES would be too long to send back" {
  with_server(() => {
    longest = "a IF {"a,".repeat(1_361)}a"
    expect send("ann", "RULE w {longest}") == "OK"
    line: Text = send("ann", "RULES").trim_suffix("\nOK")
    expect line.size == 4_096
    expect send("ann", "RULE ww {longest}")
      == "REFUSED large the rule's line in RULES would be over 4096 bytes"
    expect send("ann", "RULE w {longest},a") == "REFUSED exists the name w is in use"
    expect send("ann", "THEOREM ww {longest},a") == "OK"

    for ending in ["", "\r"] {
      carry_out(["WITHDRAW w", line + ending])
      expect send("ann", "RULES") == "{line}\nOK"
    }
  })
}

// ## Goals that never were

test "only a goal that a removed step really had is retracted, even after a power failure" {
  with_server(() => {
    carry_out(["RULE {trans}", "RULE {up}", "PROVE try le(z, s(z))", "JOIN try"])
    expect send("ann", "APPLY root trans").ends_with("\nOK 1")
    expect send("ann", "APPLY 1.1 up").ends_with("\nOK 2")
    carry_out(["RETRACT 1"])

    for _ in 0..2 {
      for (request, reply) in [
        ("APPLY 1.1 up", "REFUSED retracted goal 1.1 went when ann retracted step 1"),
        ("APPLY 1.2 up", "REFUSED retracted goal 1.2 went when ann retracted step 1"),
        ("RETRACT 2", "REFUSED retracted step 2 went when ann retracted step 1"),
        ("APPLY 1.3 up", "REFUSED missing there's no goal 1.3"),
        ("APPLY 2.1 up", "REFUSED missing there's no goal 2.1"),
      ] {
        expect send("ann", request) == reply
      }

      restart()
      carry_out(["JOIN try", "WITHDRAW trans", "RULE trans p IF p, p, p"])
    }
  })
}
