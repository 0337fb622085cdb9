// Applying rules to goals, and what members are sent of that.
import tasks
import server/scenarios { close, set_disk_fault, wait, write_bytes }
import ../main {
  carry_out_quietly, race, receive, restart, send, send_together, sign_in, sign_in_after_faults,
  with_server, with_two_branches,
}

with scenarios

test "two members finish a proof, which is still there after a power failure" {
  with_two_branches(() => {
    expect send("bo", "APPLY 1.2 positive").ends_with("OK 2")
    expect send("ann", "APPLY 1.1 even2").ends_with("OK 3")
    expect receive("bo").ends_with("GOAL 3.1 even(?n.3)\nOPEN 1")
    expect send("ann", "APPLY 3.1 even0").ends_with("OK 4")

    restart()
    sign_in("cy")
    expect send("cy", "PROOFS") == "PROOF demo\nOK"
    expect send("cy", "JOIN demo") == """
      BOARD demo 4
      STEP 1 ann root split
      STEP 2 bo 1.2 positive
      STEP 3 ann 1.1 even2
      STEP 4 ann 3.1 even0
      SET ?x s(s(z))
      SET ?p.1 even(s(s(z)))
      SET ?q.1 positive(s(s(z)))
      SET ?n.2 s(z)
      SET ?n.3 z
      FINISHED and(even(s(s(z))), positive(s(s(z))))
      OK
      """
  })
}

test "everyone at a proof is sent a step's goals and substitutions, and nobody else is" {
  with_two_branches(() => {
    sign_in("cy")
    expect send("cy", "PROVE other even(?x)") == "OK"
    expect send("cy", "JOIN demo").ends_with("OK") and send("cy", "JOIN other").ends_with("OK")

    update = """
      UPDATE 2 bo
      STEP 2 bo 1.2 positive
      SET ?x s(?n.2)
      SET ?p.1 even(s(?n.2))
      SET ?q.1 positive(s(?n.2))
      UNGOAL 1.2
      GOAL 1.1 even(s(?n.2))
      OPEN 1
      """
    expect send("bo", "APPLY 1.2 positive") == "{update}\nOK 2"
    expect receive("ann") == update
    expect receive("cy") == ""
  })
}

test "a member who stops reading holds nobody up, and then gets the whole board" {
  with_server(() => {
    carry_out_quietly([
      "RULE again ?p IF ?p",
      "PROVE long f({"abcdefghijklmnopqrstuvwxyz, ".repeat(140)}z)",
    ])
    for member in ["ann", "bo"] { expect send(member, "JOIN long").ends_with("OK") }
    expect send("ann", "APPLY root again").ends_with("OK 1")
    for step in 1..60 {
      expect send("ann", "APPLY {step}.1 again").ends_with("OK {step + 1}")
    }

    backlog = receive("bo")
    expect backlog.starts_with("UPDATE 1 ann\n")
    expect backlog.ends_with(send("ann", "JOIN long").trim_suffix("\nOK"))
  })
}

test "a proof is shown as a tree" {
  with_two_branches(() => {
    expect send("bo", "APPLY 1.1 even2").ends_with("OK 2")
    expect send("bo", "SHOW") == """
      TREE and(even(s(s(?n.2))), positive(s(s(?n.2))))  [step 1: split, by ann]
      TREE   even(s(s(?n.2)))  [step 2: even2, by bo]
      TREE     even(?n.2)  [open: 2.1]
      TREE   positive(s(s(?n.2)))  [open: 1.2]
      OK
      """
  })
}

// ## Refusals

test "a refused request is told why, and changes nothing" {
  with_two_branches(() => {
    board = send("ann", "JOIN demo")
    for (request, reply) in [
      ("PROVE demo true", "REFUSED exists the name demo is in use"),
      ("JOIN other", "REFUSED missing there's no proof other"),
      ("APPLY 1.1 odd1", "REFUSED missing there's no rule odd1"),
      ("APPLY 1.3 even0", "REFUSED missing there's no goal 1.3"),
      ("APPLY 0.0 split", "REFUSED syntax expected a number from 1 up, at column 7"),
      (
        "APPLY 99999999999999999999.1 split",
        "REFUSED syntax expected a number from 1 up, at column 7",
      ),
      (
        "APPLY 1.2 even0",
        "BLOCKER 1 ann root split positive(_) would have to equal even(_)\nREFUSED mismatch the rule doesn't fit the goal that its own branch led to",
      ),
      (
        "APPLY root split",
        "BLOCKER 1 ann root split it closed that goal\nREFUSED taken the goal is closed",
      ),
    ] {
      expect send("ann", request) == reply
    }

    expect send("ann", "JOIN demo") == board
    sign_in("cy")
    expect send("cy", "APPLY 1.1 even0") == "REFUSED unjoined JOIN a proof first"
  })
}

test "a step that would set an unknown to an expression containing itself is refused" {
  with_server(() => {
    carry_out_quietly(["RULE refl eq(?a, ?a)", "PROVE loop eq(?x, s(?x))"])
    expect send("ann", "JOIN loop").ends_with("OK")
    expect send("ann", "APPLY root refl")
      == "REFUSED mismatch ?x would have to equal s(?x), which contains it"
  })
}

// Either step makes a hundred copies of something, so together they make ten thousand.
test "a step that's only too large because of another branch is told whose step that was" {
  hundred = "f({"?u, ".repeat(99)}?u)"
  (first, second) = each(("1.1 p", "1.2 q"), ("1.2 q", "1.1 p"))
  with_server(() => {
    carry_out_quietly([
      "RULE split all(?a, ?b, ?c) IF ?a, ?b, ?c",
      "RULE p p({hundred})",
      "RULE q q(?u, {hundred})",
      "RULE r r",
      "PROVE demo all(p(?x), q(?x, ?y), r)",
    ])

    for member in ["ann", "bo"] { expect send(member, "JOIN demo").ends_with("OK") }
    expect send("ann", "APPLY root split").ends_with("OK 1")
    expect send("bo", "APPLY {first}").ends_with("OK 2")
    expect send("ann", "APPLY 1.3 r").ends_with("OK 3")
    expect send("ann", "APPLY {second}") == """
      BLOCKER 2 bo {first} the proof would grow too large
      REFUSED large the proof's expressions would grow too large
      """
    expect send("ann", "RETRACT 2").ends_with("OK")
    expect send("ann", "APPLY {second}").ends_with("OK 5")
  })
}

test "a step that clashes with another branch is told of it, even if it's also too large" {
  hundred = "f({"?u, ".repeat(99)}?u)"
  with_server(() => {
    carry_out_quietly([
      "RULE split all(?a, ?b, ?c) IF ?a, ?b, ?c",
      "RULE p p({hundred})",
      "RULE q q(?u, {hundred}, b)",
      "RULE r r(a)",
      "PROVE demo all(p(?x), q(?x, ?y, ?z), r(?z))",
    ])

    expect send("ann", "JOIN demo").ends_with("OK")
    for at, move in ["root split", "1.3 r", "1.1 p"] {
      expect send("ann", "APPLY {move}").ends_with("\nOK {at + 1}")
    }

    expect send("ann", "APPLY 1.2 q") == """
      BLOCKER 2 ann 1.3 r b would have to equal a
      REFUSED conflict the rule doesn't fit what was chosen on another branch
      """
  })
}

// ## At the same time

test "of two members who take one goal at once, one is refused, after being sent the other's step" {
  with_two_branches(() => {
    (first, second) = race("APPLY 1.1 even0", "APPLY 1.1 even0")
    (winner, won, lost) = if first.ends_with("OK 2") {
      ("ann", first, second)
    } else {
      ("bo", second, first)
    }

    expect won.ends_with("\nOK 2")
    expect lost
      == won.trim_suffix("OK 2")
        + "BLOCKER 2 {winner} 1.1 even0 it closed that goal\nREFUSED taken the goal is closed"
  })
}

test "of two steps in flight that can't both stand, the second is refused and names the first" {
  with_two_branches(() => {
    (zero, positive) = race("APPLY 1.1 even0", "APPLY 1.2 positive")
    (accepted, refused, blocker) = if zero.ends_with("OK 2") {
      (zero, positive, "2 ann 1.1 even0 s(_) would have to equal z")
    } else {
      (positive, zero, "2 bo 1.2 positive z would have to equal s(_)")
    }

    expect accepted.ends_with("\nOK 2")
    expect refused
      == accepted.trim_suffix("OK 2")
        + "BLOCKER {blocker}\nREFUSED conflict the rule doesn't fit what was chosen on another branch"
  })
}

test "a refusal waits for the step that it names to be saved" {
  with_two_branches(() => {
    set_disk_fault(:slow(1s))
    (_, reply) = tasks.all(
      () => send("ann", "APPLY 1.1 even0"),
      () => {
        wait(200ms)
        send("bo", "APPLY 1.1 even2")
      },
    )
    expect reply.starts_with("UPDATE 2 ann\n")
      and reply.ends_with("REFUSED taken the goal is closed")
  })
}

// ## When something fails

// This runs many times, with a crash, a power loss or a disk fault at each write in turn.
test "whatever fails, a step that anyone was told of is kept, and a refused one isn't" {
  with_two_branches(() => {
    (reply, news) = simulate(() => (send("ann", "APPLY 1.1 even0"), receive("bo")))

    sign_in_after_faults("cy")
    board = send("cy", "JOIN demo")
    was_saved = board.starts_with("BOARD demo 2\n") and board.contains("SET ?x z\n")
    was_dropped = board.starts_with("BOARD demo 1\n") and not board.contains("SET ?x")
    was_told = reply.contains("STEP 2") or reply.contains("OK") or news.contains("STEP 2")
    expect (was_saved and not reply.contains("REFUSED")) or (was_dropped and not was_told)
  })
}

test "whatever fails, a step that a refusal names is kept" {
  with_two_branches(() => {
    (zero, positive) = simulate(() => send_together("APPLY 1.1 even0", "APPLY 1.2 positive"))

    sign_in_after_faults("cy")
    board = send("cy", "JOIN demo")
    expect board.ends_with("\nOK") and not board.contains("STEP 3")
    expect not zero.contains("BLOCKER") or board.contains("STEP 2 bo 1.2 positive\n")
    expect not positive.contains("BLOCKER") or board.contains("STEP 2 ann 1.1 even0\n")
  })
}

test "a step whose author is cut off during its save is kept, and sent to one who joins meanwhile" {
  with_two_branches(() => {
    set_disk_fault(:slow(2s))
    expect write_bytes("ann", "APPLY 1.1 even0\n", 200ms).bytes().is_empty()
    close("ann")

    sign_in("cy")
    expect send("cy", "JOIN demo").starts_with("BOARD demo 1\n")
    wait(5s)
    expect receive("cy").starts_with("UPDATE 2 ann\nSTEP 2 ann 1.1 even0\nSET ?x z\n")
  })
}
