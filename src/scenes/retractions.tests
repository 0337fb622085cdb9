// Retracting steps, and asking for one that has gone.
import server/scenarios
import ../main {
  carry_out, race, receive, restart, send, sign_in, trans, up, with_server, with_two_branches,
}

with scenarios

test "a retraction takes the steps that stood on it, and the substitutions that only they required" {
  with_two_branches(() => {
    expect send("ann", "APPLY 1.1 even2").ends_with("OK 2")
    expect send("ann", "APPLY 2.1 even0").ends_with("OK 3")
    expect send("ann", "APPLY 1.2 positive")
      .ends_with("FINISHED and(even(s(s(z))), positive(s(s(z))))\nOK 4")
    _ = receive("bo")

    update = """
      UPDATE 5 bo
      UNSTEP 2
      UNSTEP 3
      UNSET ?n.2
      UNSET ?n.4
      SET ?x s(?n.4)
      SET ?p.1 even(s(?n.4))
      SET ?q.1 positive(s(?n.4))
      GOAL 1.1 even(s(?n.4))
      OPEN 1
      """
    expect send("bo", "RETRACT 2") == "{update}\nOK"
    expect send("ann", "APPLY 2.1 even2")
      == "{update}\nREFUSED retracted goal 2.1 went when bo retracted step 2"
    expect send("ann", "RETRACT 3") == "REFUSED retracted step 3 went when bo retracted step 2"
    expect send("ann", "RETRACT 5") == "REFUSED missing there's no step 5"

    board = send("ann", "JOIN demo")
    restart()
    sign_in("cy")
    expect send("cy", "JOIN demo") == board
    expect send("cy", "APPLY 1.1 even2").ends_with("OK 6")
  })
}

test "only a goal that a removed step really had is retracted, even after a power failure" {
  with_server(() => {
    carry_out(["RULE {trans}", "RULE {up}", "PROVE try le(z, s(z))", "JOIN try"])
    expect send("ann", "APPLY root trans").ends_with("\nOK 1")
    expect send("ann", "APPLY 1.1 up").ends_with("\nOK 2")
    carry_out(["RETRACT 1"])

    for _ in 0..2 {
      for (request, reply) in [
        ("APPLY 1.1 up", "REFUSED retracted goal 1.1 went when ann retracted step 1"),
        ("APPLY 1.2 up", "REFUSED retracted goal 1.2 went when ann retracted step 1"),
        ("RETRACT 2", "REFUSED retracted step 2 went when ann retracted step 1"),
        ("APPLY 1.3 up", "REFUSED missing there's no goal 1.3"),
        ("APPLY 2.1 up", "REFUSED missing there's no goal 2.1"),
      ] {
        expect send("ann", request) == reply
      }

      restart()
      carry_out(["JOIN try", "WITHDRAW trans", "RULE trans p IF p, p, p"])
    }
  })
}

test "a step that races with the retraction of its branch is never left behind" {
  with_two_branches(() => {
    (step, retraction) = race("APPLY 1.1 even0", "RETRACT 1")
    expect retraction.ends_with("\nOK")
    expect step.contains("\nOK 2") or step.ends_with("went when bo retracted step 1")
    revision = if step.contains("\nOK 2") { 3 } else { 2 }
    expect send("ann", "JOIN demo")
      .ends_with("BOARD demo {revision}\nGOAL root and(even(?x), positive(?x))\nOPEN 1\nOK")
  })
}
