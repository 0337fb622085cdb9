// Dropping a proof, and who is told of it.
import server/scenarios { set_disk_fault, wait, write_bytes }
import ../main {
  carry_out, race, receive, restart, send, sign_in, sign_in_after_faults, trans, up, weak,
  with_finished_theorem, with_server, with_theorem, with_two_lemmas,
}

with scenarios

const unjoined = "REFUSED unjoined JOIN a proof first"

// Ann and Bo have joined `try`, where step 1 stands and step 2 was retracted.
fn with_false_start(scenario: fn()) {
  with_theorem(() => {
    carry_out(["PROVE try le(z, s(z))", "JOIN try"])
    expect send("bo", "JOIN try").ends_with("\nOK")
    expect send("ann", "APPLY root trans").ends_with("\nOK 1")
    expect send("ann", "APPLY 1.1 up").ends_with("\nOK 2")
    expect send("ann", "RETRACT 2").ends_with("\nOK")
    expect receive("bo").contains("UPDATE 3 ann\n")
    scenario()
  })
}

test "a mistyped theorem can be dropped, and its name used again" {
  with_server(() => {
    expect send("ann", "THEOREM weak le(?a, s(?c)) IF le(?a, ?b)") == "OK"
    expect send("ann", "DROP weak") == "OK"
    expect send("ann", "PROOFS") == "OK"
    for command in ["JOIN", "BASIS", "PUBLISH", "DROP"] {
      expect send("ann", "{command} weak") == "REFUSED missing there's no proof weak"
    }

    expect send("ann", "THEOREM {weak}") == "OK"
  })
}

test "everyone at a dropped proof is told once and unjoined, and nobody else is" {
  with_false_start(() => {
    sign_in("cy")
    expect send("cy", "JOIN try").ends_with("OK") and send("cy", "JOIN weak").ends_with("OK")

    expect send("bo", "DROP try") == "DROPPED try bo\nOK"
    expect receive("ann") == "DROPPED try bo"
    for request in ["SHOW", "APPLY 1.1 up", "RETRACT 1"] {
      expect send("ann", request) == unjoined and send("bo", request) == unjoined
    }

    expect send("cy", "SHOW") == "TREE le(?a, s(?b))  [open: root]\nOK"
  })
}

test "a dropped proof's rules stay, and can then be withdrawn" {
  with_false_start(() => {
    expect send("ann", "WITHDRAW trans") == "REFUSED used step 1 of try uses that rule"
    carry_out(["DROP try"])
    expect send("ann", "RULES") == "RULE {trans}\nRULE {up}\nRULE zero le(z, ?n)\nOK"
    expect send("ann", "WITHDRAW trans") == "OK"
  })
}

test "a new proof of a dropped one's name starts clean, and can be dropped for good from elsewhere" {
  with_false_start(() => {
    expect send("bo", "DROP try") == "DROPPED try bo\nOK"
    expect send("ann", "PROVE try le(z, z)") == "DROPPED try bo\nOK"
    expect send("ann", "JOIN try") == "BOARD try 0\nGOAL root le(z, z)\nOPEN 1\nOK"
    expect send("ann", "RETRACT 2") == "REFUSED missing there's no step 2"
    expect send("ann", "APPLY root zero").ends_with("\nFINISHED le(z, z)\nOK 1")

    expect send("bo", "JOIN weak").starts_with("BOARD weak 0\n")
    expect send("bo", "DROP try") == "OK"
    expect receive("ann") == "DROPPED try bo"
    expect send("bo", "SHOW") == "TREE le(?a, s(?b))  [open: root]\nOK"

    restart()
    expect send("ann", "PROOFS") == "PROOF weak\nOK"
    expect send("ann", "JOIN try") == "REFUSED missing there's no proof try"
  })
}

test "a bad DROP removes nothing" {
  with_theorem(() => {
    expect send("ann", "DROP") == "REFUSED syntax expected a name, at column 5"
    expect send("ann", "DROP weak try").starts_with("REFUSED syntax ")
    expect send("ann", "DROP up") == "REFUSED missing there's no proof up"
    expect send("ann", "PROOFS") == "PROOF weak\nOK"
    expect send("ann", "RULES") == "RULE {trans}\nRULE {up}\nRULE zero le(z, ?n)\nOK"
  })
}

test "a published proof can't be dropped until its lemma is withdrawn" {
  with_two_lemmas(() => {
    rules = send("ann", "RULES")
    for name in ["weak", "two"] {
      expect send("ann", "DROP {name}") == "REFUSED used the lemma {name} rests on that proof"
    }

    expect send("ann", "RULES") == rules
    expect send("ann", "BASIS two") == "RULE {trans}\nRULE {up}\nLEMMA {weak}\nOK"
    carry_out(["WITHDRAW two", "DROP two", "WITHDRAW weak", "DROP weak"])
    expect send("ann", "PROOFS") == "OK"
  })
}

test "a supplied rule that shares a proof's name neither keeps it nor goes with it" {
  with_theorem(() => {
    carry_out(["THEOREM {up}", "JOIN up", "APPLY root up"])
    expect send("ann", "DROP up") == "DROPPED up ann\nOK"
    expect send("ann", "RULES").contains("\nRULE {up}\n")
  })
}

// ## At the same time

test "a request that a drop overtakes doesn't reach the next proof of that name" {
  request = each("APPLY root zero", "RETRACT 1")
  with_false_start(() => {
    sign_in("cy")
    set_disk_fault(:slow(1s))
    for (member, change) in [("bo", "DROP try"), ("cy", "PROVE try le(z, z)")] {
      expect write_bytes(member, "{change}\n", 200ms).bytes().is_empty()
    }

    expect write_bytes("ann", "{request}\n", 200ms).bytes().is_empty()
    wait(10s)
    expect receive("ann") == "DROPPED try bo\n{unjoined}"
    expect send("ann", "JOIN try") == "BOARD try 0\nGOAL root le(z, z)\nOPEN 1\nOK"
  })
}

test "a member who joins while a drop is being saved is told of it" {
  with_false_start(() => {
    sign_in("cy")
    set_disk_fault(:slow(1s))
    expect write_bytes("bo", "DROP try\n", 200ms).bytes().is_empty()
    expect send("cy", "JOIN try").starts_with("BOARD try 3\n")
    wait(10s)
    expect receive("cy") == "DROPPED try bo"
  })
}

test "a member who is behind is told who dropped their proof, whatever has had its name since" {
  (request, reply) =
    each(("SHOW", unjoined), ("JOIN long", "BOARD long 0\nGOAL root p\nOPEN 1\nOK"))
  with_server(() => {
    carry_out([
      "RULE again ?p IF ?p",
      "PROVE long f({"abcdefghijklmnopqrstuvwxyz, ".repeat(140)}z)",
    ])
    expect send("bo", "JOIN long").ends_with("OK")
    carry_out(["JOIN long", "APPLY root again"])
    for step in 1..30 { carry_out(["APPLY {step}.1 again"]) }

    carry_out(["DROP long", "PROVE long p"])
    sign_in("cy")
    for _ in 0..3 {
      expect send("cy", "DROP long") == "OK" and send("cy", "PROVE long p") == "OK"
    }

    backlog = send("bo", request)
    expect not backlog.contains("STEP 30 ") and backlog.count("DROPPED") == 1
    expect backlog.ends_with("\nOPEN 1\nDROPPED long ann\n{reply}")
  })
}

test "of two members who drop a proof at once, one is refused, and both are told who did" {
  with_false_start(() => {
    (first, second) = race("DROP try", "DROP try")
    (winner, won, lost) = if first.ends_with("OK") {
      ("ann", first, second)
    } else {
      ("bo", second, first)
    }

    expect won == "DROPPED try {winner}\nOK"
    expect lost == "DROPPED try {winner}\nREFUSED missing there's no proof try"
  })
}

test "a step that races with a drop is never left behind" {
  with_false_start(() => {
    (step, dropping) = race("APPLY 1.1 up", "DROP try")
    expect dropping.ends_with("DROPPED try bo\nOK")
    expect step.contains("\nOK 4") or step == "DROPPED try bo\n{unjoined}"
    expect (step + receive("ann")).count("DROPPED try bo") == 1
    expect send("ann", "WITHDRAW up") == "OK"
  })
}

test "a proof is either published or dropped, when two members try both at once" {
  with_finished_theorem(() => {
    (publication, dropping) = race("PUBLISH weak", "DROP weak")
    if publication == "OK" {
      expect dropping == "REFUSED used the lemma weak rests on that proof"
    } else {
      expect publication == "DROPPED weak bo\nREFUSED missing there's no proof weak"
      expect dropping == "OK"
    }

    expect send("bo", "RULES").contains("LEMMA") == (publication == "OK")
    expect send("bo", "PROOFS").contains("weak") == (publication == "OK")
  })
}

// ## When something fails

test "whatever fails, a drop is all or nothing, and one that anyone was told of is kept" {
  with_false_start(() => {
    board = send("ann", "JOIN try")
    (reply, news) = simulate(() => (send("bo", "DROP try"), receive("ann")))

    sign_in_after_faults("cy")
    if send("cy", "PROOFS") == "PROOF weak\nOK" {
      expect not reply.contains("REFUSED")
      expect send("cy", "WITHDRAW trans") == "OK" and send("cy", "PROVE try p") == "OK"
      expect send("cy", "JOIN try") == "BOARD try 0\nGOAL root p\nOPEN 1\nOK"
      expect send("cy", "RETRACT 2") == "REFUSED missing there's no step 2"
    } else {
      expect not reply.contains("OK") and not (reply + news).contains("DROPPED")
      expect send("cy", "JOIN try") == board
      expect send("cy", "RETRACT 2").starts_with("REFUSED retracted ")
    }
  })
}

test "a drop that can't be saved unjoins nobody, and they're told of the one that can" {
  (fault, word) =
    each((scenarios.DiskFault.full, "REFUSED down "), (scenarios.DiskFault.error, "UNSURE "))
  with_false_start(() => {
    carry_out(["DROP weak", "JOIN try"])
    set_disk_fault(fault)
    expect send("bo", "DROP try").starts_with(word)
    set_disk_fault(:ok)
    wait(1m)
    expect send("ann", "APPLY 1.1 up").starts_with("UPDATE 4 ann\n")
    expect send("bo", "DROP try").ends_with("\nDROPPED try bo\nOK")
    expect receive("ann") == "DROPPED try bo"
  })
}
