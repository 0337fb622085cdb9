// Publishing and withdrawing lemmas, and listing what a proof rests on.
import server/scenarios
import ../main {
  carry_out, race, restart, send, sign_in_after_faults, trans, up, weak, with_finished_theorem,
  with_server, with_theorem, with_two_lemmas,
}

with scenarios

// The finished proof `use` has one step, which applies a PROVE's lemma.
fn with_published_prove(scenario: fn()) {
  with_server(() => {
    carry_out(["RULE pair pair(?m, s(?n))", "PROVE some pair(?n, ?w)", "JOIN some"])
    expect send("ann", "APPLY root pair").ends_with("\nFINISHED pair(?n, s(?n.1))\nOK 1")
    carry_out(["PUBLISH some", "PROVE use pair(a, s(b))", "JOIN use"])
    expect send("ann", "APPLY root some")
      .ends_with("\nSET ?1.1 a\nSET ?2.1 b\nUNGOAL root\nFINISHED pair(a, s(b))\nOK 1")
    scenario()
  })
}

test "a published proof is locked, even after a power failure" {
  with_two_lemmas(() => {
    restart()
    expect send("ann", "RULES") == """
      RULE {trans}
      LEMMA two le(?k, s(s(?k)))
      RULE {up}
      LEMMA {weak}
      RULE zero le(z, ?n)
      OK
      """
    carry_out(["JOIN weak"])
    expect send("ann", "RETRACT 5") == "REFUSED used the lemma weak rests on that step"
    expect send("ann", "RETRACT 2") == "REFUSED retracted step 2 went when ann retracted step 2"
    expect send("ann", "RETRACT 9") == "REFUSED missing there's no step 9"
    expect send("ann", "WITHDRAW weak") == "REFUSED used step 1 of two uses that rule"
  })
}

test "a withdrawn lemma's proof stays finished, and can be changed and published again" {
  with_two_lemmas(() => {
    expect send("ann", "WITHDRAW two") == "OK"
    expect send("ann", "JOIN two").ends_with("\nFINISHED le(?k, s(s(?k)))\nOK")
    carry_out(["RETRACT 1", "WITHDRAW weak", "JOIN weak"])
    expect send("ann", "RETRACT 5").ends_with("\nGOAL 1.2 le(?b, s(?b))\nOPEN 1\nOK")
    expect send("ann", "APPLY 1.2 weak") == "REFUSED missing there's no rule weak"
    expect send("ann", "APPLY 1.2 up").ends_with("\nOK 7")
    expect send("ann", "PUBLISH weak") == "OK"
  })
}

test "a supplied rule that shares a proof's name is no lemma, and locks nothing" {
  with_published_prove(() => {
    carry_out(["RULE use false"])
    expect send("ann", "RULES")
      == "RULE pair pair(?m, s(?n))\nLEMMA some pair(?1, s(?2))\nRULE use false\nOK"
    expect send("ann", "PUBLISH use") == "REFUSED exists the name use is in use"
    expect send("ann", "PUBLISH nothing") == "REFUSED missing there's no proof nothing"
    carry_out(["RETRACT 1"])

    // Nor is one that says just what a withdrawn lemma did.
    carry_out(["WITHDRAW some", "RULE some pair(?1, s(?2))", "JOIN some", "RETRACT 1"])
    expect not send("ann", "RULES").contains("LEMMA")
  })
}

// ## BASIS

test "a proof with no steps rests on nothing" {
  with_theorem(() => { expect send("bo", "BASIS weak") == "OK" })
}

test "BASIS lists what a proof's present steps rest on, through its lemmas" {
  with_two_lemmas(() => {
    basis = "RULE {trans}\nRULE {up}\nLEMMA {weak}\nOK"
    expect send("bo", "BASIS two") == basis
    restart()
    expect send("bo", "BASIS two") == basis

    carry_out(["WITHDRAW two", "JOIN two", "RETRACT 2"])
    expect send("bo", "BASIS two") == basis
    carry_out(["RETRACT 1"])
    expect send("bo", "BASIS two") == "OK"
    expect send("bo", "BASIS nothing") == "REFUSED missing there's no proof nothing"
    expect send("bo", "BASIS up") == "REFUSED missing there's no proof up"
  })
}

test "BASIS doesn't take a supplied rule for the proof that shares its name" {
  with_published_prove(() => {
    carry_out(["RULE use false"])
    expect send("bo", "BASIS use") == "RULE pair pair(?m, s(?n))\nLEMMA some pair(?1, s(?2))\nOK"
    carry_out(["PROVE other false", "JOIN other", "APPLY root use"])
    expect send("bo", "BASIS other") == "RULE use false\nOK"
    carry_out(["PROVE pair ?x", "JOIN pair", "APPLY root pair"])
    expect send("bo", "BASIS pair") == "RULE pair pair(?m, s(?n))\nOK"
  })
}

test "BASIS has the order that RULES has" {
  with_server(() => {
    carry_out(["PROVE all p", "JOIN all"])
    for at, name in ["≤", "b", "a10", "𝔸", "a9", "B", "a", "ａ", "é", "+", "given"] {
      goal: Text = if at == 0 { "root" } else { "{at}.1" }
      carry_out(["RULE {name} p IF p", "APPLY {goal} {name}"])
    }

    expect send("bo", "BASIS all") == send("bo", "RULES")
  })
}

// ## At the same time

test "a proof is either published or reopened, when two members try both at once" {
  with_finished_theorem(() => {
    (retraction, publication) = race("RETRACT 5", "PUBLISH weak")
    if publication == "OK" {
      expect retraction.starts_with("REFUSED used ")
    } else {
      expect publication.starts_with("REFUSED unfinished ") and retraction.ends_with("\nOPEN 1\nOK")
    }

    expect send("bo", "RULES").contains("LEMMA") == (publication == "OK")
  })
}

test "a name goes to either a lemma or a supplied rule, when two members try both at once" {
  with_finished_theorem(() => {
    (publication, supply) = race("PUBLISH weak", "RULE weak false")
    is_lemma = publication == "OK"
    expect [publication, supply].sorted() == ["OK", "REFUSED exists the name weak is in use"]
    expect send("bo", "RULES").contains(if is_lemma { "LEMMA weak le(" } else { "RULE weak false" })
    expect send("ann", "RETRACT 5").starts_with("REFUSED used ") == is_lemma
  })
}

test "a lemma is either used or withdrawn, when two members try both at once" {
  with_finished_theorem(() => {
    carry_out(["PUBLISH weak", "PROVE user le(z, s(z))", "JOIN user"])
    (step, withdrawal) = race("APPLY root weak", "WITHDRAW weak")
    if step.ends_with("\nOK 1") {
      expect withdrawal == "REFUSED used step 1 of user uses that rule"
    } else {
      expect step == "REFUSED missing there's no rule weak" and withdrawal == "OK"
    }
  })
}

// ## When something fails

test "the deepest theorem and its lemma survive a power failure" {
  with_server(() => {
    deep = "{"s(".repeat(99)}?n{")".repeat(99)}"
    carry_out(["THEOREM deep {deep} IF {deep}", "JOIN deep", "APPLY root given.1", "PUBLISH deep"])
    restart()
    expect send("bo", "RULES") == "LEMMA deep {deep} IF {deep}\nOK"
    expect send("bo", "JOIN deep").ends_with("\nFINISHED {deep} IF {deep}\nOK")
  })
}

test "whatever fails, a lemma and its lock come and go together, and a confirmed change is kept" {
  publishes = each(true, false)
  with_finished_theorem(() => {
    if not publishes { carry_out(["PUBLISH weak"]) }
    reply = simulate(() => send("ann", if publishes { "PUBLISH weak" } else { "WITHDRAW weak" }))

    sign_in_after_faults("cy")
    rules = send("cy", "RULES")
    is_lemma = rules.contains("\nLEMMA {weak}\n")
    expect rules.ends_with("\nOK") and not rules.contains("RULE weak")
    expect if is_lemma == publishes { not reply.contains("REFUSED") } else { reply != "OK" }
    expect send("cy", "JOIN weak").contains("\nFINISHED ")
    expect send("cy", "RETRACT 5").starts_with("REFUSED used ") == is_lemma
  })
}
