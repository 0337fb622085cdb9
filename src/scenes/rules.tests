// Supplying, listing and withdrawing rules.
import server/scenarios { set_disk_fault }
import ../main { carry_out, race, receive, restart, send, sign_in, with_server, with_two_branches }

with scenarios

test "the group shares its rules, and none can be replaced" {
  with_server(() => {
    expect send("ann", "RULE zero even(z)") == "OK"
    expect send("bo", "RULE two even(s(s(?n))) IF even(?n)") == "OK"
    expect send("bo", "RULE zero odd(z)") == "REFUSED exists the name zero is in use"
    expect send("ann", "RULES") == "RULE two even(s(s(?n))) IF even(?n)\nRULE zero even(z)\nOK"
  })
}

test "a rule is refused if its line in RULES would be too long to send back" {
  with_server(() => {
    longest = "a IF {"a,".repeat(1_361)}a"
    expect send("ann", "RULE w {longest}") == "OK"
    line: Text = send("ann", "RULES").trim_suffix("\nOK")
    expect line.size == 4_096
    expect send("ann", "RULE ww {longest}")
      == "REFUSED large the rule's line in RULES would be over 4096 bytes"
    expect send("ann", "RULE w {longest},a") == "REFUSED exists the name w is in use"
    expect send("ann", "THEOREM ww {longest},a") == "OK"

    for ending in ["", "\r"] {
      carry_out(["WITHDRAW w", line + ending])
      expect send("ann", "RULES") == "{line}\nOK"
    }
  })
}

test "a rule can be withdrawn, but not while a step uses it" {
  with_two_branches(() => {
    expect send("ann", "WITHDRAW split") == "REFUSED used step 1 of demo uses that rule"
    expect send("ann", "RETRACT 1").ends_with("OK")
    expect send("ann", "WITHDRAW split") == "OK"
    expect send("ann", "WITHDRAW split") == "REFUSED missing there's no rule split"
    expect send("ann", "APPLY root split") == "REFUSED missing there's no rule split"
  })
}

test "a step uses whichever rule has the name when it arrives" {
  with_server(() => {
    carry_out(["RULE pick is(a)", "PROVE late is(?x)"])
    expect send("bo", "JOIN late").ends_with("\nOK")
    for request in ["WITHDRAW pick", "RULE pick is(b)"] {
      expect send("ann", request) == "OK" and receive("bo") == ""
    }

    expect send("bo", "APPLY root pick").ends_with("\nSET ?x b\nUNGOAL root\nFINISHED is(b)\nOK 1")
  })
}

// ## At the same time

test "a rule is either used or withdrawn, when two members try both at once" {
  with_two_branches(() => {
    (step, withdrawal) = race("APPLY 1.1 even0", "WITHDRAW even0")
    if step.ends_with("OK 2") {
      expect withdrawal.ends_with("REFUSED used step 2 of demo uses that rule")
    } else {
      expect step == "REFUSED missing there's no rule even0" and withdrawal == "OK"
    }
  })
}

// ## When something fails

test "the deepest rule survives a power failure" {
  with_server(() => {
    deep = "{"s(".repeat(99)}?n{")".repeat(99)}"
    expect send("ann", "RULE deep {deep} IF {deep}") == "OK"
    restart()
    sign_in("cy")
    expect send("cy", "RULES") == "RULE deep {deep} IF {deep}\nOK"
  })
}

test "a change that can't be saved is refused" {
  with_server(() => {
    set_disk_fault(:full)
    expect send("ann", "RULE zero even(z)") == "REFUSED down the server can't save changes just now"
    expect send("ann", "RULES") == "OK"
  })
}
