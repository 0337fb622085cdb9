// What a name may hold, and which names are the same.
import server/scenarios
import ../main { carry_out, send, with_server, with_theorem }

with scenarios

test "an operator that's written against an unknown is refused" {
  with_server(() => {
    for (request, fault) in [
      ("RULE succ lt(?n, ?n+1)", "`+`, at column 20"),
      ("RULE nonneg ?n≥0", "`≥`, at column 15"),
      ("PROVE sq ge(?x², 0)", "`²`, at column 15"),
      ("THEOREM fact p IF gt(?n!, 0)", "`!`, at column 24"),
    ] {
      expect send("ann", request) == "REFUSED syntax an unknown can't hold {fault}"
    }

    expect send("ann", "RULES") == "OK" and send("ann", "PROOFS") == "OK"
  })
}

test "other names may have operators, and an unknown may have primes, subscripts and any script" {
  with_server(() => {
    carry_out(["RULE n<n+1 <(?n, +(?n, 1))", "RULE names p(?x', ?x′, ?x_1, ?x₁, ?α, ?名, ?1, ?2n)"])
    carry_out(["PROVE five <(5, 0)", "JOIN five"])
    expect send("ann", "APPLY root n<n+1").starts_with("REFUSED mismatch ")
    carry_out(["PROVE six <(5, +(5, 1))", "JOIN six"])
    expect send("ann", "APPLY root n<n+1").ends_with("\nFINISHED <(5, +(5, 1))\nOK 1")
  })
}

test "a name with an invisible character is refused" {
  with_theorem(() => {
    (rules, proofs) = (send("ann", "RULES"), send("ann", "PROOFS"))
    for (request, code, column) in [
      ("RULE refl eq(?x, ?x\u{200b})", "U+200B", 20),
      ("PROVE t le(z\u{200b}, z)", "U+200B", 13),
      ("THEOREM t\u{feff} p", "U+FEFF", 10),
      ("RULE r p(?x\u{3164})", "U+3164", 12),
      ("RULE r p(?x\u{fe0f})", "U+FE0F", 12),
    ] {
      expect send("ann", request)
        == "REFUSED syntax a name can't hold the invisible character {code}, at column {column}"
    }

    expect send("ann", "RULES") == rules and send("ann", "PROOFS") == proofs
  })
}

test "an invisible character is reported before any other fault, and a dot doesn't end an unknown" {
  with_server(() => {
    for (request, fault) in [
      (
        "RULE r p(?n+1, z\u{200b})",
        "a name can't hold the invisible character U+200B, at column 17",
      ),
      ("RULE r p(?n+1, z)", "an unknown can't hold `+`, at column 12"),
      ("RULE r p(?n.3)", "an unknown can't hold `.`, at column 12"),
    ] {
      expect send("ann", request) == "REFUSED syntax {fault}"
    }
  })
}

test "names that only look related are different" {
  with_server(() => {
    carry_out(["RULE latin p(a)", "PROVE alike p(\u{430})", "JOIN alike"])
    expect send("ann", "APPLY root latin") == "REFUSED mismatch \u{430} would have to equal a"

    carry_out(["RULE twice pair(?n, ?2n)", "PROVE apart pair(a, b)", "JOIN apart"])
    expect send("ann", "APPLY root twice")
      .ends_with("\nSET ?2n.1 b\nSET ?n.1 a\nUNGOAL root\nFINISHED pair(a, b)\nOK 1")
  })
}
