// Theorems, with their fixed unknowns and their hypotheses.
import server/scenarios
import ../main { carry_out, receive, restart, send, weak, with_server, with_theorem }

with scenarios

test "a theorem's unknowns are never set" {
  with_theorem(() => {
    expect send("ann", "APPLY root zero") == "REFUSED mismatch ?a would have to equal z"
    expect send("ann", "APPLY root up") == "REFUSED mismatch ?b would have to equal ?a"

    // One with no premises is still no PROVE, even once it's read back from the disk.
    carry_out(["THEOREM bare le(?n,s(?n))"])
    restart()
    expect send("ann", "JOIN bare").starts_with("BOARD bare 0\nTHEOREM bare le(?n, s(?n))\nGOAL ")
    expect send("ann", "APPLY root zero") == "REFUSED mismatch ?n would have to equal z"
    expect send("ann", "APPLY root up")
      .ends_with("\nSET ?n.1 ?n\nUNGOAL root\nFINISHED le(?n, s(?n))\nOK 1")
  })
}

test "THEOREM and PROVE share their names" {
  with_theorem(() => {
    expect send("ann", "PROVE weak p") == "REFUSED exists the name weak is in use"
    carry_out(["PROVE plain p", "THEOREM up p"])
    expect send("ann", "THEOREM plain p") == "REFUSED exists the name plain is in use"
    expect send("ann", "PROOFS") == "PROOF plain\nPROOF up\nPROOF weak\nOK"
  })
}

test "two members finish a theorem, with its hypothesis on one branch" {
  with_theorem(() => {
    expect send("ann", "APPLY root trans")
      .ends_with("GOAL 1.1 le(?a, ?y.1)\nGOAL 1.2 le(?y.1, s(?b))\nOPEN 2\nOK 1")
    expect send("bo", "JOIN weak").starts_with("BOARD weak 1\nTHEOREM {weak}\nSTEP 1 ")
    expect send("bo", "APPLY 1.1 up").ends_with("OK 2")
    _ = receive("ann")
    expect send("ann", "APPLY 1.2 up") == """
      BLOCKER 2 bo 1.1 up ?b would have to equal s(_)
      REFUSED conflict the rule doesn't fit what was chosen on another branch
      """
    expect send("ann", "RETRACT 2").contains("\nUNSTEP 2\nUNSET ?y.1\nUNSET ?n.2\nGOAL ")
    expect send("ann", "APPLY 1.1 given.1") == """
      UPDATE 4 ann
      STEP 4 ann 1.1 given.1
      SET ?y.1 ?b
      UNGOAL 1.1
      GOAL 1.2 le(?b, s(?b))
      OPEN 1
      OK 4
      """

    finished = "\nFINISHED le(?a, s(?b)) IF le(?a, ?b)"
    expect send("ann", "APPLY 1.2 up").ends_with("{finished}\nOK 5")
    expect receive("bo").ends_with(finished)
    expect send("ann", "SHOW").contains("\nTREE   le(?a, ?b)  [step 4: given.1, by ann]\n")
  })
}

test "a hypothesis isn't a rule, and belongs to its own proof" {
  with_theorem(() => {
    expect send("ann", "APPLY root given.1") == "REFUSED mismatch s(_) would have to equal ?b"
    for name in ["given.2", "given.0", "given.01", "given.99999999999999999999", "given"] {
      expect send("ann", "APPLY root {name}") == "REFUSED missing there's no rule {name}"
    }

    carry_out(["THEOREM flip le(?b, ?a) IF le(?a, ?b)", "JOIN flip"])
    expect send("ann", "APPLY root given.1") == "REFUSED mismatch ?b would have to equal ?a"
    expect send("ann", "JOIN flip").ends_with("\nOPEN 1\nOK")

    carry_out(["PROVE plain le(?a, ?b)", "JOIN plain"])
    expect send("ann", "APPLY root given.1") == "REFUSED missing there's no rule given.1"
  })
}

test "a rule called given is told apart from a hypothesis" {
  with_server(() => {
    carry_out(["RULE given q IF p", "THEOREM both q IF p", "JOIN both"])
    expect send("ann", "APPLY root given").ends_with("\nOK 1")
    expect send("ann", "APPLY 1.1 given.1").ends_with("\nFINISHED q IF p\nOK 2")
    expect send("ann", "BASIS both") == "RULE given q IF p\nOK"
    expect send("ann", "WITHDRAW given") == "REFUSED used step 1 of both uses that rule"
  })
}

test "FINISHED gives every hypothesis, whether it was used twice or never" {
  with_theorem(() => {
    carry_out(["THEOREM twice le(?a, ?a) IF odd(?c), le(?a, ?a)", "JOIN twice"])
    carry_out(["APPLY root trans", "APPLY 1.1 given.2", "APPLY 1.2 given.2"])
    board = send("ann", "JOIN twice")
    expect board.ends_with("\nFINISHED le(?a, ?a) IF odd(?c), le(?a, ?a)\nOK")
    restart()
    expect send("bo", "JOIN twice") == board
  })
}
