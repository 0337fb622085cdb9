import ./helpers { proof_of, term }

const split = "root split and(?p, ?q) IF ?p, ?q"

fn open_goals(board: Board) -> List<Text> {
  board.open.map((goal, statement) => "{goal} {statement}").sorted()
}

fn value_lines(board: Board) -> List<Text> {
  board.values.map((unknown, value) => "{unknown} {value}").sorted()
}

test "a proof begins with its statement as the only goal" {
  board = Board.of(proof_of("even(?x)", []))
  expect open_goals(board) == ["root even(?x)"]
  expect board.values.is_empty() and board.proved() is none
}

test "filling in an unknown on one branch updates the others" {
  board =
    Board.of(proof_of("and(even(?x), small(?x))", [split, "1.1 two even(s(s(?n))) IF even(?n)"]))
  expect open_goals(board) == ["1.2 small(s(s(?n.2)))", "2.1 even(?n.2)"]
  expect value_lines(board) == ["?p.1 even(s(s(?n.2)))", "?q.1 small(s(s(?n.2)))", "?x s(s(?n.2))"]
}

test "each use of a rule has its own unknowns, apart from the statement's" {
  down = "down nat(s(?n)) IF nat(?n)"
  board = Board.of(proof_of("nat(?n)", ["root {down}", "1.1 {down}"]))
  expect value_lines(board) == ["?n s(s(?n.2))", "?n.1 s(?n.2)"]
}

test "a proof is finished when its last goal is closed, and not before" {
  statement = "and(even(?x), le(?x, ?y))"
  expect Board.of(proof_of(statement, [split, "1.1 zero even(z)"])).proved() is none
  expect Board.of(proof_of(statement, [split, "1.1 zero even(z)", "1.2 least le(z, ?n)"])).proved()
    == term("and(even(z), le(z, ?y))")
}

test "there's no board for steps that don't check together, even if no goal remains" {
  expect Board.of(proof_of("and(p(?x), q(?x))", [
    split,
    "1.1 pa p(a)",
    "1.2 qb q(b)",
  ])) fails :clash(_, _)
  expect Board.of(proof_of("eq(?x, s(?x))", ["root refl eq(?a, ?a)"])) fails :circular(_, _)
}

test "a board's size is limited, even if each term is within its limit" {
  wide = "f({"a, ".repeat(998)}a)"  // 1,000 symbols, in the root, ?p.1 and each premise.
  fan = "root fan ?p IF ?p"
  expect Board.of(proof_of(wide, [fan + ", ?p".repeat(197)])).open.size == 198
  expect Board.of(proof_of(wide, [fan + ", ?p".repeat(198)])) fails :too_large
}

test "a substitution stays for as long as any step requires it" {
  proof = proof_of("and(p(?x), q(?x, ?y))", [split, "1.1 pa p(a)", "1.2 qa q(a, b)"])
  expect value_lines(Board.of(proof.without(2))) == ["?p.1 p(a)", "?q.1 q(a, b)", "?x a", "?y b"]
  expect value_lines(Board.of(proof.without(3))) == ["?p.1 p(a)", "?q.1 q(a, ?y)", "?x a"]
  expect value_lines(Board.of(proof.without(2).without(3))) == ["?p.1 p(?x)", "?q.1 q(?x, ?y)"]
}

test "a step that had nothing to set when it was made still holds its unknowns together" {
  proof = proof_of("and(p(?x, ?y), eq(?x, ?y))", [split, "1.1 paa p(a, a)", "1.2 refl eq(?a, ?a)"])
  expect open_goals(Board.of(proof.without(2))) == ["1.1 p(?x, ?x)"]
}
