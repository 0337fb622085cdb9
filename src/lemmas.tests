import ./helpers { proof_of, rule }

fn lemma(statement: Str, moves: List<Text>) -> Rule? {
  lemma_of("demo", Board.of(proof_of(statement, moves)))
}

test "an unfinished proof has no lemma" {
  expect lemma("p", []) is none
  expect lemma("p", ["root r p IF q"]) is none
}

test "a PROVE's lemma has the unknowns that remain, numbered from the left" {
  expect lemma("p(f(?z, ?a), ?z, ?b)", ["root r p(?x, ?y, c)"]) == rule("demo p(f(?1, ?2), ?1, c)")
  expect lemma("p(?2, ?1, ?2)", ["root r ?p"]) == rule("demo p(?1, ?2, ?1)")

  // ?n and ?n.1 stay apart.
  expect lemma("p(?w, ?n)", ["root r p(s(?n), ?m)"]) == rule("demo p(s(?1), ?2)")
}

test "a lemma's line has at most 4,096 bytes, as RULES spells it" {
  wide = "f({"≤,".repeat(816)}abcde)"
  expect "{Listed { rule: rule("r {wide}"), is_lemma: true }}".size == 4_096
  expect fits_length_and_depth(rule("r {wide}"))
  expect not fits_length_and_depth(rule("rr {wide}"))
  expect not fits_length_and_depth(rule("r a IF {wide}"))
}

test "a lemma nests at most 100 deep" {
  (depth, leaf) = (each(100, 101), each("z", "?n"))
  inner = "{"s(".repeat(depth - 3)}{leaf}{")".repeat(depth - 3)}"
  deep = lemma("p(?x, s(?x), a)", ["root r p({inner}, ?y, ?z)"]) else panic("it's finished")
  expect fits_length_and_depth(deep) == (depth == 100)
}
