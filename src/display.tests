import ./helpers { proof_of }

test "a tree doesn't grow with its depth times its width" {
  // A chain of 300 steps ends in 1,000 open goals.
  chain = List.filled_by(299, n => "{n + 1}.1 r a IF a")
  moves = ["root r a IF a"] + chain + ["300.1 r a IF a{", a".repeat(999)}"]
  expect tree(Board.of(proof_of("a", moves))).size <= 1_301 * 150
}
