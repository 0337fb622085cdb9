import ./helpers { proof_of }

test "a tree doesn't grow with its depth times its width" {
  // A chain of 300 steps ends in 1,000 open goals.
  chain = List.filled_by(299, n => "{n + 1}.1 r a IF a")
  moves = ["root r a IF a"] + chain + ["300.1 r a IF a{", a".repeat(999)}"]
  expect tree(Board.of(proof_of("a", moves))).size <= 1_301 * 150
}

// A chain of steps on the first open goal. Each opens this many goals beside the next in the chain.
data Stretch { steps: u8, others: Int } where 0 <= others <= 3
type Shape = List<Stretch> where it.size <= 3

// As README.md tells a reader to work it out.
fn depth_of(line: Str) -> Int {
  rest = line.strip_prefix("TREE ") else panic("it isn't a TREE line")
  if rest.trim_start().strip_prefix("(") is some(marked) {
    return marked.cut(')').0.to_int() else panic("a depth is a number")
  }

  (rest.size - rest.trim_start().size) / 2
}

test "in a tree of any shape, each goal has one short line that gives its depth" (shape: Shape) {
  var moves = List<Text>(), depths: List<Int> = [0], beside = List<Int>()
  for Stretch { steps, others } in shape {
    for _ in 0..Int(steps) {
      goal: Text = if moves.is_empty() { "root" } else { "{moves.size}.1" }
      moves.push("{goal} r a IF a{", a".repeat(others)}")
      depths.push(moves.size)
      beside.grow_by(others, moves.size)
    }
  }

  lines = tree(Board.of(proof_of("a", moves))).lines().map(line => Text(line))
  expect lines.map(line => depth_of(line)) == depths + beside.reversed()
  expect lines.count(line => line.size > 150) == 0
}
