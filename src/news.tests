import ./commands { add_proof, add_rule, apply, retract }
import ./helpers { demo_board, Mirror, rule, term }
import ./proofs { GoalId }

test "a member who is any number of updates behind catches up to the same board" {
  var state = State.new()
  for text in ["split and(?p, ?q) IF ?p, ?q", "pa p(a)", "qb q(?x, b)"] {
    add_rule(edit state, rule(text))
  }

  add_proof(edit state, "demo", term("and(p(?x), q(?x, ?y))"))

  var boards: List<Text> = [demo_board(state)]
  for _ in 0..20 {
    split = apply(edit state, "demo", "ann", proofs.root, "split")
    boards.push(demo_board(state))
    for at, rule_name in ["pa", "qb"] {
      _ = apply(edit state, "demo", "bo", GoalId { step: split, premise: at + 1 }, rule_name)
      boards.push(demo_board(state))
    }

    retract(edit state, "demo", "cy", split)
    boards.push(demo_board(state))
  }

  for seen, board in boards {
    missed = since(state, "demo", seen)
    expect missed.starts_with("BOARD") == (80 - seen > 64)

    var mirror = Mirror {}
    mirror.read(board + missed)
    expect mirror.lines.values().sorted() == ["GOAL root and(p(?x), q(?x, ?y))", "OPEN 1"]
  }
}
