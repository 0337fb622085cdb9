import ./helpers { next_step, proof_of }

// Each of the three branches can say anything about ?x and ?y.
const statement = "all(p(?x, ?y), p(?x, ?y), p(?x, ?y))"
const split = "root split all(?a, ?b, ?c) IF ?a, ?b, ?c"

fn blamed(moves: List<Text>, move: Str) -> Text {
  proof = proof_of(statement, moves)
  match find(proof, next_step(proof, move)) {
    :own_branch(_, source) => "own {source?.choice.number else 0}"
    :other_branches(blockers) => blockers.map(it => "{it.step.choice.number}").join(" ")
  }
}

test "the step that's in the way is named, and not the latest one" {
  expect blamed([split, "1.1 r p(a, ?v)", "1.2 r p(?u, b)"], "1.3 r p(c, ?v)") == "2"
  expect blamed([split, "1.1 r p(a, ?v)", "1.2 r p(?u, b)"], "1.3 r p(?u, c)") == "3"
}

test "every step that requires the value is named, even one that had nothing to set" {
  expect blamed([split, "1.1 r p(a, ?v)", "1.2 r p(a, ?v)"], "1.3 r p(c, ?v)") == "2 3"
}

test "of two steps that are only in the way together, the later is named" {
  expect blamed([split, "1.1 r p(?u, ?u)", "1.2 r p(?u, a)"], "1.3 r p(c, ?v)") == "3"
}

test "a step that would make an unknown contain itself is told whose step it needs for that" {
  expect blamed([split, "1.1 r p(?u, s(?u))"], "1.3 r p(s(?v), ?v)") == "2"
}

test "a step isn't named if it would go with one that is" {
  expect blamed([split, "1.1 r p(s(?u), ?v) IF q(?u)", "2.1 r q(a)"], "1.3 r p(c, ?v)") == "2"
  expect blamed([split, "1.1 r p(s(?u), ?v) IF q(?u)", "2.1 r q(a)"], "1.3 r p(s(c), ?v)") == "3"
}

test "on its own branch, a step is told which one opened its goal, or set the unknown that's in the way" {
  // Step 3 sets its ?u to a, and step 4 only passes that on.
  moves: List<Text> = [split, "1.1 r ?p IF q(a)", "2.1 r q(?u) IF t(?u)", "3.1 r t(?u) IF w(?u)"]
  expect blamed(moves, "4.1 r other") == "own 4"
  expect blamed(moves, "4.1 r w(b)") == "own 3"
  expect blamed([], "root r other") == "own 0"
}

test "a step that would make an expression too large is named, beside one that clashes" {
  // With step 3, ?y has a hundred copies of ?x, and the new step makes each of those 101 symbols.
  hundred = "f({"?u, ".repeat(99)}?u)"
  proof = proof_of("all(p(?x), q(?x, ?y), r(?x), t(?y))", [
    "root split all(?a, ?b, ?c, ?d) IF ?a, ?b, ?c, ?d",
    "1.3 r r(a)",
    "1.2 r q(?u, {hundred})",
  ])
  obstacle = find(proof, next_step(proof, "1.1 r p({hundred})"))
  :other_branches([first, second]) = obstacle else panic("two steps are in the way")
  expect first.step.choice.number == 2 and first.conflict is :clash(_, _)
  expect second.step.choice.number == 3 and second.conflict is :too_large
}

test "the step that's named for size is the one that takes the last of the room" {
  // Each of three branches can make its part of the statement 1,501 symbols, and only two fit.
  wide = "r p(f({"a, ".repeat(1_499)}a))"
  start = "all(p(?x), p(?y), p(?z))"
  proof = proof_of(start, [
    "root split all(?a, ?b, ?c) IF ?a, ?b, ?c",
    "1.1 {wide} IF q",
    "1.2 {wide}",
    "1.3 again ?p IF ?p",
    "2.1 r q",
  ])
  expect find_for_size(proof, next_step(proof, "4.1 {wide}"))?.choice.number == 3

  // No other branch is blamed for a step that's too large by itself.
  widest = "r p(f({"a, ".repeat(3_999)}a))"
  expect find_for_size(proof, next_step(proof, "4.1 {widest}")) is none
}
