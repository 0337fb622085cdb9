test "only a proof's latest updates are kept, and never with a gap" {
  var feed = Feed.new()
  feed.publish("other", 1, "o")
  for revision in 1..=70 { feed.publish("demo", revision, "{revision} ") }
  expect feed.between("demo", 70, 70) == ""
  expect feed.between("demo", 67, 70) == "68 69 70 "
  expect feed.between("demo", 6, 70) is not none
  expect feed.between("demo", 5, 70) is none

  large = "x".repeat(max_bytes + 1)
  feed.publish("demo", 71, large)
  expect feed.between("demo", 70, 71) == large
  expect feed.between("demo", 69, 71) is none
  expect feed.between("other", 0, 1) == "o"
}

test "the updates of proofs that nobody is working on don't fill the memory" {
  var feed = Feed.new()
  large = "x".repeat(5 << 20)
  for proof in 0..20 { feed.publish("p{proof}", 1, large) }
  expect feed.between("p19", 0, 1) is not none
  expect feed.between("p0", 0, 1) is none
}
