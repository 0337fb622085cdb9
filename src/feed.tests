test "only a proof's latest updates are kept, and never with a gap" {
  var feed = Feed.new()
  feed.add_update("other", 1, "o")
  for revision in 1..=70 { feed.add_update("demo", revision, "{revision} ") }
  expect feed.between("demo", 70, 70) == ""
  expect feed.between("demo", 67, 70) == "68 69 70 "
  expect feed.between("demo", 6, 70) is not none
  expect feed.between("demo", 5, 70) is none

  large = "x".repeat(each_proof.bytes + 1)
  feed.add_update("demo", 71, large)
  expect feed.between("demo", 70, 71) == large
  expect feed.between("demo", 69, 71) is none
  expect feed.between("other", 0, 1) == "o"
}

test "the updates of proofs that nobody is working on don't fill the memory" {
  var feed = Feed.new()
  large = "x".repeat(5 << 20)
  for proof in 0..20 { feed.add_update("p{proof}", 1, large) }
  expect feed.between("p19", 0, 1) is not none
  expect feed.between("p0", 0, 1) is none
}

table Length | size: Int {
  line       | 50
  page       | 200_000
  board      | 8_000_000
}

// Each of a run of proofs gets one update of this length.
data Round { first: u8, proofs: u8, length: Length }
type Rounds = List<Round> where it.size <= 8

test "whatever is added, the latest update is kept, and at most 32 MB in all" (rounds: Rounds) {
  var feed = Feed.new(), revisions = Map<Text, Int>()
  for Round { first, proofs, length } in rounds {
    update = "x".repeat(length.size)
    for at in 0..min(Int(proofs), 50_000_000 / length.size) {
      proof = "p{Int(first) + at}"
      revisions.increment(proof)
      feed.add_update(proof, revisions[proof], update)
      expect feed.between(proof, revisions[proof] - 1, revisions[proof])?.size == update.size
    }

    var kept = 0
    for proof, latest in revisions {
      for seen in 0..latest { kept += feed.between(proof, seen, seen + 1)?.size else 0 }
    }

    expect kept <= 32 << 20
  }
}

test "only so many updates are kept, however short they are" {
  var feed = Feed.new()
  for proof in 0..=1_024 { feed.add_update("p{proof}", 1, "x") }
  expect feed.between("p0", 0, 1) is none and feed.between("p1", 0, 1) == "x"
}

type Name = a | b
type Event = joins(Name) | drops(Name) | leaves(u8)

test "a drop is kept while anyone has yet to be told, and then forgotten" (events: List<Event>) {
  var feed = Feed.new()
  var seats = List<(ProofId, Text?)>()  // Each with who dropped its proof.
  for turn, event in events {
    match event {
      :joins(it) => seats.push((ProofId { name: it.name, drops_before: feed.drop_count() }, none))
      :leaves(at) => if not seats.is_empty() { _ = seats.remove(Int(at) % seats.size) }
      :drops(it) => {
        feed.drop_proof(it.name, "m{turn}", feed.stale_drops(seats.map(seat => seat.0)))
        for edit seat in seats {
          if seat.0.name == it.name and seat.1 is none { seat.1 = "m{turn}" }
        }

        expect feed.drops.size() <= 1 + seats.count(seat => seat.1 is not none)
      }
    }

    for (proof, dropper) in seats { expect feed.dropper(proof) == dropper }
  }
}
