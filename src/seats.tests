test "a proof is joined until its last seat goes" {
  proof = ProofId { name: "demo", drops_before: 0 }
  var seats: List<Seat> = [Seats.join(proof), Seats.join(proof)]
  for _ in 0..2 {
    expect Seats.proofs() == [proof]
    _ = seats.pop()
  }

  expect Seats.proofs().is_empty()
}
