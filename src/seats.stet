// Which proofs the connections have joined, so that a drop is only remembered while one has yet to
// be told of it. This is outside the store, so a JOIN needn't wait for a save.
import ./feed { ProofId }

// The proof that a member has joined, and the last revision that they were sent, if any.
pub unique type Seat { pub readonly proof: ProofId, pub seen: Int? = none }
  cleanup Seats.leave(proof)

pub shared port Seats = Seating { join, leave, proofs }

default Seats = Seating {}

pub type Seating { counts: Map<ProofId, Int> = Map() }

fn Seating.join(edit self, proof: ProofId) -> Seat {
  @counts.increment(proof)
  Seat { proof }
}

fn Seating.leave(edit self, proof: ProofId) {
  @counts[proof] -= 1
  if @counts[proof] == 0 { @counts.swap_remove(proof) }
}

fn Seating.proofs(self) -> List<ProofId> { @counts.keys() }
