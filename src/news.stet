// What a member is sent of a saved proof.
import ./board { Board }
import ./clients { Client, line_on }
import ./copies { fixed }
import ./damage { damaged }
import ./display
import ./fillings { filled }
import ./instances
import ./lines { Line, written }
import ./proofs { all_check, follows, Proof }
import ./state { State }

// Returns the text that brings a member from the last revision that they saw to the latest.
pub fn since(state: State, name: Str, seen: Int?) -> Text {
  spec latest = state.saved_revision(name)
  claim before damaged(_) { not (state.is_valid() and state.has_proof(name)) }

  // It's every update that they missed, in order, or else the whole board.
  claim result == written(whole_board(state, name))
    or (seen is some(revision)
      and result.bytes == state.feed.joined(name, revision, latest)
      and every earlier in revision..latest { state.feed.update(name, earlier + 1) is not none })

  if seen is some(revision)
      and state.feed.between(name, revision, state.revision(name)) is some(updates) {
    return updates
  }

  written(whole_board(state, name))
}

fn whole_board(state: State, name: Str) -> List<Line> {
  claim result.first() is some(:board(proof, revision))
    and proof == name
    and revision == state.saved_revision(name)
  claim every client: Client { client.after(result).sees(board_of(state, name)) }

  display.whole(name, state.revision(name), board_of(state, name))
}

// For a proof that's known to exist.
pub fn board_of(state: State, name: Str) -> Board {
  claim before damaged(_) { not (state.is_valid() and state.has_proof(name)) }
  claim if state.is_valid() {
    any proof: Proof { state.holds(name, proof) and result.is_of(proof) }
  }

  proof = state.proof(name) else damaged("a proof has gone")
  Board.of_checked(proof)
}

// A client is left with FINISHED exactly when no goal remains. Every step then checks, and what it
// shows is the proof's statement, which follows from the group's rules and the hypotheses shown.
pub proof fn finished_means_proved(state: State, name: Text, proof: Proof, shown: Board) {
  require state.holds(name, proof), shown.is_of(proof)
  claim (line_on(:status, shown) is some(:finished(_, _))) == proof.open.is_empty()
  claim if line_on(:status, shown) is some(:finished(statement, hypotheses)) {
    all_check(shown.filling, proof.steps)
      and statement == filled(proof.statement, shown.filling)
      and hypotheses == (proof.theorem?.premises else [])
      and follows(statement, proof.steps, 0, shown.filling)
      and every step in proof.steps { state.supplies_rule(proof.theorem, step) }
  }

  proofs.follows_when_no_goal_remains(proof, shown.filling)
}

// What a theorem's FINISHED gives is exactly what was stated.
pub proof fn finishes_as_stated(proof: Proof, shown: Board) {
  require shown.is_of(proof)
  claim if proof.theorem is some(theorem)
      and line_on(:status, shown) is some(:finished(statement, hypotheses)) {
    statement == fixed(theorem.conclusion) and hypotheses == theorem.premises
  }

  if proof.theorem is some(theorem) {
    instances.fixed_is_never_set(theorem.conclusion, shown.filling, 0)
  }
}
