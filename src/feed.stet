// Each proof's latest updates, for the members who have yet to be sent them. A member who falls
// further behind is sent the whole board instead, so a slow one never holds up the others.
// It also has who dropped a proof, for the members who have yet to be told.
import server/store

// How much is kept. A new update is kept whatever its size.
data Budget { updates: Int, bytes: Int }

const each_proof = Budget { updates: 64, bytes: 256 << 10 }
const all_proofs = Budget { updates: 1_024, bytes: 32 << 20 }  // A few times the largest update.

// `turn` says in which order the updates of all the proofs were added.
data Update { text: Frozen<Text>, turn: Int }

// A proof's name, and the drop's number among those of all the proofs.
pub type DropId = (Text, Int)

// A restart ends every connection, so none of this is saved.
pub type Feed {
  // The keys are a proof and the revision that the update leads to.
  updates: store.Table<(Text, Int), Update, store.Unsaved> = store.Table(),

  // Who made each drop. The latest is always kept, so no number is used twice.
  drops: store.Table<DropId, Text, store.Unsaved> = store.Table(),
}

pub Feed is store.Tables

pub fn Feed.new() -> Feed { Feed {} }

pub spec fn Feed.update(self, proof: Text, revision: Int) -> Text? {
  @updates.row((proof, revision))?.text.value
}

pub fn Feed.add_update(edit self, proof: Str, revision: Int, update: Text) {
  claim @update(proof, revision) == update

  // Another update may be dropped, but is never changed.
  claim every name: Text, number: Int {
    (name == proof and number == revision)
      or @update(name, number) is none
      or @update(name, number) == (old self).update(name, number)
  }

  @make_room(update.size, @updates.all().under(proof).to_list(), each_proof)
  all = @updates.all().to_list()
  @make_room(update.size, all, all_proofs)
  turn = (all.map(((_, older)) => older.turn).max() else 0) + 1
  @updates.insert((proof, revision), Update { text: Frozen.of(update), turn })
}

// Drops the oldest of these rows, until the rest and a new update of this size are within budget.
fn Feed.make_room(edit self, size: Int, rows: [((Text, Int), Update)], budget: Budget) {
  var count = 1, bytes = size
  for (key, older) in rows.sorted_by(((_, row)) => -row.turn) {
    count += 1
    bytes += older.text.size
    if count > budget.updates or bytes > budget.bytes { @updates.remove(key) }
  }
}

// Returns the updates that lead from one revision to a later one, or none if any is gone.
pub fn Feed.between(self, proof: Str, seen: Int, latest: Int) -> Text? {
  claim (result is not none)
    == every revision in seen..latest { @update(proof, revision + 1) is not none }
  claim if result is some(text) { text.bytes == @joined(proof, seen, latest) }

  var text = ""
  for revision in seen..latest {
    text.add((try @updates.get((proof, revision + 1))).text.value)
  }

  text
}

// Each update after `seen` and up to `latest`, once and in order.
pub spec fn Feed.joined(self, proof: Text, seen: Int, latest: Int) -> [u8] {
  decreases max(latest - seen, 0)

  if latest <= seen { return [] }
  @joined(proof, seen, latest - 1) + (@update(proof, latest) else "").bytes
}

// ## Dropped proofs

// The proof that had this name after that many drops. A later one may have the same name.
pub data ProofId { name: Text, drops_before: Int }

pub spec fn Feed.is_dropped(self, proof: ProofId) -> Bool {
  any number: Int {
    number > proof.drops_before and @drops.row((proof.name, number)) is not none
  }
}

// Of the drops of that name, this is the first since the proof was joined.
spec fn Feed.is_drop_of(self, id: DropId, proof: ProofId) -> Bool {
  id.0 == proof.name
    and id.1 > proof.drops_before
    and @drops.row(id) is not none
    and every number: Int {
      if proof.drops_before < number < id.1 { @drops.row((proof.name, number)) is none }
    }
}

// The member's drop of that name comes after all those before, and no other is added or changed.
pub spec fn Feed.gains_drop(self, before: Feed, name: Text, member: Text) -> Bool {
  any number: Int {
    @drops.row((name, number)) == member and every id: DropId {
      (before.drops.row(id) is none or id.1 < number)
        and (id == (name, number)
          or @drops.row(id) is none
          or @drops.row(id) == before.drops.row(id))
    }
  }
}

pub fn Feed.drop_count(self) -> Int {
  // One who joins now isn't told of an earlier drop.
  claim every name: Text { not @is_dropped(ProofId { name, drops_before: result }) }

  @drops.all().keys().map(((_, number)) => number).max() else 0
}

// Its updates go, since a new proof of that name will have the same revisions. So do the earlier
// drops that are `stale`.
pub fn Feed.drop_proof(edit self, proof: Str, member: Str, stale: [DropId]) {
  claim @gains_drop(old self, proof, member)
  claim every id: DropId {
    stale.has(id) or (old @drops).row(id) is none or @drops.row(id) is not none
  }

  claim every name: Text, revision: Int {
    @update(name, revision) == if name == proof { none } else { (old self).update(name, revision) }
  }

  number = @drop_count() + 1
  _ = @updates.remove_range(:under(proof))
  for id in stale { @drops.remove(id) }
  @drops.insert((proof, number), member)
}

// Returns who dropped the proof, or none if it's still there.
pub fn Feed.dropper(self, proof: ProofId) -> Text? {
  claim (result is not none) == @is_dropped(proof)
  claim every id: DropId {
    if @is_drop_of(id, proof) { result == @drops.row(id) }
  }

  @drops.get(try @drop_of(proof))
}

fn Feed.drop_of(self, proof: ProofId) -> DropId? {
  claim if result is some(id) { @is_drop_of(id, proof) } else { not @is_dropped(proof) }

  ids = @drops.all().under(proof.name).keys()
  ids.first_where(((_, number)) => number > proof.drops_before)
}

// The drops that nobody is left to be told of.
pub fn Feed.stale_drops(self, joined: [ProofId]) -> List<DropId> {
  claim every id in result {
    every proof in joined { not @is_drop_of(id, proof) }
  }

  needed = Set.of(joined.filter_map(proof => @drop_of(proof)))
  @drops.all().keys().filter(id => not needed.has(id))
}
