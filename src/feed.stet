// Each proof's latest updates, for the members who have yet to be sent them. A member who falls
// further behind is sent the whole board instead, so a slow one never holds up the others.
import server/store

// How much is kept for each proof. The latest update is kept whatever its size.
const max_updates = 64
const max_bytes = 256 << 10

// The keys are a proof and the revision that the update leads to. A restart ends every connection,
// so none of this is saved.
pub type Feed { updates: store.Table<(Text, Int), Frozen<Text>, store.Unsaved> = store.Table() }

pub Feed is store.Tables

pub fn Feed.new() -> Feed { Feed {} }

pub spec fn Feed.update(self, proof: Text, revision: Int) -> Text? {
  @updates.row((proof, revision))?.value
}

pub fn Feed.publish(edit self, proof: Str, revision: Int, update: Text) {
  claim @update(proof, revision) == update

  // Another update may be dropped, but is never changed.
  claim every name: Text, number: Int {
    (name == proof and number == revision)
      or @update(name, number) is none
      or @update(name, number) == (old self).update(name, number)
  }

  var count = 1, bytes = update.size
  for (key, older) in @updates.all().under(proof).reversed().to_list() {
    count += 1
    bytes += older.value.size
    if count > max_updates or bytes > max_bytes { @updates.remove(key) }
  }

  @updates.insert((proof, revision), Frozen.of(update))
}

// Returns the updates that lead from one revision to a later one, or none if any is gone.
pub fn Feed.between(self, proof: Str, seen: Int, latest: Int) -> Text? {
  claim (result is not none)
    == every revision in seen..latest { @update(proof, revision + 1) is not none }
  claim if result is some(text) { text.bytes == @joined(proof, seen, latest) }

  var text = ""
  for revision in seen..latest { text.add((try @updates.get((proof, revision + 1))).value) }

  text
}

// Each update after `seen` and up to `latest`, once and in order.
pub spec fn Feed.joined(self, proof: Text, seen: Int, latest: Int) -> [u8] {
  decreases max(latest - seen, 0)

  if latest <= seen { return [] }
  @joined(proof, seen, latest - 1) + (@update(proof, latest) else "").bytes
}
