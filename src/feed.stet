// Each proof's latest updates, for the members who have yet to be sent them. A member who falls
// further behind is sent the whole board instead, so a slow one never holds up the others.
import server/store

// How much is kept for each proof. The latest update is kept whatever its size.
const max_updates = 64
const max_bytes = 256 << 10

// The keys are a proof and the revision that the update leads to. A restart ends every connection,
// so none of this is saved.
pub type Feed { updates: store.Table<(Text, Int), Frozen<Text>, store.Unsaved> = store.Table() }

pub Feed is store.Tables

pub fn Feed.new() -> Feed { Feed {} }

pub fn Feed.publish(edit self, proof: Str, revision: Int, update: Text) {
  var count = 1, bytes = update.size
  for (key, older) in @updates.all().under(proof).reversed().to_list() {
    count += 1
    bytes += older.value.size
    if count > max_updates or bytes > max_bytes { @updates.remove(key) }
  }

  @updates.insert((proof, revision), Frozen.of(update))
}

// Returns the updates that lead from one revision to a later one, or none if any is gone.
pub fn Feed.between(self, proof: Str, seen: Int, latest: Int) -> Text? {
  var text = ""
  for revision in seen..latest { text.add((try @updates.get((proof, revision + 1))).value) }
  text
}
