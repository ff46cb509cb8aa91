// The album's records: short texts in the browser's database, each under a key of some era.
import browser
import json
import storage
import ../rules/era { era_of, key_in, records_in }
import ../rules/keepsake { square_key }
import ../rules/spot { home }

const store_name = "country"

// An era begins with an empty record under this key.
const era_mark = "fresh start"

// Whether another tab has saved a record since this one last loaded.
pub var is_stale = false

live store =
  storage.records<Text>(store_name, shows_notice: false, on.outside_change: @is_stale = true)

pub live is_loading = @store.is_loading
pub live is_unavailable = @store.is_unavailable
pub live has_failed = @store.has_failed

pub fn latest_era() -> Int {
  var latest = 0
  for key, _ in @store.all { latest = max(latest, era_of(key)) }
  latest
}

pub fn erase_before(era: Int) {
  for key in @store.all.keys() {
    if era_of(key) < era { @store.remove(key) }
  }
}

pub fn load(era: Int) -> Map<Text, Text> {
  @is_stale = false
  records_in(era, @store.all)
}

pub fn get(era: Int, key: Str) -> Text? { @store.all.get(key_in(era, key)) }

// Land that couldn't be read may still be there, so nothing is saved in its place.
pub fn set(era: Int, key: Str, text: Str) {
  if not @is_unavailable { @store.set(key_in(era, key), text) }
}

// The store has no call for trying again, but it sends what it couldn't save along with the next
// record that's set. So this sets one to what it is already. A square is safe to use even if it has
// never been saved, since one with no digits is read as it was first printed.
pub fn retry(era: Int) {
  key = square_key(home)
  if @has_failed { set(era, key, get(era, key) else "") }
}

// Returns whether the mark is on disk. The store would hold on to a failed save and try it again,
// which would start afresh after the player was told that it couldn't. So this goes round the
// store, and `take_in_era_mark` has to follow.
pub fn write_era_mark(era: Int) -> Bool { await write_past_store(key_in(era, era_mark), "") }

pub fn take_in_era_mark(era: Int) { @store.set(key_in(era, era_mark), "") }

// `stet doc storage.records` gives this as the form in which the store keeps a record.
fn write_past_store(key: Str, text: Str) -> Bool {
  await Storage.set_file("{store_name}/{key}", File([json.encode(text)], key))
}
