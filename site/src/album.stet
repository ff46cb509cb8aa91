// What this browser keeps between visits.
import browser
import json { Json }
import storage
import ./rules/dare { Dare }
import ./rules/era { era_of, key_in, records_in }
import ./rules/game { Event, Game }
import ./rules/keepsake {
  Journey, dare_records, journey_of, restore, square_digits, square_key, squares_touched,
}
import ./rules/spot { home }

const records_name = "country"

data Spare { records: Map<Text, Text> = Map(), era: Int = 0 }

Spare is Json

// Whether another tab has saved since this one last loaded.
pub var is_stale = false
pub var best_streak = 0

// Stet's own notice of a failed save would cover the Hop button, so the page draws `warning`.
live journey =
  storage.slot("journey", Journey {}, shows_notice: false, on.outside_change: @is_stale = true)

// These are the squares of land, the prizes, the ribbons and the dare.
live records =
  storage.records<Text>(records_name, shows_notice: false, on.outside_change: @is_stale = true)

// Like the swatches, the ribbons and the dare have a second copy, for a visit that can't read the
// records. It isn't in the journey, which is rewritten at every step.
live spare =
  storage.slot("dares", Spare {}, shows_notice: false, on.outside_change: @is_stale = true)

// The era of the game that this tab last loaded.
var loaded_era = 0

// The dare as this tab last saved it, if it has since it loaded.
var kept_dare: Dare? = none

live has_failed = @records.has_failed or @journey.has_failed or @spare.has_failed

pub live warning: Text? = if @records.is_unavailable {
  "The saved land couldn't be read, so this land won't be kept. Reload to try again."
} else if @has_failed {
  "Your changes couldn't be saved on this device."
} else {
  none
}

// A killed browser can set both slots back to before a fresh start, and the next visit may not be
// able to read the records that say so. So each era is also noted as the name of an empty cache.
const era_note = "fresh start"
var noted_era = 0

pub fn open() {
  await until not @records.is_loading
  if not @records.is_unavailable or not window.supports("caches") { return }
  names = await window.caches.keys() catch _ { return }
  @noted_era = names.filter(name => name.ends_with(era_note)).map(name => era_of(name)).max() else 0
}

// The records have the era too, so a browser that has no caches can still start afresh.
fn note_era(era: Int) {
  if not window.supports("caches") { return }
  _ = await window.caches.open(key_in(era, era_note)) catch _ { return }
}

fn latest_era() -> Int {
  var latest = max(@noted_era, max(@journey.value.era, @spare.value.era))
  for key, _ in @records.all { latest = max(latest, era_of(key)) }
  latest
}

pub fn load() -> Game {
  @is_stale = false
  @loaded_era = latest_era()
  erase_before(@loaded_era)
  kept = records_in(@loaded_era, @records.all)
  saved = @journey.value.with_prizes(kept.keys())
  @best_streak = saved.best_streak
  @kept_dare = none
  restore(saved, kept, spare: @spare.value.records)
}

// A slot takes its new value even if that can't be saved, so an older one is never read after this.
fn erase_before(era: Int) {
  for key in @records.all.keys() {
    if era_of(key) < era { @records.remove(key) }
  }

  if @journey.value.era < era { @journey.set(Journey { era }) }
  if @spare.value.era < era { @spare.set(Spare { era }) }
}

// Saves whatever these events have changed.
pub fn keep(game: Game, events: [Event]) {
  if events.all(event => event is :ticked(_) | :blocked(_)) { return }

  touched = squares_touched(events)
  for corner in touched {
    save_record(square_key(corner), square_digits(game.world.country, corner))
  }

  if touched.is_empty() { retry_records() }

  @best_streak = max(@best_streak, game.streak)
  latest = journey_of(game, @best_streak, era: @loaded_era)
  @journey.set(latest)
  for key in latest.prize_keys() {
    if record(key) is none { save_record(key, "") }
  }

  keep_dare(game)
}

// This also saves the ribbons, which never change unless the dare does.
pub fn keep_dare(game: Game) {
  if @kept_dare == game.dare { return }
  @kept_dare = game.dare
  latest = dare_records(game.dare, game.ribbons)
  @spare.set(Spare { records: latest, era: @loaded_era })
  for key, text in latest {
    if record(key) != text { save_record(key, text) }
  }
}

fn record(key: Str) -> Text? { @records.all.get(key_in(@loaded_era, key)) }

// Land that couldn't be read may still be there, so nothing is saved in its place.
fn save_record(key: Str, text: Str) {
  if not @records.is_unavailable { @records.set(key_in(@loaded_era, key), text) }
}

// Records that couldn't be saved go along with the next one that's set, so this sets one unchanged.
fn retry_records() {
  key = square_key(home)
  if @records.has_failed { save_record(key, record(key) else "") }
}

// There may be room again while the game is paused, when nothing else would save.
task retry_failed_saves {
  run while @has_failed and not @is_stale

  loop {
    await sleep(1s)
    retry_records()

    // Unlike `set`, this never replaces what another tab has saved meanwhile.
    if @journey.has_failed {
      @journey.change(_ => {})
    }

    if @spare.has_failed {
      @spare.change(_ => {})
    }
  }
}

// Begins a new era, so that the next load is a fresh start. Returns false, and changes nothing,
// unless that's on disk.
pub fn forget() -> Bool {
  if @records.is_unavailable { return false }
  era = latest_era() + 1
  key = key_in(era, era_note)

  // This goes round `records`, which would keep a failed save and try it again later.
  if not await Storage.set_file("{records_name}/{key}", File([json.encode("")], key)) {
    return false
  }

  await note_era(era)
  @records.set(key, "")
  true
}
