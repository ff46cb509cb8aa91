// What this browser keeps of the game between visits. rules/keepsake.stet has the saved forms.
//
// There are four places, since a killed browser can set a slot back by a minute, and a visit may
// fail to read the records, which do outlast a kill.
//
//   The records        the land, the swatches, the best run, the ribbons and the dare
//   The journey slot   the walker's place and boat, and a copy of the swatches and the best run
//   The spare slot     a copy of the ribbons and the dare
//   The caches         nothing but their names, which say that there has been a fresh start
//
// Each place says which era it's from (rules/era.stet). The latest era wins, and whatever is older
// is erased. Within that era, neither copy wins outright. A game has the swatches and the ribbons
// of both, the better run, and the later dare. The sound's setting belongs to no era, and
// sound.stet keeps it.
import storage
import ./album/era_caches
import ./album/records
import ./rules/dare { Dare }
import ./rules/game { Event, Game }
import ./rules/keepsake {
  Journey, Spare, dare_records, journey_of, restore, square_digits, square_key, squares_touched,
}

// Stet's own message about a failed save would cover the Hop button, so the page draws `warning`.
live journey =
  storage.slot("journey", Journey {}, shows_notice: false, on.outside_change: @is_slot_stale = true)

live spare =
  storage.slot("dares", Spare {}, shows_notice: false, on.outside_change: @is_slot_stale = true)

var is_slot_stale = false

// Whether another tab has saved since this one last loaded.
pub live is_stale = @is_slot_stale or records.is_stale

pub var best_streak = 0

// The era of the game that this tab last loaded.
var loaded_era = 0

// The latest era that the caches gave, if they were asked.
var cached_era = 0

// The dare as this tab last saved it, if it has since it loaded.
var kept_dare: Dare? = none

// Loading. A visit opens the album once. It loads then, and again after a fresh start or another
// tab's save.

pub fn open() {
  await until not records.is_loading

  // A kill may have set both slots back to before a fresh start, which only the caches now show.
  if records.is_unavailable { @cached_era = await era_caches.latest_era() }
}

pub fn load() -> Game {
  @is_slot_stale = false
  @kept_dare = none
  @loaded_era = latest_era()
  erase_before(@loaded_era)

  kept = records.load(@loaded_era)
  saved = @journey.value.with_prizes(kept.keys())
  @best_streak = saved.best_streak
  restore(saved, kept, spare: @spare.value.records)
}

fn latest_era() -> Int {
  max(max(records.latest_era(), @cached_era), max(@journey.value.era, @spare.value.era))
}

// A slot takes its new value even if that can't be saved, so an older one is never read after this.
fn erase_before(era: Int) {
  records.erase_before(era)
  if @journey.value.era < era { @journey.set(Journey { era }) }
  if @spare.value.era < era { @spare.set(Spare { era }) }
}

// Saving. Each frame saves whatever its events have changed.

pub fn keep(game: Game, events: [Event]) {
  if events.all(event => event is :ticked(_) | :blocked(_)) { return }
  keep_land(game, events)
  keep_journey(game)
  keep_dare(game)
}

fn keep_land(game: Game, events: [Event]) {
  touched = squares_touched(events)
  for corner in touched {
    records.set(@loaded_era, square_key(corner), square_digits(game.world.country, corner))
  }

  // Setting a square would also have saved any records that failed before.
  if touched.is_empty() { records.retry(@loaded_era) }
}

fn keep_journey(game: Game) {
  @best_streak = max(@best_streak, game.streak)
  latest = journey_of(game, @best_streak, era: @loaded_era)
  @journey.set(latest)
  for key in latest.prize_keys() {
    if records.get(@loaded_era, key) is none { records.set(@loaded_era, key, "") }
  }
}

// This also saves the ribbons, which never change unless the dare does.
pub fn keep_dare(game: Game) {
  if @kept_dare == game.dare { return }
  @kept_dare = game.dare
  latest = dare_records(game.dare, game.ribbons)
  @spare.set(Spare { records: latest, era: @loaded_era })
  for key, text in latest {
    if records.get(@loaded_era, key) != text { records.set(@loaded_era, key, text) }
  }
}

// When saving fails. The game plays on, with a warning, and tries again every second.

live has_failed = records.has_failed or @journey.has_failed or @spare.has_failed

pub live warning: Text? = if records.is_unavailable {
  "The saved land couldn't be read, so this land won't be kept. Reload to try again."
} else if @has_failed {
  "Your changes couldn't be saved on this device."
} else {
  none
}

// There may be room again while the game is paused, when nothing else would save.
task retry_failed_saves {
  run while @has_failed and not @is_stale

  loop {
    await sleep(1s)
    records.retry(@loaded_era)

    // Unlike `set`, this never replaces what another tab has saved meanwhile.
    if @journey.has_failed {
      @journey.change(_ => {})
    }

    if @spare.has_failed {
      @spare.change(_ => {})
    }
  }
}

// Starting afresh. This only begins a new era, and the load that follows erases the old one.

// Returns false, and changes nothing, unless the new era is on disk.
pub fn forget() -> Bool {
  if records.is_unavailable { return false }
  era = latest_era() + 1
  if not await records.write_era_mark(era) { return false }
  await era_caches.add(era)
  records.take_in_era_mark(era)
  true
}
