// What this browser keeps between visits.
import json { Json }
import storage
import ./rules/dare { Dare }
import ./rules/game { Event, Game }
import ./rules/keepsake {
  Journey, dare_records, journey_of, restore, square_digits, square_key, squares_touched,
}
import ./rules/spot { home }

data Spare { records: Map<Text, Text> = Map() }

Spare is Json

// Whether another tab has saved since this one last loaded.
pub var is_stale = false
pub var best_streak = 0

// Stet's own notice of a failed save would cover the Hop button, so the page draws `warning`.
live journey =
  storage.slot("journey", Journey {}, shows_notice: false, on.outside_change: @is_stale = true)

// These are the squares of land, the prizes, the ribbons and the dare.
live records =
  storage.records<Text>("country", shows_notice: false, on.outside_change: @is_stale = true)

// Like the swatches, the ribbons and the dare have a second copy, for a visit that can't read the
// records. It isn't in the journey, which is rewritten at every step.
live spare =
  storage.slot("dares", Spare {}, shows_notice: false, on.outside_change: @is_stale = true)

// The dare as this tab last saved it, if it has since it loaded.
var kept_dare: Dare? = none

live has_failed = @records.has_failed or @journey.has_failed or @spare.has_failed

pub live warning: Text? = if @records.is_unavailable {
  "The saved land couldn't be read, so this land won't be kept. Reload to try again."
} else if @has_failed {
  "Your changes couldn't be saved on this device."
} else {
  none
}

pub live is_ready = not @records.is_loading

pub fn load() -> Game {
  @is_stale = false
  saved = @journey.value.with_prizes(@records.all.keys())
  @best_streak = saved.best_streak
  @kept_dare = none
  restore(saved, @records.all, spare: @spare.value.records)
}

// Saves whatever these events have changed.
pub fn keep(game: Game, events: [Event]) {
  if events.all(event => event is :ticked(_) | :blocked(_)) { return }

  touched = squares_touched(events)
  for corner in touched {
    save_record(square_key(corner), square_digits(game.world.country, corner))
  }

  if touched.is_empty() { retry_records() }

  @best_streak = max(@best_streak, game.streak)
  latest = journey_of(game, @best_streak)
  @journey.set(latest)
  for key in latest.prize_keys() {
    if not @records.all.has(key) { save_record(key, "") }
  }

  keep_dare(game)
}

// This also saves the ribbons, which never change unless the dare does.
pub fn keep_dare(game: Game) {
  if @kept_dare == game.dare { return }
  @kept_dare = game.dare
  latest = dare_records(game.dare, game.ribbons)
  @spare.set(Spare { records: latest })
  for key, text in latest {
    if @records.all.get(key) != text { save_record(key, text) }
  }
}

// Land that couldn't be read may still be there, so nothing is saved in its place.
fn save_record(key: Str, text: Str) {
  if not @records.is_unavailable { @records.set(key, text) }
}

// Records that couldn't be saved go along with the next one that's set, so this sets one unchanged.
fn retry_records() {
  key = square_key(home)
  if @records.has_failed { save_record(key, @records.all.get(key) else "") }
}

// There may be room again while the game is paused, when nothing else would save.
task retry_failed_saves {
  run while @has_failed and not @is_stale

  loop {
    await sleep(1s)
    retry_records()

    // Unlike `set`, this never replaces what another tab has saved meanwhile.
    if @journey.has_failed {
      @journey.change(_ => {})
    }

    if @spare.has_failed {
      @spare.change(_ => {})
    }
  }
}

pub fn forget() {
  for key in @records.all.keys() { @records.remove(key) }
  @journey.set(Journey {})
  @spare.set(Spare {})
}
