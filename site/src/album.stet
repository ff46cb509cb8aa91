// What this browser keeps between visits.
import storage
import ./rules/game { Event, Game }
import ./rules/keepsake { Journey, journey_of, restore, square_digits, square_key, squares_touched }
import ./rules/spot { home }

// Whether another tab has saved since this one last loaded.
pub var is_stale = false

// Stet's own notice of a failed save would cover the Hop button, so the page draws `warning`.
live journey =
  storage.slot("journey", Journey {}, shows_notice: false, on.outside_change: @is_stale = true)

live squares =
  storage.records<Text>("country", shows_notice: false, on.outside_change: @is_stale = true)

live has_failed = @squares.has_failed or @journey.has_failed

pub live warning: Text? = if @squares.is_unavailable {
  "The saved land couldn't be read, so this land won't be kept. Reload to try again."
} else if @has_failed {
  "Your changes couldn't be saved on this device."
} else {
  none
}

pub live is_ready = not @squares.is_loading
pub live best_streak = @journey.value.best_streak

pub fn load() -> Game {
  @is_stale = false
  restore(@journey.value, @squares.all)
}

// Saves whatever these events have changed.
pub fn keep(game: Game, events: [Event]) {
  if events.all(event => event is :ticked(_) | :blocked(_)) { return }

  touched = squares_touched(events)
  for corner in touched {
    save_square(square_key(corner), square_digits(game.world.country, corner))
  }

  if touched.is_empty() { retry_squares() }
  @journey.set(journey_of(game, max(@best_streak, game.streak)))
}

// Land that couldn't be read may still be there, so nothing is saved in its place.
fn save_square(key: Str, digits: Str) {
  if not @squares.is_unavailable { @squares.set(key, digits) }
}

// Squares that couldn't be saved go along with the next one that's set, so this sets one unchanged.
fn retry_squares() {
  key = square_key(home)
  if @squares.has_failed { save_square(key, @squares.all.get(key) else "") }
}

// There may be room again while the game is paused, when nothing else would save.
task retry_failed_saves {
  run while @has_failed and not @is_stale

  loop {
    await sleep(1s)
    retry_squares()

    // Unlike `set`, this never replaces what another tab has saved meanwhile.
    if @journey.has_failed {
      @journey.change(_ => {})
    }
  }
}

pub fn forget() {
  for key in @squares.all.keys() { @squares.remove(key) }
  @journey.set(Journey {})
}
