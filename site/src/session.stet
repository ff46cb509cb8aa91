// The game that's being played on this page, and the player's hold on it.
import widgets/toasts
import ./album
import ./rules/country { Country }
import ./rules/game { Event, FrameMs, Game }
import ./rules/spot { home }
import ./rules/steering { Steering }
import ./rules/tune { notes_for }
import ./rules/words { Word }
import ./rules/world { World }
import ./sound

pub type Phase = loading | waiting | playing | paused | reading

pub var phase = Phase.loading
pub var game = Game(World(Country(), home, :boat), [])

// What the walker is pushing against, if anything.
pub var obstacle: Word? = none
var steering = Steering()
var unread_toasts = 0

// Whether a fresh start has been refused since the book was opened.
pub var could_not_forget = false

// The picture starts over whenever this changes.
pub var games_loaded = 0

fn load_game() {
  @game = album.load()
  @games_loaded += 1
}

fn catch_up() {
  if album.is_stale { load_game() }
}

task open_album {
  await album.open()
  load_game()
  @phase = :waiting
}

task give_way_to_another_tab {
  run while album.is_stale

  pause()
}

pub fn play() {
  catch_up()
  @steering.forget_tap()
  @phase = :playing
  sound.wake()
}

pub fn pause() {
  if @phase == :playing { @phase = :paused }
}

// A key that's let go while the page isn't listening is never reported, so this lets go of them
// all.
fn stop_listening() {
  pause()
  @steering = Steering()
}

pub fn open_book() {
  stop_listening()
  @could_not_forget = false
  @phase = :reading
}

pub fn swap_dare() {
  catch_up()
  @game.swap_dare()
  album.keep_dare(@game)
}

// The book can be left open while another tab plays.
task refresh_book_on_return {
  run while @phase == :reading

  loop {
    await Window.wait_for(["focus", "visibilitychange"])
    catch_up()
  }
}

pub action start_afresh() {
  skip if running

  @could_not_forget = false
  if not await album.forget() {
    @could_not_forget = true
    return
  }

  load_game()
  @phase = :waiting
}

task pause_when_left {
  loop {
    await Window.wait_for(["blur", "visibilitychange", "pagehide"])
    stop_listening()
  }
}

pub fn press(code: Str) { @steering.press(code) }

pub fn release(code: Str) { @steering.release(code) }

pub fn touch(pointer: Int) { @steering.touch(pointer) }

pub fn point(pointer: Int, east: F64, south: F64) { @steering.point(pointer, east, south) }

pub fn lift(pointer: Int) { @steering.lift(pointer) }

pub fn hop() {
  if @phase == :playing { _ = @game.hop() }
}

pub fn call_rope() {
  if @phase == :playing { _ = @game.call_rope() }
}

pub fn advance(ms: FrameMs) -> List<Event> {
  if @phase != :playing { return [] }
  events = @game.advance(ms, @steering.ways_from(@game.world.walker))
  for event in events { respond_to(event) }
  album.keep(@game, events)
  events
}

fn respond_to(event: Event) {
  for note in notes_for(event, @game.world.swath.rope, @game.streak) { sound.play(note) }

  match event {
    :stepped => {
      @steering.forget_tap()
      @obstacle = none
    }
    :blocked(word) => {
      @steering.forget_tap()
      point_out(word)
    }
    :found(word) => toast_swatch(word)
    else => return
  }
}

// There's room for three toasts, and a fourth replaces the oldest. So it waits until that one has
// had time to be read.
action toast_swatch(word: Word) {
  overlap if running

  while @unread_toasts >= 3 { await until @unread_toasts < 3 }
  toasts.show("New swatch: {word.name}", duration: 2s)
  @unread_toasts += 1
  await sleep(700ms)
  @unread_toasts -= 1
}

action point_out(word: Word) {
  restart if running

  @obstacle = word
  await sleep(1s)
  @obstacle = none
}
