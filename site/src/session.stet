// The game that's being played on this page, and the player's hold on it.
import ./rules/country { Country }
import ./rules/game { Event, Game }
import ./rules/spot { Way, home }
import ./rules/steering { Steering }
import ./rules/words { Word }
import ./rules/world { World }

pub type Phase = waiting | playing | paused

pub var phase = Phase.waiting
pub var game = Game(World(Country(), home, :boat), [])
pub var best_streak = 0

// What the walker is pushing against, if anything.
pub var obstacle: Word? = none
var steering = Steering()

pub fn play() { @phase = :playing }

// A key that's let go while the page isn't listening is never reported, so this lets go of them
// all.
pub fn pause() {
  if @phase == :playing { @phase = :paused }
  @steering = Steering()
}

task pause_when_left {
  loop {
    await Window.wait_for(["blur", "visibilitychange", "pagehide"])
    pause()
  }
}

pub fn press(way: Way) { @steering.press(way) }

pub fn release(way: Way) { @steering.release(way) }

pub fn point(east: F64, south: F64) {
  if @phase == :playing { @steering.point(east, south) }
}

pub fn lift_pointer() { @steering.lift_pointer() }

pub fn hop() {
  if @phase == :playing { _ = @game.hop() }
}

pub fn advance(ms: Int) -> List<Event> {
  if @phase != :playing { return [] }
  events = @game.advance(ms, @steering.ways_from(@game.world.walker))
  for event in events { respond_to(event) }
  events
}

fn respond_to(event: Event) {
  match event {
    :stepped => {
      @steering.forget_tap()
      @obstacle = none
    }
    :blocked(word) => {
      @steering.forget_tap()
      point_out(word)
    }
    :cleared => @best_streak = max(@best_streak, @game.streak)
    else => return
  }
}

action point_out(word: Word) {
  restart if running

  @obstacle = word
  await sleep(1s)
  @obstacle = none
}
