// The game that's being played on this page, and the player's hold on it.
import ./rules/country { Country }
import ./rules/game { Event, Game }
import ./rules/spot { Way, home }
import ./rules/steering { Steering }
import ./rules/world { World }

pub type Phase = waiting | playing | paused

pub var phase = Phase.waiting
pub var game = Game(World(Country(), home, :boat), [])
var steering = Steering()

pub fn play() { @phase = :playing }

// A key that's let go while the page isn't listening is never reported, so this lets go of them
// all.
pub fn pause() {
  if @phase == :playing { @phase = :paused }
  @steering = Steering()
}

task pause_when_left {
  loop {
    await Window.wait_for(["blur", "visibilitychange", "pagehide"])
    pause()
  }
}

pub fn press(way: Way) { @steering.press(way) }

pub fn release(way: Way) { @steering.release(way) }

pub fn point(east: F64, south: F64) {
  if @phase == :playing { @steering.point(east, south) }
}

pub fn lift_pointer() { @steering.lift_pointer() }

pub fn hop() {
  if @phase == :playing { _ = @game.hop() }
}

pub fn advance(ms: Int) -> List<Event> {
  if @phase != :playing { return [] }
  events = @game.advance(ms, @steering.ways_from(@game.world.walker))
  if events.any(event => event is :stepped | :blocked(_)) { @steering.forget_tap() }
  events
}
