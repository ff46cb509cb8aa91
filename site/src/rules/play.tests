// Drives a game for the tests of the rules, and notes when things happen.
import ./game { Event, FrameMs, Game, longest_frame_ms }
import ./spot { Way }
import ./swath { first_sweeping_tick }

// The player hops as soon as "Hop!" shows, or when the rope is near, or while the jump waits to be
// judged. One who can't hop when it's near hops late instead.
pub type Hopping = on_cue | when_near | late | not_at_all

// The lists of times say when each rope touched down, came underfoot and was judged. Each is the
// end of the frame that it happened in.
pub data Play {
  game: Game,
  hopping: Hopping = :not_at_all,
  frame_ms: FrameMs = 1,
  now: Int = 0,
  touchdowns: List<Int> = [],
  meetings: List<Int> = [],
  judged_at: List<Int> = [],
  verdicts: List<Event> = [],
}

// Lets time pass with no hop, in frames that are as long as they can be.
pub fn Play.wait(edit self, ms: Int, ways: [Way] = []) -> ignorable List<Event> {
  var events = List<Event>()
  for spent in 0..ms by longest_frame_ms {
    events += @advance(min(ms - spent, longest_frame_ms), ways)
  }

  events
}

fn Play.advance(edit self, ms: FrameMs, ways: [Way]) -> List<Event> {
  companion = @game.world.companion
  events = @game.advance(ms, ways)
  @now += ms
  if events.has(:ticked(first_sweeping_tick)) { @touchdowns.push(@now) }
  if @game.world.companion != companion { @meetings.push(@now) }
  for verdict in events.filter(event => event is :cleared | :tripped) {
    @judged_at.push(@now)
    @verdicts.push(verdict)
  }

  events
}

pub fn Play.is_rope_near(self) -> Bool { @game.ms_to_rope() is some(ms) and ms <= 150 }

// Plays one frame as `hopping` says, and on through a late hop. The steps below all go by this.
pub fn Play.pass(edit self, ways: [Way] = []) {
  if @hopping == :on_cue and @game.is_time_to_hop() { expect @game.hop() }
  if @hopping == :when_near and @is_rope_near() { _ = @game.hop() }
  ropes_met = @meetings.size
  events = @advance(@frame_ms, ways)
  if @hopping is :when_near | :late and @meetings.size > ropes_met and not events.has(:cleared) {
    @wait(85, ways)
    expect @game.hop()
    @wait(1, ways)
  }
}

pub fn Play.go_to(edit self, ms: Int, ways: [Way] = []) {
  while @now < ms { @pass(ways) }
}

// This ends as the next rope's turn begins.
pub fn Play.finish_turn(edit self) {
  swing = @game.world.swing
  while @game.world.swing == swing { @pass() }
}

pub fn Play.build_run(edit self, run: Int) {
  while @game.streak < run { @pass() }
}

pub fn Play.walk(edit self, way: Way, paces: Int) {
  start = @game.world.walker
  while @game.world.walker.paces_to(start) < paces { @pass([way]) }
}
