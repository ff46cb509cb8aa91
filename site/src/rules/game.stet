// The world in time: walking, hopping, calling, tripping, and the words and ribbons that are won.
import ./dare { Attempt, Dare, Ribbon, set_dare }
import ./goal { is_bay }
import ./spot { Spot, Way }
import ./swath { aimed_tick, first_sweeping_tick, ticks_in_pass }
import ./tempo { tick_ms }
import ./words { Rope, Word, either_rope_clears_an_obstacle }
import ./world { World }

part daring
part game_claims

pub const giggle_ms = 1200

// After a hop the walker is on the ground for this long, so hammering the key doesn't keep them up.
const landing_ms = 120

// A hop that's this late still counts, since people who jump on the beat are as often late as
// early.
const grace_ms = 100

// The cue is "Hop!". It shows early enough that a hop is clean whether it's made at once or after a
// slow reaction.
pub const cue_ms = 420

// A tick lasts this long at full speed, and with no run.
const shortest_tick_ms = 25
const longest_tick_ms = 100

// A stride lasts this long and one tick more, so walking quickens with the chant. The longest is
// what the claims allow for, and is written out so that a change to the first can't loosen them.
const stride_base_ms = 140
const longest_stride_ms = 240

// A called rope still takes the five ticks from its aim to the ground, so that the chant gives its
// notice. They last this long, unless that would make the rope later.
const longest_drop_tick_ms = 40
const ticks_in_drop = first_sweeping_tick - aimed_tick

// The walker is seen to call for this long.
const call_ms = 500

// A hidden or busy tab gets no frames, so a longer gap than this is cut short.
pub const longest_frame_ms = 100

pub type FrameMs = Int where 0 <= it <= longest_frame_ms

// Something to be seen or heard.
pub type Event =
  | ticked(tick: Int)
  | brushed(spot: Spot, was: Word)
  | blocked(Word)
  | stepped
  | found(Word)
  | cleared
  | tripped
  | won(Ribbon)

// Something that's under way, in milliseconds. It's over once `spent` reaches `length`.
pub data Timer { length: Int = 0, spent: Int = 0 }

pub fn Timer.is_running(self) -> Bool { @spent < @length }

pub fn Timer.progress(self) -> F64 {
  if @is_running() { F64(@spent) / F64(@length) } else { 1.0 }
}

pub type Game {
  pub readonly world: World,
  pub readonly found: Set<Word>,
  pub readonly dare: Dare,
  // These are in order of number.
  pub readonly ribbons: List<Ribbon>,
  pub readonly came_from: Spot,
  pub readonly streak: Int = 0,
  pub readonly stride: Timer = Timer {},
  pub readonly flight: Timer = Timer { spent: landing_ms },
  // A hop that's made on cue holds the walker up until that rope has gone by, though their flight
  // may be over. They can hop again as soon as they could have without it.
  pub readonly is_held_up: Bool = false,
  pub readonly giggle: Timer = Timer {},
  pub readonly call: Timer = Timer {},
  // This counts from when a rope comes underfoot until the jump is judged.
  underfoot_ms: Int? = none,
  since_tick_ms: Int = 0,
  // How long a tick lasts, if this rope has been called and has yet to touch down.
  drop_tick_ms: Int? = none,
  // How many whole ticks the latest call skipped.
  skipped_ticks: Int = 0,
}
  // The book has whatever the walker is standing on.
  claim @found.has(@world.country.word_at(@world.walker)) and @found.has(@world.companion)
  // No number has two ribbons, and the open dare has none.
  claim every later in 0..@ribbons.size {
    @ribbons[later].number < @dare.number
      and every earlier in 0..later { @ribbons[earlier].number < @ribbons[later].number }
  }
  claim @dare.goal.is_possible(@world.country)
  claim @streak >= 0
  claim if @is_held_up { not @world.has_passed and not @giggle.is_running() }
  claim 0 <= @since_tick_ms < longest_tick_ms
  claim @giggle.left() <= giggle_ms and @stride.left() <= longest_stride_ms
  claim if @drop_tick_ms is some(ms) {
    shortest_tick_ms <= ms <= longest_drop_tick_ms
      and aimed_tick <= @world.tick < first_sweeping_tick
  }
  // One jump is judged long before the next rope comes, even if that's called at once, and never
  // during a giggle.
  claim if @underfoot_ms is some(ms) {
    0 < ms < grace_ms and not @giggle.is_running() and @is_far_from_next_rope(ms)
  }

// The dare that was `left_open` stays open, if it follows these ribbons and can be won.
pub fn Game.new(
  take world: World,
  found: [Word],
  take ribbons: List<Ribbon> = [],
  left_open: Dare? = none,
) -> Game {
  proved require every later in 0..ribbons.size {
    every earlier in 0..later { ribbons[earlier].number < ribbons[later].number }
  }

  claim result.ribbons == old ribbons and result.dare.attempt is not :under_way(_)
  claim result.dare.goal == left_open?.goal
    or result.dare.goal.is_well_chosen(
      result.dare.number, result.world.walker, result.world.country, result.found, none,
    )

  book = Set.of(found + [world.companion, world.country.word_at(world.walker)])
  number = (ribbons.last()?.number else 0) + 1
  var dare = if left_open is some(open)
      and open.number == number
      and open.goal.suits(world.country) {
    open
  } else {
    set_dare(number, world, book)
  }

  if dare.attempt is :under_way(_) { dare.attempt = :ended(:reloaded) }
  Game { came_from: world.walker, found: book, dare, ribbons, world }
}

// How long the tick that's under way lasts.
fn Game.tick_length(self) -> Int { @drop_tick_ms else tick_ms(@streak) }

pub fn Game.is_dropping(self) -> Bool { @drop_tick_ms is not none }

// The world's tick, with the fraction of it that has gone by. The ticks that a call skipped are
// spread over the drop, so that the rope is seen to fall from where it was.
pub fn Game.smooth_tick(self) -> F64 {
  tick = F64(@world.tick) + min(F64(@since_tick_ms) / F64(@tick_length()), 1.0)
  if not @is_dropping() { return tick }
  drop_left = (F64(first_sweeping_tick) - tick) / F64(ticks_in_drop)
  tick - F64(@skipped_ticks) * drop_left
}

// The same, counted from the start of this rope's latest pass.
pub fn Game.rope_tick(self, rope: Rope) -> F64 {
  @smooth_tick() + (if rope == @world.swath.rope { 0.0 } else { F64(ticks_in_pass) })
}

// How long until a rope comes underfoot, or none if this one has passed or will miss.
pub fn Game.ms_to_rope(self) -> Int? {
  if @world.has_passed or not @world.swath.covers(@world.walker) { return none }
  due = @world.swath.tick_at(@world.walker)
  if due <= @world.tick { return 0 }
  if not @is_dropping() { return @ms_to_tick(due) }
  @ms_to_tick(first_sweeping_tick) + (due - first_sweeping_tick) * tick_ms(@streak)
}

// This supposes that the ticks keep their length. A call or a clean jump may have left the one
// that's under way overdue, and it then ends in the next millisecond.
fn Game.ms_to_tick(self, tick: Int) -> Int {
  max(@tick_length() - @since_tick_ms, 1) + (tick - @world.tick - 1) * @tick_length()
}

pub fn Game.is_in_air(self) -> Bool { @flight.is_running() or @is_held_up }

fn Game.can_hop(self) -> Bool {
  not @giggle.is_running() and @flight.spent >= @flight.length + landing_ms
}

pub fn Game.is_time_to_hop(self) -> Bool {
  @ms_to_rope() is some(ms) and ms <= cue_ms and @can_hop()
}

// Returns false if the walker can't hop yet.
pub fn Game.hop(edit self) -> Bool {
  claim identical(self, Game { ..old self, flight: @flight, is_held_up: @is_held_up })
  claim @is_held_up == (old @is_held_up or (old self).is_time_to_hop())

  // A hop that's made on cue is taken, and lasts until the rope is due.
  claim if (old self).is_time_to_hop() {
    result and (old self).ms_to_rope() is some(ms) and ms < @flight.left()
  }

  if not @can_hop() { return false }
  if @is_time_to_hop() { @is_held_up = true }

  // A coat billows, and lets its wearer down slowly.
  @flight = Timer { length: if @world.companion == :coat { 620 } else { 480 } }
  true
}

// Calls the next rope down. Returns false if that does nothing.
pub fn Game.call_rope(edit self) -> Bool {
  spec before = old self
  claim result
    == (not before.giggle.is_running() and not before.is_dropping() and before.world.tick < 23)
  claim if result { @has_dropped_rope(before) } else { identical(self, before) }
  claim if result { @ms_to_touchdown() <= min(before.ms_to_touchdown(), 200) }
  claim if before.world.tick >= aimed_tick { @since_tick_ms == before.since_tick_ms }
  claim every ahead: Spot { @longest_wait(ahead) <= before.longest_wait(ahead) }

  if @giggle.is_running() or @is_dropping() or @world.tick >= first_sweeping_tick { return false }
  length =
    (@ms_to_tick(first_sweeping_tick) / ticks_in_drop).clamp(shortest_tick_ms, longest_drop_tick_ms)
  if @world.tick < aimed_tick { @since_tick_ms = 0 }
  @skipped_ticks = max(aimed_tick - @world.tick - 1, 0)
  @world.fix_aim()
  @drop_tick_ms = length
  @call = Timer { length: call_ms }
  true
}

// Lets a frame pass, while the walker takes the first of `ways` that's clear.
pub fn Game.advance(edit self, ms: FrameMs, ways: [Way]) -> List<Event> {
  claim @follows(old self, ms)
  claim @has_judged_fairly(old self, ms)
  claim @has_held_up(old self)
  claim @has_walked(old self, ms, ways)
  claim @has_moved_on(old self, ms, ways)
  claim @has_dared_fairly(old self, ms)
  claim @has_kept_try(old self, ms)
  claim @has_counted_down(old self, ms)
  claim @has_reported(old self, result)
  claim if ms == 0 { identical(self, old self) }
  claim every word in old @found { @found.has(word) }

  var events = List<Event>()
  for spent in 0..ms {
    // What's claimed of the whole frame holds of each part of it so far.
    invariant @follows(old self, spent)
    invariant @has_judged_fairly(old self, spent) and @flight.left() <= (old @flight).left()
    invariant @has_held_up(old self)
    invariant @has_walked(old self, spent, ways)
    invariant @has_moved_on(old self, spent, ways)
    invariant @has_dared_fairly(old self, spent)
    invariant @has_kept_try(old self, spent)
    invariant @has_counted_down(old self, spent)
    invariant if spent == 0 { identical(self, old self) }

    // A rope that was called while a jump waited to be judged stays in the air for the whole frame.
    invariant if old @underfoot_ms is not none and (old self).is_dropping() {
      @drop_tick_ms == longest_drop_tick_ms and @ms_to_touchdown() > longest_frame_ms + 1 - spent
    }

    spec before = self
    @pass_millisecond(ways, edit events)
    @judge_dare(edit events)
    proof frames_add_up(old self, before, self, spent, 1)
  }

  events
}

fn Game.pass_millisecond(edit self, ways: [Way], edit events: List<Event>) {
  claim @follows(old self, 1)
  claim @has_kept_tempo(old self)
  claim @has_counted_down(old self, 1)
  claim if old @world.tick + 1 < first_sweeping_tick or @world.tick == old @world.tick {
    @drop_tick_ms == old @drop_tick_ms
  }

  claim @dare == old @dare and @ribbons == old @ribbons
  claim @has_judged_fairly(old self, 1) and @flight.left() <= (old @flight).left()
  claim @has_held_up(old self)
  claim @has_walked(old self, 1, ways)
  claim @has_moved_on(old self, 1, ways)
  claim @has_reported(old self, events)
  claim every word in old @found { @found.has(word) }
  claim every event in old events { events.has(event) }

  @stride.spent += 1
  @flight.spent += 1
  @giggle.spent += 1
  @call.spent += 1
  if @giggle.is_running() { return }

  if not @stride.is_running() { @walk(ways, edit events) }
  @keep_time(edit events)
}

fn Game.walk(edit self, ways: [Way], edit events: List<Event>) {
  // The walker stays put only if each of these ways is blocked.
  claim if @world.walker == old @world.walker {
    identical(self, old self) and every way in ways {
      every ahead: Spot {
        if ahead.is_beside(@world.walker, way) { not @world.can_enter(ahead) }
      }
    }
  }

  wanted = ways.first() else return
  start = @world.walker
  if @world.step(ways.first_where(way => @world.is_clear(way)) else wanted) {
    @came_from = start
    @stride = Timer { length: stride_base_ms + tick_ms(@streak) }
    events.push(:stepped)
    look_underfoot(@world, edit @found, edit events)
  } else {
    bump = Event.blocked(@world.country.word_at(start.beside(wanted)))
    if not events.has(bump) { events.push(bump) }
  }
}

// Runs the ropes and any waiting jump on by a millisecond.
fn Game.keep_time(edit self, edit events: List<Event>) {
  proved require not @giggle.is_running()
  claim @has_counted_down(old self, 1)

  // The wait for a blocked way gets shorter.
  claim every ahead: Spot {
    if ahead.paces_to(@world.walker) == 1
        and not @stride.is_running()
        and not (old @world).can_enter(ahead) {
      @longest_wait(ahead) < (old self).longest_wait(ahead)
    }
  }

  spec rope = @world.swath.rope
  prove every word: Word { word.footing == :open or word.rhyme(rope).footing == :open } by {
    either_rope_clears_an_obstacle(word, rope)
  }

  // The tick that brings a rope underfoot also lets down a walker who was held up for it. If this
  // were read afterward, their hop on cue could be judged a trip.
  was_in_air = @is_in_air()

  var waited_ms = @underfoot_ms.take().map(ms => ms + 1)
  if @since_tick_ms + 1 < @tick_length() {
    @since_tick_ms += 1
  } else if @next_tick(edit events) {
    waited_ms = 1
  }

  if waited_ms is some(ms) and (was_in_air or ms == grace_ms) {
    @judge_jump(was_in_air, edit events)
  } else {
    @underfoot_ms = waited_ms
  }
}

// Returns true if the rope has just come underfoot.
fn Game.next_tick(edit self, edit events: List<Event>) -> Bool {
  proved require @underfoot_ms is none

  @since_tick_ms = 0
  report_brushes(@world, edit events)
  has_met_rope = @world.turn_ropes()

  // A drop ends as the rope touches down.
  if @world.tick == first_sweeping_tick { @drop_tick_ms = none }

  // The walker is let down once the rope has reached their row, or its turn is over.
  if @world.has_passed or @world.tick == 0 { @is_held_up = false }

  events.push(:ticked(@world.tick))
  look_underfoot(@world, edit @found, edit events)
  has_met_rope
}

fn Game.judge_jump(edit self, is_in_air: Bool, edit events: List<Event>) {
  proved require @underfoot_ms is none and (is_in_air or not @is_held_up)
  claim if is_in_air { @streak == old @streak + 1 and @giggle == old @giggle }
  claim if not is_in_air { @streak == 0 and @giggle.is_running() }

  // Tripping costs the streak, and nothing else.
  claim identical(@world, old @world) and identical(@found, old @found)

  if is_in_air {
    @streak += 1
    events.push(:cleared)
  } else {
    @giggle = Timer { length: giggle_ms }
    @streak = 0
    events.push(:tripped)
  }
}

fn report_brushes(world: World, edit events: List<Event>) {
  claim every spot: Spot {
    if world.is_due(spot) { events.has(:brushed(spot, world.country.word_at(spot))) }
  }

  claim every event in old events { events.has(event) }

  for spot in world.swath.spots() {
    if world.is_due(spot) { events.push(:brushed(spot, world.country.word_at(spot))) }
  }
}

fn look_underfoot(world: World, edit found: Set<Word>, edit events: List<Event>) {
  claim found.has(world.country.word_at(world.walker)) and found.has(world.companion)
  claim every word in old found { found.has(word) }
  claim every event in old events { events.has(event) }

  for word in [world.country.word_at(world.walker), world.companion] {
    if found.has(word) { continue }
    found.add(word)
    events.push(:found(word))
  }
}
