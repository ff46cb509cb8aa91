// Turns held keys and a held pointer into the ways that the walker wants to go.
import ./spot { Spot, Way }

// A pointer this many pixels from the walker, or fewer, asks for nothing.
const dead_zone = 24.0

pub type Steering {
  keys: List<Way> = [],
  // The finger or mouse that's leading the walker.
  leader: Int? = none,
  pointed: List<Way> = [],
  // A press is kept until it has been tried, so that one made in the middle of a stride isn't lost.
  tapped: Way? = none,
}

pub fn Steering.new() -> Steering { Steering {} }

// The letters go by their place on the keyboard, so they suit any layout.
pub fn way_for_key(code: Str) -> Way? {
  match code {
    "ArrowUp" | "KeyW" => :north
    "ArrowRight" | "KeyD" => :east
    "ArrowDown" | "KeyS" => :south
    "ArrowLeft" | "KeyA" => :west
    else => none
  }
}

pub fn Steering.press(edit self, code: Str) {
  way = way_for_key(code) else return
  @release(code)
  @keys.insert(0, way)
  @tapped = way
}

pub fn Steering.release(edit self, code: Str) { @keys.retain(held => held != way_for_key(code)) }

pub fn Steering.touch(edit self, pointer: Int) { @leader = pointer }

// The pointer is held this far east and south of the walker, in pixels.
pub fn Steering.point(edit self, pointer: Int, east: F64, south: F64) {
  if pointer != @leader { return }
  is_new = @pointed.is_empty()
  @pointed = []
  least = max(max(east.abs(), south.abs()) * 0.55, dead_zone)
  if east.abs() > least {
    @pointed.push(if east > 0.0 { :east } else { :west })
  }

  if south.abs() > least {
    @pointed.push(if south > 0.0 { :south } else { :north })
  }

  if is_new { @tapped = @pointed.first() }
}

pub fn Steering.lift(edit self, pointer: Int) {
  if pointer != @leader { return }
  @leader = none
  @pointed = []
}

pub fn Steering.forget_tap(edit self) { @tapped = none }

// The ways to try from here, best first. Two that are held take turns, which makes a diagonal.
pub fn Steering.ways_from(self, spot: Spot) -> List<Way> {
  if @tapped is some(way) { return [way] }
  held = @keys + @pointed
  if (spot.x + spot.y) % 2 == 0 { held } else { held.reversed() }
}
