// Turns held keys and pointers into the ways that the walker wants to go.
import ./spot { Spot, Way }

// A pointer this many pixels from the walker, or fewer, asks for nothing.
const dead_zone = 24.0

pub type Steering {
  // The codes of the keys that are down, newest first.
  keys: List<Text> = [],
  // What each finger or mouse that's down asks for, by its id. The newest is last, and leads.
  pointers: Map<Int, List<Way>> = Map(),
  // A press is kept until it has been tried, so that one made in the middle of a stride isn't lost.
  tapped: Way? = none,
}

pub fn Steering.new() -> Steering { Steering {} }

// The letters go by their place on the keyboard, so they suit any layout.
pub fn way_for_key(code: Str) -> Way? {
  match code {
    "ArrowUp" | "KeyW" => :north
    "ArrowRight" | "KeyD" => :east
    "ArrowDown" | "KeyS" => :south
    "ArrowLeft" | "KeyA" => :west
    else => none
  }
}

// A key that's already down is only repeating.
pub fn Steering.press(edit self, code: Str) {
  way = way_for_key(code) else return
  if @keys.has(code) { return }
  @keys.insert(0, code)
  @tapped = way
}

pub fn Steering.release(edit self, code: Str) { @keys.retain(held => held != code) }

pub fn Steering.touch(edit self, pointer: Int) { @pointers[pointer] = [] }

// The pointer is this far east and south of the walker, in pixels.
pub fn Steering.point(edit self, pointer: Int, east: F64, south: F64) {
  is_new = @pointers.get(pointer)?.is_empty() else return
  var ways = List<Way>()
  least = max(max(east.abs(), south.abs()) * 0.55, dead_zone)
  if east.abs() > least {
    ways.push(if east > 0.0 { :east } else { :west })
  }

  if south.abs() > least {
    ways.push(if south > 0.0 { :south } else { :north })
  }

  if is_new { @tapped = ways.first() }
  @pointers[pointer] = ways
}

pub fn Steering.lift(edit self, pointer: Int) { @pointers.retain((id, _) => id != pointer) }

pub fn Steering.forget_tap(edit self) { @tapped = none }

// The ways to try from here, best first. Two that are held take turns, which makes a diagonal.
pub fn Steering.ways_from(self, spot: Spot) -> List<Way> {
  if @tapped is some(way) { return [way] }
  held = @keys.filter_map(code => way_for_key(code)) + (@pointers.values().last() else [])
  if (spot.x + spot.y) % 2 == 0 { held } else { held.reversed() }
}
