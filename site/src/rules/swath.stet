// The ground that a rope sweeps in one pass, and when it gets to each part.
//
// A pass is 32 ticks long, however quick the chant is. While the rope is overhead it follows the
// walker. Then its aim is fixed, it comes down, and it sweeps one row on each tick. A call skips
// straight to the fixing of the aim.
import ./spot { Spot, Way }
import ./words { Rope }

pub const ticks_in_pass = 32
pub const aimed_tick = 18
pub const middle_tick = 27

// A swath has this many rows on each side of its middle one.
pub const depth = 4
pub const first_sweeping_tick = middle_tick - depth

pub type Tick = Int where 0 <= it < ticks_in_pass

// The girls go round this figure for ever. `aside` is how far east of the walker they aim, so the
// ropes never sweep quite the same ground. Every fourth swing goes wide, and gives the walker a
// rest.
pub table Swing | rope: Rope | aside: Int {
  first         | :onward    | -1
  second        | :back      | 3
  third         | :onward    | -3
  wide_east     | :back      | 7
  fifth         | :onward    | 2
  sixth         | :back      | -3
  seventh       | :onward    | 3
  wide_west     | :back      | -7
}

pub fn Swing.next(self) -> Swing {
  claim result.rope != @rope

  Swing.all[(Int(self) + 1) % Swing.all.size]
}

pub fn Swing.is_wide(self) -> Bool { self is :wide_east | :wide_west }

pub fn Swing.side(self) -> Way {
  if @aside > 0 { :east } else { :west }
}

pub data Swath { rope: Rope, middle: Spot }

pub fn Swing.aim_at(self, walker: Spot) -> Swath {
  // The onward rope always sweeps the walker's spot, and every way out of it.
  claim if @rope == :onward { result.surrounds(walker) }

  Swath { rope: @rope, middle: Spot { x: walker.x + @aside, y: walker.y } }
}

// How far a swath reaches to each side, in the row that's `dy` from its middle.
pub table reach(dy: Int) -> Int {
  -2..=2  => 5
  -3 or 3 => 4
  else    => 3
}

pub fn Swath.covers(self, spot: Spot) -> Bool {
  dy = spot.y - @middle.y
  dy.abs() <= depth and (spot.x - @middle.x).abs() <= reach(dy)
}

pub spec fn Swath.surrounds(self, walker: Spot) -> Bool {
  every spot: Spot {
    if spot.paces_to(walker) <= 1 { @covers(spot) }
  }
}

// How many steps this way it would take to come level with the swath's widest row.
pub spec fn Swath.paces_aside(self, walker: Spot, way: Way) -> Int {
  (if way == :east { @middle.x - walker.x } else { walker.x - @middle.x }) - reach(0)
}

// The tick on which the rope gets to this spot's row. The ropes turn opposite ways, so the onward
// one comes from the north and the other from the south.
pub fn Swath.tick_at(self, spot: Spot) -> Int {
  dy = spot.y - @middle.y
  if @rope == :onward { middle_tick + dy } else { middle_tick - dy }
}

pub fn Swath.spots(self) -> Set<Spot> {
  claim every spot: Spot { result.has(spot) == @covers(spot) }

  var found = Set<Spot>()
  for y in (@middle.y - depth)..=(@middle.y + depth) {
    invariant every spot: Spot { found.has(spot) == (@covers(spot) and spot.y < y) }

    half_width = reach(y - @middle.y)
    for x in (@middle.x - half_width)..=(@middle.x + half_width) {
      invariant every spot: Spot {
        found.has(spot) == (@covers(spot) and (spot.y < y or (spot.y == y and spot.x < x)))
      }

      found.add(Spot { x, y })
    }
  }

  found
}
