// Walking this far would take thousands of years. The limit keeps sums of coordinates from
// overflowing.
pub type Coordinate = Int where -1_000_000_000_000 <= it <= 1_000_000_000_000

// One repeat of the cloth's pattern, which is one pace across. x runs east, and y runs south.
pub data Spot { x: Coordinate, y: Coordinate }

pub const home = Spot { x: 0, y: 0 }

pub table Way | dx: Int | dy: Int {
  north       | 0       | -1
  east        | 1       | 0
  south       | 0       | 1
  west        | -1      | 0
}

pub fn Spot.beside(self, way: Way) -> Spot { Spot { x: @x + way.dx, y: @y + way.dy } }

// Whether this is one step that way from `other`. Unlike `beside`, it's safe at the country's edge.
pub spec fn Spot.is_beside(self, other: Spot, way: Way) -> Bool {
  @x == other.x + way.dx and @y == other.y + way.dy
}

pub fn Spot.paces_to(self, other: Spot) -> Int { (@x - other.x).abs() + (@y - other.y).abs() }

// A number below `limit` that looks random, but is always the same for this spot and salt.
pub fn Spot.roll(self, salt: Int, limit: Int) -> Int {
  require limit > 0

  var bits = u32.wrap(@x) *% 374761393 +% u32.wrap(@y) *% 668265263 +% u32.wrap(salt) *% 2246822519
  bits = (bits ^ (bits >> 13)) *% 1274126177
  Int(bits ^ (bits >> 16)) % limit
}

// A leg of a way in words, such as "3 west", or none if it has no length.
fn leg(paces: Int, backward: Way, forward: Way) -> Text? {
  if paces == 0 { return none }
  "{paces.abs()} {(if paces < 0 { backward } else { forward }).name}"
}

fn join_legs(first: Text?, second: Text?) -> Text? {
  legs = [first, second].filter_map(words => words)
  if legs.is_empty() { none } else { legs.join(", ") }
}

// The way from home to here in words, with north or south first.
pub fn Spot.whereabouts(self) -> Text {
  way = join_legs(leg(@y, :north, :south), leg(@x, :west, :east)) else return "At home"
  "{way} of home"
}

expect home.whereabouts() == "At home"
expect Spot { x: 3, y: -12 }.whereabouts() == "12 north, 3 east of home"
expect Spot { x: -1, y: 0 }.whereabouts() == "1 west of home"

// The way from here to `other` in words, with east or west first, or none if this is it.
pub fn Spot.way_to(self, other: Spot) -> Text? {
  join_legs(leg(other.x - @x, :west, :east), leg(other.y - @y, :north, :south))
}

expect Spot { x: -2, y: 4 }.way_to(Spot { x: 10, y: -5 }) == "12 east, 9 north"
expect home.way_to(Spot { x: -1, y: 0 }) == "1 west"
expect home.way_to(Spot { x: 0, y: 3 }) == "3 south"
expect home.way_to(home) is none
