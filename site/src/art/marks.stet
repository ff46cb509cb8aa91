// The dyes, and the few kinds of mark that every picture is made of. Paths are in SVG's notation.
import math { tau }

pub table Dye | color: Literal {
  ink         | "#150f2e"
  night       | "#1b1c5a"
  indigo      | "#2c2f86"
  cobalt      | "#1f62b4"
  sky         | "#93c6e0"
  chalk       | "#ffffff"
  cream       | "#f8ecd0"
  sand        | "#efcf8a"
  gold        | "#f9c834"
  ochre       | "#e09a1a"
  orange      | "#e2611b"
  madder      | "#b62b27"
  wine        | "#6e1a36"
  rose        | "#ee9484"
  leaf        | "#4a9a48"
  teal        | "#0f5f58"
  bark        | "#84492a"
  umber       | "#66371f"
}

pub type Mark =
  // A dyed shape, outlined in ink.
  | shape(dye: Dye, path: Text)
  // A dyed shape with no outline.
  | patch(dye: Dye, path: Text)
  | line(dye: Dye, path: Text)
  | dots(dye: Dye, path: Text)
  // A thick line, outlined in ink.
  | band(dye: Dye, width: F64, path: Text)

pub fn oval(x: F64, y: F64, across: F64, down: F64) -> Text {
  "M{x - across} {y}a{across} {down} 0 1 0 {2.0 * across} 0a{across} {down} 0 1 0 {-2.0 * across} 0Z"
}

pub fn disc(x: F64, y: F64, radius: F64) -> Text { oval(x, y, radius, radius) }

fn polar(x: F64, y: F64, radius: F64, turns: F64) -> Text {
  "{(x + radius * (turns * tau).sin()).to_fixed(1)} {(y - radius * (turns * tau).cos()).to_fixed(1)}"
}

pub fn spikes(x: F64, y: F64, inner: F64, outer: F64, count: Int) -> Text {
  corners = List.filled_by(
    2 * count,
    i => polar(x, y, if i % 2 == 0 { outer } else { inner }, F64(i) / F64(2 * count)),
  )
  "M{corners.join("L")}Z"
}

pub fn petals(x: F64, y: F64, inner: F64, outer: F64, count: Int) -> Text {
  var path = "M{polar(x, y, inner, 0.0)}"
  for i in 0..count {
    (from, to) = (F64(i) / F64(count), F64(i + 1) / F64(count))
    path += "C{polar(x, y, outer, from)} {polar(x, y, outer, to)} {polar(x, y, inner, to)}"
  }

  path + "Z"
}
