// Where things are drawn on the canvas, as boxes in the window, and checks that nothing hides them.
import math { tau }
import test_tabs { BoundingBox, BrowserTab, css }
import vectors { vec2 }
import ./art/portraits { Girl }
import ./scene/countdown { cue_place }
import ./scene/flags { pointer_place, pointer_side }
import ./scene/flourishes { giggle_place }
import ./scene/girls { on_screen, stature }
import ./scene/lens { Lens, Point }

// The canvas's box, and how it shows a walker who stands at home.
type Picture { stage: BoundingBox, lens: Lens }

fn Picture.new(tab: BrowserTab) -> Picture {
  stage = tab.bounding_box(css("#stage"))
  Picture { stage, lens: Lens(stage.width, stage.height, vec2(0.0, 0.0)) }
}

fn Picture.box(self, middle: Point, half: Point) -> BoundingBox {
  corner = vec2(@stage.x, @stage.y) + middle - half
  BoundingBox { x: corner.x, y: corner.y, width: 2.0 * half.x, height: 2.0 * half.y }
}

// A box whose middle is `rise` paces above a point of the canvas. Its size is in paces too.
fn Picture.box_above(self, point: Point, rise: F64, half: Point) -> BoundingBox {
  @box(point - vec2(0.0, rise * @lens.pace), half * @lens.pace)
}

fn sixteen_headings() -> List<Point> {
  List.filled_by(16, i => vec2((F64(i) * tau / 16.0).cos(), (F64(i) * tau / 16.0).sin()))
}

// Each girl's face with room to nod, and the walker at their tallest, as a goat that hops from a
// crag.
pub fn faces_and_walker(tab: BrowserTab) -> List<BoundingBox> {
  picture = Picture(tab)
  lens = picture.lens
  faces = Girl.all.map(
    girl => picture.box(on_screen(lens, girl, vec2(130.0, 108.0)), vec2(62.0, 60.0) * stature(lens))
  )
  faces + [picture.box_above(lens.project(lens.focus), 1.7, vec2(1.8, 2.1))]
}

// The walker at their tallest, and "Hop!", wherever they can be. At full speed they get a pace
// ahead of the picture.
pub fn running_walker_and_cue(tab: BrowserTab) -> List<BoundingBox> {
  picture = Picture(tab)
  sixteen_headings().flat_map(lead => {
    place = lead * (1.01 / (lead.x.abs() + lead.y.abs()))
    [
      picture.box_above(picture.lens.project(place), 1.675, vec2(0.85, 2.125)),
      picture.box_above(cue_place(picture.lens, place), 0.17, vec2(0.9, 0.38)),
    ]
  })
}

// Where the pointer would be, for each of sixteen headings.
pub fn pointer_boxes(tab: BrowserTab) -> List<BoundingBox> {
  picture = Picture(tab)
  half = vec2(0.5, 0.5) * (pointer_side * picture.lens.pace)
  sixteen_headings().map(heading => picture.box(pointer_place(picture.lens, heading, []), half))
}

// Each "hee", with room to bob.
pub fn giggle_boxes(tab: BrowserTab) -> List<BoundingBox> {
  picture = Picture(tab)
  Girl.all.flat_map(girl => List.filled_by(3, i => {
    (at, size) = giggle_place(picture.lens, girl, i)
    picture.box(at - vec2(0.0, 0.4 * size), vec2(1.15, 0.65) * size)
  }))
}

pub fn expect_apart(these: [BoundingBox], those: [BoundingBox]) {
  expect not these.is_empty() and not those.is_empty()
  for box in these {
    expect (box, those.filter(other => other.overlaps(box))) == (box, [])
  }
}

// This takes whatever lies over the picture, so it covers a label or a button that's added later.
pub fn expect_nothing_hidden(tab: BrowserTab) {
  over = tab.bounding_boxes(css(".field :is(button, .label, .warning), .toast"))
  hems = tab.bounding_boxes(css(".hem"))
  expect_apart(
    over + hems,
    faces_and_walker(tab) + running_walker_and_cue(tab) + pointer_boxes(tab),
  )
  expect_apart(over, hems)
  for i in 1..over.size { expect_apart([over[i]], over[..i]) }
}
