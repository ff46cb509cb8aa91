// Where things are drawn on the canvas, as boxes in the window, and checks that nothing hides them.
import math { tau }
import test_tabs { BoundingBox, BrowserTab, css }
import vectors { vec2 }
import ./art/portraits { Girl }
import ./scene/flags { pointer_place, pointer_side }
import ./scene/flourishes { cue_place, giggle_place }
import ./scene/girls { on_screen, stature }
import ./scene/lens { Lens, Point }

fn box_on(stage: BoundingBox, middle: Point, half: Point) -> BoundingBox {
  corner = vec2(stage.x, stage.y) + middle - half
  BoundingBox { x: corner.x, y: corner.y, width: 2.0 * half.x, height: 2.0 * half.y }
}

// Each girl's face with room to nod, and the walker at their tallest, as a goat that hops from a
// crag.
pub fn faces_and_walker(tab: BrowserTab) -> List<BoundingBox> {
  stage = tab.bounding_box(css("#stage"))
  lens = Lens(stage.width, stage.height, vec2(0.0, 0.0))
  var areas = Girl.all.map(
    girl => (on_screen(lens, girl, vec2(130.0, 108.0)), vec2(62.0, 60.0) * stature(lens))
  )
  areas.push((lens.project(lens.focus) - vec2(0.0, 1.7 * lens.pace), vec2(1.8, 2.1) * lens.pace))
  areas.map(((middle, half)) => box_on(stage, middle, half))
}

// The walker at their tallest, and "Hop!", wherever they can be. At full speed they get a pace
// ahead of the picture.
pub fn running_walker_and_cue(tab: BrowserTab) -> List<BoundingBox> {
  stage = tab.bounding_box(css("#stage"))
  lens = Lens(stage.width, stage.height, vec2(0.0, 0.0))
  leads = List.filled_by(16, i => vec2((F64(i) * tau / 16.0).cos(), (F64(i) * tau / 16.0).sin()))
  leads.flat_map(lead => {
    place = lead * (1.01 / (lead.x.abs() + lead.y.abs()))
    [
      box_on(
        stage,
        lens.project(place) - vec2(0.0, 1.675 * lens.pace),
        vec2(0.85, 2.125) * lens.pace,
      ),
      box_on(
        stage,
        cue_place(lens, place) - vec2(0.0, 0.17 * lens.pace),
        vec2(0.9, 0.38) * lens.pace,
      ),
    ]
  })
}

// Where the pointer would be, for each of sixteen headings.
pub fn pointer_boxes(tab: BrowserTab) -> List<BoundingBox> {
  stage = tab.bounding_box(css("#stage"))
  lens = Lens(stage.width, stage.height, vec2(0.0, 0.0))
  List.filled_by(16, i => {
    angle = F64(i) * tau / 16.0
    box_on(
      stage,
      pointer_place(lens, vec2(angle.cos(), angle.sin()), []),
      vec2(0.5, 0.5) * (pointer_side * lens.pace),
    )
  })
}

// Each "hee", with room to bob.
pub fn giggle_boxes(tab: BrowserTab) -> List<BoundingBox> {
  stage = tab.bounding_box(css("#stage"))
  lens = Lens(stage.width, stage.height, vec2(0.0, 0.0))
  Girl.all.flat_map(girl => List.filled_by(3, i => {
    (at, size) = giggle_place(lens, girl, i)
    box_on(stage, at - vec2(0.0, 0.4 * size), vec2(1.15, 0.65) * size)
  }))
}

pub fn expect_apart(these: [BoundingBox], those: [BoundingBox]) {
  expect not these.is_empty() and not those.is_empty()
  for box in these {
    expect (box, those.filter(other => other.overlaps(box))) == (box, [])
  }
}

// This takes whatever lies over the picture, so it covers a label or a button that's added later.
pub fn expect_nothing_hidden(tab: BrowserTab) {
  over = tab.bounding_boxes(css(".field :is(button, .label, .warning), .toast"))
  hems = tab.bounding_boxes(css(".hem"))
  expect_apart(
    over + hems,
    faces_and_walker(tab) + running_walker_and_cue(tab) + pointer_boxes(tab),
  )
  expect_apart(over, hems)
  for i in 1..over.size { expect_apart([over[i]], over[..i]) }
}
