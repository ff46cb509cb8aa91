import test_tabs { BoundingBox, BrowserTab, css, wait }
import ./boxes { faces_and_walker, pointer_boxes }
import ./helpers { start_game, text_of }

with test_tabs

fn expect_apart(these: [BoundingBox], those: [BoundingBox]) {
  expect not these.is_empty() and not those.is_empty()
  for box in these {
    expect (box, those.filter(other => other.overlaps(box))) == (box, [])
  }
}

test "an upright touch screen shows the pointer and both faces, and the tools are off the card" {
  set_time_limit(120s)
  tab = start_game(is_touch: true)
  expect text_of(tab, ".way") == "9 east, 13 south"
  for (width, height) in [(375, 553), (360, 560), (360, 700)] {
    tab.resize(width, height)
    wait(100ms)
    expect_apart(pointer_boxes(tab), tab.bounding_boxes(css(".field button")))
    expect_apart(faces_and_walker(tab), tab.bounding_boxes(css(".dare, .tally, .tools")))
    expect_apart(tab.bounding_boxes(css(".tools")), tab.bounding_boxes(css(".dare")))
  }
}
