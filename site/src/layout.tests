import test_tabs { BrowserTab, TestColor, css, wait }
import ./boxes {
  expect_apart, expect_nothing_hidden, faces_and_walker, giggle_boxes, pointer_boxes,
  running_walker_and_cue,
}
import ./helpers {
  every_swatch, open_book, open_game, plant_journey, plant_land, reload_and_jump_in, screen_sizes,
  scrambled_land, show_at_size, start_dare, start_game, text_of,
}
import ./rules/goal { Goal }
import ./rules/keepsake { Journey }
import ./rules/samples { bay_crossing }
import ./rules/spot { Spot, home }
import ./scene/labels

with test_tabs

test "an upright touch screen shows the pointer and both faces, and the tools are off the card" {
  set_time_limit(120s)
  tab = start_game(is_touch: true)
  expect text_of(tab, ".way") == "9 east, 13 south"
  for size in [(375, 553), (360, 560), (360, 700)] {
    show_at_size(tab, size)
    expect_apart(pointer_boxes(tab), tab.bounding_boxes(css(".field button")))
    expect_apart(faces_and_walker(tab), tab.bounding_boxes(css(".dare, .tally, .tools")))
    expect_apart(tab.bounding_boxes(css(".tools")), tab.bounding_boxes(css(".dare")))
  }
}

// These have the longest cards.
const wordiest_goals = [bay_crossing, Goal.stand(Spot { x: -2, y: -4 }, :mountain)]

// A mountain is in the way, the flag is far off, and the book and the storage are full.
test "the longest labels hide nothing, at each size, with a mouse or with touch" {
  set_time_limit(300s)
  is_touch = each(false, true)
  goal = wordiest_goals[each(0, 1)]
  tab = start_dare(501, goal, home, is_touch: is_touch)
  plant_journey(tab, Journey { x: 139, y: -120, found: every_swatch(), best_streak: 1000 })
  tab.click("Carry on")
  tab.set_storage_full(true)
  tab.press("right")
  wait(300ms)
  tab.key_down("left")
  wait(500ms)
  expect tab.has_text(css(".situation"), "change the mountain") and tab.count(css(".warning")) == 1
  for size in screen_sizes {
    show_at_size(tab, size)
    expect_nothing_hidden(tab)
    for button in tab.bounding_boxes(css(if is_touch { ".field button" } else { ".call, .hop" })) {
      expect button.height >= 44.0 and button.width >= 37.5
    }

    expect tab.bounding_box("Hop").width == 86.0 and tab.bounding_box("Now!").width == 78.0
  }
}

test "the longest cards fit and cover no giggle, and the pointer covers nothing that's drawn" {
  set_time_limit(120s)
  tab = start_dare(501, wordiest_goals[each(0, 1)], Spot { x: 140, y: -120 })
  for size in screen_sizes {
    show_at_size(tab, size)
    expect_nothing_hidden(tab)
    expect not tab.overflows_horizontally(css(".dare"))
    expect_apart(giggle_boxes(tab), tab.bounding_boxes(css(".dare")))
    expect_apart(pointer_boxes(tab), faces_and_walker(tab) + giggle_boxes(tab))
  }
}

test "on a tablet, the label that says to wait or call stops short of the tools" {
  set_time_limit(120s)
  tab = start_dare(1, :stand(home, :hay), Spot { x: -1, y: -4 })
  tab.key_down("left")
  tab.resize(790, 700)
  wait(200ms)
  expect tab.has_text(css(".situation"), "change the mountain, or call one.")
  expect not tab.bounding_box(css(".situation")).overlaps(tab.bounding_box(css(".tools")))
}

test "in a pause, the warning of a failed save covers no button or line" {
  set_time_limit(120s)
  tab = start_game()
  tab.set_storage_full(true)
  wait(2500ms)
  tab.press("space")
  wait(800ms)
  tab.press("escape")
  for size in screen_sizes {
    show_at_size(tab, size)
    warning = tab.bounding_box(css("[role=alert]", showing: "couldn't be saved"))
    expect_apart([warning], tab.bounding_boxes(css(".field button, .hem li")))
  }
}

// The last two sizes are on either side of the widest phone.
test "the labels lie where scene/labels.stet says that they do" {
  set_time_limit(120s)
  tab = start_dare(1, :stand(home, :hay), Spot { x: -1, y: -4 }, is_touch: true)
  tab.key_down("left")
  for size in screen_sizes[..] + [(700, 900), (701, 900)] {
    show_at_size(tab, size)
    expect tab.has_text(css(".situation"), "change the mountain")
    stage = tab.bounding_box(css("#stage"))
    (right, bottom) = (stage.x + stage.width, stage.y + stage.height)
    for button in tab.bounding_boxes(css(".call, .hop")) {
      expect right - button.x <= labels.buttons_corner.x
      expect bottom - button.y <= labels.buttons_corner.y
    }

    for label in tab.bounding_boxes(css(".situation, .hop")) {
      expect bottom - label.y <= labels.bottom_labels_height
    }

    tools = tab.bounding_box(css(".tools"))
    if labels.is_upright_phone(stage.width.round(), stage.height.round()) {
      card = tab.bounding_box(css(".dare"))
      expect tools.y < card.y
        and (card.y + card.height - stage.y).round() == labels.phone_card_bottom
      expect bottom - tab.bounding_box(css(".situation")).y <= labels.phone_situation_height
    } else {
      expect bottom - tools.y <= labels.tools_height
    }
  }
}

// This line runs down the middle of a fresh game's pointer.
fn colors_of_pointer(tab: BrowserTab) -> List<TestColor> {
  List.filled_by(9, i => tab.color_at(css("#stage"), 453, 284.0 + 4.0 * F64(i)))
}

test "a rope passes under the pointer" {
  set_time_limit(120s)
  tab = start_game()
  wait(2500ms)
  colors = colors_of_pointer(tab)
  tab.press("space")
  for _ in 0..4 {
    wait(100ms)
    expect colors_of_pointer(tab) == colors
  }
}

test "three new swatches on an upright phone leave “Hop!” and the walker in sight" {
  set_time_limit(120s)
  tab = start_game()
  tab.resize(360, 700)
  tab.press("e")
  wait(300ms)
  tab.press("space")
  tab.key_down("right")
  wait(800ms)
  tab.key_up("right")
  tab.press("e")
  wait(200ms)
  expect text_of(tab, ".toast") == "New swatch: goat|New swatch: snake|New swatch: lake"
  expect_apart(tab.bounding_boxes(css(".toast")), running_walker_and_cue(tab))
}

// The walker begins on a mountain, since a fountain has the longest toast.
test "a full stack of toasts hides nothing, at each size, with a mouse or with touch" {
  set_time_limit(200s)
  tab = start_dare(1, :stand(home, :hay), Spot { x: 84, y: 3 }, is_touch: each(false, true))
  tab.set_storage_full(true)
  tab.press("e")
  wait(300ms)
  tab.press("space")
  wait(300ms)
  tab.press("right")
  wait(500ms)
  for size in screen_sizes {
    show_at_size(tab, size)
    expect tab.count(css(".toast")) == 3 and tab.is_visible("New swatch: fountain")
    expect_nothing_hidden(tab)
  }
}

// Scrambled land makes each step a different word, and the called rope brings two more at once.
test "however many swatches come at once, each is named for half a second, and nothing is hidden" {
  set_time_limit(200s)
  tab = open_game()
  tab.resize(360, 560)
  plant_land(tab, scrambled_land([0], [0]))
  reload_and_jump_in(tab)
  tab.press("e")
  tab.key_down("right")
  var toasts = List<Text>()
  for frame in 0..25 {
    if frame == 3 { tab.press("space") }
    if frame == 15 { tab.key_up("right") }
    wait(100ms)
    toasts += tab.texts(css(".toast"))
    expect_nothing_hidden(tab)
  }

  open_book(tab)
  found = tab.texts(css(".book .found")).filter(name => name is not "boat" | "bay")
  expect found.size >= 5
  expect found.filter(name => toasts.count(toast => toast == "New swatch: {name}") < 5) == []
}
