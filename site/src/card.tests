import test_tabs { BrowserTab, css, wait }
import ./boxes { faces_and_walker, giggle_boxes, pointer_boxes }
import ./helpers { open_game, show_at_size, start_dare, text_of }
import ./rules/samples { bay_crossing, east_flag }
import ./rules/spot { Spot, home }
import ./twin { Twin }

with test_tabs

test "the welcome mentions dares, and the first is the same after ten steps and a reload" {
  set_time_limit(120s)
  expect open_game().has_text(css(".welcome"), "dares")
  var twin = Twin()
  card = "Dare 1 “We dare you to be on our flag when it turns to snail!” Needs a run of 2"
  expect text_of(twin.tab, ".dare") == "{card} 9 east, 13 south"
  expect twin.tab.name_of(css(".dare .motif")) == "snail"
  twin.walk(:south, 10)
  twin.reload()
  expect text_of(twin.tab, ".dare") == "{card} 9 east, 3 south"
}

fn twin_in_a_try() -> Twin {
  var twin = Twin.with_dare(3, bay_crossing, east_flag.beside(:west))
  expect text_of(twin.tab, ".dare")
    == "Dare 3 “We dare you to cross the bay!” Needs a run of 6 1 east No try yet. Begin on either flag."
  twin.walk(:east, 1)
  expect text_of(twin.tab, ".way") == "On the flag"
  while twin.game.streak < 6 { twin.play_frame() }
  expect text_of(twin.tab, ".way, .attempt") == "20 west|Your try has begun! Keep to the bay."
  twin
}

test "the card leads to the finish during a try, which outlasts a pause and is won there" {
  set_time_limit(400s)
  var twin = twin_in_a_try()
  twin.walk(:west, 2)
  twin.tab.press("escape")
  wait(500ms)
  twin.tab.click("Carry on")
  expect text_of(twin.tab, ".way, .attempt") == "18 west|Your try has begun! Keep to the bay."
  twin.walk(:west, 18)
  twin.play_frame()
  expect text_of(twin.tab, ".dare .number, .dare .run, .attempt") == "Dare 4|Needs a run of 8"
}

test "the card says why a try ended, and leads to the nearer flag again" {
  set_time_limit(400s)
  var twin = twin_in_a_try()
  while twin.game.dare.attempt is :under_way(_) { twin.walk(:east, 1) }
  expect text_of(twin.tab, ".attempt") == "Try ended: you stepped off the bay."
  twin.walk(:west, twin.game.world.walker.paces_to(east_flag) + 2)
  expect text_of(twin.tab, ".way") == "18 west"

  reason = each("you tripped", "the game was reloaded")
  if reason == "you tripped" { wait(4s) } else { twin.reload() }
  expect text_of(twin.tab, ".way, .attempt") == "2 east|Try ended: {reason}."
}

test "the longest cards and the pointer cover no line, face, giggle, button or label, nor the walker" {
  set_time_limit(120s)
  goal = each(bay_crossing, Goal.stand(Spot { x: -2, y: -4 }, :mountain))
  tab = start_dare(501, goal, Spot { x: 140, y: -120 })
  for size in [(360, 700), (800, 360), (1280, 800)] {
    show_at_size(tab, size)
    card = tab.bounding_box(css(".dare"))
    others = tab.bounding_boxes(css(".hem, .field button, .tally, .situation"))
      + faces_and_walker(tab)
      + giggle_boxes(tab)
    expect others.filter(other => other.overlaps(card)) == []
    for pointer in pointer_boxes(tab) {
      expect (others + [card]).filter(other => other.overlaps(pointer)) == []
    }

    expect not tab.overflows_horizontally(css(".dare"))
  }
}

// A mountain makes the longest label, and a fountain the longest toast.
test "the call button covers no other button or label, nor the pointer or the walker" {
  set_time_limit(200s)
  tab = start_dare(501, bay_crossing, Spot { x: -1, y: -4 })
  tab.key_down("left")
  wait(1s)
  expect tab.has_text(css(".situation"), "change the mountain, or call one.")
  expect_call_button_clear(tab)
  wait(1200ms)
  tab.press("space")
  wait(400ms)
  expect tab.is_visible("New swatch: fountain")
  expect_call_button_clear(tab)
}

fn expect_call_button_clear(tab: BrowserTab) {
  for size in [(360, 700), (800, 360), (1280, 800)] {
    show_at_size(tab, size)
    call = tab.bounding_box("Now!")
    drawn = faces_and_walker(tab) + pointer_boxes(tab)
    others = tab.bounding_boxes(css(".hem, .field :is(button:not(.call), .label), .toast"))
    expect (others + drawn).filter(other => other.overlaps(call)) == []
    expect min(call.width, call.height) >= 44.0

    label = tab.bounding_box(css(".situation"))
    expect (tab.bounding_boxes(css(".field button")) + drawn).filter(box => box.overlaps(label))
      == []
  }
}

test "on a tablet, the label that says to wait or call stops short of the tools" {
  set_time_limit(120s)
  tab = start_dare(1, :stand(home, :hay), Spot { x: -1, y: -4 })
  tab.key_down("left")
  tab.resize(790, 700)
  wait(200ms)
  expect tab.has_text(css(".situation"), "change the mountain, or call one.")
  expect not tab.bounding_box(css(".situation")).overlaps(tab.bounding_box(css(".tools")))
}
