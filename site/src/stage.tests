import test_tabs { BrowserTab, TestColor, css, wait }
import vectors { vec2 }
import ./art/marks { Dye }
import ./art/portraits { Girl }
import ./helpers {
  ask_to_forget, clear_three_ropes, open_game, reload_and_jump_in, start_dare, start_game, text_of,
}
import ./rules/samples { bay_crossing, east_flag, west_flag }
import ./rules/spot { Spot, home }
import ./scene/flourishes { giggle_place }
import ./scene/girls { on_screen }
import ./scene/lens { Lens }

with test_tabs

// The commonest pure dye in a small box of the canvas, which is 682 by 420 in these tests. The
// walker's feet are at (341, 286), and a pace there is 45 pixels wide.
fn dye_near(tab: BrowserTab, x: F64, y: F64, spacing: F64 = 7.0) -> Dye? {
  var seen = List<Text>()
  for i in 0..25 {
    color = tab.color_at(css("#stage"), x + spacing * F64(i % 5 - 2), y + spacing * F64(i / 5 - 2))
    seen.push("#{color.r.hex(2)}{color.g.hex(2)}{color.b.hex(2)}")
  }

  present = Dye.all.filter(dye => dye != :ink and seen.has(dye.color))
  present.max_by(dye => seen.count(color => color == dye.color))
}

test "the first rope dyes the wood for bees and the lake for snakes, and puts up a mountain" {
  set_time_limit(120s)

  // The flag is underfoot, so that no pointer hides the lake.
  tab = start_dare(1, :stand(home, :hay), home)
  expect dye_near(tab, 450, 290) == :cobalt and dye_near(tab, 140, 300) != :madder
  wait(2500ms)
  tab.press("space")
  wait(1000ms)
  tab.press("escape")
  wait(600ms)
  expect dye_near(tab, 450, 290) == :gold and dye_near(tab, 140, 300) == :madder
  expect dye_near(tab, 341, 275, spacing: 3) == :indigo

  // The far side of the lake was out of the rope's reach.
  expect dye_near(tab, 587, 305) == :cobalt
}

test "the gold rope is drawn at the walker's feet when it's time to be off the ground" {
  set_time_limit(120s)
  tab = start_game()
  wait(2500ms)
  expect dye_near(tab, 274, 287, spacing: 1) != :gold

  // It comes from the north, and is two rows away.
  expect dye_near(tab, 274, 225, spacing: 1) == :gold
  wait(200ms)
  expect dye_near(tab, 274, 287, spacing: 1) == :gold
}

// An ordinary hop would have ended at 2.78 s. The hull would then be 31 pixels lower.
test "a walker who hops on cue and walks away is seen in the air until the rope has caught up" {
  set_time_limit(120s)
  tab = start_game()
  wait(2300ms)
  tab.press("space")
  tab.key_down("down")
  wait(600ms)
  expect dye_near(tab, 341, 267, spacing: 3) == :madder
  expect dye_near(tab, 341, 298, spacing: 3) != :madder
  wait(100ms)
  expect text_of(tab, ".tally strong, .situation")
    == "1 clean jump|Your goat can climb anything. 3 south of home"
}

test "a call shows the walker shouting and the rope falling, and then the ring and the cue" {
  set_time_limit(120s)

  // The rope is overhead, halfway down, on the far edge of its ground, and then underfoot.
  rope = [(200.0, 83.0), (200.0, 132.0), (431.0, 187.0), (274.0, 287.0)]
  tab = start_game()
  wait(1s)
  expect shown(tab, rope) == "rope 0"
  tab.press("e")
  wait(100ms)
  expect shown(tab, rope) == "rope 1, Now!, ring"
  wait(100ms)
  expect shown(tab, rope) == "rope 2, Now!, Hop!"
  wait(400ms)
  expect shown(tab, rope) == "rope 3"
}

// Which of these places the gold rope is at, and what shows round the walker.
fn shown(tab: BrowserTab, rope: [(F64, F64)]) -> Text {
  var marks = List<(Text, F64, F64, Dye)>()
  for i, (x, y) in rope { marks.push(("rope {i}", x, y, :gold)) }
  marks.push(("Now!", 221.0, 196.0, :madder))
  marks.push(("ring", 296.0, 303.0, :gold))
  marks.push(("Hop!", 310.0, 328.0, :gold))
  marks
    .filter(((_, x, y, dye)) => dye_near(tab, x, y, spacing: 1) == dye)
    .map(mark => mark.0)
    .join(", ")
}

// The second rope's ground begins two and a half paces west of the walker.
test "the white rope's outline is in a white that nothing else on the cloth has" {
  set_time_limit(120s)
  tab = start_game()
  wait(2500ms)
  expect chalk_at_western_edge(tab) == 0
  tab.press("space")
  wait(1600ms)
  expect chalk_at_western_edge(tab) >= 4
}

fn chalk_at_western_edge(tab: BrowserTab) -> Int {
  lens = Lens(682, 420, vec2(0.0, 0.0))
  List
    .filled_by(10, i => lens.project(vec2(-2.5, 0.1 * F64(i))))
    .count(
      at => tab.color_at(css("#stage"), at.x, at.y) == TestColor { r: 255, g: 255, b: 255, a: 255 }
    )
}

test "either flag of a crossing is printed where it stands, and there's then no pointer" {
  set_time_limit(120s)
  tab = start_dare(3, bay_crossing, each(west_flag, east_flag).beside(:east))
  wait(200ms)
  expect dye_near(tab, 395, 218, spacing: 2) == :madder
  expect dye_near(tab, 229, 242, spacing: 1) != :night
}

test "a pointer beside the walker shows the way to a flag that's out of sight" {
  set_time_limit(120s)
  (paces_east, side) = each((11, 1.0), (9, -1.0))
  tab = start_dare(3, bay_crossing, Spot { ..west_flag, x: west_flag.x + paces_east })
  wait(200ms)
  middle = 341.0 + 112.0 * side

  // The arrow is wider at its head than at its tail.
  expect dye_near(tab, middle + 4.0 * side, 255, spacing: 0.5) == :gold
  expect dye_near(tab, middle - 8.0 * side, 255, spacing: 0.5) == :night
  expect dye_near(tab, 395, 218, spacing: 2) != :madder
}

test "on an upright phone, the pointer changes sides to leave a nearby garland in view" {
  set_time_limit(120s)
  tab = start_dare(1, :stand(home, :hay), Spot { x: -2, y: -1 })
  tab.resize(360, 700)
  wait(200ms)
  expect dye_near(tab, 37, 432, spacing: 1) == :gold
  expect dye_near(tab, 272, 450, spacing: 2) == :rose
}

test "both girls' giggles are printed below the card" {
  set_time_limit(120s)
  tab = start_game()
  wait(3300ms)
  for girl in Girl.all {
    for i in 0..3 {
      (at, size) = giggle_place(Lens(682, 420, vec2(0.0, 0.0)), girl, i)
      expect dye_near(tab, at.x, at.y - 0.3 * size, spacing: 2) == :rose
    }
  }
}

test "the girls are starry-eyed for two seconds after a win" {
  set_time_limit(200s)
  tab = start_dare(1, :stand(home, :tray), home)
  eye = on_screen(Lens(682, 420, vec2(0.0, 0.0)), :western, vec2(119.0, 109.0))
  expect dye_near(tab, eye.x, eye.y, spacing: 1) != :gold
  clear_three_ropes(tab)
  expect dye_near(tab, eye.x, eye.y, spacing: 1) == :gold
  wait(2s)
  expect dye_near(tab, eye.x, eye.y, spacing: 1) != :gold
}

// With reduced motion, a game that isn't moving always gives the same picture.
fn start_still_game(journey: Str) -> BrowserTab {
  tab = open_game()
  tab.set_reduced_motion(true)
  tab.store(:local, "journey", journey)
  reload_and_jump_in(tab)
  tab
}

// This line runs down across the horizon, where the white rope lies as a game begins.
fn colors_at_horizon(tab: BrowserTab) -> List<TestColor> {
  wait(200ms)
  List.filled_by(12, i => tab.color_at(css("#stage"), 300, 155.0 + 3.0 * F64(i)))
}

fn expect_picture_of_a_reload(tab: BrowserTab) {
  colors = colors_at_horizon(tab)
  tab.reload()
  expect colors == colors_at_horizon(tab)
}

test "starting afresh far from home brings both ropes home" {
  set_time_limit(120s)
  tab = start_still_game(`{"y":400}`)
  ask_to_forget(tab)
  expect_picture_of_a_reload(tab)
}

test "a journey from another tab is drawn as a reload would draw it, however near or far" {
  set_time_limit(120s)
  tab = start_still_game(`{}`)
  for (x, y) in [(1, 2), (-30, 2), (9000, -9000)] {
    tab.store(:local, "journey", "\{\"x\":{x},\"y\":{y}\}")
    tab.click("Carry on")
    tab.press("escape")
    expect_picture_of_a_reload(tab)
    tab.click("Jump in")
  }
}

test "nothing that a person might press breaks the page" {
  set_time_limit(300s)
  start_game().run_random_steps(25)
}
