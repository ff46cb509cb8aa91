import test_tabs { css, wait }
import ./helpers { text_of }
import ./rules/samples { bay_crossing, east_flag }
import ./twin { Twin }

with test_tabs

test "the first dare is the same after ten steps and a reload" {
  set_time_limit(120s)
  var twin = Twin()
  card = "Dare 1 “We dare you to be on our flag when it turns to snail!” Needs a run of 2"
  expect text_of(twin.tab, ".dare") == "{card} 9 east, 13 south"
  expect twin.tab.name_of(css(".dare .motif")) == "snail"
  twin.walk(:south, 10)
  twin.reload()
  expect text_of(twin.tab, ".dare") == "{card} 9 east, 3 south"
}

fn twin_in_a_try() -> Twin {
  var twin = Twin.with_dare(3, bay_crossing, east_flag.beside(:west))
  expect text_of(twin.tab, ".dare")
    == "Dare 3 “We dare you to cross the bay!” Needs a run of 6 1 east No try yet. Begin on either flag."
  twin.walk(:east, 1)
  expect text_of(twin.tab, ".way") == "On the flag"
  while twin.game.streak < 6 { twin.play_frame() }
  expect text_of(twin.tab, ".way, .attempt") == "20 west|Your try has begun! Keep to the bay."
  twin
}

test "the card leads to the finish during a try, which outlasts a pause and is won there" {
  set_time_limit(400s)
  var twin = twin_in_a_try()
  twin.walk(:west, 2)
  twin.tab.press("escape")
  wait(500ms)
  twin.tab.click("Carry on")
  expect text_of(twin.tab, ".way, .attempt") == "18 west|Your try has begun! Keep to the bay."
  twin.walk(:west, 18)
  twin.play_frame()
  expect text_of(twin.tab, ".dare .number, .dare .run, .attempt") == "Dare 4|Needs a run of 8"
}

test "the card says why a try ended, and leads to the nearer flag again" {
  set_time_limit(400s)
  var twin = twin_in_a_try()
  while twin.game.dare.attempt is :under_way(_) { twin.walk(:east, 1) }
  expect text_of(twin.tab, ".attempt") == "Try ended: you stepped off the bay."
  twin.walk(:west, twin.game.world.walker.paces_to(east_flag) + 2)
  expect text_of(twin.tab, ".way") == "18 west"

  reason = each("you tripped", "the game was reloaded")
  if reason == "you tripped" { wait(4s) } else { twin.reload() }
  expect text_of(twin.tab, ".way, .attempt") == "2 east|Try ended: {reason}."
}
