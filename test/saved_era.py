#!/usr/bin/env -S python3 -B
"""After a fresh start, all that the browser keeps of the game is marked with the new era."""
import time
from support.chromium import open_tab
from support.game import ask_to_forget

# The girls' first "hee" shows that the walker has tripped.
HEAR_GIGGLES = """{
  const write = CanvasRenderingContext2D.prototype.fillText
  CanvasRenderingContext2D.prototype.fillText = function (words) {
    if (words == 'hee') window.has_tripped = true
    write.apply(this, arguments)
  }
}"""

CALL = """window.has_tripped = false
  document.querySelector('main').dispatchEvent(
    new KeyboardEvent('keydown', { key: 'e', code: 'KeyE', bubbles: true }))"""

# Every key in every store of every database.
STORED_KEYS = """(async () => {
  const answer = request => new Promise(give => request.onsuccess = () => give(request.result))
  const keys = []
  for (const { name } of await indexedDB.databases()) {
    const database = await answer(indexedDB.open(name))
    for (const store of database.objectStoreNames)
      keys.push(...await answer(database.transaction(store).objectStore(store).getAllKeys()))
  }
  return keys
})()"""


def call_and_trip(tab):
    tab.click(".go")
    tab.wait_for(".tally")
    tab.run(CALL)
    tab.wait_until("has_tripped")


with open_tab() as tab:
    tab.visit(HEAR_GIGGLES)
    call_and_trip(tab)
    tab.click(".tools button")
    assert ask_to_forget(tab)
    call_and_trip(tab)
    time.sleep(1)

    caches = tab.run("caches.keys()")
    assert caches == ["1#fresh start"], caches
    assert tab.run("caches.open('1#fresh start').then(cache => cache.keys())") == []

    keys = [key.removeprefix("country/") for key in tab.run(STORED_KEYS)]
    assert all(key.startswith("1#") for key in keys), keys
    assert {"1#0,0", "1#dare", "1#fresh start"} <= set(keys), keys
    for slot in ["journey", "dares"]:
        assert tab.run(f"JSON.parse(localStorage.{slot}).era") == 1, slot
