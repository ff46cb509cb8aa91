#!/usr/bin/env -S python3 -B
"""A visit that can't read the saved land mustn't save other land in its place."""
import time
from support.chromium import open_tab

# The fault lasts until `mend` is called.
FAULT = """{
  const real = IDBFactory.prototype.open
  IDBFactory.prototype.open = () => { throw new DOMException("", "UnknownError") }
  window.mend = () => { IDBFactory.prototype.open = real }
}"""


def play_until(tab, *chants):
    tab.click(".go")
    for chant in chants:
        tab.wait_for(f".hem.{chant}")
    tab.click("[aria-label=Pause]")
    time.sleep(1)


def land_lines(tab):
    return sorted(line for line in tab.texts(".hem li") if "oat to" not in line)


with open_tab() as tab:
    tab.visit()
    play_until(tab, "back", "onward")
    tab.visit()
    left = land_lines(tab)
    assert "bees to seas" in left, left

    tab.visit(FAULT)
    tab.run("mend()")
    play_until(tab, "back")
    tab.visit()
    assert land_lines(tab) == left, f"the land was {left}, and is now {land_lines(tab)}"
