#!/usr/bin/env -S python3 -B
"""A visit that can't read the saved land mustn't save other land in its place, or lose a dare."""
import time
from support.chromium import open_tab

# A read can fail at each of its steps. These are the browser's methods, and what they do instead.
THROW = "throw new DOMException('', 'UnknownError')"
ABORT = "const begun = real.apply(this, arguments); queueMicrotask(() => begun.abort()); return begun"
FAULTS = [
    ("IDBFactory.prototype.open", THROW),
    ("IDBDatabase.prototype.transaction", THROW),
    ("IDBDatabase.prototype.transaction", ABORT),
]


def until_mended(method, fault):
    return f"""{{
      const real = {method}
      {method} = function () {{ {fault} }}
      window.mend = () => {{ {method} = real }}
    }}"""


def play_until(tab, *chants):
    tab.click(".go")
    for chant in chants:
        tab.wait_for(f".hem.{chant}")
    tab.click("[aria-label=Pause]")
    time.sleep(1)


def land_lines(tab):
    return sorted(line for line in tab.texts(".hem li") if "oat to" not in line)


def open_book(tab):
    tab.click(".go")
    tab.click(".tools button")
    tab.wait_for(".book")


def dare_and_ribbons(tab):
    return tab.texts(".dare, .ribbon")


with open_tab() as tab:
    tab.visit("""localStorage.dares = '{"records":{"ribbon:1":"cat"}}'""")
    play_until(tab, "back", "onward")
    tab.visit()
    left = land_lines(tab)
    assert "bees to seas" in left, left

    for method, fault in FAULTS:
        tab.visit(until_mended(method, fault))
        warnings = tab.texts(".warning")
        tab.run("mend()")
        play_until(tab, "back")
        tab.visit()
        assert land_lines(tab) == left, f"{method}: the land was {left}, and is {land_lines(tab)}"
        assert "couldn't be read" in "".join(warnings), f"{method}: the page didn't say so"
        assert not tab.texts(".warning")

    open_book(tab)
    kept = dare_and_ribbons(tab)
    assert kept[0].startswith("Dare 2") and kept[1:] == ["1"], kept
    tab.visit(until_mended(*FAULTS[0]))
    open_book(tab)
    assert dare_and_ribbons(tab) == kept, dare_and_ribbons(tab)
    tab.click(".open-dare button")
    time.sleep(1)
    swapped = dare_and_ribbons(tab)
    tab.visit()
    open_book(tab)
    assert dare_and_ribbons(tab) == swapped != kept, dare_and_ribbons(tab)
