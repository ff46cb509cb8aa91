#!/usr/bin/env -S python3 -B
"""A visit that can't read the saved land mustn't save other land in its place."""
import time
from support.chromium import open_tab

# A read can fail at each of its steps. These are the browser's methods, and what they do instead.
THROW = "throw new DOMException('', 'UnknownError')"
ABORT = "const begun = real.apply(this, arguments); queueMicrotask(() => begun.abort()); return begun"
FAULTS = [
    ("IDBFactory.prototype.open", THROW),
    ("IDBDatabase.prototype.transaction", THROW),
    ("IDBDatabase.prototype.transaction", ABORT),
]


def until_mended(method, fault):
    return f"""{{
      const real = {method}
      {method} = function () {{ {fault} }}
      window.mend = () => {{ {method} = real }}
    }}"""


def play_until(tab, *chants):
    tab.click(".go")
    for chant in chants:
        tab.wait_for(f".hem.{chant}")
    tab.click("[aria-label=Pause]")
    time.sleep(1)


def land_lines(tab):
    return sorted(line for line in tab.texts(".hem li") if "oat to" not in line)


with open_tab() as tab:
    tab.visit()
    play_until(tab, "back", "onward")
    tab.visit()
    left = land_lines(tab)
    assert "bees to seas" in left, left

    for method, fault in FAULTS:
        tab.visit(until_mended(method, fault))
        warnings = tab.texts(".warning")
        tab.run("mend()")
        play_until(tab, "back")
        tab.visit()
        assert land_lines(tab) == left, f"{method}: the land was {left}, and is {land_lines(tab)}"
        assert "couldn't be read" in "".join(warnings), f"{method}: the page didn't say so"
        assert not tab.texts(".warning")
