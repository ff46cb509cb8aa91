#!/usr/bin/env -S python3 -B
"""A visit that can't read the saved land mustn't save other land in its place, or lose a dare."""
import time
from support.chromium import open_tab
from support.game import FAULTS, land_lines, open_book, play_until, until_mended


def dare_and_ribbons(tab):
    return tab.texts(".dare, .ribbon")


with open_tab() as tab:
    tab.visit("""localStorage.dares = '{"records":{"ribbon:1":"cat"}}'""")
    play_until(tab, "back", "onward")
    tab.visit()
    left = land_lines(tab)
    assert "bees to seas" in left, left

    for method, fault in FAULTS:
        tab.visit(until_mended(method, fault))
        warnings = tab.texts(".warning")
        tab.run("mend()")
        play_until(tab, "back")
        tab.visit()
        assert land_lines(tab) == left, f"{method}: the land was {left}, and is {land_lines(tab)}"
        assert "couldn't be read" in "".join(warnings), f"{method}: the page didn't say so"
        assert not tab.texts(".warning")

    open_book(tab)
    kept = dare_and_ribbons(tab)
    assert kept[0].startswith("Dare 2") and kept[1:] == ["1"], kept
    tab.visit(until_mended(*FAULTS[0]))
    open_book(tab)
    assert dare_and_ribbons(tab) == kept, dare_and_ribbons(tab)
    tab.click(".open-dare button")
    time.sleep(1)
    swapped = dare_and_ribbons(tab)
    tab.visit()
    open_book(tab)
    assert dare_and_ribbons(tab) == swapped != kept, dare_and_ribbons(tab)
