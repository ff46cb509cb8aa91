#!/usr/bin/env -S python3 -B
"""Once the page has shown a fresh start, nothing from before it comes back."""
import time
from support.chromium import open_device
from support.game import FAULTS, ask_to_forget, land_lines, play_until, until_mended

SAVE = """
  localStorage.journey = '{"found":["boat","goat","bay","tray"],"best_streak":3}'
  localStorage.dares = '{"records":{"ribbon:1":"tray"}}'
"""
OLD = ["4 of 42", "Dare 2", "1 ribbon", "slowly · best 3", "Your goat can climb anything.At home"]
FRESH = ["2 of 42", "Dare 1", "0 ribbons", "slowly · best 0", "Your boat can cross water.At home"]


def look(tab):
    """Gives the prizes and the place, and leaves the book open."""
    tab.click(".go")
    tab.wait_for(".tally")
    labels = tab.texts(".tally small, .situation")
    swatches = tab.texts(".tools .wide-only")
    tab.click(".tools button")
    tab.wait_for(".book")
    return swatches + tab.texts(".book .dare small, .book h3") + labels


with open_device() as start:
    with start() as tab:
        tab.visit(SAVE)
        fresh_land = land_lines(tab)
        play_until(tab, "back")
        tab.visit()
        old_land = land_lines(tab)
        assert old_land != fresh_land and look(tab) == OLD

        # Storage fails at each of its steps, from the start of the visit or just before the yes.
        faults = [(fault, None) for fault in FAULTS] + [(None, fault) for fault in FAULTS[1:]]
        for early, late in faults:
            tab.visit(until_mended(*early) if early else "")
            assert look(tab) == OLD
            tab.run(until_mended(*late) if late else "")
            assert not ask_to_forget(tab), f"a fresh start was shown despite {early or late}"

            # Nothing is left waiting to be forgotten once storage works.
            tab.run("mend()")
            tab.click(".book .go")
            tab.wait_for(".tally")
            assert tab.texts(".tally small, .situation") == OLD[3:]
            tab.click("[aria-label=Pause]")
            time.sleep(1.5)
            tab.visit()
            assert (land_lines(tab), look(tab)) == (old_land, OLD)

    with start(ends_killed=True) as tab:
        tab.visit()
        assert look(tab) == OLD
        assert ask_to_forget(tab)
        time.sleep(2)

    # Each of these is killed too, so that it can't mend the save for the next.
    for first_script in [until_mended(*FAULTS[0]), ""]:
        with start(ends_killed=True) as tab:
            tab.visit(first_script)
            found = (land_lines(tab), look(tab))
            assert found == (fresh_land, FRESH), f"after a kill, with {first_script!r}: {found}"
