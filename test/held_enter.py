#!/usr/bin/env -S python3 -B
"""Holding Enter on "Now!" is one call. A browser clicks at each repeat, where a page test doesn't."""
from support.chromium import open_tab


def clicks_of_held_enter(tab, selector):
    tab.run(f"""{{
      const button = document.querySelector({selector!r})
      window.clicks = 0
      button.addEventListener("click", () => clicks++)
      button.focus()
    }}""")
    enter = {"key": "Enter", "code": "Enter", "windowsVirtualKeyCode": 13}
    for repeats in range(4):
        tab.call("Input.dispatchKeyEvent", type="keyDown", text="\r", autoRepeat=repeats > 0, **enter)
    tab.call("Input.dispatchKeyEvent", type="keyUp", **enter)
    return tab.run("clicks")


with open_tab() as tab:
    tab.visit()
    tab.click(".go")
    tab.wait_for(".call")

    # An ordinary button shows that these repeats do click.
    assert clicks_of_held_enter(tab, "[aria-label=Sound]") == 4
    assert clicks_of_held_enter(tab, ".call") == 1
