"""Steps and storage faults that several scripts use."""
import time

# A read can fail at each of its steps. These are the browser's methods, and what they do instead.
THROW = "throw new DOMException('', 'UnknownError')"
ABORT = "const begun = real.apply(this, arguments); queueMicrotask(() => begun.abort()); return begun"
FAULTS = [
    ("IDBFactory.prototype.open", THROW),
    ("IDBDatabase.prototype.transaction", THROW),
    ("IDBDatabase.prototype.transaction", ABORT),
]


def until_mended(method, fault):
    return f"""{{
      const real = {method}
      {method} = function () {{ {fault} }}
      window.mend = () => {{ {method} = real }}
    }}"""


def play_until(tab, *chants):
    tab.click(".go")
    for chant in chants:
        tab.wait_for(f".hem.{chant}")
    tab.click("[aria-label=Pause]")
    time.sleep(1)


def land_lines(tab):
    return sorted(line for line in tab.texts(".hem li") if "oat to" not in line)


def open_book(tab):
    tab.click(".go")
    tab.click(".tools button")
    tab.wait_for(".book")


def ask_to_forget(tab):
    """Gives whether the page showed a fresh start. Otherwise it has said that it couldn't."""
    tab.click(".book footer button")
    tab.click("dialog.confirm .danger")
    tab.wait_until("""document.querySelector('.welcome') != null
      || document.body.textContent.includes("couldn't start afresh")""")
    return tab.texts(".welcome") != []
