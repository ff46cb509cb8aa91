#!/usr/bin/env -S python3 -B
"""The picture comes back as it was when the browser's graphics restart, and the game goes on."""
from support.chromium import open_tab

GPU = ["--enable-gpu", "--use-gl=angle", "--use-angle=swiftshader", "--enable-unsafe-swiftshader",
       "--ignore-gpu-blocklist", "--enable-gpu-rasterization"]

# This hops when it's told to, and pauses when that rope has been swept, however slow the frames.
# Setting stopped_at holds the game still while it's in play.
PLAYER = """{
  const press = key => document.querySelector('main').dispatchEvent(
    new KeyboardEvent('keydown', { key, bubbles: true }))
  const write = CanvasRenderingContext2D.prototype.fillText
  CanvasRenderingContext2D.prototype.fillText = function (words) {
    if (words == 'Hop!') setTimeout(() => press(' '))
    write.apply(this, arguments)
  }
  const watch = setInterval(() => {
    if (!document.querySelector('.hem.back')) return
    press('Escape')
    clearInterval(watch)
  }, 10)
  const ask = requestAnimationFrame
  window.requestAnimationFrame = draw => ask(time => draw(window.stopped_at ?? time))
  window.restored = 0
  addEventListener('contextrestored', event => restored += event.target.id == 'stage', true)
}"""

# The average color of each square of 10 pixels. Reading the page's own canvases would take them
# off the GPU, so this reads a screenshot.
SQUARES = """async png => {
  const shot = await createImageBitmap(new Blob([Uint8Array.from(atob(png), c => c.charCodeAt())]))
  const [width, height] = [shot.width / 10 | 0, shot.height / 10 | 0]
  const pen = new OffscreenCanvas(width, height).getContext('2d', { willReadFrequently: true })
  pen.imageSmoothingQuality = 'high'
  pen.drawImage(shot, 0, 0, width, height)
  return [...pen.getImageData(0, 0, width, height).data]
}"""


def picture(tab):
    return tab.run(f"({SQUARES})({tab.call('Page.captureScreenshot')['data']!r})")


def let_a_second_pass(tab):
    """The page counts at most 100 ms for a frame, so a slow machine gets its ten frames too."""
    tab.run("""(async () => {
      const end = performance.now() + 1000
      for (let frames = 0; frames < 10 || performance.now() < end; frames++)
        await new Promise(requestAnimationFrame)
    })()""")


def crash(tab):
    restored = tab.run("restored")
    tab.call("Browser.crashGpuProcess")
    tab.wait_until(f"restored > {restored}")
    let_a_second_pass(tab)


# Each screen is compared whole, so this covers any canvas that's on it or is copied to it.
def expect_recovery(tab, screen, crashes):
    before = picture(tab)
    for count in range(1, crashes + 1):
        crash(tab)
        worst = max(abs(was - now) for was, now in zip(before, picture(tab), strict=True))
        assert worst <= 24, f"{screen}, after crash {count}, a square is out by {worst} of 255"


with open_tab(*GPU) as tab:
    tab.call("Emulation.setDeviceMetricsOverride",
             width=780, height=440, deviceScaleFactor=1, mobile=False)
    tab.visit(PLAYER)
    tab.click(".go")
    tab.wait_for(".hem.back")
    tab.wait_for(".welcome")
    tab.run("stopped_at = performance.now(); document.querySelector('.welcome').style.opacity = 0")
    tab.wait_until("document.querySelector('.toast') == null")
    let_a_second_pass(tab)
    expect_recovery(tab, "paused", crashes=2)

    for screen, button in [("in play", ".go"), ("in the book", ".tools button")]:
        tab.click(button)
        let_a_second_pass(tab)
        expect_recovery(tab, screen, crashes=1)

    tab.click(".go")
    tab.wait_for(".tally")
    assert tab.texts(".tally strong, .situation small") == ["1 clean jump", "At home"]
