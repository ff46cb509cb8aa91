#!/usr/bin/env -S python3 -B
"""The picture comes back as it was when the browser's graphics restart, and the game goes on."""
import time
from support.chromium import open_tab

GPU = ["--enable-gpu", "--use-gl=angle", "--use-angle=swiftshader", "--enable-unsafe-swiftshader",
       "--ignore-gpu-blocklist", "--enable-gpu-rasterization"]

# This hops when it's told to, and pauses when that rope has been swept, however slow the frames.
PLAYER = """{
  const press = key => document.querySelector('main').dispatchEvent(
    new KeyboardEvent('keydown', { key, bubbles: true }))
  const write = CanvasRenderingContext2D.prototype.fillText
  CanvasRenderingContext2D.prototype.fillText = function (words) {
    if (words == 'Hop!') setTimeout(() => press(' '))
    write.apply(this, arguments)
  }
  const watch = setInterval(() => {
    if (!document.querySelector('.hem.back')) return
    press('Escape')
    clearInterval(watch)
  }, 10)
  window.restored = 0
  addEventListener('contextrestored', event => restored += event.target.id == 'stage', true)
}"""

# The average color of each square of 10 pixels. Reading the page's own canvases would take them
# off the GPU, so this reads a screenshot.
SQUARES = """async png => {
  const shot = await createImageBitmap(new Blob([Uint8Array.from(atob(png), c => c.charCodeAt())]))
  const [width, height] = [shot.width / 10 | 0, shot.height / 10 | 0]
  const pen = new OffscreenCanvas(width, height).getContext('2d', { willReadFrequently: true })
  pen.imageSmoothingQuality = 'high'
  pen.drawImage(shot, 0, 0, width, height)
  return [...pen.getImageData(0, 0, width, height).data]
}"""


def picture(tab):
    return tab.run(f"({SQUARES})({tab.call('Page.captureScreenshot')['data']!r})")


def let_a_second_pass(tab):
    """The page counts at most 100 ms for a frame, so a slow machine gets its ten frames too."""
    tab.run("""(async () => {
      const end = performance.now() + 1000
      for (let frames = 0; frames < 10 || performance.now() < end; frames++)
        await new Promise(requestAnimationFrame)
    })()""")


def crash(tab):
    restored = tab.run("restored")
    tab.call("Browser.crashGpuProcess")
    tab.wait_until(f"restored > {restored}")
    let_a_second_pass(tab)


def expect_picture(tab, before, when):
    worst = max(abs(was - now) for was, now in zip(before, picture(tab), strict=True))
    assert worst <= 24, f"{when}, a square's color is out by {worst} of 255"


with open_tab(*GPU) as tab:
    tab.call("Emulation.setDeviceMetricsOverride",
             width=800, height=520, deviceScaleFactor=1, mobile=False)
    tab.call("Emulation.setEmulatedMedia",
             features=[{"name": "prefers-reduced-motion", "value": "reduce"}])
    tab.visit(PLAYER)
    tab.click(".go")
    tab.wait_for(".hem.back")
    tab.wait_for(".welcome")
    tab.run("document.querySelector('.welcome').style.opacity = 0")
    for _ in range(3):
        let_a_second_pass(tab)

    before = picture(tab)
    for count in [1, 2]:
        crash(tab)
        expect_picture(tab, before, f"after crash {count}")

    tab.click(".go")
    tab.wait_for(".tally")
    assert tab.texts(".tally strong, .situation small") == ["1 clean jump", "At home"]
