// The canvas, and the loop that keeps it moving.
import browser
import ./rules/game { longest_frame_ms }
import ./scene/lens { focus_level }
import ./scene/scene { Scene, Screen }
import ./session

// On a very large or dense screen, the canvas has fewer pixels than the glass.
const most_pixels = 5_000_000.0

// After this many slow frames in a row, a dense screen trades its sharpness for speed.
const most_slow_frames = 45
const slow_frame_ms = 36

var densest = 2.0
var needs_reprint = false

pub view Stage() {
  <canvas
    id="stage"
    role="img"
    aria-label="A wax-print country, with a giant girl on each horizon turning two skipping ropes"
    on.pointerdown={
      if event.button == 0 { session.touch(event.id) }
      lead(event)
    }
    on.pointermove={lead(event)}
    on.pointerup={session.lift(event.id)}
    on.pointercancel={session.lift(event.id)}
    on.mount={await animate(element)}
  ></canvas>
}

fn lead(event: PointerEvent) {
  session.point(event.id, event.x - event.width / 2.0, event.y - event.height * focus_level)
}

fn animate(canvas: HTMLCanvasElement) {
  pen = canvas.get_context("2d", alpha: false) else return
  canvas.on_contextrestored(_ => @needs_reprint = true)
  var scene = fit_scene(canvas), games_shown = session.games_loaded, slow_frames = 0
  var last_frame = (await Window.next_frame()).floor()
  loop {
    scene.draw(pen, session.game)
    now = (await Window.next_frame()).floor()
    ms = (now - last_frame).to_int_clamped(0, longest_frame_ms)
    last_frame = now
    slow_frames = if ms > slow_frame_ms { slow_frames + 1 } else { 0 }
    if slow_frames == most_slow_frames { @densest = 1.0 }

    events = session.advance(ms)
    if measure(canvas) != scene.screen or games_shown != session.games_loaded {
      scene = fit_scene(canvas)
      games_shown = session.games_loaded
    }

    if @needs_reprint {
      scene.reprint()
      @needs_reprint = false
    }

    is_calm = Window.matches_media("(prefers-reduced-motion: reduce)")
    scene.advance(F64(ms) / 1000.0, session.game, events, is_calm)
  }
}

fn measure(canvas: HTMLCanvasElement) -> Screen {
  (width, height) = (F64(max(canvas.client_width, 100)), F64(max(canvas.client_height, 100)))
  limit = min((most_pixels / (width * height)).sqrt(), @densest)
  Screen { width, height, density: min(window.device_pixel_ratio, limit) }
}

fn fit_scene(canvas: HTMLCanvasElement) -> Scene {
  screen = measure(canvas)
  canvas.width = (screen.width * screen.density).to_int_clamped()
  canvas.height = (screen.height * screen.density).to_int_clamped()
  Scene(screen, session.game)
}
