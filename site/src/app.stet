// Boat, Goat, Coat: a wax-print country, swept by two skipping ropes that make things rhyme.
import widgets/dialog
import widgets/toasts
import ./album
import ./book { SampleBook }
import ./border { Border }
import ./panels { Dashboard, Welcome }
import ./rules/steering { way_for_key }
import ./session
import ./stage { Stage }

// The country is forgotten only after the player has agreed to it.
claim before album.forget() { dialog.confirm returned true }

view Page() {
  <main class="cloth light" on.keydown={key_down(event)} on.keyup={key_up(event)}>
    <Border/>
    <div class="field">
      if session.phase != :loading { <Stage/> }
      if session.phase == :playing { <Dashboard/> }
      if session.phase is :waiting | :paused { <Welcome/> }
    </div>
    if session.phase == :reading { <SampleBook/> }
    <dialog.ConfirmDialog/>
    <toasts.ToastList/>
  </main>
}

fn key_down(event: KeyEvent) {
  if event.ctrl or event.alt or event.meta { return }

  // A direction that's pressed during a pause may still be held when it ends.
  session.press(event.code)
  if session.phase != :playing { return }
  if event.key == " " {
    if not event.repeat { session.hop() }
  } else if event.code == "KeyE" {
    if not event.repeat { session.call_rope() }
  } else if event.key == "Escape" {
    session.pause()
  } else if way_for_key(event.code) is none {
    return
  }

  event.prevent_default()
}

fn key_up(event: KeyEvent) {
  session.release(event.code)

  // Otherwise a hop would also press whichever button was clicked last.
  if event.key == " " and session.phase == :playing { event.prevent_default() }
}
