// The words and buttons that lie over the picture.
import icons { Icon }
import ./session

pub view Welcome() {
  <section class="welcome label">
    <h1>"Boat, Goat, Coat"</h1>
    <p>
      "Whatever a rope brushes becomes its rhyme. The gold rope moves things on, and the white one moves them back."
    </p>
    <p class="how for-keys">
      "Wander with the " <kbd>"arrow keys"</kbd> ". Hop the ropes with " <kbd>"Space"</kbd> "."
    </p>
    <p class="how for-touch">"Hold the cloth where you want to go. Tap Hop as a rope comes."</p>
    <button class="go" autofocus on.click={session.play()}>
      if session.phase == :waiting { "Jump in" } else { "Carry on" }
    </button>
  </section>
}

pub view Dashboard() {
  <p class="whereabouts label">{session.game.world.walker.whereabouts()}</p>
  <div class="tools">
    <button aria-label="Pause" on.click={session.pause()}><Icon name={icons.pause}/></button>
  </div>

  // A click would come too late, so only one that no pointer made is taken as a hop.
  <button
    class="hop"
    on.pointerdown={session.hop()}
    on.click={if event.click_count == 0 { session.hop() }}
  >
    "Hop"
  </button>
}
