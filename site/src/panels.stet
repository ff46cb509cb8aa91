// The words and buttons that lie over the picture.
import icons { Icon }
import ./album
import ./book
import ./card { DareCard }
import ./rules/tempo { full_speed_streak, pace_name }
import ./rules/words { Word }
import ./session
import ./sound

pub view Welcome() {
  <section class="welcome label">
    <h1>"Boat, Goat, Coat"</h1>
    <p>
      "Whatever a rope brushes becomes its rhyme. The gold rope moves things on, and the white one moves them back. The girls have dares for you, and each wins a ribbon."
    </p>
    <p class="how for-keys">
      "Wander with " <kbd>"arrows"</kbd> ". Hop with " <kbd>"Space"</kbd> " as the ring closes."
      " Call a rope down early with " <kbd>"E"</kbd> "."
    </p>
    <p class="how for-touch">
      "Hold the cloth where you want to go. Tap Hop as the ring closes, and “Now!” to call a rope down early."
    </p>
    <Warning/>
    <button class="go" autofocus on.click={session.play()}>
      if session.phase == :waiting { "Jump in" } else { "Carry on" }
    </button>
  </section>
}

pub view Dashboard() {
  <div class="overhead">
    <Tally/>
    <DareCard/>
    <Warning/>
  </div>
  <Situation/>
  <div class="tools">
    <button aria-label="Sample book, {book.progress}" on.click={session.open_book()}>
      <Icon name={icons.swatch_book}/>
      <span class="wide-only">{book.progress}</span>
    </button>
    <button aria-label="Sound" aria-pressed={sound.is_on} on.click={sound.toggle()}>
      <Icon name={if sound.is_on { icons.volume_2 } else { icons.volume_x }}/>
    </button>
    <button aria-label="Pause" on.click={session.pause()}><Icon name={icons.pause}/></button>
  </div>

  // A click would come too late, so only one that no pointer made is taken.
  <button
    class="call"
    on.pointerdown={session.call_rope()}
    on.click={if event.click_count == 0 { session.call_rope() }}
  >
    "Now!"
  </button>
  <button
    class="hop"
    on.pointerdown={session.hop()}
    on.click={if event.click_count == 0 { session.hop() }}
  >
    "Hop"
  </button>
}

view Warning() {
  if album.warning is some(warning) { <p class="warning" role="alert">{warning}</p> }
}

view Tally() {
  live streak = session.game.streak

  <div class="tally label">
    <strong>{@streak.with_noun("clean jump", "clean jumps")}</strong>
    <div class="beads" aria-hidden="true">
      for bead in 0..full_speed_streak { <i class.lit={bead < @streak}></i> }
    </div>
    <small>"{pace_name(@streak)} · best {album.best_streak}"</small>
  </div>
}

view Situation() {
  live walker = session.game.world.walker
  live companion = session.game.world.companion

  <div class="situation label" class.blocked={session.obstacle is not none}>
    <strong>
      if session.obstacle is some(word) {
        "Wait for a rope to change the {word.name}, or call one."
      } else {
        {talent(@companion)}
      }
    </strong>
    <small>{@walker.whereabouts()}</small>
  </div>
}

table talent(companion: Word) -> Str {
  :boat => "Your boat can cross water."
  :goat => "Your goat can climb anything."
  else  => "Your coat makes hops longer."
}
