// The card that gives the open dare.
import ./art/looks { ground }
import ./printed { Printed }
import ./rules/dare { Attempt }
import ./rules/goal { Goal }
import ./session
import ./rules/words { Word }

pub view DareCard() {
  live dare = session.game.dare
  live walker = session.game.world.walker

  <section
    class="dare label"
    class.trying={@dare.attempt is :under_way(_)}
    aria-label="The girls' dare"
  >
    <div class="number">
      <Badge word={@dare.goal.emblem()}/>
      <small>"Dare {@dare.number}"</small>
    </div>
    <div>
      <strong aria-live="polite">"“We dare you to {deed(@dare.goal)}!”"</strong>
      <p class="terms">
        <span class="run">"Needs a run of {@dare.run_needed()}"</span>
        <b class="way">{@walker.way_to(@dare.next_flag(@walker)) else "On the flag"}</b>
      </p>
      if @dare.goal is :cross(_, _) {
        <p class="attempt" aria-live="polite">{progress(@dare.attempt)}</p>
      }
    </div>
  </section>
}

// A word's motif, on its own dye.
pub view Badge(word: Word) {
  <span
    class="motif"
    role="img"
    aria-label={word.name}
    style.background-color={ground(word).0.color}
  >
    <Printed key={word} format={:emblem} word={word}/>
  </span>
}

fn deed(goal: Goal) -> Text {
  match goal {
    :stand(_, word) => "be on our flag when it turns to {word.name}"
    :cross(_, _) => "cross the bay"
  }
}

fn progress(attempt: Attempt) -> Str {
  match attempt {
    :untried => "No try yet. Begin on either flag."
    :under_way(_) => "Your try has begun! Keep to the bay."
    :ended(:tripped) => "Try ended: you tripped."
    :ended(:strayed) => "Try ended: you stepped off the bay."
    :ended(:reloaded) => "Try ended: the game was reloaded."
  }
}
