// The sample book, which has a swatch of everything that the walker has stood on, and a ribbon
// for each dare that they've won.
import widgets/dialog
import ./card { Badge, DareCard }
import ./printed { Printed }
import ./rules/words { Word, families }
import ./session

const ribbons_in_row = 12

pub live progress = "{session.game.found.size} of {Word.all.size}"

pub view SampleBook() {
  <dialog.Dialog class="book" aria-label="Sample book" on.close={session.play()}>
    <header>
      <div>
        <h2>"Sample book"</h2>
        <p>
          if session.game.found.size == Word.all.size {
            "You've found every rhyme in the country!"
          } else {
            "{@progress} found. Stand on a thing to keep a swatch of it."
          }
        </p>
      </div>
      <button class="go" autofocus on.click={session.play()}>"Close"</button>
    </header>
    <div class="open-dare">
      <DareCard/>
      <button on.click={session.swap_dare()}>"Another dare"</button>
    </div>
    <Ribbons/>
    <div class="families">
      for i, family in families key i {
        <ol>
          for word in family { <Swatch word={word}/> }
        </ol>
      }
    </div>
    <footer>
      if session.could_not_forget {
        <p class="warning" role="alert">
          "This device's storage isn't working, so the game couldn't start afresh. Nothing was forgotten."
        </p>
      } else {
        <p>"The gold rope moves along each row and round again. The white rope goes back."</p>
      }
      <button on.click={await offer_fresh_start()}>"Start afresh"</button>
    </footer>
  </dialog.Dialog>
}

// The newest come first. There's no end to them, so a long list draws only the rows that show.
view Ribbons() {
  live ribbons = session.game.ribbons.reversed()

  <h3>{@ribbons.size.with_noun("ribbon", "ribbons")}</h3>
  if @ribbons.is_empty() {
    <p>"Win a dare to get your first."</p>
  } else {
    <div class="ribbons" role="group" aria-label="Ribbons" tabindex="0">
      for i, row in @ribbons.chunks(ribbons_in_row) key i row_height 90 {
        <ul>
          for ribbon in row {
            <li class="ribbon"><Badge word={ribbon.word}/>{ribbon.number}</li>
          }
        </ul>
      }
    </div>
  }
}

view Swatch(word: Word) {
  if session.game.found.has(word) {
    <li class="found">
      <Printed format={:swatch} word={word}/>
      {word.name}
    </li>
  } else {
    <li aria-label="Not found yet"><span class="blank">"?"</span></li>
  }
}

fn offer_fresh_start() {
  is_sure = await dialog.confirm(
    "Start on a fresh cloth?",
    detail: "The country goes back to how it was first printed, and your swatches, ribbons and best run are forgotten.",
    accept: "Forget it all",
    is_destructive: true,
  )
  if is_sure { session.start_afresh() }
}
