import browser
import ./art/stamps { print_swatch }
import ./rules/words { Word }

view Page() {
  <main>
    for word in Word.all {
      <canvas
        width="176"
        height="126"
        role="img"
        aria-label={word.name}
        on.mount={if element.get_context("2d") is some(pen) { print_swatch(pen, word) }}
      ></canvas>
    }
  </main>
}
