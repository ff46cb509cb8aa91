// The small canvases that are printed once: a word's emblem, and its swatch.
import browser
import ./art/motifs { motif }
import ./art/stamps { print_square, print_swatch }
import ./rules/words { Word }

pub table Format | width: Int | height: Int {
  emblem         | 80         | 80
  swatch         | 240        | 160
}

pub view Printed(format: Format, word: Word) {
  fn print(canvas: HTMLCanvasElement) {
    pen = canvas.get_context("2d") else return
    match format {
      :emblem => print_square(pen, motif(word), 0, 0, F64(format.width))
      :swatch => print_swatch(pen, word)
    }
  }

  // When a browser's graphics restart, it hands the canvas back blank.
  <canvas
    width={format.width}
    height={format.height}
    aria-hidden="true"
    on.mount={
      print(element)
      element.on_contextrestored(_ => print(element))
    }
  ></canvas>
}
