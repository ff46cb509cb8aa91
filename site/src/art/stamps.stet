// Every motif and filler, printed once, so that a frame only has to copy them.
import browser
import ../rules/words { Word }
import ./looks { filler_marks, ground }
import ./marks { Dye, Mark }
import ./pieces { Piece }
import ./motifs { motif }
import ./press { Pen, crackle, offcut, print, print_off_register, print_rim }

// There are a few fillers for each word, so that the crackle doesn't plainly repeat.
pub const filler_variants = 3

pub type Stamps {
  motifs: List<HTMLCanvasElement>,
  pieces: List<HTMLCanvasElement>,
  fillers: List<HTMLCanvasElement>,
}

// `pixels` is the most that a pace will measure on the screen.
pub fn Stamps.new(pixels: F64) -> Stamps {
  Stamps {
    motifs: Word.all.map(word => cut_motif(word, pixels * 1.2)),
    pieces: Piece.all.map(
      piece => cut_piece(piece, pixels * (if piece == :flag { 2.5 } else { 1.6 }))
    ),
    fillers: List.filled_by(
      Word.all.size * filler_variants,
      i => cut_filler(Word.all[i / filler_variants], i, pixels),
    ),
  }
}

pub fn Stamps.piece(self, piece: Piece) -> HTMLCanvasElement { @pieces[Int(piece)] }

pub fn Stamps.motif(self, word: Word) -> HTMLCanvasElement { @motifs[Int(word)] }

pub fn Stamps.filler(self, word: Word, variant: Int) -> HTMLCanvasElement {
  @fillers[Int(word) * filler_variants + variant]
}

fn cut_piece(piece: Piece, side: F64) -> HTMLCanvasElement {
  pen = offcut(side, side)
  fit_square(pen, side)
  if piece is not :cloud | :crag { print_rim(pen, piece.marks()) }
  print(pen, piece.marks())
  pen.canvas
}

fn cut_motif(word: Word, side: F64) -> HTMLCanvasElement {
  pen = offcut(side, side)
  print_square(pen, motif(word), 0, 0, side)
  pen.canvas
}

// Fits a picture into a square, with a margin for its outline.
fn fit_square(pen: Pen, side: F64) {
  pen.scale(side / 112.0, side / 112.0)
  pen.translate(6, 6)
}

pub fn print_square(pen: Pen, marks: [Mark], left: F64, top: F64, side: F64) {
  pen.save()
  pen.translate(left, top)
  fit_square(pen, side)
  print_off_register(pen, marks)
  pen.restore()
}

fn cut_filler(word: Word, seed: Int, side: F64) -> HTMLCanvasElement {
  pen = offcut(side, side)
  pen.scale(side / 100.0, side / 100.0)
  pen.global_alpha = 0.4
  print(pen, filler_marks(word))
  crackle(pen, 100, 100, vein_dye(word), seed)
  pen.canvas
}

fn vein_dye(word: Word) -> Dye {
  if ground(word).0 is :night | :indigo | :wine | :teal { :sky } else { :night }
}

// Fills a canvas with a sample of a word's cloth, in a half-drop repeat.
pub fn print_swatch(pen: Pen, word: Word) {
  (width, height) = (F64(pen.canvas.width), F64(pen.canvas.height))
  pen.fill_style = ground(word).0.color
  pen.fill_rect(0, 0, width, height)
  crackle(pen, width, height, vein_dye(word), Int(word))
  side = height * 0.7
  for (x, y) in [(0.0, 0.0), (1.0, 0.0), (0.5, 0.5), (0.0, 1.0), (1.0, 1.0)] {
    print_square(pen, motif(word), x * width - side / 2.0, y * height - side / 2.0, side)
  }
}
