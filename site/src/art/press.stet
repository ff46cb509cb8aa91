// Puts marks on a canvas, in the manner of a wax print.
import browser
import math { tau }
import random
import ./marks { Dye, Mark }

pub type Pen = CanvasRenderingContext2D

const outline_width = 3.0

pub fn print(pen: Pen, marks: [Mark]) {
  pen.line_cap = :round
  pen.line_join = :round
  for mark in marks {
    match mark {
      :shape(dye, path) => {
        outline = Path2D(path)
        fill(pen, outline, dye)
        stroke(pen, outline, :ink, outline_width)
      }
      :patch(dye, path) => fill(pen, Path2D(path), dye)
      :line(dye, path) => stroke(pen, Path2D(path), dye, outline_width)
      :dots(dye, path) => dot(pen, Path2D(path), dye, 4.6, 8.0)
      :band(dye, width, path) => {
        stroke(pen, Path2D(path), :ink, width + 2.0 * outline_width)
        stroke(pen, Path2D(path), dye, width)
      }
    }
  }
}

// Bare cloth shows along one side of a motif, where the block came down a little out of register.
pub fn print_off_register(pen: Pen, marks: [Mark]) {
  pen.save()
  pen.translate(2, 1.5)
  pen.line_join = :round
  for mark in marks {
    if mark is :shape(_, path) { stroke(pen, Path2D(path), :cream, 5.0) }
  }

  pen.restore()
  print(pen, marks)
}

// A rim of bare cloth and a line of ink, to set a picture apart from a busy ground.
pub fn print_rim(pen: Pen, marks: [Mark]) {
  pen.line_cap = :round
  pen.line_join = :round
  for (dye, rim) in [(Dye.ink, 12.0), (Dye.cream, 9.0)] {
    for mark in marks {
      if mark is :shape(_, path) { stroke(pen, Path2D(path), dye, rim) }
      if mark is :band(_, width, path) {
        stroke(pen, Path2D(path), dye, rim + width + outline_width)
      }
    }
  }
}

pub fn fill(pen: Pen, path: Path2D, dye: Dye) {
  pen.fill_style = dye.color
  pen.fill(path)
}

pub fn stroke(pen: Pen, path: Path2D, dye: Dye, width: F64) {
  pen.stroke_style = dye.color
  pen.line_width = width
  pen.stroke(path)
}

pub fn dot(pen: Pen, path: Path2D, dye: Dye, width: F64, spacing: F64) {
  pen.save()
  pen.line_cap = :round
  pen.set_line_dash([0.0, spacing])
  stroke(pen, path, dye, width)
  pen.restore()
}

// The veins that dye leaves where it has crept through cracks in the wax.
pub fn crackle(pen: Pen, width: F64, height: F64, dye: Dye, seed: Int) {
  var rng = random.new(seed)
  veins = Path2D()
  for _ in 0..(width * height / 1700.0).to_int_clamped() {
    var x = rng.float() * width, y = rng.float() * height, angle = rng.float() * tau
    veins.move_to(x, y)
    for _ in 0..rng.between(3, 10) {
      angle += (rng.float() - 0.5) * 1.5
      x += 9.0 * angle.cos()
      y += 9.0 * angle.sin()
      veins.line_to(x, y)
    }
  }

  pen.global_alpha = 0.3
  stroke(pen, veins, dye, 1.0)
  pen.global_alpha = 1
}

// A canvas that isn't on the page, for something that's printed once and then copied many times.
pub fn offcut(width: F64, height: F64) -> Pen {
  canvas = document.create_element("canvas")
  canvas.width = width.ceil().to_int_clamped(low: 1)
  canvas.height = height.ceil().to_int_clamped(low: 1)
  canvas.get_context("2d") else panic("a new canvas can always be drawn on")
}
