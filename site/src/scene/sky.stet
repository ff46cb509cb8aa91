// A sunburst behind the girls, and the weather that they're as tall as.
import browser
import vectors { vec2 }
import ../art/marks { Dye, disc, petals, spikes }
import ../art/press { crackle, dot, offcut, print }
import ./frame { Frame }
import ./girls { stature }
import ./lens { Lens }

// The sky never changes, so it's printed once.
pub fn print_sky(lens: Lens, density: F64) -> HTMLCanvasElement {
  pen = offcut(lens.width * density, depth(lens) * density)
  pen.scale(density, density)
  pen.fill_style = Dye.sand.color
  pen.fill_rect(0, 0, lens.width + 1.0, depth(lens) + 1.0)

  pen.save()
  pen.translate(lens.width / 2.0, lens.horizon_at(0.0))
  pen.scale(stature(lens), stature(lens))
  for ring in reverse 0..18 {
    radius = 190.0 + 72.0 * F64(ring)
    print(pen, [
      :patch(
        if ring % 2 == 0 { :cream } else { :sand },
        petals(0, 0, radius, radius + 30.0, 24 + 8 * ring),
      ),
    ])
    dot(pen, Path2D(disc(0, 0, radius - 16.0)), :ochre, 7, 20)
  }

  print(pen, [
    :shape(:night, spikes(0, 0, 112, 158, 24)),
    :shape(:ochre, disc(0, 0, 116)),
    :dots(:cream, disc(0, 0, 107)),
    :shape(:madder, petals(0, 0, 72, 104, 16)),
    :shape(:gold, disc(0, 0, 62)),
    :dots(:night, disc(0, 0, 51)),
    :shape(:night, disc(0, 0, 36)),
  ])
  pen.restore()

  crackle(pen, lens.width, depth(lens), :bark, 7)
  pen.canvas
}

fn depth(lens: Lens) -> F64 { lens.horizon_at(lens.width / 2.0).ceil() + 8.0 }

pub fn draw(frame: Frame, sky: HTMLCanvasElement) {
  frame.pen.draw_image(sky, 0, 0, frame.lens.width, depth(frame.lens))
  draw_clouds(frame, [0.13, 0.24, 0.17], 5.0)
}

// These pass in front of the girls' skirts.
pub fn draw_low_clouds(frame: Frame) {
  draw_clouds(frame, [0.08, 0.05, 0.09, 0.06].map(drop => frame.lens.horizon_level + drop), 9.0)
}

// Each level is a fraction of the screen's height.
fn draw_clouds(frame: Frame, levels: [F64], pixels_a_second: F64) {
  side = 125.0 * stature(frame.lens)
  circuit = frame.lens.width + side
  drift = (frame.seconds - 2.0 * frame.lens.focus.x) * pixels_a_second
  for i, level in levels {
    x = (circuit * (F64(i) + 0.72) / F64(levels.size) + drift).floor_mod(circuit) - side / 2.0
    frame.stand(frame.stamps.piece(:cloud), vec2(x, level * frame.lens.height), side)
  }
}
