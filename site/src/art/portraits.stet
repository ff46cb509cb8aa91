// The two girls. Each is drawn facing right, on a sheet that's 300 wide and 520 tall.
import browser
import ../rules/words { Word }
import ./marks { Dye, Mark, disc, oval, petals, spikes }
import ./motifs { motif }
import ./press { Pen, crackle, print, print_off_register }
import ./stamps { print_square }

pub const sheet_width = 300.0
pub const sheet_height = 520.0
pub const head_height = 190.0

pub table Girl | skin: Dye | dress: Dye | trim: Dye | pattern: Word {
  western      | :bark     | :madder    | :gold     | :star
  eastern      | :umber    | :teal      | :orange   | :bees
}

pub type Face = smiling | singing | giggling | cheering

const dress = "M100 176Q130 168 160 176L166 250Q250 330 292 515H-10Q10 330 94 250Z"

pub fn print_body(pen: Pen, girl: Girl) {
  print(pen, [:band(girl.skin, 22, "M130 150V184")])
  print_off_register(pen, [:shape(girl.dress, dress)])

  pen.save()
  pen.clip(Path2D(dress), :nonzero)
  for row in 0..7 {
    for column in 0..6 {
      left = F64(column * 62 + row % 2 * 31) - 18.0
      print_square(pen, motif(girl.pattern), left, 208.0 + F64(row) * 46.0, 48)
    }
  }

  crackle(pen, sheet_width, sheet_height, :cream, Int(girl))
  pen.restore()

  print(pen, [
    :shape(:cream, "M96 178Q96 204 112 198Q120 216 132 204Q146 214 152 197Q168 200 164 178Z"),
    :shape(girl.skin, "M116 172Q130 202 144 172"),
    :patch(girl.skin, "M119 166H141V176H119Z"),
    :shape(girl.trim, "M94 250Q50 206 44 240Q46 258 94 252Q40 266 54 290Q76 292 94 254Z"),
    :band(girl.trim, 13, "M96 250Q130 260 164 250"),
    :dots(:ink, "M98 250Q130 260 164 250"),
  ])
}

pub fn print_head(pen: Pen, girl: Girl, face: Face) {
  print_off_register(
    pen,
    hair(girl) + [
      :shape(girl.skin, disc(86, 118, 11)),
      :shape(girl.skin, "M86 104Q86 56 134 56Q182 56 182 108Q182 162 138 164Q88 162 86 104Z"),
    ],
  )
  print(pen, headdress(girl) + features + expression(face))
}

fn hair(girl: Girl) -> List<Mark> {
  match girl {
    :western => [
      :shape(:ink, petals(76, 48, 31, 40, 11) + petals(184, 42, 30, 39, 11) + disc(132, 96, 53)),
      :dots(
        :indigo,
        disc(76, 48, 23) + disc(184, 42, 23) + disc(76, 48, 11.5) + disc(184, 42, 11.5),
      ),
    ]
    :eastern => [
      :band(:ink, 5, "M90 90Q60 110 50 150M88 100Q70 126 68 162M180 100Q194 120 196 148"),
      :shape(:gold, disc(49, 153, 7) + disc(68, 165, 7) + disc(196, 151, 7)),
      :shape(:cream, disc(46, 166, 6) + disc(67, 178, 6) + disc(198, 164, 6)),
      :shape(
        :orange,
        "M112 52Q50 60 44 22Q84 8 112 44Q84 8 122 3Q156 8 128 46Q160 6 190 22Q184 56 130 56Z",
      ),
      :dots(:cream, "M58 28L100 48M121 14V42M176 28L140 48"),
    ]
  }
}

fn headdress(girl: Girl) -> List<Mark> {
  match girl {
    :western => [
      :patch(:ink, "M82 110Q76 48 134 48Q188 50 184 102Q166 86 144 68Q116 92 92 96Z"),
      :band(:gold, 7, "M86 74Q92 58 106 52M160 50Q172 54 178 68"),
      :dots(:madder, "M86 74Q92 58 106 52M160 50Q172 54 178 68"),
    ]
    :eastern => [
      :shape(:orange, "M82 106Q70 42 132 42Q192 42 185 96Q142 58 82 106Z"),
      :line(:night, "M90 86L98 68L112 74L122 56L136 67L150 54L160 70L174 66L177 80"),
    ]
  }
}

const features: List<Mark> = [
  :band(:gold, 3, disc(84, 139, 10)),
  :patch(:madder, oval(108, 129, 10, 7) + oval(171, 127, 7, 7)),
  :line(:ink, "M134 124Q141 131 150 123M107 95Q117 88 128 93M151 92Q161 87 171 94"),
]

const open_eyes: List<Mark> = [
  :shape(
    :cream,
    "M106 110Q118 94 131 110Q118 120 106 110ZM149 109Q161 94 173 109Q161 119 149 109Z",
  ),
  :patch(:ink, disc(122, 109, 6.5) + disc(164, 108, 6.5)),
  :patch(:cream, disc(124, 107, 1.8) + disc(166, 106, 1.8)),
  :line(:ink, "M106 110L101 105M173 109L177 104"),
]

fn expression(face: Face) -> List<Mark> {
  match face {
    :smiling =>
      open_eyes + [:shape(:cream, "M122 138Q140 143 159 136Q154 152 140 152Q128 152 122 138Z")]
    :singing => open_eyes + [
      :shape(:wine, "M124 137Q140 141 157 135Q155 156 141 156Q127 156 124 137Z"),
      :patch(:cream, "M127 139Q140 143 155 138L154 143Q140 147 128 143Z"),
      :patch(:rose, oval(141, 152, 6, 3)),
    ]
    :giggling => [
      :line(:ink, "M107 112Q119 98 130 112M150 111Q161 98 172 111"),
      :shape(:wine, "M118 134Q140 139 162 132Q158 158 140 158Q124 158 118 134Z"),
      :patch(:cream, "M122 137Q140 141 159 135L157 142Q140 147 124 143Z"),
      :patch(:rose, oval(140, 153, 8, 3.5)),
    ]
    :cheering => [
      :shape(:gold, spikes(119, 109, 8, 16, 5) + spikes(161, 108, 8, 16, 5)),
      :shape(:wine, "M120 135Q140 141 161 133Q160 162 141 162Q122 162 120 135Z"),
      :patch(:cream, "M124 138Q140 143 158 136L157 143Q140 148 125 144Z"),
      :patch(:rose, oval(141, 156, 8, 4)),
    ]
  }
}
