// The small pictures that aren't words. Like a motif, each stands on y = 92 in a square of 100.
import ./marks { Mark, disc, oval, spikes }
import ./motifs { motif }

pub type Piece =
  | child
  | child_reaching
  | child_in_coat
  | steed
  | hull
  | sail
  | calabash
  | crag
  | cloud
  | flag
  | pointer

const legs: List<Mark> = [:band(:bark, 5, "M44 74V89H40M57 74V89H62")]

const tunic: List<Mark> = [
  :shape(:cream, "M40 44H60L68 76Q50 82 32 76Z"),
  :line(:madder, "M38 69L44 62L50 69L56 62L62 69"),
]

const head: List<Mark> = [
  :shape(:ink, disc(49, 23, 20)),
  :shape(:bark, oval(51, 30, 16, 15)),
  :band(:gold, 2.5, "M34 21Q50 10 67 21"),
  :patch(:cream, disc(46, 29, 3.6) + disc(58, 29, 3.6) + "M46 36H58Q52 45 46 36Z"),
  :patch(:ink, disc(47, 29, 2.2) + disc(59, 29, 2.2)),
]

const coat: List<Mark> = [
  :band(:madder, 7, "M40 50L20 58M60 50L80 58"),
  :shape(:madder, "M39 43H61Q68 66 84 76Q50 90 16 76Q32 66 39 43Z"),
  :shape(:gold, "M37 43H63L50 60Z"),
  :dots(:gold, "M28 74Q50 82 74 74"),
]

pub fn Piece.marks(self) -> List<Mark> {
  match self {
    :child => legs + [:band(:bark, 4, "M40 49L27 63M60 49L73 63")] + tunic + head
    :child_reaching =>
      legs + [:band(:bark, 4, "M40 50Q20 42 22 16M60 50Q80 42 78 16")] + tunic + head
    :child_in_coat => legs + coat + head
    :steed => motif(:goat)
    :hull => [
      :shape(:madder, "M2 58Q50 76 98 54Q90 92 68 92H32Q10 92 2 58Z"),
      :line(:gold, "M20 76L30 84L40 77L50 85L60 77L70 84L81 74"),
    ]
    :sail => [
      :band(:bark, 2.5, "M56 92V4"),
      :shape(:gold, "M52 6Q14 30 10 70H52Z"),
      :shape(:madder, disc(37, 50, 8) + "M58 3L78 9L58 15Z"),
    ]
    :calabash => [
      :shape(:ochre, "M14 64H86Q82 94 50 94Q18 94 14 64Z"),
      :dots(:ink, "M26 74Q50 84 76 74"),
    ]
    :cloud => [
      :shape(
        :sky,
        "M12 90C-4 90 -2 68 16 70C14 48 40 46 44 56C52 36 80 44 76 64C104 58 106 90 86 90Z",
      ),
      :line(:indigo, "M24 80C18 62 40 58 40 72Q38 80 32 75M54 78C46 56 70 52 68 68Q66 75 60 70"),
      :dots(:cream, "M74 81Q92 84 88 70"),
    ]
    :flag => [
      :shape(:madder, "M13 9Q34 2 54 9T97 9L82 31L97 53Q76 60 54 53T13 53Z"),
      :dots(:cream, "M22 14Q36 10 53 15T84 18M22 45Q36 41 53 46T85 49"),
      :shape(:gold, spikes(47, 30, 10, 17, 10)),
      :shape(:night, disc(47, 30, 5)),
      :band(:gold, 2.5, "M12 92V8"),
      :shape(:gold, disc(12, 6, 5)),
    ]
    // This points east.
    :pointer => [
      :shape(:night, disc(50, 50, 49)),
      :patch(:gold, "M12 40H50V20L93 50L50 80V60H12L20 50Z"),
      :patch(:madder, disc(64, 50, 7)),
    ]
    :crag => [
      :shape(:indigo, "M2 92L20 52L26 54L34 8H66L72 44L78 42L98 92Z"),
      :shape(:cream, "M34 8H66L70 30L59 24L50 35L41 24L30 31Z"),
      :line(:ochre, "M26 66L38 54L50 66L62 54L74 66"),
      :dots(:cream, "M18 85L36 70L50 83L64 70L83 86"),
    ]
  }
}
