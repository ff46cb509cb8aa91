// The cloth that each motif is printed on, and how the motif carries itself.
import ../rules/words { Word }
import ./marks { Dye, Mark, disc, spikes }

// The small pattern that fills the ground between motifs.
pub type Filler = waves | rings | seeds | zigzag | sparks

pub type Motion = still | sway | bob | buzz | slither | bounce

// Only water is dyed cobalt, so that it can be told at a glance.
pub table ground(word: Word) -> (Dye, Filler) {
  :bay or :spray or :lake or :seas   => (:cobalt, :waves)
  :boat or :tray or :hay or :whale   => (:sky, :waves)
  :trees                             => (:teal, :zigzag)
  :tower or :mountain or :rocks      => (:wine, :zigzag)
  :dune or :cat                      => (:ochre, :seeds)
  :snake or :coat or :well           => (:gold, :rings)
  :bees or :spoon or :bell           => (:madder, :rings)
  :flower or :guitar                 => (:madder, :seeds)
  :moon or :star or :keys            => (:night, :sparks)
  :mat or :cake or :fox              => (:indigo, :seeds)
  :shell or :shower or :balloon      => (:cream, :rings)
  :jar or :clocks or :pail           => (:sand, :sparks)
  :goat or :snail or :hat or :socks  => (:leaf, :seeds)
  :rake or :bat or :car or :fountain => (:orange, :sparks)
}

pub table motion(word: Word) -> Motion {
  :trees or :flower or :bell or :coat or :keys or :guitar or :cat or :spoon or :rake => :sway
  :boat or :tray or :hay or :whale or :balloon or :moon or :shower or :star => :bob
  :bay or :spray or :seas or :lake             => :bob
  :bees or :bat or :clocks                     => :buzz
  :snake or :snail or :car                     => :slither
  :goat or :fox or :socks or :hat or :fountain => :bounce
  else                                         => :still
}

// How many paces wide a motif is. What's steep looms over its neighbors.
pub fn size(word: Word) -> F64 {
  if word.footing == :steep { 1.18 } else { 0.8 }
}

// The filler for one spot, in a square of 100.
pub fn filler_marks(word: Word) -> List<Mark> {
  (cloth, filler) = ground(word)
  dye: Dye = if cloth is :cream | :sand | :gold | :ochre { :madder } else { :cream }
  match filler {
    :waves => [:line(dye, "M0 14Q12 2 25 14T50 14T75 14T100 14")]
    :rings => [:dots(dye, disc(50, 50, 42)), :line(dye, disc(50, 50, 32))]
    :seeds => [
      :dots(dye, disc(15, 18, 6.4) + disc(85, 18, 6.4) + disc(15, 82, 6.4) + disc(85, 82, 6.4)),
    ]
    :zigzag => [
      :line(
        dye,
        "M8 88L22 74L36 88L50 74L64 88L78 74L92 88M8 30L22 16L36 30L50 16L64 30L78 16L92 30",
      ),
    ]
    :sparks => [:patch(dye, spikes(16, 20, 4, 13, 4) + spikes(84, 80, 4, 13, 4))]
  }
}

test "water looks like water, and nothing else does" {
  for word in Word.all {
    expect (ground(word).0 == :cobalt) == (word.footing == :water)
  }
}
