// The country as it was first printed, before any rope touched it. It's a patchwork without end, in
// which each spot belongs to the patch whose middle is nearest.
import ./spot { Spot }
import ./words { Word }

const patch_paces = 5

// The patches round home are laid out by hand, with home in the middle.
const home_patches: List<List<Word>> = [
  [:dune, :mountain, :mountain, :flower, :rocks],
  [:jar, :mountain, :dune, :flower, :trees],
  [:dune, :trees, :bay, :lake, :dune],
  [:mat, :dune, :bay, :bay, :boat],
  [:rocks, :shell, :bay, :bay, :whale],
]

// A word that's listed more than once is that much commoner.
const inland_words: List<Word> = [
  :trees, :trees, :trees, :flower, :flower, :flower, :dune, :dune, :dune, :lake, :lake,
  :mat, :mat, :jar, :jar, :rocks, :mountain, :shell, :goat,
]

const coastal_words: List<Word> = [:bay, :bay, :bay, :bay, :bay, :bay, :bay, :whale, :boat, :shell]

pub fn first_word(spot: Spot) -> Word {
  claim never panics

  word = patch_word(nearest_patch(spot))

  // Each rope sinks these stepping stones, and raises the water between them.
  if word == :bay and spot.roll(0, 4) == 3 { :tray } else { word }
}

fn patch_word(patch: Spot) -> Word {
  if patch.x.abs() <= 2 and patch.y.abs() <= 2 { return home_patches[patch.y + 2][patch.x + 2] }

  province = Spot { x: patch.x.floor_div(3), y: patch.y.floor_div(3) }
  choices = if province.roll(1, 5) == 0 { coastal_words[..] } else { inland_words[..] }
  choices[patch.roll(2, choices.size)]
}

fn nearest_patch(spot: Spot) -> Spot {
  claim never panics

  corner = Spot { x: spot.x.floor_div(patch_paces), y: spot.y.floor_div(patch_paces) }
  var nearest = corner, least = Int.max_value()
  for south in 0..2 {
    for east in 0..2 {
      patch = Spot { x: corner.x + east, y: corner.y + south }

      // These are in tenths of a pace. Each middle is nudged, so no two patches have one shape.
      dx = (east * patch_paces - spot.x.floor_mod(patch_paces)) * 10 + patch.roll(3, 41) - 20
      dy = (south * patch_paces - spot.y.floor_mod(patch_paces)) * 10 + patch.roll(4, 41) - 20
      if dx * dx + dy * dy < least {
        least = dx * dx + dy * dy
        nearest = patch
      }
    }
  }

  nearest
}
