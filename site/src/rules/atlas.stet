// The country as it was first printed, before any rope touched it. It's a patchwork without end, in
// which each spot belongs to the patch whose middle is nearest.
import ./spot { Spot }
import ./words { Word }

const patch_paces = 5

// The patches round home are laid out by hand, with home in the middle.
const home_patches: List<List<Word>> = [
  [:dune, :mountain, :mountain, :flower, :rocks],
  [:jar, :trees, :dune, :lake, :trees],
  [:trees, :flower, :bay, :shell, :mat],
  [:mat, :dune, :bay, :bay, :boat],
  [:rocks, :shell, :bay, :bay, :whale],
]

// A word that's listed more than once is that much commoner.
const inland_words: List<Word> = [
  :trees, :trees, :trees, :flower, :flower, :flower, :dune, :dune, :dune, :lake, :lake,
  :mat, :mat, :jar, :jar, :rocks, :mountain, :shell, :goat,
]

const coastal_words: List<Word> = [:bay, :bay, :bay, :bay, :bay, :bay, :bay, :whale, :boat, :shell]

pub fn first_word(spot: Spot) -> Word {
  word = patch_word(nearest_patch(spot))

  // Each rope sinks these stepping stones, and raises the water between them.
  if word == :bay and spot.roll(0, 4) == 3 { :tray } else { word }
}

fn patch_word(patch: Spot) -> Word {
  if patch.x.abs() <= 2 and patch.y.abs() <= 2 { return home_patches[patch.y + 2][patch.x + 2] }

  province = Spot { x: patch.x.floor_div(3), y: patch.y.floor_div(3) }
  choices = if province.roll(1, 5) == 0 { coastal_words[..] } else { inland_words[..] }
  choices[patch.roll(2, choices.size)]
}

fn nearest_patch(spot: Spot) -> Spot {
  (x, y) = (spot.x.floor_div(patch_paces), spot.y.floor_div(patch_paces))
  around = [Spot { x, y }, Spot { x: x + 1, y }, Spot { x, y: y + 1 }, Spot { x: x + 1, y: y + 1 }]
  around.min_by(patch => squared_distance(spot, patch)) else panic("there are four")
}

// This is in tenths of a pace. Each patch's middle is nudged, so that no two have the same shape.
fn squared_distance(spot: Spot, patch: Spot) -> Int {
  dx = (patch.x * patch_paces - spot.x) * 10 + patch.roll(3, 31) - 15
  dy = (patch.y * patch_paces - spot.y) * 10 + patch.roll(4, 31) - 15
  dx * dx + dy * dy
}
