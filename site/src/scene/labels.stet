// Where the labels and buttons lie over the picture, so that it can keep clear of them. They're
// placed by "Where the labels lie" in style.css, and no other part of the scene has their pixels.
// So if you move one there, change its number here. layout.tests measures the page against them.
//
// Two more things depend on where they lie, though not in pixels. `cue_place` in countdown.stet
// keeps "Hop!" off a phone's buttons, and `Hem.rows` in rules/hems.stet keeps the chant off the
// labels.
//
// These are pixels of the picture, which is the window less its border.
import vectors { vec2 }

// To style.css, a phone's window is at most 700 wide. The border takes 3.8% from each side of an
// upright window, so one of 700 has a picture of 647, and one of 701 has this.
const narrowest_tablet = 648.0

pub fn is_upright_phone(width: F64, height: F64) -> Bool { width < min(height, narrowest_tablet) }

// An upright phone has a row of tools across the top, and then the dare's card, which ends this far
// down. The girls stand below it.
pub const phone_card_bottom = 98.0

// The horizon is this far down if there's room, since a girl is 145 high on a phone of 360.
pub const phone_sky_depth = phone_card_bottom + 145.0

// A giggle's baseline is at least this far down, so that its letters are below the card.
pub const highest_giggle = phone_card_bottom + 14.0

// The rest are measured up from the bottom. On an upright phone, the label that gives the walker's
// situation stays within this, even on three lines, and "Hop!" stays above it.
pub const phone_situation_height = 76.0

// On any screen, that label or the Hop button may hide a flag that's lower than this.
pub const bottom_labels_height = 100.0

// "Now!" stands on Hop, in a corner of this width and height. It hides flags, and the pointer stays
// out of it.
pub const buttons_corner = vec2(100.0, 150.0)

// Except on a phone, the tools are beside that corner, and the pointer stays above them.
pub const tools_height = 60.0
