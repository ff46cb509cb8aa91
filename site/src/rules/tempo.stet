// How quickly the girls chant.

const tick_lengths: List<Int> = [100, 90, 81, 73, 66, 59, 53, 48, 43, 39, 35, 32, 29, 27, 25]

// After this many clean jumps, a rope comes on every beat. Any quicker, and there'd be no time to
// land.
pub const full_speed_streak = 14

// How many milliseconds a tick lasts, after `streak` clean jumps in a row.
pub fn tick_ms(streak: Int) -> Int {
  require streak >= 0
  claim 25 <= result <= 100

  tick_lengths[min(streak, full_speed_streak)]
}

pub proof fn each_clean_jump_quickens_the_chant(streak: Int) {
  require 0 <= streak < full_speed_streak
  claim tick_ms(streak + 1) < tick_ms(streak)
}

pub table pace_name(streak: Int) -> Str {
  0       => "slowly"
  1..=4   => "strolling"
  5..=9   => "skipping"
  10..=13 => "flying"
  else    => "red hot pepper!"
}
