import ./air { Layer }
import ./setter { set_puzzle }

// The first mirage's air is 20 degrees warm and 11 half meters deep.
fn judged_air(level: Int, warmth: Int) -> (Int, Bool) {
  puzzle = set_puzzle(1)
  verdict = judge(puzzle, Air { layers: [Layer { kind: :ground, level, warmth }] }, puzzle.truth)
  (verdict.air_miss, verdict.fits_air())
}

// Each comment has the textbook's miss at 4 km. On a pole at 3 km, all but the last would earn it.
test judged_air {
  11, 20 => (0, true)
  11, 18 => (5, true)    // 0.497 m
  9, 19  => (5, true)    // 0.538 m, which the player reads as 0.5 m
  10, 18 => (6, false)   // 0.579 m
  12, 16 => (9, false)   // 0.907 m
  9, 16  => (11, false)  // 1.102 m
}
