// Which of a chart's handles a press takes hold of.

// These are in CSS pixels. A handle hides what's under its face and its dark rim, and is painted
// from the same two numbers.
pub const face_radius = 10.0
pub const rim_width = 1.0

const rim_radius = hundredths(face_radius + rim_width)
const grab_radius = hundredths(24.0)

// The choice is made in whole hundredths of a pixel, so that a tie is exact.
pub fn hundredths(pixels: F64) -> Int { (100.0 * pixels).round().to_int_clamped() }

// `gaps` has how many hundredths each handle's middle is from the press, in the order that they're
// painted.
pub fn handle_taken(gaps: [Int]) -> Int? {
  claim (result is none) == (every gap in gaps { gap > grab_radius })
  claim if result is some(taken) { 0 <= taken < gaps.size and gaps[taken] <= grab_radius }

  // A press on the handles takes one that's there, and never one that's hidden there.
  claim if result is some(taken) {
    every i, gap in gaps {
      if gap <= rim_radius { gaps[taken] <= rim_radius and taken >= i }
    }
  }

  // A press beside them takes the nearest, and on a tie the one on top.
  claim if result is some(taken) and gaps[taken] > rim_radius {
    every i, gap in gaps { gaps[taken] < gap or (gaps[taken] == gap and taken >= i) }
  }

  nearest = try gaps.min()
  if nearest > grab_radius { return none }
  gaps.find_last_where(gap => gap <= max(nearest, rim_radius))
}
