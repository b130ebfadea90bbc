// A slow, plain version of the optics and the pole, which says what other files' tests should see.
// It must share no code with the real one, or one slip would change both.
import ./air { Air }

fn warmth(air: Air, height: F64) -> F64 {
  air.layers.sum(layer => {
    level = 0.5 * F64(layer.level)
    strength = match layer.kind {
      :ground if height < level => (1.0 - height / level).powi(3)
      :aloft if (height - level).abs() < 4.0 => (1.0 - ((height - level) / 4.0).powi(2)).powi(2)
      else => 0.0
    }

    strength * F64(layer.warmth)
  })
}

// How fast a ray turns upward, in milliradians a kilometer.
fn bend(air: Air, height: F64) -> F64 {
  0.9 * (warmth(air, height - 0.001) - warmth(air, height + 0.001)) / 0.002
}

// How high a ray is after `range` kilometers, or none if it has met the sand. Each step is 10 m.
pub fn ray_height(air: Air, eye: Int, angle: F64, range: F64) -> F64? {
  var height = F64(eye), slope = angle + 0.005 * bend(air, F64(eye))
  for _ in 0..(100.0 * range).round().to_int_clamped() {
    height += 0.01 * slope
    if height < 0.0 { return none }
    slope += 0.01 * bend(air, height)
  }

  height
}

pub const stripe_colors: List<Text> = [
  "#e5352b", "#fb8119", "#f5ce0a", "#35b34f", "#14c2d4", "#3d73f5", "#9d55ee", "#f55fb2",
]

pub const white = "#ffffff"

// The pole is 30 m tall, and its color changes every 2 m.
pub fn pole_color(height: F64) -> Text? {
  if not 0.0 <= height < 30.0 { return none }
  band = (height / 2.0).floor().to_int_clamped()
  if band % 2 == 0 { stripe_colors[band / 2] } else { white }
}

// The telescope is read in 160 rows, from 8 milliradians above the level to 8 below.
fn row_angle(row: Int) -> F64 { 7.95 - 0.1 * F64(row) }

// The angle and the color of each band of color that shows on the pole, taken at its middle.
pub fn bands(air: Air, eye: Int, range: F64) -> List<(F64, Text)> {
  colors = List.filled_by(160, row => {
    pole_color(ray_height(air, eye, row_angle(row), range) else -1.0) else white
  })

  var found = List<(F64, Text)>(), top = 0
  while top < 160 {
    var bottom = top
    while bottom < 159 and colors[bottom + 1] == colors[top] { bottom += 1 }
    if colors[top] != white { found.push((row_angle((top + bottom) / 2), colors[top])) }
    top = bottom + 1
  }

  found
}

// The average miss in meters, over each row that shows a colored stripe from each eye.
pub fn miss(air: Air, model: Air, eyes: [Int], range: F64) -> F64 {
  var misses = List<F64>()
  for eye in eyes {
    for row in 0..160 {
      angle = row_angle(row)
      seen = ray_height(air, eye, angle, range) else continue
      if (pole_color(seen) else white) == white { continue }
      misses.push(((ray_height(model, eye, angle, range) else 0.0) - seen).abs())
    }
  }

  misses.sum() / F64(misses.size)
}
