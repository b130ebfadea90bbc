// Measures a model of the air against the pole, using only what the telescope shows.
import ./air { Air }
import ./light { Distance, Eye, follow }
import ./pole { Stripe, stripe_at }
import ./scene { Scene, row_angles }

const rows = 160

// A model earns its star if its rays miss their marks by no more than this, in tenths of a meter.
pub const good_miss = 5

pub fn is_good(tenths: Int) -> Bool { tenths <= good_miss }

// The largest miss that earns a look its tick. A near pole forgives more, so its limit is tighter.
pub table tick_limit(pole: Distance) -> Int {
  6..=7 => 2
  8..=9 => 3
  else  => 5
}

pub fn earns_tick(tenths: Int, pole: Distance) -> Bool {
  // The numbers are README.md's, with the distances in meters.
  spec meters = 500 * pole
  claim result == (tenths <= if meters >= 5000 { 5 } else if meters >= 4000 { 3 } else { 2 })

  // A miss that would lose the star is never ticked, and a perfect look always is.
  claim if result { is_good(tenths) }
  claim if tenths == 0 { result }

  tenths <= tick_limit(pole)
}

// A point on one of the pole's colored stripes, and the angle that it's seen at.
pub data Reading { angle: F64, height: F64, stripe: Stripe }

pub fn readings(air: Air, eye_height: F64, distance: Distance) -> List<Reading> {
  scene = Scene { air, pole: distance }
  row_angles(rows).filter_map(angle => {
    height = try scene.sightline(eye_height, angle).at_pole
    some(Reading { angle, height, stripe: try stripe_at(height) })
  })
}

// One reading from the middle of each band of color, which is enough to draw.
pub fn band_middles(seen: [Reading]) -> List<Reading> {
  var middles = List<Reading>(), start = 0
  for i, reading in seen {
    if seen.get(i + 1) is some(next) and are_in_one_band(reading, next) { continue }
    middles.push(seen[(start + i) / 2])
    start = i + 1
  }

  middles
}

fn are_in_one_band(upper: Reading, lower: Reading) -> Bool {
  row_angle = 2.0 * scene.half_field / F64(rows)
  upper.stripe == lower.stripe and upper.angle - lower.angle < 1.5 * row_angle
}

// How far the model's rays land from the points that were seen along them, on average. It's in
// whole tenths of a meter, so the figure that the player reads is the one that's judged.
pub fn average_miss(air: Air, model: Air, eyes: [Eye], distance: Distance) -> Int {
  misses = eyes.flat_map(eye => {
    readings(air, F64(eye), distance).map(reading => miss(model, eye, distance, reading))
  })

  (10.0 * misses.sum() / F64(max(misses.size, 1))).round().to_int_clamped()
}

pub fn in_meters(tenths: Int) -> Text { "{tenths / 10}.{tenths % 10} m" }

// A ray that meets the sand on the way counts as landing at the pole's foot.
fn miss(model: Air, eye: Eye, distance: Distance, reading: Reading) -> F64 {
  height = follow(model, F64(eye), reading.angle).height_at(distance) else 0.0
  (height - reading.height).abs()
}
