// Follows a line of sight from the eye, out through the air.
//
// Heights are in meters and ranges in kilometers, so a slope is also an angle in milliradians.
// The desert is taken to be flat.
import ./air { Air }

// Air's refractive index falls by about 0.9 millionths for each degree that it warms.
const refraction = 0.9

pub const steps_per_km = 20

// Rays are followed as far as the hills, which stand behind everything else.
pub const hills_km = 8

// The heights that the eye can stop at, in meters.
pub const lowest_eye = 1
pub const highest_eye = 16
pub type Eye = Int where lowest_eye <= it <= highest_eye
pub const first_eye: Eye = 2
pub const every_eye: List<Eye> = List.filled_by(highest_eye, i => lowest_eye + i)

// The distances that something can stand at, in half kilometers.
pub const nearest = 6
pub const farthest = 12
pub type Distance = Int where nearest <= it <= farthest
pub const every_distance: List<Distance> = List.filled_by(farthest - nearest + 1, i => nearest + i)

pub fn km(distance: Distance) -> F64 { F64(distance) / 2.0 }

pub fn in_km(distance: Distance) -> Text { "{km(distance).to_fixed(1)} km" }

pub fn eye_near(height: F64) -> Eye { height.round().to_int_clamped(lowest_eye, highest_eye) }

// A ray's height at each step, until it meets the sand or the hills.
pub data Ray { heights: List<F64> }

// Light curves toward the cooler air. Each step is a leapfrog, which doesn't drift.
pub fn follow(air: Air, eye_height: F64, angle: F64) -> Ray {
  step = 1.0 / F64(steps_per_km)
  var heights = List.filled(hills_km * steps_per_km + 1, eye_height)
  var height = eye_height, slope = angle
  for i in 1..heights.size {
    height += slope * step / 2.0
    slope -= refraction * air.gradient_at(height) * step
    height += slope * step / 2.0
    if height < 0.0 { return Ray { heights: heights[..i] } }
    heights[i] = height
  }

  Ray { heights }
}

// How many steps a ray takes to get that far.
pub fn steps_to(distance: Distance) -> Int { distance * steps_per_km / 2 }

// This is none if the ray has met the sand by then.
pub fn Ray.height_at(self, distance: Distance) -> F64? { @heights.get(steps_to(distance)) }

pub fn Ray.height_at_hills(self) -> F64? { @heights.get(hills_km * steps_per_km) }
