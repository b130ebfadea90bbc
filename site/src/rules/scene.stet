// What's out in the desert, and what each line of sight meets there.
import ./air { Air }
import ./landmark { Placed }
import ./light { Distance, follow }

// The telescope shows this many milliradians above the level, and as many below.
pub const half_field = 8.0

// A scene has one air, so the pole and the landmark can't be given different ones.
pub data Scene { air: Air, subject: Placed? = none, pole: Distance? = none }

// How high one ray is as it passes the landmark, the pole and the hills, if it gets that far.
pub data Sightline { at_subject: F64?, at_pole: F64?, at_hills: F64? }

pub fn Scene.sightline(self, eye_height: F64, angle: F64) -> Sightline {
  // The pole and the landmark are seen along the very same ray, through the scene's air.
  spec path = follow(@air, eye_height, angle)
  claim if @pole is some(distance) { identical(result.at_pole, path.height_at(distance)) }
  claim if @subject is some(placed) {
    identical(result.at_subject, path.height_at(placed.distance))
  }

  // So a pole that stands beside the landmark never misleads anyone about what they're seeing.
  claim if @subject is some(placed) and @pole == placed.distance {
    identical(result.at_pole, result.at_subject)
  }

  ray = follow(@air, eye_height, angle)
  Sightline {
    at_subject: if @subject is some(placed) { ray.height_at(placed.distance) } else { none },
    at_pole: if @pole is some(distance) { ray.height_at(distance) } else { none },
    at_hills: ray.height_at_hills(),
  }
}

// The angle of each row of the telescope's picture, from the top down.
pub fn row_angles(rows: Size) -> List<F64> {
  List.filled_by(rows, row => half_field * (1.0 - (2.0 * F64(row) + 1.0) / F64(rows)))
}
