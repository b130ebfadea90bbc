// The things that might be out there.
import json { Json }
import ./footings { Footing }
import ./light { Distance }
import ./shapes { Shape }
import ./towers { Tower }

// Its height is in meters.
pub data Landmark { tower: Tower, footing: Footing, height: Int }

// A landmark that stands at some distance from the eye.
pub data Placed { landmark: Landmark, distance: Distance }

Landmark is Json
Placed is Json

pub fn Landmark.description(self) -> Text { "{@tower.title} {@footing.phrase}, {@height} m tall" }

pub fn Placed.on(self, footing: Footing) -> Placed {
  Placed { ..self, landmark: Landmark { ..@landmark, footing } }
}

pub fn Placed.resized(self, height: Int, distance: Distance) -> Placed {
  Placed { landmark: Landmark { ..@landmark, height }, distance }
}

// Its shapes in meters, from back to front. It's no wider than it is tall.
pub fn Landmark.shapes(self) -> List<Shape> {
  scale = F64(@height) / 100.0
  (@tower.shapes() + @footing.shapes()).map(shape => {
    Shape { ..shape, corners: shape.corners.map(((x, y)) => (x * scale, y * scale)) }
  })
}
