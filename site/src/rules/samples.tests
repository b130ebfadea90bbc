// Air and landmarks that several files' tests share.
import ./air { Air, Layer }
import ./footings { Footing }
import ./landmark { Landmark, Placed }
import ./light { Distance }

pub fn still_air() -> Air { Air { layers: [] } }

// The sand is 20 degrees warmer than the air from 5 m up.
pub fn hot_sand() -> Air {
  Air { layers: [Layer { kind: :ground, level: 10, warmth: 20 }] }
}

// One layer, from 8 m to 16 m.
pub fn aloft(warmth: Int) -> Air { Air { layers: [Layer { kind: :aloft, level: 24, warmth }] } }

pub fn lighthouse(footing: Footing, height: Int = 24, distance: Distance = 9) -> Placed {
  Placed { landmark: Landmark { tower: :lighthouse, footing, height }, distance }
}
