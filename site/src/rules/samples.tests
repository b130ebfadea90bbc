// Air and landmarks that several files' tests share.
import ./air { Air, Layer }
import ./footings { Footing }
import ./landmark { Landmark, Placed }
import ./light { Distance }

pub fn still_air() -> Air { Air { layers: [] } }

// The sand is 20 degrees warmer than the air from 5 m up.
pub fn hot_sand() -> Air {
  Air { layers: [Layer { kind: :ground, level: 10, warmth: 20 }] }
}

// One layer, from 8 m to 16 m.
pub fn aloft(warmth: Int) -> Air { Air { layers: [Layer { kind: :aloft, level: 24, warmth }] } }

// The air of mirage 300, whose truth is a 32 m windmill on a ship, 5.5 km away.
pub fn dawn_air() -> Air {
  Air {
    layers: [
      Layer { kind: :ground, level: 10, warmth: 24 },
      Layer { kind: :aloft, level: 14, warmth: -3 },
      Layer { kind: :aloft, level: 28, warmth: 4 },
    ],
  }
}

pub fn lighthouse(footing: Footing, height: Int = 24, distance: Distance = 9) -> Placed {
  Placed { landmark: Landmark { tower: :lighthouse, footing, height }, distance }
}
