// The sky, the sun and the hills. They're seen through the same air as everything else, which is
// what floats the hills and gives a low sun its foot.
import ../rules/shapes { Shape, oval }
import ../rules/weather { Weather }

pub data Colors { horizon: Int, sky: Int, cloud: Int, sun: Int, far: Int, near: Int, sand: Int }

pub fn colors_of(weather: Weather) -> Colors {
  match weather {
    :noon => Colors {
      horizon: 0xcbe2ea,
      sky: 0x4f9fdc,
      cloud: 0xf2f7f8,
      sun: 0xffffff,
      far: 0xaeb2cc,
      near: 0xb39592,
      sand: 0xe6bf83,
    }
    :dusk => Colors {
      horizon: 0xffdc96,
      sky: 0xc07c9c,
      cloud: 0xf9bd9e,
      sun: 0xfff5d1,
      far: 0xd4918c,
      near: 0xa66c80,
      sand: 0xa9684c,
    }
    :dawn => Colors {
      horizon: 0xffe1c7,
      sky: 0x8096cf,
      cloud: 0xf4cdd2,
      sun: 0xff9468,
      far: 0xb5a6c8,
      near: 0x9288b3,
      sand: 0xb98e7a,
    }
  }
}

pub fn css_color(rgb: Int) -> Text { "#{rgb.hex(6)}" }

pub fn mix(from: Int, to: Int, share: F64) -> Int {
  [0, 8, 16].sum(shift => {
    (start, end) = (F64((from >> shift) & 255), F64((to >> shift) & 255))
    (start + (end - start) * share.clamp(0.0, 1.0)).to_int_clamped(0, 255) << shift
  })
}

// The sky's color behind the hills, this many meters up.
pub fn Colors.sky_at(self, height: F64) -> Int { mix(@horizon, @sky, (height - 18.0) / 46.0) }

// The shapes are in meters, as far off as the hills. The weather's color replaces their paint.
pub fn backdrop(weather: Weather) -> List<(List<Shape>, Int)> {
  colors = colors_of(weather)
  sun: List<Shape> = if weather == :noon { [] } else { [oval(:gold, -36, 35, 12, 12, sides: 72)] }
  [(sun, colors.sun), (clouds, colors.cloud), (far_hills, colors.far), (near_hills, colors.near)]
}

const clouds: List<Shape> = [
  oval(:chalk, -128, 47, 20, 1),
  oval(:chalk, 118, 56, 26, 1),
  oval(:chalk, -58, 55, 22, 1),
  oval(:chalk, -48, 57, 13, 2),
  oval(:chalk, 40, 48, 18, 1),
  oval(:chalk, 47, 50, 9, 2),
]

const far_hills: List<Shape> = [ridge(peak: 36.0, phase: 0.4)]
const near_hills: List<Shape> = [ridge(peak: 27.0, phase: 2.6)]

// A rough skyline, with a valley in the middle so that the landmark stands against the sky.
fn ridge(peak: F64, phase: F64) -> Shape {
  skyline = List.filled_by(201, i => {
    x = 2.8 * F64(i - 100)
    roughness = [0.09, 0.23, 0.47, 0.8].sum(rate => (x * rate + phase / rate).sin() / rate.sqrt())
    (x, (peak + roughness) * (1.0 - 0.8 * (-(x / 42.0).powi(2)).exp()))
  })

  Shape { paint: :slate, corners: [(-280.0, 0.0)] + skyline + [(280.0, 0.0)] }
}
