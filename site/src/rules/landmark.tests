import ./samples { lighthouse }
import ./shapes { slice }

test "every landmark is as tall as it says, and has no gap from top to bottom" {
  for tower in Tower.all {
    for footing in Footing.all {
      outlines = Landmark { tower, footing, height: 25 }.shapes()
      corners = outlines.flat_map(shape => shape.corners)
      expect corners.map(((_, y)) => y).max() == 25.0
      expect corners.all(((x, y)) => x.abs() <= 12.5 and y >= 0.0)
      for level in 0..100 { expect not slice(outlines, F64(level) / 4.0).is_empty() }
    }
  }
}

expect lighthouse(:oasis).landmark.description() == "Lighthouse in an oasis, 24 m tall"
