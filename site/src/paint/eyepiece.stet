// Shows a plate in the eyepiece, with the heat's shimmer and a scale to measure by.
import browser
import ../rules/light { km }
import ../rules/scene { Scene, half_field, row_angles }
import ../rules/shapes { Point, slice }
import ./pole_strip { pole_room, widest_sway }
import ./surface { Extent, stroke_line }

const strip_rows = 3

pub fn paint_still(pen: CanvasRenderingContext2D, plate: OffscreenCanvas, extent: Extent) {
  pen.draw_image(plate, 0, 0, extent.width, extent.height)
  paint_reticle(pen, extent)
}

// Rows only sway from side to side, so the shimmer never changes a height that someone is reading.
pub fn paint_shimmering(
  pen: CanvasRenderingContext2D,
  plate: OffscreenCanvas,
  extent: Extent,
  seconds: F64,
) {
  pen.save()
  pen.reset_transform()
  for row in 0..plate.height by strip_rows {
    depth = F64(row) / F64(plate.height)
    wave = ((depth * 95.0 + seconds * 3.1).sin() + (depth * 41.0 - seconds * 1.9).sin()) / 2.0
    sway = widest_sway * wave * depth * depth * extent.density
    pen.draw_image(plate, 0, row, plate.width, strip_rows, sway, row, plate.width, strip_rows)
  }

  pen.restore()
  paint_reticle(pen, extent)
}

// Draws a faint line for every two milliradians.
fn paint_reticle(pen: CanvasRenderingContext2D, extent: Extent) {
  for line in 1..half_field.to_int_clamped() {
    y = (extent.height * F64(line) / half_field).round() + 0.5
    stroke_line(pen, [(0.0, y), (extent.width, y)], "rgb(255 255 255 / 0.13)")
  }
}

// A closed line round each separate image of the scene's landmark, in CSS pixels.
pub fn outlines_of(scene: Scene, eye_height: F64, extent: Extent) -> List<List<Point>> {
  placed = scene.subject else return []
  parts = placed.landmark.shapes()
  scale = extent.height / (2.0 * half_field * km(placed.distance))
  var images: List<List<Point>> = [[]]
  for row, angle in row_angles(extent.rows()) {
    spans =
      scene.sightline(eye_height, angle).at_subject.map(height => slice(parts, height)) else []
    edges = spans.flat_map(span => [span.left, span.right]).map(x => extent.width / 2.0 + x * scale)
    if (edges.min(), edges.max()) is (some(left), some(right)) {
      y = (F64(row) + 0.5) / extent.density
      edit image = images[images.size - 1]
      image.insert(0, (left, y))
      image.push((right, y))
    } else {
      images.push([])
    }
  }

  images.filter(image => not image.is_empty()).map(image => image + [image[0]])
}

pub fn paint_outlines(pen: CanvasRenderingContext2D, outlines: [List<Point>]) {
  for outline in outlines {
    stroke_line(pen, outline, "rgb(20 30 70 / 0.75)", width: 3.0)
    stroke_line(pen, outline, "#7dfff0", width: 1.25)
  }
}

// Wipes the strip of a tracing that lies over the telescope's pole.
pub fn uncover_pole(pen: CanvasRenderingContext2D, extent: Extent) {
  pen.clear_rect(extent.width - pole_room, 0, pole_room, extent.height)
}
