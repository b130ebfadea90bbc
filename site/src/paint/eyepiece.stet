// Shows a plate in the eyepiece, with the heat's shimmer and a scale to measure by.
import browser
import ../rules/scene { half_field }
import ./surface { Extent, stroke_line }

const strip_rows = 3

// Rows only sway from side to side, so the shimmer never changes a height that someone is reading.
pub fn paint_shimmering(pen: CanvasRenderingContext2D, plate: OffscreenCanvas, extent: Extent, seconds: F64) {
  pen.save()
  pen.reset_transform()
  for row in 0..plate.height by strip_rows {
    depth = F64(row) / F64(plate.height)
    wave = (depth * 95.0 + seconds * 3.1).sin() + (depth * 41.0 - seconds * 1.9).sin()
    sway = wave * depth * depth * extent.density
    pen.draw_image(plate, 0, row, plate.width, strip_rows, sway, row, plate.width, strip_rows)
  }

  pen.restore()
}

// Draws a faint line for every two milliradians.
pub fn paint_reticle(pen: CanvasRenderingContext2D, extent: Extent) {
  for line in 1..half_field.to_int_clamped() {
    y = (extent.height * F64(line) / half_field).round() + 0.5
    stroke_line(pen, [(0.0, y), (extent.width, y)], "rgb(255 255 255 / 0.13)")
  }
}
