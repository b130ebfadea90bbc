// What the side view and the temperature chart share: a scale of heights, and the air behind it.
import browser
import math { tau }
import ../rules/air { Air }
import ../rules/grip { rim_width }
import ../rules/shapes { Point }
import ./surface { Extent, stroke_line }

const ceiling = 38.0     // This is in meters.
const sand_depth = 22.0  // This is in pixels.
pub const amber = "#f0ae55"

// `from` and `to` are the values at the left and right edges, in kilometers or in degrees.
pub data Plot { extent: Extent, from: F64, to: F64 }

fn Plot.floor(self) -> F64 { max(@extent.height - sand_depth, 1.0) }

pub fn Plot.point(self, across: F64, height: F64) -> Point {
  (@extent.width * (across - @from) / (@to - @from), @floor() * (1.0 - height / ceiling))
}

// This undoes `point`.
pub fn Plot.value_at(self, at: Point) -> (F64, F64) {
  (@from + (@to - @from) * at.0 / @extent.width, ceiling * (1.0 - at.1 / @floor()))
}

// Tints warm air orange and cool air blue.
pub fn Plot.paint_air(self, pen: CanvasRenderingContext2D, air: Air) {
  pen.fill_style = "#161d36"
  pen.fill_rect(0, 0, @extent.width, @extent.height)
  for row in 0..@floor().to_int_clamped() {
    warmth = air.warmth_at(@value_at((0.0, F64(row) + 0.5)).1)
    tint = if warmth > 0.0 { "255 120 50" } else { "60 170 255" }
    pen.fill_style = "rgb({tint} / {(0.17 * warmth.abs().sqrt()).to_fixed(3)})"
    pen.fill_rect(0, row, @extent.width, 1)
  }

  for height in [10.0, 20.0, 30.0] {
    stroke_line(pen, [@point(@from, height), @point(@to, height)], "rgb(255 255 255 / 0.08)")
  }

  pen.fill_style = "#4a3a2e"
  pen.fill_rect(0, @floor(), @extent.width, sand_depth)
}

pub fn Plot.label_floor(self, pen: CanvasRenderingContext2D, across: F64, text: Str) {
  (x, y) = @point(across, 0.0)
  stroke_line(pen, [(x, y), (x, y + 4.0)], "#d9cdb8")
  paint_label(pen, (x, y + 13.0), text)
}

pub fn paint_label(pen: CanvasRenderingContext2D, at: Point, text: Str, color: Str = "#d9cdb8") {
  pen.font = "600 11px system-ui, sans-serif"
  pen.text_align = :center
  pen.text_baseline = :middle
  pen.fill_style = color
  pen.fill_text(text, at.0, at.1)
}

pub fn paint_dot(pen: CanvasRenderingContext2D, at: Point, radius: F64, color: Str) {
  pen.begin_path()
  pen.arc(at.0, at.1, radius, 0, tau)
  pen.stroke_style = "#11131f"
  pen.line_width = 2.0 * rim_width  // The face covers the line's inner half.
  pen.stroke()
  pen.fill_style = color
  pen.fill()
}
