// Gets a canvas ready to be painted in CSS pixels, as sharply as the screen allows.
import browser

// A canvas's size on the page, and how many of its own pixels there are to each of the page's.
pub data Extent { width: F64 = 0.0, height: F64 = 0.0, density: F64 = 1.0 }

pub fn extent_of(element: HTMLElement) -> Extent {
  Extent {
    width: F64(element.client_width),
    height: F64(element.client_height),
    density: window.device_pixel_ratio.clamp(1.0, 2.0),
  }
}

pub fn Extent.columns(self) -> Size { (@width * @density).round().to_int_clamped(1, 8192) }

pub fn Extent.rows(self) -> Size { (@height * @density).round().to_int_clamped(1, 8192) }

// Wipes the canvas. This is none if it hasn't been laid out yet.
pub fn fresh_pen(id: Str, extent: Extent) -> CanvasRenderingContext2D? {
  if extent.width == 0.0 or extent.height == 0.0 { return none }
  canvas = try (try document.get_element_by_id(id)).as<HTMLCanvasElement>()
  canvas.width = extent.columns()
  canvas.height = extent.rows()
  pen = try canvas.get_context("2d")
  pen.scale(extent.density, extent.density)
  pen
}

// Starts a path through these points, for the caller to stroke or fill.
pub fn join_points(pen: CanvasRenderingContext2D, points: [(F64, F64)]) {
  pen.begin_path()
  for (x, y) in points { pen.line_to(x, y) }
}

pub fn stroke_line(
  pen: CanvasRenderingContext2D,
  points: [(F64, F64)],
  color: Str,
  width: F64 = 1.0,
  dashes: [F64] = [],
) {
  join_points(pen, points)
  pen.stroke_style = color
  pen.line_width = width
  pen.line_join = :round
  pen.set_line_dash(dashes)
  pen.stroke()
  pen.set_line_dash(List<F64>())
}
