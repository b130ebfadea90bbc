// Paints a scene as a telescope would photograph it, with one ray for each row of pixels.
import browser
import math { tau }
import random
import ../rules/landmark { Placed }
import ../rules/light { hills_km, km }
import ../rules/pole { pole_height, stripe_at }
import ../rules/scene { Scene, Sightline, half_field, row_angles }
import ../rules/shapes { Span, slice }
import ../rules/weather { Weather }
import ./pole_strip { Side, pole_left, pole_width }
import ./scenery { backdrop, colors_of, css_color, mix }
import ./surface { Extent }

type Plate { pen: OffscreenCanvasRenderingContext2D, extent: Extent, lines: List<Sightline> }

// The real desert is shown against its scenery, and a prediction is sketched on paper.
pub type Background = scenery(Weather) | paper

pub data Shot { scene: Scene, background: Background, pole_side: Side }

pub fn expose(shot: Shot, eye_height: F64, extent: Extent) -> OffscreenCanvas {
  canvas = OffscreenCanvas(extent.columns(), extent.rows())
  pen = canvas.get_context("2d") else return canvas
  lines = row_angles(extent.rows()).map(angle => shot.scene.sightline(eye_height, angle))
  plate = Plate { pen, extent, lines }

  match shot.background {
    :scenery(weather) => {
      plate.paint_scenery(weather)
      plate.paint_ripples(weather)
    }
    :paper => plate.paint_paper()
  }

  if shot.scene.subject is some(placed) { plate.paint_landmark(placed) }

  // The player measures by the pole, so it goes over even a landmark that's nearer.
  plate.paint_pole(pole_left(shot.pole_side, extent))
  canvas
}

fn Plate.paint_paper(self) {
  for row, line in @lines {
    sky = line.at_hills.map(height => mix(0x8fa9cf, 0x2c3f6e, height / 60.0))
    @paint_row(row, css_color(sky else 0x4a3a2e))
  }
}

fn Plate.paint_row(self, row: Int, color: Str) {
  @pen.fill_style = color
  @pen.fill_rect(0, row, @extent.columns(), 1)
}

// Paints a span that's `range` kilometers away.
fn Plate.paint_span(self, row: Int, span: Span, range: F64, color: Str) {
  scale = F64(@extent.rows()) / (2.0 * half_field * range)
  @pen.fill_style = color
  @pen.fill_rect(
    F64(@extent.columns()) / 2.0 + span.left * scale,
    row,
    (span.right - span.left) * scale,
    1,
  )
}

fn Plate.paint_scenery(self, weather: Weather) {
  (colors, parts) = (colors_of(weather), backdrop(weather))
  for row, line in @lines {
    @paint_row(row, css_color(line.at_hills.map(height => colors.sky_at(height)) else colors.sand))
    height = line.at_hills else continue
    for (outlines, color) in parts {
      for span in slice(outlines, height) {
        @paint_span(row, span, F64(hills_km), css_color(color))
      }
    }
  }
}

// Streaks in the sand, which grow toward the viewer and fray the edge of the false lake.
fn Plate.paint_ripples(self, weather: Weather) {
  shore = F64(@lines.find_last_where(line => line.at_hills is not none) else return)
  (width, depth) = (F64(@extent.columns()), F64(@lines.size) - shore)
  colors = colors_of(weather)
  var rng = random.new(1)
  for _ in 0..140 {
    nearness = rng.float().powi(2)
    tint = if rng.chance(nearness) { 0x4a2418 } else { colors.horizon }
    @pen.fill_style = css_color(mix(colors.sand, tint, 0.25 * rng.float()))
    @pen.begin_path()
    (x, y) = (width * rng.float(), shore + depth * (1.08 * nearness - 0.08))
    length = width * (0.02 + 0.09 * rng.float())
    @pen.ellipse(x, y, length, (0.6 + 1.8 * nearness) * @extent.density, 0, 0, tau)
    @pen.fill()
  }
}

fn Plate.paint_landmark(self, placed: Placed) {
  outlines = placed.landmark.shapes()
  for row, line in @lines {
    for span in slice(outlines, line.at_subject else continue) {
      @paint_span(row, span, km(placed.distance), span.paint.color)
    }
  }
}

fn Plate.paint_pole(self, left: F64) {
  for row, line in @lines {
    height = line.at_pole else continue
    if height >= pole_height { continue }
    @pen.fill_style = "#2b2535"
    @pen.fill_rect((left - 1.0) * @extent.density, row, (pole_width + 2.0) * @extent.density, 1)
    @pen.fill_style = stripe_at(height)?.color else "white"
    @pen.fill_rect(left * @extent.density, row, pole_width * @extent.density, 1)
  }
}
