// The desert from the side, with its heights stretched so that the bend in each ray shows.
import browser
import ../rules/air { Air }
import ../rules/fit { Reading }
import ../rules/landmark { Placed }
import ../rules/light { Distance, Eye, Ray, follow, highest_eye, km, steps_per_km, steps_to }
import ../rules/pole { Stripe, pole_height, stripe_height }
import ../rules/scene { row_angles }
import ../rules/shapes { Point }
import ./plot { Plot, amber, paint_dot, paint_label }
import ./surface { Extent, join_points, stroke_line }

// Room is left beside the mast for the labels of heights.
pub fn side_plot(extent: Extent) -> Plot {
  Plot { extent, from: -6.6 * 40.0 / max(extent.width - 40.0, 1.0), to: 6.6 }
}

pub fn paint_desert(pen: CanvasRenderingContext2D, chart: Plot, air: Air) {
  chart.paint_air(pen, air)
  for range in 1..=6 {
    chart.label_floor(pen, F64(range), if range == 6 { "6 km" } else { "{range}" })
  }

  for height in [10, 20, 30] {
    paint_label(pen, (17.0, chart.point(0.0, F64(height)).1), "{height} m", color: "#a9aec6")
  }
}

// A landmark is a sliver at this scale, so it's widened enough to be recognized.
pub fn paint_landmark(pen: CanvasRenderingContext2D, chart: Plot, placed: Placed) {
  parts = placed.landmark.shapes()
  outlines = parts.map(part => {
    part.corners.map(((x, y)) => chart.point(km(placed.distance) + x / 30.0, y))
  })

  // A pale rim keeps dark paint from vanishing into the background.
  for outline in outlines {
    stroke_line(pen, outline + [outline[0]], "#8990b5", width: 2.0)
  }

  for i, outline in outlines {
    join_points(pen, outline)
    pen.fill_style = parts[i].paint.color
    pen.fill()
  }
}

pub fn paint_fan(
  pen: CanvasRenderingContext2D,
  chart: Plot,
  air: Air,
  eye_height: F64,
  opacity: F64,
) {
  for angle in row_angles(32) {
    stroke_line(pen, path_of(chart, follow(air, eye_height, angle)), "rgb(255 236 200 / {opacity})")
  }
}

pub fn paint_mast(pen: CanvasRenderingContext2D, chart: Plot, looks: [Eye], eye_height: F64) {
  stroke_line(pen, upright(chart, 0.0, 0.0, F64(highest_eye)), "#8990b5", width: 3.0)
  for look in looks { paint_dot(pen, chart.point(0.0, F64(look)), 3.0, "white") }
  paint_dot(pen, chart.point(0.0, eye_height), 8.0, amber)
  paint_dot(pen, chart.point(0.0, eye_height), 2.0, "#11131f")
}

pub fn paint_pole(pen: CanvasRenderingContext2D, chart: Plot, distance: Distance) {
  stroke_line(pen, upright(chart, km(distance), 0.0, pole_height), "#11131f", width: 11.0)
  stroke_line(pen, upright(chart, km(distance), 0.0, pole_height), "white", width: 8.0)
  for stripe in Stripe.all {
    band = upright(chart, km(distance), stripe.bottom, stripe.bottom + stripe_height)
    stroke_line(pen, band, stripe.color, width: 8.0)
  }
}

pub fn paint_pole_site(pen: CanvasRenderingContext2D, chart: Plot, distance: Distance) {
  stroke_line(pen, upright(chart, km(distance), 0.0, pole_height), "#a9aec6", dashes: [4.0, 4.0])
  paint_label(pen, chart.point(km(distance), pole_height + 1.5), "pole?", color: "#a9aec6")
}

// Each ray has the color that was seen along it. In the right air, it lands on that stripe.
pub fn paint_readings(
  pen: CanvasRenderingContext2D,
  chart: Plot,
  air: Air,
  eye_height: F64,
  distance: Distance,
  seen: [Reading],
) {
  for reading in seen {
    var path = path_of(chart, follow(air, eye_height, reading.angle))
    path.truncate(steps_to(distance) + 1)
    stroke_line(pen, path, reading.stripe.color, width: 1.75)
    if path.last() is some(end) { paint_dot(pen, end, 3.5, reading.stripe.color) }
  }
}

fn path_of(chart: Plot, ray: Ray) -> List<Point> {
  List.filled_by(ray.heights.size, i => chart.point(F64(i) / F64(steps_per_km), ray.heights[i]))
}

fn upright(chart: Plot, range: F64, bottom: F64, top: F64) -> List<Point> {
  [chart.point(range, bottom), chart.point(range, top)]
}
