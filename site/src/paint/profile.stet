// The chart of temperature against height, with a handle for each layer.
import browser
import ../rules/air { Air }
import ../rules/grip { face_radius }
import ../rules/shapes { Point }
import ./plot { Plot, amber, paint_dot, paint_label }
import ./surface { Extent, stroke_line }

pub fn profile_plot(extent: Extent) -> Plot { Plot { extent, from: -9.0, to: 29.0 } }

// Layers are lettered from the ground up.
pub fn layer_letter(index: Int) -> Text { "{Char(u8('A' + index))}" }

pub fn layer_handles(chart: Plot, air: Air) -> List<Point> {
  air.layers.map(layer => chart.point(F64(layer.warmth), layer.meters()))
}

pub fn paint_profile(pen: CanvasRenderingContext2D, chart: Plot, air: Air) {
  chart.paint_air(pen, air)
  stroke_line(pen, curve(chart, Air { layers: [] }), "rgb(255 255 255 / 0.15)")
  for (degrees, text) in [(0.0, "0°"), (10.0, "+10"), (20.0, "+20")] {
    chart.label_floor(pen, degrees, text)
  }

  stroke_line(pen, curve(chart, air), "white", width: 2.0)
}

pub fn paint_handles(pen: CanvasRenderingContext2D, chart: Plot, air: Air) {
  for i, handle in layer_handles(chart, air) {
    // The ground layer's handle is the corner of a box that holds its curve.
    if air.layers[i].kind == :ground {
      (left, bottom) = chart.point(0.0, 0.0)
      stroke_line(pen, [(left, handle.1), handle, (handle.0, bottom)], amber, dashes: [2.0, 3.0])
    }

    paint_dot(pen, handle, face_radius, amber)
    paint_label(pen, handle, layer_letter(i), color: "#11131f")
  }
}

// The player's curve, to compare with the true one.
pub fn paint_attempt(pen: CanvasRenderingContext2D, chart: Plot, air: Air) {
  stroke_line(pen, curve(chart, air), amber, width: 2.0, dashes: [5.0, 5.0])
}

fn curve(chart: Plot, air: Air) -> List<Point> {
  List.filled_by(160, i => chart.point(air.warmth_at(F64(i) / 4.0), F64(i) / 4.0))
}
