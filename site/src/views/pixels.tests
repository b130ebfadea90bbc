// Reads an eyepiece's pixels for other files' tests, and compares them with the textbook.
import test_tabs { BrowserTab, css, wait }
import ../rules/air { Air }
import ../rules/landmark { Landmark }
import ../rules/shapes { Paint, paint_at, slice }
import ../rules/textbook
import ../steps { color_on }

// The color in an eyepiece, this many milliradians above and to the right of its middle. The
// reticle's lines are at the even angles, so keep off those.
pub fn color_seen(tab: BrowserTab, id: Str, angle: F64, across: F64 = 0.0) -> Text {
  wait(50ms)
  box = tab.bounding_box(css(id))
  x = box.width / 2.0 + box.height * across / 16.0
  color_on(tab, id, x, box.height * (0.5 - angle / 16.0))
}

// What the textbook says that an eyepiece shows, of something that's `range` kilometers away.
pub data Sight { air: Air, eye: Int, range: F64 }

// Some 60 rows of an eyepiece, each with the color that it should have, if any. It leaves out a
// row that's under the reticle, or within a pixel of another color.
pub fn rows_of(
  tab: BrowserTab,
  id: Str,
  sight: Sight,
  color_of: fn(F64) -> Text?,
) -> List<(F64, Text?)> {
  wait(50ms)
  rows = tab.bounding_box(css(id)).height.round()
  var found = List<(F64, Text?)>()
  for sample in 0..80 {
    if sample % 10 == 0 { continue }
    y = (rows * F64(sample) / 80.0).floor() + 0.5
    colors = [y - 1.0, y, y + 1.0].map(near => {
      angle = 8.0 - 16.0 * near / rows
      color_of(try textbook.ray_height(sight.air, sight.eye, angle, sight.range))
    })

    if colors.all(color => color == colors[1]) { found.push((y, colors[1])) }
  }

  found
}

// The middle of each of the ten pixels across an eyepiece's pole.
pub fn pole_columns(tab: BrowserTab, id: Str) -> List<F64> {
  left = if id == "#telescope" { tab.bounding_box(css(id)).width.round() - 12.0 } else { 2.0 }
  List.filled_by(10, i => left + F64(i) + 0.5)
}

pub fn expect_pole(tab: BrowserTab, id: Str, sight: Sight) {
  rows = rows_of(tab, id, sight, height => textbook.pole_color(height))
  x = if id == "#telescope" { tab.bounding_box(css(id)).width - 7.0 } else { 7.0 }
  for (y, expected) in rows {
    color = color_on(tab, id, x, y)
    is_pole = color == textbook.white or textbook.stripe_colors.has(color)
    expect (y, if is_pole { some(color) } else { none }) == (y, expected)
  }

  expect rows.count(((_, color)) => color is not none) >= 15
}

// The paint that's on a landmark all the way from 1 m to 2 m right of its middle, if any one is.
fn paint_beside_middle(landmark: Landmark, height: F64) -> Text? {
  spans = slice(landmark.shapes(), height)
  paint = try paint_at(spans, 1.5)
  if [1.0, 2.0].any(x => paint_at(spans, x) != paint) { return none }
  "{paint.color}"
}

// Compares a column of an eyepiece with the textbook, and gives the heights that it saw.
pub fn expect_landmark(tab: BrowserTab, id: Str, sight: Sight, landmark: Landmark) -> List<F64> {
  rows = rows_of(tab, id, sight, height => paint_beside_middle(landmark, height))
  box = tab.bounding_box(css(id))
  x = box.width / 2.0 + box.height * (1.5 / sight.range) / 16.0
  paints = Paint.all.map(paint => "{paint.color}")
  var heights = List<F64>()
  for (y, expected) in rows {
    height = textbook.ray_height(sight.air, sight.eye, 8.0 - 16.0 * y / box.height, sight.range)
    if expected is some(color) {
      expect (y, color_on(tab, id, x, y)) == (y, color)
      heights.push(height else panic("it's on the landmark"))
    } else if height is none {
      expect not paints.has(color_on(tab, id, x, y))
    }
  }

  heights
}
