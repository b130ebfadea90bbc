import test_tabs { BrowserTab, TestColor, css, open_tab, wait }
import ../rules/air { Air }
import ../rules/samples { dawn_air, hot_sand, still_air }
import ../rules/textbook
import ../steps { color_on, give_answer, layer_figures, look_from }

with test_tabs

// Where a temperature and a height are on the chart, which spans 38 degrees and 38 meters.
fn on_profile(tab: BrowserTab, degrees: F64, meters: F64) -> (F64, F64) {
  wait(50ms)
  box = tab.bounding_box(css("#profile"))
  (box.width * (degrees + 9.0) / 38.0, (box.height - 22.0) * (1.0 - meters / 38.0))
}

// Where a range and a height are in the side view, whose mast is 40 pixels from the left.
fn on_side(tab: BrowserTab, range: F64, meters: F64) -> (F64, F64) {
  wait(50ms)
  box = tab.bounding_box(css("#side"))
  (40.0 + (box.width - 40.0) * range / 6.6, (box.height - 22.0) * (1.0 - meters / 38.0))
}

fn point_on_profile(tab: BrowserTab, degrees: F64, meters: F64) {
  (x, y) = on_profile(tab, degrees, meters)
  tab.point_at(css("#profile"), x, y)
}

// Presses on a canvas, moves and lets go. Both points are in pixels.
fn drag_on(tab: BrowserTab, id: Str, from: (F64, F64), to: (F64, F64), by_finger: Bool = false) {
  if by_finger {
    tab.finger_down(css(id), from.0, from.1)
    tab.finger_move(css(id), to.0, to.1)
    tab.finger_up()
  } else {
    tab.point_at(css(id), from.0, from.1)
    tab.pointer_down()
    tab.point_at(css(id), to.0, to.1)
    tab.pointer_up()
  }
}

// Both points are in degrees and meters.
fn drag_on_profile(tab: BrowserTab, from: (F64, F64), to: (F64, F64)) {
  drag_on(tab, "#profile", on_profile(tab, from.0, from.1), on_profile(tab, to.0, to.1))
}

// Both heights are in meters.
fn drag_eye(tab: BrowserTab, from: F64, to: F64, by_finger: Bool = false) {
  drag_on(tab, "#side", on_side(tab, 0.0, from), on_side(tab, 0.0, to), by_finger: by_finger)
}

test "a layer follows its handle, stops at its limits, and stays when it's let go" {
  tab = open_tab("/")
  point_on_profile(tab, 0.0, 4.0)
  tab.pointer_down()
  point_on_profile(tab, 40.0, 30.0)
  expect layer_figures(tab) == ["+26°", "8.0 m"]
  point_on_profile(tab, 18.0, 5.5)
  tab.pointer_up()
  point_on_profile(tab, 10.0, 3.0)
  expect layer_figures(tab) == ["+18°", "5.5 m"]
}

test "each handle moves its own layer" {
  tab = open_tab("/?mirage=3")
  drag_on_profile(tab, (0.0, 16.0), (4.0, 17.5))
  drag_on_profile(tab, (0.0, 10.0), (-3.0, 8.5))
  expect layer_figures(tab) == ["0°", "4.0 m", "−3°", "8.5 m", "+4°", "17.5 m"]
}

// Whether each half pixel is dark, along a line of 14 pixels through a handle's middle.
fn ink_along(tab: BrowserTab, middle: (F64, F64), way: (F64, F64)) -> List<Bool> {
  List.filled_by(29, i => {
    reach = 0.5 * F64(i - 14)
    tab.color_at(css("#profile"), middle.0 + reach * way.0, middle.1 + reach * way.1).r < 130
  })
}

// This goes by shape, so that the font doesn't matter. A line down the middle of a B crosses three
// strokes. It crosses two of an A or a C, and only the C is open on the right.
fn letter_at(tab: BrowserTab, degrees: F64, meters: F64) -> Str {
  middle = on_profile(tab, degrees, meters)
  down = ink_along(tab, middle, (0.0, 1.0))
  strokes = List.filled_by(28, i => down[i + 1] and not down[i]).count(starts => starts)
  is_open = not ink_along(tab, middle, (1.0, 0.0))[14..].has(true)
  match (strokes, is_open) {
    (2, false) => "A"
    (3, false) => "B"
    (2, true) => "C"
    else => "?"
  }
}

test "each handle bears the letter of the layer that it moves, even once they've crossed" {
  tab = open_tab("/?mirage=3")
  tab.resize(1280, 800, pixel_ratio: 2.0)
  expect [4.0, 10.0, 16.0].map(meters => letter_at(tab, 0.0, meters)) == ["A", "B", "C"]
  drag_on_profile(tab, (0.0, 16.0), (5.0, 7.0))
  expect tab.value("Height of layer C") == "14"
  expect letter_at(tab, 5.0, 7.0) == "C" and letter_at(tab, 0.0, 10.0) == "B"
}

test "where two handles lie on one point, a drag moves the one that shows" {
  tab = open_tab("/?mirage=2")
  tab.resize(1366, 768, pixel_ratio: 2.0)
  drag_on_profile(tab, (0.0, 10.0), (0.0, 8.0))
  drag_on_profile(tab, (0.0, 4.0), (0.0, 8.0))
  expect layer_figures(tab) == ["0°", "8.0 m", "0°", "8.0 m"] and letter_at(tab, 0.0, 8.0) == "B"
  drag_on_profile(tab, (0.0, 8.0), (3.0, 14.0))
  expect layer_figures(tab) == ["0°", "8.0 m", "+3°", "14.0 m"]
}

test "where two handles partly overlap, a drag moves the one that shows at its start" {
  (level, from, to, figures) = each(
    (21, 10.0, (3.0, 14.0), "0° 10.0 m +3° 14.5 m"),
    (24, 9.0, (-2.0, 7.0), "−2° 8.0 m 0° 12.0 m"),
  )

  tab = open_tab("/?mirage=3")
  tab.resize(1366, 768)
  tab.type("Height of layer C", "{level}")
  drag_on_profile(tab, (0.0, from), to)
  expect layer_figures(tab).join(" ") == "0° 4.0 m {figures}"
}

// The layers whose warmth changes when this point of the chart is dragged to the right.
fn layers_moved_from(tab: BrowserTab, x: F64, y: F64, by_finger: Bool) -> List<Text> {
  drag_on(tab, "#profile", (x, y), (x + 30.0, y), by_finger: by_finger)
  letters: List<Text> = ["A", "B", "C"]
  moved = letters.filter(letter => tab.value("Warmth of layer {letter}") != "0")
  for letter in moved { tab.type("Warmth of layer {letter}", "0") }
  moved
}

// The handles are 2 m apart, so each covers part of the one below. A line down them, clear of their
// letters, crosses each one's amber face and then its dark rim.
test "a press takes the handle whose pixels it's on, right up to the rim, by mouse or finger" {
  set_time_limit(5m)
  (width, by_finger) = each((1366, false), (1366, true), (360, true))
  tab = open_tab(
    "/?workshop=0_6_0_8_0_10&tower=pagoda&footing=ship&height=20&km=3&eye=2&site=6&pole=in"
  )
  tab.set_reduced_motion(true)
  tab.resize(width, 768, pixel_ratio: 2.0)
  (middle, top) = on_profile(tab, 0.0, 10.0)
  x = middle - 6.0
  is_amber = List.filled_by(90, i => tab.color_at(css("#profile"), x, top + 0.5 * F64(i)).r > 200)
  rims = List.filled_by(89, i => i + 1).filter(i => is_amber[i - 1] and not is_amber[i])
  expect rims.size == 3
  for i, letter in ["C", "B", "A"] {
    // These are on the face, on the rim, and just past it.
    y = top + 0.5 * F64(rims[i])
    moved = [y - 1.0, y + 0.5, y + 2.5].map(at => layers_moved_from(tab, x, at, by_finger).join(""))
    expect moved == ["{letter}", "{letter}", ["B", "A", "A"].map(next => "{next}")[i]]
  }
}

test "a drag that starts away from the handles moves nothing" {
  tab = open_tab("/")
  point_on_profile(tab, 20.0, 25.0)
  tab.pointer_down()
  point_on_profile(tab, 0.0, 4.0)
  point_on_profile(tab, 10.0, 6.0)
  expect layer_figures(tab) == ["0°", "4.0 m"]
}

test "a second finger is ignored, and an interrupted touch lets go" {
  tab = open_tab("/")
  (start, middle, end) =
    (on_profile(tab, 0.0, 4.0), on_profile(tab, 12.0, 6.0), on_profile(tab, 24.0, 20.0))
  tab.finger_down(css("#profile"), start.0, start.1)
  tab.finger_move(css("#profile"), middle.0, middle.1)
  tab.finger_down(css("#profile"), middle.0, middle.1 - 5.0, finger: 2)
  tab.finger_move(css("#profile"), end.0, end.1, finger: 2)
  expect layer_figures(tab) == ["+12°", "6.0 m"]
  tab.cancel_touch()
  tab.finger_down(css("#profile"), middle.0, middle.1)
  tab.finger_move(css("#profile"), start.0, start.1)
  expect layer_figures(tab) == ["0°", "4.0 m"]
}

test "the sliders set a layer, and the chart draws its curve" {
  tab = open_tab("/")
  tab.type("Warmth of layer A", "24")
  tab.type("Depth of layer A", "16")
  expect layer_figures(tab) == ["+24°", "8.0 m"]

  // Halfway up the layer, an eighth of its warmth is left.
  (x, y) = on_profile(tab, 3.0, 4.0)
  expect tab.color_at(css("#profile"), x, y).b > 200
  expect tab.color_at(css("#profile"), x + 12.0, y).b < 100
}

fn is_green_at(tab: BrowserTab, range: F64, meters: F64) -> Bool {
  (x, y) = on_side(tab, range, meters)
  color = tab.color_at(css("#side"), x, y)
  color.g > color.r + 40 and color.g > color.b + 40
}

test "the eye can be dragged up the mast, which costs no look" {
  tab = open_tab("/")
  drag_eye(tab, 2.0, 11.0)
  expect tab.value("Eye height") == "11" and tab.is_visible("3 looks left")
}

test "a finger can drag the eye up the mast on a phone" {
  tab = open_tab("/")
  tab.resize(360, 740)
  drag_eye(tab, 2.0, 14.0, by_finger: true)
  expect tab.value("Eye height") == "14"
}

// What the page shows after a drag on a phone, and how far it has scrolled.
fn after_drag(id: Str, across: F64, from: F64, to: F64, by_finger: Bool) -> (Text, F64) {
  tab = open_tab("/?mirage=3", browser: "{by_finger}")
  tab.resize(360, 740)
  ends = [from, to].map(meters => {
    if id == "#side" { on_side(tab, across, meters) } else { on_profile(tab, across, meters) }
  })

  drag_on(tab, id, ends[0], ends[1], by_finger: by_finger)
  (tab.screen(), tab.bounding_box(css("h1")).y)
}

test "every handle goes where a mouse would take it under a finger, and the page holds still" {
  set_time_limit(3m)
  (id, from, to) = each(
    ("#side", 2.0, 30.0),
    ("#profile", 4.0, 7.0),
    ("#profile", 10.0, 30.0),
    ("#profile", 16.0, 7.0),
  )

  expect after_drag(id, 0.0, from, to, by_finger: true)
    == after_drag(id, 0.0, from, to, by_finger: false)
}

test "a swipe on the side view that starts away from the eye scrolls the page" {
  (_, still) = after_drag("#side", 3.0, 5.0, 30.0, by_finger: false)
  (_, swiped) = after_drag("#side", 3.0, 5.0, 30.0, by_finger: true)
  expect swiped < still - 50.0
}

test "a green ray reaches the green stripe in the true air, and only from a look" {
  tab = open_tab("/")
  heights = List.filled_by(13, i => 11.6 + 0.2 * F64(i))
  tab.click("Send the pole")
  expect is_green_at(tab, 4.0, 12.3) or is_green_at(tab, 4.0, 13.7)
  expect not heights.any(height => is_green_at(tab, 3.88, height))
  tab.type("Warmth of layer A", "20")
  tab.type("Depth of layer A", "11")
  expect heights.any(height => is_green_at(tab, 3.88, height))
  tab.type("Eye height", "3")
  expect not heights.any(height => is_green_at(tab, 3.88, height))
}

test "after the answer the chart draws the true air, and its handle is gone" {
  tab = open_tab("/")

  // The true layer is 20 degrees warm and 5.5 m deep, so it's 2.5 degrees halfway up.
  (x, y) = on_profile(tab, 2.5, 2.75)
  expect tab.color_at(css("#profile"), x, y).b < 100
  give_answer(tab, "Lighthouse on a mesa, 28 m tall")
  (handle_x, handle_y) = on_profile(tab, -1.0, 4.0)
  expect tab.color_at(css("#profile"), x, y).b > 200
  expect tab.color_at(css("#profile"), handle_x, handle_y).r < 100
}

test "after the answer the chart still has the player's own curve" {
  tab = open_tab("/")
  tab.type("Warmth of layer A", "24")
  tab.type("Depth of layer A", "16")
  give_answer(tab, "Lighthouse on a mesa, 28 m tall")

  // It's dashed, so any one point may be in a gap.
  expect [2.0, 2.2, 2.4, 2.6].any(meters => {
    (x, y) = on_profile(tab, 24.0 * (1.0 - meters / 8.0).powi(3), meters)
    tab.color_at(css("#profile"), x, y).g > 140
  })
}

test "the side view stands the player's pick at the distance that they gave it" {
  tab = open_tab("/")
  tab.click("Lighthouse on a mesa, 28 m tall")
  tab.type("How far", "10")
  (x, y) = on_side(tab, 5.0, 24.0)
  lamp = tab.color_at(css("#side"), x, y)
  expect lamp.r > 240 and lamp.g > 190 and lamp.b < 120
}

// The stripe's color that a pixel of the side view has, allowing for a thin line's soft edges.
fn stripe_color_at(tab: BrowserTab, x: F64, y: F64) -> Text? {
  pixel = tab.color_at(css("#side"), x, y)
  textbook.stripe_colors.first_where(color => {
    [(1, pixel.r), (3, pixel.g), (5, pixel.b)].all(((at, level)) => {
      (Int(color[at..at + 2].parse_digits(16) else panic("it's in hex")) - level).abs() <= 35
    })
  })
}

// Mirage 300's pole is at 5.5 km. This reads the pixels that are 3 km out, from 30 m down to 2 m,
// and expects a ray for each band that's seen from `eye`, bent by `model`, and no other.
fn expect_rays(tab: BrowserTab, eye: Int, model: Air) {
  ((x, top), (_, bottom)) = (on_side(tab, 3.0, 30.0), on_side(tab, 3.0, 2.0))
  var expected = List<(F64, Text)>(), drawn = List<(F64, Text)>()
  for (angle, color) in textbook.bands(dawn_air(), eye, 5.5) {
    height = textbook.ray_height(model, eye, angle, 3.0) else continue
    expected.push((bottom + (top - bottom) * (height - 2.0) / 28.0, color))
  }

  for row in top.to_int_clamped()..=bottom.to_int_clamped() {
    y = F64(row) + 0.5
    if stripe_color_at(tab, x, y) is some(color) { drawn.push((y, color)) }
  }

  in_range = expected.filter(((y, _)) => top < y < bottom)
  expect in_range.size >= 4
  expect in_range.filter(ray => not is_among(ray, drawn)) == []
  expect drawn.filter(pixel => not is_among(pixel, expected)) == []
}

fn is_among(mark: (F64, Text), marks: [(F64, Text)]) -> Bool {
  marks.any(((y, color)) => color == mark.1 and (y - mark.0).abs() <= 2.0)
}

fn open_with_far_pole() -> BrowserTab {
  tab = open_tab("/?mirage=300")
  tab.type("Pole at", "11")
  tab.click("Send the pole")
  tab
}

test "the colored rays are those of the look that's shown, bent by the player's air" {
  set_time_limit(2m)
  tab = open_with_far_pole()
  look_from(tab, 12)
  expect_rays(tab, 12, still_air())
  tab.type("Warmth of layer A", "20")
  tab.type("Depth of layer A", "10")
  tab.click("Return to 2 m")
  expect_rays(tab, 2, hot_sand())
}

test "after the answer the colored rays go through the true air, from any height" {
  set_time_limit(2m)
  tab = open_with_far_pole()
  give_answer(tab, "Windmill on a fort, 29 m tall")
  tab.type("Eye height", "16")
  expect_rays(tab, 16, dawn_air())
}

test "the side view stands the pole where it was sent, with each stripe at its own height" {
  tab = open_with_far_pole()

  // There's no look from here, so no rays end on the pole.
  tab.type("Eye height", "3")
  for i in 0..32 {
    height = F64(i) + 0.5
    (x, y) = on_side(tab, 5.5, height)
    if height < 30.0 {
      expect textbook.pole_color(height) == color_on(tab, "#side", x, y)
    } else {
      expect tab.color_at(css("#side"), x, y).r < 100
    }
  }
}

// The model is still air, so the rays go straight, and most land on the wrong stripe.
test "each colored ray ends in a dot on the pole, where the player's air lands it" {
  tab = open_with_far_pole()
  var dots = 0
  for (angle, color) in textbook.bands(dawn_air(), 2, 5.5) {
    (x, y) = on_side(tab, 5.5, textbook.ray_height(still_air(), 2, angle, 5.5) else continue)
    expect stripe_color_at(tab, x, y) == color and stripe_color_at(tab, x + 12.0, y) is none
    dots += 1
  }

  expect dots >= 4
}

// How bright the brightest pixel is, on an upright line through the side view.
fn brightest(tab: BrowserTab, range: F64, lowest: F64, highest: F64) -> Int {
  ((x, top), (_, bottom)) = (on_side(tab, range, highest), on_side(tab, range, lowest))
  rows = List.filled_by((bottom - top).to_int_clamped(0, 999), row => top + F64(row))
  rows.flat_map(y => [-0.5, 0.5].map(off => tab.color_at(css("#side"), x + off, y).r)).max() else 0
}

// No ray is steeper than 8 milliradians, so none gets 4 m from the eye in half a kilometer.
test "the side view's eye, its fan of rays and the pole's site are where the player put them" {
  tab = open_tab("/")
  tab.type("Eye height", "15")
  expect brightest(tab, 0.5, 12.0, 14.0) > 60 and brightest(tab, 0.5, 3.0, 5.0) < 40
  (x, y) = on_side(tab, 0.0, 15.0)
  expect tab.color_at(css("#side"), x - 5.0, y) == TestColor { r: 0xf0, g: 0xae, b: 0x55, a: 255 }
  tab.type("Eye height", "1")
  tab.type("Pole at", "6")
  expect brightest(tab, 3.0, 26.0, 29.0) > 80
  tab.type("Pole at", "7")
  expect brightest(tab, 3.0, 26.0, 29.0) < 40
}

// How high the side view draws the eye, in meters, from the amber pixels beside its pupil.
fn drawn_eye_height(tab: BrowserTab) -> F64 {
  floor = tab.bounding_box(css("#side")).height - 22.0
  rows = List
    .filled_by(50, i => floor.floor() - F64(i) - 0.5)
    .filter(y => tab.color_at(css("#side"), 35.0, y).r > 200)
  38.0 * (1.0 - rows.sum() / F64(rows.size) / floor)
}

fn telescope_strip(tab: BrowserTab) -> List<TestColor> {
  box = tab.bounding_box(css("#telescope"))
  List.filled_by(
    40,
    i => tab.color_at(css("#telescope"), box.width / 2.0, box.height * F64(i) / 40.0),
  )
}

// A ride climbs 0.36 m in each of these frames, and the shimmer is off.
test "a ride passes through the heights between whole meters, in the side view and the telescope" {
  set_time_limit(2m)
  tab = open_tab("/")
  tab.set_reduced_motion(true)
  tab.set_frame_rate(5)
  give_answer(tab, "Lighthouse on a mesa, 28 m tall")
  tab.click("Ride the mast")
  var heights = List<F64>(), strips = List<List<TestColor>>()
  for _ in 0..8 {
    wait(200ms)
    if tab.value("Eye height") != "3" { continue }
    heights.push(drawn_eye_height(tab))
    strips.push(telescope_strip(tab))
  }

  expect heights.size >= 2 and heights.all(height => 2.4 < height < 3.6)
  for i in 1..heights.size {
    expect 0.2 < heights[i] - heights[i - 1] < 0.55
    expect strips[i] != strips[i - 1]
  }
}

test "in the workshop the layers and the eye can be dragged, and both charts follow" {
  set_time_limit(2m)
  tab = open_tab(
    "/?workshop=24_5_-3_7_0_16&tower=lighthouse&footing=mesa&height=28&km=5&eye=2&site=5.5&pole=out"
  )
  drag_on_profile(tab, (0.0, 16.0), (4.0, 14.0))
  expect layer_figures(tab) == ["+24°", "5.0 m", "−3°", "7.0 m", "+4°", "14.0 m"]
  (x, y) = on_profile(tab, 4.0 * 0.75.powi(2), 16.0)
  expect tab.color_at(css("#profile"), x, y).b > 200

  drag_eye(tab, 2.0, 16.0, by_finger: true)
  expect tab.address().contains("&eye=16&")
  expect_rays(tab, 16, dawn_air())
  tab.type("How far", "8")
  (lamp_x, lamp_y) = on_side(tab, 4.0, 24.0)
  expect tab.color_at(css("#side"), lamp_x, lamp_y).g > 190
}
