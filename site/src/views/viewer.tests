import test_tabs { BoundingBox, BrowserTab, css, open_tab, wait }
import ../paint/scenery { backdrop, colors_of, css_color }
import ../rules/air { Air, Layer }
import ../rules/bench { Bench }
import ../rules/footings { Footing }
import ../rules/landmark { Landmark }
import ../rules/samples { aloft, dawn_air, dawn_link, drawn_design, hot_sand, still_air, warm_dawn }
import ../rules/shapes { Paint, paint_at, slice }
import ../rules/textbook
import ../steps { color_on, give_answer, look_from }

with test_tabs

// The color in an eyepiece, this many milliradians above and to the right of its middle. The
// reticle's lines are at the even angles, so keep off those.
fn color_seen(tab: BrowserTab, id: Str, angle: F64, across: F64 = 0.0) -> Text {
  wait(50ms)
  box = tab.bounding_box(css(id))
  x = box.width / 2.0 + box.height * across / 16.0
  color_on(tab, id, x, box.height * (0.5 - angle / 16.0))
}

test "moving the eye is free, and only three looks can be spent" {
  tab = open_tab("/")
  tab.type("Eye height", "5")
  expect tab.is_visible("3 looks left")
  for height in [12, 1, 7] { look_from(tab, height) }
  expect tab.texts(css(".looks > *")) == ["1 m", "2 m", "7 m", "12 m", "0 looks left"]
  tab.type("Eye height", "9")
  expect tab.texts(css(".lens-cap")) == ["Your looks are spent, but you can return to any of them."]
  tab.click("Return to 12 m")
  expect tab.value("Eye height") == "12" and tab.count(css(".lens-cap")) == 0
}

test "the telescope's canvas is blank at a height that hasn't been paid for" {
  tab = open_tab("/")
  expect color_seen(tab, "#telescope", -0.5) == Paint.red.color
  tab.type("Eye height", "9")
  expect color_seen(tab, "#telescope", -0.5) == "#000000"
  tab.click("Look from 9 m")
  expect color_seen(tab, "#telescope", -0.5) != "#000000"
}

// The model starts as still air. The lamp is 24 m up, which is 22 m above the first viewpoint.
test "the prediction follows the landmark's distance and the eye's height" {
  tab = open_tab("/")
  tab.click("Lighthouse on a mesa, 28 m tall")
  tab.type("How far", "8")
  expect color_seen(tab, "#prediction", 22.0 / 4.0) == Paint.gold.color
  tab.type("How far", "12")
  expect color_seen(tab, "#prediction", 22.0 / 6.0) == Paint.gold.color
  tab.type("Eye height", "14")
  expect color_seen(tab, "#prediction", 10.0 / 6.0) == Paint.gold.color
}

test "the prediction is traced on the telescope, until that's turned off" {
  tab = open_tab("/")
  tab.click("Lighthouse on a mesa, 28 m tall")
  tab.type("How far", "8")
  expect color_seen(tab, "#tracing", -2.0 / 4.0) != "#000000"
  expect color_seen(tab, "#tracing", -1.0) == "#000000"
  tab.click("Trace on telescope")
  expect tab.count(css("#tracing")) == 0
}

// How many of 20 rows have the same color on both poles, where they meet at the seam.
fn matching_pole_rows(tab: BrowserTab) -> Int {
  wait(50ms)
  box = tab.bounding_box(css("#telescope"))
  List.filled_by(20, i => box.height * (0.2 + 0.03 * F64(i))).count(y => {
    tab.color_at(css("#telescope"), box.width - 7.0, y) == tab.color_at(css("#prediction"), 7.0, y)
  })
}

test "the two poles line up stripe for stripe when the model is the true air" {
  tab = open_tab("/")
  expect tab.count(css("#prediction")) == 0
  tab.click("Lighthouse on a mesa, 28 m tall")
  expect matching_pole_rows(tab) == 0
  tab.click("Send the pole")
  expect matching_pole_rows(tab) < 10
  tab.type("Warmth of layer A", "20")
  tab.type("Depth of layer A", "11")
  expect matching_pole_rows(tab) == 20
}

// The mesa reaches 8 m to the right at 7.3 m up, which is 2 milliradians at 4 km.
test "a landmark's width is drawn to scale" {
  tab = open_tab("/")
  tab.click("Lighthouse on a mesa, 28 m tall")
  tab.type("How far", "8")
  expect color_seen(tab, "#prediction", 5.3 / 4.0, across: 1.85) == Paint.clay.color
  expect color_seen(tab, "#prediction", 5.3 / 4.0, across: 2.15) != Paint.clay.color
}

// From 14 m, that same edge is 6.7 m below the eye and 8 m to the right.
test "the prediction and its outline shrink with distance, and follow the eye" {
  tab = open_tab("/")
  look_from(tab, 14)
  tab.click("Lighthouse on a mesa, 28 m tall")
  for (half_kilometers, range) in [(6, 3.0), (12, 6.0)] {
    tab.type("How far", "{half_kilometers}")
    (angle, edge) = (-6.7 / range, 8.0 / range)
    expect color_seen(tab, "#prediction", angle, across: edge - 0.15) == Paint.clay.color
    expect color_seen(tab, "#prediction", angle, across: edge + 0.15) != Paint.clay.color
    traced = [-0.2, 0.0, 0.2].map(off => color_seen(tab, "#tracing", angle, across: edge + off))
    expect traced.map(color => color != "#000000") == [false, true, false]
  }
}

// The true lamp is 24 m up and 5 km off, and the air above 5.5 m doesn't bend light.
test "going back and forth between two looks shows each one's own view" {
  tab = open_tab("/")
  look_from(tab, 12)
  expect color_seen(tab, "#telescope", 12.0 / 5.0) == Paint.gold.color
  tab.click("Return to 2 m")
  expect color_seen(tab, "#telescope", 12.0 / 5.0) != Paint.gold.color
  tab.click("Return to 12 m")
  expect color_seen(tab, "#telescope", 12.0 / 5.0) == Paint.gold.color
}

// What the textbook says that an eyepiece shows, of something that's `range` kilometers away.
data Sight { air: Air, eye: Int, range: F64 }

// Some 60 rows of an eyepiece, each with the color that it should have, if any. It leaves out a
// row that's under the reticle, or within a pixel of another color.
fn rows_of(
  tab: BrowserTab,
  id: Str,
  sight: Sight,
  color_of: fn(F64) -> Text?,
) -> List<(F64, Text?)> {
  wait(50ms)
  rows = tab.bounding_box(css(id)).height.round()
  var found = List<(F64, Text?)>()
  for sample in 0..80 {
    if sample % 10 == 0 { continue }
    y = (rows * F64(sample) / 80.0).floor() + 0.5
    colors = [y - 1.0, y, y + 1.0].map(near => {
      angle = 8.0 - 16.0 * near / rows
      color_of(try textbook.ray_height(sight.air, sight.eye, angle, sight.range))
    })

    if colors.all(color => color == colors[1]) { found.push((y, colors[1])) }
  }

  found
}

fn expect_pole(tab: BrowserTab, id: Str, sight: Sight) {
  rows = rows_of(tab, id, sight, height => textbook.pole_color(height))
  x = if id == "#telescope" { tab.bounding_box(css(id)).width - 7.0 } else { 7.0 }
  for (y, expected) in rows {
    color = color_on(tab, id, x, y)
    is_pole = color == textbook.white or textbook.stripe_colors.has(color)
    expect (y, if is_pole { some(color) } else { none }) == (y, expected)
  }

  expect rows.count(((_, color)) => color is not none) >= 15
}

test "the telescope shows each stripe where the true air puts it, whatever the model is" {
  tab = open_tab("/?mirage=300")
  half_kilometers = each(6, 11)
  range = 0.5 * F64(half_kilometers)
  tab.type("Pole at", "{half_kilometers}")
  tab.click("Send the pole")
  tab.type("Warmth of layer B", "5")
  expect_pole(tab, "#telescope", Sight { air: dawn_air(), eye: 2, range })
  look_from(tab, 13)
  expect_pole(tab, "#telescope", Sight { air: dawn_air(), eye: 13, range })
}

test "the prediction shows the pole through the model, and through the true air afterward" {
  tab = open_tab("/?mirage=300")
  tab.type("Pole at", "9")
  tab.click("Send the pole")
  tab.type("Warmth of layer B", "5")
  tab.type("Height of layer B", "24")
  tab.type("Eye height", "9")
  expect_pole(tab, "#prediction", Sight { air: aloft(5), eye: 9, range: 4.5 })
  give_answer(tab, "Windmill on a fort, 29 m tall")
  expect_pole(tab, "#prediction", Sight { air: dawn_air(), eye: 9, range: 4.5 })
}

// The paint that's on a landmark all the way from 1 m to 2 m right of its middle, if any one is.
fn paint_beside_middle(landmark: Landmark, height: F64) -> Text? {
  spans = slice(landmark.shapes(), height)
  paint = try paint_at(spans, 1.5)
  if [1.0, 2.0].any(x => paint_at(spans, x) != paint) { return none }
  "{paint.color}"
}

test "the telescope shows the true landmark through that same air, whatever has been picked" {
  tab = open_tab("/?mirage=300")
  tab.set_reduced_motion(true)
  tab.click("Windmill on a fort, 29 m tall")
  tab.type("How far", "6")
  truth = Landmark { tower: :windmill, footing: :ship, height: 32 }
  for eye in [13, 2] {
    if eye == 13 { look_from(tab, eye) } else { tab.type("Eye height", "{eye}") }
    sight = Sight { air: dawn_air(), eye, range: 5.5 }
    rows = rows_of(tab, "#telescope", sight, height => paint_beside_middle(truth, height))
    box = tab.bounding_box(css("#telescope"))
    x = box.width / 2.0 + box.height * (1.5 / 5.5) / 16.0
    for (y, expected) in rows {
      if expected is some(color) { expect (y, color_on(tab, "#telescope", x, y)) == (y, color) }
    }

    expect rows.count(((_, color)) => color is not none) >= 10
  }
}

// The color of the hill, cloud or sun that's at this point of dusk's backdrop, or else "sky". This
// is none within a meter of a change of color, to either side.
fn scenery_at(across: F64, height: F64) -> Text? {
  colors = [across - 1.0, across, across + 1.0].map(x => {
    front =
      backdrop(:dusk).last_where(((parts, _)) => paint_at(slice(parts, height), x) is not none)
    front.map(((_, color)) => css_color(color)) else "sky"
  })

  if colors.all(color => color == colors[1]) { colors[1] } else { none }
}

test "each row shows the hills and the sun where its ray reaches 8 km, through the true air" {
  set_time_limit(2m)
  tab = open_tab("/?mirage=2")
  tab.set_reduced_motion(true)
  eye = each(2, 11)
  if eye == 11 { look_from(tab, eye) }
  ground = Layer { kind: :ground, level: 8, warmth: 18 }
  air = Air { layers: [ground, Layer { kind: :aloft, level: 23, warmth: -3 }] }
  sight = Sight { air, eye, range: 8.0 }
  paints = backdrop(:dusk).map(((_, color)) => css_color(color))
  var seen = Set<Text>()

  // The sun's middle is 36 m to the left.
  for across in [-90.0, -44.0, -36.0, 50.0, 110.0] {
    rows = rows_of(tab, "#telescope", sight, height => scenery_at(across, height))
    box = tab.bounding_box(css("#telescope"))
    x = box.width / 2.0 + box.height * (across / 8.0) / 16.0

    // Ripples in the sand fray the last few rows above it.
    shore = rows.last_where(((_, color)) => color is not none)?.0 else panic("some rows show")
    for (y, expected) in rows.filter(((y, _)) => y < shore - 12.0) {
      wanted = expected else continue
      color = color_on(tab, "#telescope", x, y)
      expect (across, y, if paints.has(color) { color } else { "sky" }) == (across, y, wanted)
      seen.add(wanted)
    }
  }

  dusk = colors_of(:dusk)
  expect seen.has("sky")
    and [dusk.sun, dusk.far, dusk.near].all(color => seen.has(css_color(color)))
}

// The poles are drawn within 13 pixels of the seam, on each side of it.
fn poles_box(tab: BrowserTab) -> BoundingBox {
  left = tab.bounding_box(css("#telescope"))
  right = tab.bounding_box(css("#prediction"))
  x = left.x + left.width - 13.0
  BoundingBox { x, y: left.y, width: right.x + 13.0 - x, height: left.height }
}

// What's laid over the eyepieces and overlaps this box.
fn labels_over(tab: BrowserTab, box: BoundingBox) -> List<BoundingBox> {
  tab.bounding_boxes(css(".eyepiece > :not(canvas)")).filter(label => label.overlaps(box))
}

test "on a phone, the hint about the mast covers neither the pole nor the reflection" {
  tab = open_tab("/?mirage=3")
  tab.resize(360, 740)
  tab.click("Send the pole")
  box = tab.bounding_box(css("#telescope"))
  (x, y) = (box.x + box.width / 2.0, box.y + box.height / 2.0)
  expect labels_over(tab, poles_box(tab)) == []
  expect labels_over(tab, BoundingBox { x, y, width: 1.0, height: box.height / 2.0 }) == []
}

test "nothing is laid over the poles, at any width and any stage of a round" {
  set_time_limit(3m)
  tab = open_tab("/?mirage=3")
  for step in ["Send the pole", "Domed turret on a mesa, 29 m tall", css(".answer")] {
    tab.click(step)
    for width in [320, 340, 360, 390, 430, 600, 896, 900, 1280] {
      tab.resize(width, 800)
      expect (step, width, labels_over(tab, poles_box(tab))) == (step, width, [])
    }
  }
}

// Compares a column of a workshop's eyepiece with the textbook, and gives the heights that it saw.
fn expect_landmark(tab: BrowserTab, id: Str, sight: Sight, landmark: Landmark) -> List<F64> {
  rows = rows_of(tab, id, sight, height => paint_beside_middle(landmark, height))
  box = tab.bounding_box(css(id))
  x = box.width / 2.0 + box.height * (1.5 / sight.range) / 16.0
  paints = Paint.all.map(paint => "{paint.color}")
  var heights = List<F64>()
  for (y, expected) in rows {
    height = textbook.ray_height(sight.air, sight.eye, 8.0 - 16.0 * y / box.height, sight.range)
    if expected is some(color) {
      expect (y, color_on(tab, id, x, y)) == (y, color)
      heights.push(height else panic("it's on the landmark"))
    } else if height is none {
      expect not paints.has(color_on(tab, id, x, y))
    }
  }

  heights
}

const pagoda = Landmark { tower: :pagoda, footing: :elephant, height: 25 }

// The rows of an eyepiece where the landmark's paint is just right of the middle.
fn landmark_rows(tab: BrowserTab, id: Str) -> List<Int> {
  wait(50ms)
  box = tab.bounding_box(css(id))
  paints = Paint.all.map(paint => "{paint.color}")
  List.filled_by(80, i => i).filter(i => {
    paints.has(color_on(tab, id, box.width / 2.0 + 3.0, box.height * F64(i) / 80.0))
  })
}

test "the workshop opens on a pagoda and its reflection, beside the whole of it" {
  set_time_limit(2m)
  tab = open_tab("/?workshop")
  tab.set_reduced_motion(true)
  bent = expect_landmark(tab, "#telescope", Sight { air: hot_sand(), eye: 2, range: 4.5 }, pagoda)
  fold = bent.min() else panic("some of it shows")
  expect fold >= 13.0 and bent[0] > fold + 3.0 and bent[bent.size - 1] > fold + 3.0
  whole =
    expect_landmark(tab, "#prediction", Sight { air: still_air(), eye: 2, range: 4.5 }, pagoda)
  expect whole.any(height => height < 6.0) and whole.any(height => height > 16.0)
  expect landmark_rows(tab, "#telescope") != landmark_rows(tab, "#prediction")
  tab.type("Warmth of layer A", "0")
  expect landmark_rows(tab, "#telescope") == landmark_rows(tab, "#prediction")
  expect landmark_rows(tab, "#telescope").size >= 15
}

test "the workshop's pole and landmark follow its controls, through the same air" {
  set_time_limit(2m)
  tab = open_tab(
    "/?workshop=24_5_-3_7_0_14&tower=pagoda&footing=ship&height=20&km=3&eye=2&site=6&pole=out"
  )
  tab.set_reduced_motion(true)
  for (label, value) in [
    ("Warmth of layer C", "4"),
    ("Tower", "windmill"),
    ("How tall", "32"),
    ("How far", "11"),
    ("Pole at", "7"),
    ("Eye height", "13"),
  ] {
    tab.type(label, value)
  }

  windmill = Landmark { tower: :windmill, footing: :ship, height: 32 }
  for (id, air) in [("#telescope", dawn_air()), ("#prediction", still_air())] {
    expect_pole(tab, id, Sight { air, eye: 13, range: 3.5 })
    expect expect_landmark(tab, id, Sight { air, eye: 13, range: 5.5 }, windmill).size >= 10
  }

  tab.click("Take the pole in")
  wait(50ms)
  box = tab.bounding_box(css("#telescope"))
  edge = List.filled_by(
    40,
    i => color_on(tab, "#telescope", box.width - 7.0, box.height * F64(i) / 40.0),
  )
  expect not edge.any(color => textbook.stripe_colors.has(color))
}

test "a challenge's telescope shows its maker's air and landmark, and only from a look" {
  set_time_limit(2m)
  tab = open_tab(dawn_link)
  tab.set_reduced_motion(true)
  tab.click("Send the pole")
  tab.type("Eye height", "13")
  expect color_seen(tab, "#telescope", -0.5) == "#000000"
  tab.click("Look from 13 m")
  expect_pole(tab, "#telescope", Sight { air: warm_dawn(), eye: 13, range: 4.0 })
  sight = Sight { air: warm_dawn(), eye: 13, range: 4.5 }
  expect expect_landmark(tab, "#telescope", sight, pagoda).size >= 10
}

fn kind_named(tab: BrowserTab) -> Text { tab.texts(css(".real .kind")).join(", ") }

test "the telescope names the true mirage from each look, whatever the model and the pick are" {
  tab = open_tab("/?mirage=2")
  expect kind_named(tab) == "Inferior mirage"
  tab.type("Eye height", "11")
  expect kind_named(tab) == ""
  tab.click("Look from 11 m")
  expect kind_named(tab) == "Fata Morgana" and tab.is_visible("2 looks left")
  tab.type("Warmth of layer A", "26")
  tab.click("Windmill on an elephant, 31 m tall")
  tab.type("How far", "6")
  expect kind_named(tab) == "Fata Morgana"
  tab.click("Return to 2 m")
  expect kind_named(tab) == "Inferior mirage"
}

// A ride climbs 0.36 m in each of these frames, so it's seen on both sides of each whole meter.
test "during a ride, the name changes just as the mast's figure does" {
  set_time_limit(2m)
  tab = open_tab(
    each(
      "/?mirage=2",
      "/?workshop=18_4_-3_11.5&tower=windmill&footing=mesa&height=28&km=5.5&eye=2&site=4&pole=in",
    )
  )
  tab.set_frame_rate(5)
  if tab.count(css(".answer")) == 1 { give_answer(tab, "Windmill on an elephant, 31 m tall") }

  tab.type("Eye height", "7")
  tab.click("Ride the mast")
  var figures = Set<Text>()
  for _ in 0..26 {
    wait(200ms)
    figure = tab.texts(css(".mast output"))[0]
    is_fata = figure.strip_suffix(" m")?.to_int() is some(9..=14)
    expect (figure, kind_named(tab))
      == (figure, if is_fata { "Fata Morgana" } else { "Inferior mirage" })
    figures.add(figure)
  }

  expect [8, 9, 14, 15].all(height => figures.has("{height} m"))
}

fn expect_name_in_the_clear(tab: BrowserTab) {
  for width in [320, 360, 430, 896, 900, 1280] {
    tab.resize(width, 800)
    (name, telescope) = (tab.bounding_box(css(".kind")), tab.bounding_box(css("#telescope")))
    expect (width, labels_over(tab, name)) == (width, [name])
    expect not tab.overflows_horizontally(css(".kind"))

    // The tower is in the middle of the telescope, and the pole is at its right.
    expect telescope.x < name.x and name.x + name.width < telescope.x + telescope.width / 2.0
    expect telescope.y < name.y and name.y + name.height < telescope.y + telescope.height
  }
}

test "each name is whole, and clear of the other labels, the tower and the pole, at any width" {
  set_time_limit(3m)
  tab = open_tab("/?mirage=6")
  expect tab.count(css(".nudge")) == 1
  expect_name_in_the_clear(tab)
  for (air, height, eye, name) in [
    ("20_5", 10, 1, "Out of sight"),
    ("0_5", 25, 2, "No mirage"),
    ("20_5", 25, 2, "Inferior mirage"),
    ("0_5_4_10", 25, 5, "Superior mirage"),
    ("20_5_2_10_3_16", 25, 6, "Fata Morgana"),
  ] {
    tab.visit(
      "/?workshop={air}&tower=pagoda&footing=elephant&height={height}&km=4.5&eye={eye}&site=4&pole=out"
    )
    expect kind_named(tab) == name
    expect_name_in_the_clear(tab)
  }
}

// The middle of each of the ten pixels across an eyepiece's pole.
fn pole_columns(tab: BrowserTab, id: Str) -> List<F64> {
  left = if id == "#telescope" { tab.bounding_box(css(id)).width.round() - 12.0 } else { 2.0 }
  List.filled_by(10, i => left + F64(i) + 0.5)
}

// The colored stripes that show in an eyepiece, and that are the pole's full width wherever they
// do.
fn whole_stripes(tab: BrowserTab, id: Str) -> List<Text> {
  wait(50ms)
  (columns, height) = (pole_columns(tab, id), tab.bounding_box(css(id)).height)
  var seen = Set<Text>(), cut = Set<Text>()
  for row in 0..height.to_int_clamped() {
    colors = [columns[0], columns[9]].map(x => color_on(tab, id, x, F64(row) + 0.5))
    for color in colors {
      if colors[0] == colors[1] { seen.add(color) } else { cut.add(color) }
    }
  }

  textbook.stripe_colors.filter(color => seen.has(color) and not cut.has(color))
}

test "on a phone, an aqueduct hides no stripe, whether it's behind the pole or in front" {
  set_time_limit(3m)
  tab = open_tab(
    "/?workshop=20_5&tower=pagoda&footing=aqueduct&height=40&km=3.5&eye=14&site=3&pole=out"
  )
  tab.set_reduced_motion(true)
  tab.resize(360, 740)
  expect whole_stripes(tab, "#telescope") == textbook.stripe_colors
  expect whole_stripes(tab, "#prediction") == textbook.stripe_colors
  tab.type("Pole at", "12")
  expect whole_stripes(tab, "#telescope") == textbook.stripe_colors[1..]
  expect whole_stripes(tab, "#prediction") == textbook.stripe_colors
}

test "on a phone, a challenge's landmark hides no stripe, and its misses are as they were" {
  set_time_limit(2m)
  tab = open_tab("/?challenge=2njjdrpcigfebyo")
  tab.set_reduced_motion(true)
  tab.resize(360, 740)
  tab.type("Pole at", "6")
  tab.click("Send the pole")
  look_from(tab, 16)
  expect tab.texts(css(".misses li")) == ["from 2 m 9.7 m", "from 16 m 0.3 m"]
  expect whole_stripes(tab, "#telescope") == textbook.stripe_colors
}

// The landmarks are as large and as near as they come, so that they reach the poles.
test "in narrow eyepieces, both edges of the pole are as the textbook has them, for any footing" {
  set_time_limit(5m)
  tab = open_tab("/?workshop")
  tab.set_reduced_motion(true)
  for i, footing in Footing.all {
    design = drawn_design(i).with_footing(footing).with_height(40).with_distance(6 + i % 2)
    bench = Bench { design, eye: 16 - i, pole_site: 6 + i % 7, is_pole_out: true }
    tab.resize([320, 360, 280][i % 3], 740)
    tab.visit("/{bench.address()}")
    for (id, air) in [("#telescope", design.air), ("#prediction", still_air())] {
      sight = Sight { air, eye: bench.eye, range: 0.5 * F64(bench.pole_site) }
      rows = rows_of(tab, id, sight, height => textbook.pole_color(height))
      columns = pole_columns(tab, id)
      for (y, expected) in rows {
        color = expected else continue
        edges = [columns[0], columns[9]].map(x => color_on(tab, id, x, y))
        expect (footing, id, y, edges) == (footing, id, y, [color, color])
      }

      expect rows.count(((_, color)) => color is not none) >= 10
    }
  }
}

// How many rows of the tracing have any ink at `x`.
fn traced_rows(tab: BrowserTab, x: F64) -> Int {
  wait(50ms)
  rows = tab.bounding_box(css("#tracing")).height.to_int_clamped(0, 999)
  List.filled_by(rows / 2, i => 2.0 * F64(i)).count(y => tab.color_at(css("#tracing"), x, y).a > 0)
}

// The shimmer can sway the pole two pixels to the left.
test "no pick's outline is traced over the pole, though it's whole until the pole goes out" {
  set_time_limit(5m)
  tab = open_tab("/?challenge=2njjdrpcigfebyo")
  tab.set_reduced_motion(true)
  tab.resize(320, 740)
  look_from(tab, 16)
  tab.type("How far", "6")
  picks = List.filled_by(6, i => css(".suspect:nth-child({i + 1})"))
  expect picks.any(pick => {
    tab.click(pick)
    traced_rows(tab, pole_columns(tab, "#telescope")[5]) > 0
  })

  tab.click("Send the pole")
  columns = pole_columns(tab, "#telescope")
  for pick in picks {
    tab.click(pick)
    expect traced_rows(tab, tab.bounding_box(css("#tracing")).width / 2.0) > 0
    expect [columns[0] - 2.0, columns[9]].map(x => traced_rows(tab, x)) == [0, 0]
  }
}
