// What the telescope, the prediction and the workshop's second eyepiece show.
import test_tabs { BrowserTab, css, open_tab, wait }
import ../paint/scenery { backdrop, colors_of, css_color }
import ../rules/air { Air, Layer }
import ../rules/landmark { Landmark }
import ../rules/samples { aloft, dawn_air, dawn_link, hot_sand, still_air, warm_dawn }
import ../rules/shapes { Paint, paint_at, slice }
import ../rules/textbook
import ../steps { color_on, give_answer, look_from }
import ./pixels { Sight, color_seen, expect_landmark, expect_pole, rows_of }

with test_tabs

const pagoda = Landmark { tower: :pagoda, footing: :elephant, height: 25 }

test "the telescope shows each stripe where the true air puts it, whatever the model is" {
  tab = open_tab("/?mirage=300")
  half_kilometers = each(6, 11)
  range = 0.5 * F64(half_kilometers)
  tab.type("Pole at", "{half_kilometers}")
  tab.click("Send the pole")
  tab.type("Warmth of layer B", "5")
  expect_pole(tab, "#telescope", Sight { air: dawn_air(), eye: 2, range })
  look_from(tab, 13)
  expect_pole(tab, "#telescope", Sight { air: dawn_air(), eye: 13, range })
}

test "the telescope shows the true landmark through that same air, whatever has been picked" {
  tab = open_tab("/?mirage=300")
  tab.set_reduced_motion(true)
  tab.click("Windmill on a fort, 29 m tall")
  tab.type("How far", "6")
  truth = Landmark { tower: :windmill, footing: :ship, height: 32 }
  for eye in [13, 2] {
    if eye == 13 { look_from(tab, eye) } else { tab.type("Eye height", "{eye}") }
    sight = Sight { air: dawn_air(), eye, range: 5.5 }
    expect expect_landmark(tab, "#telescope", sight, truth).size >= 10
  }
}

// The color of the hill, cloud or sun that's at this point of dusk's backdrop, or else "sky". This
// is none within a meter of a change of color, to either side.
fn scenery_at(across: F64, height: F64) -> Text? {
  colors = [across - 1.0, across, across + 1.0].map(x => {
    front =
      backdrop(:dusk).last_where(((parts, _)) => paint_at(slice(parts, height), x) is not none)
    front.map(((_, color)) => css_color(color)) else "sky"
  })

  if colors.all(color => color == colors[1]) { colors[1] } else { none }
}

test "each row shows the hills and the sun where its ray reaches 8 km, through the true air" {
  set_time_limit(2m)
  tab = open_tab("/?mirage=2")
  tab.set_reduced_motion(true)
  eye = each(2, 11)
  if eye == 11 { look_from(tab, eye) }
  ground = Layer { kind: :ground, level: 8, warmth: 18 }
  air = Air { layers: [ground, Layer { kind: :aloft, level: 23, warmth: -3 }] }
  sight = Sight { air, eye, range: 8.0 }
  paints = backdrop(:dusk).map(((_, color)) => css_color(color))
  var seen = Set<Text>()

  // The sun's middle is 36 m to the left.
  for across in [-90.0, -44.0, -36.0, 50.0, 110.0] {
    rows = rows_of(tab, "#telescope", sight, height => scenery_at(across, height))
    box = tab.bounding_box(css("#telescope"))
    x = box.width / 2.0 + box.height * (across / 8.0) / 16.0

    // Ripples in the sand fray the last few rows above it.
    shore = rows.last_where(((_, color)) => color is not none)?.0 else panic("some rows show")
    for (y, expected) in rows.filter(((y, _)) => y < shore - 12.0) {
      wanted = expected else continue
      color = color_on(tab, "#telescope", x, y)
      expect (across, y, if paints.has(color) { color } else { "sky" }) == (across, y, wanted)
      seen.add(wanted)
    }
  }

  dusk = colors_of(:dusk)
  expect seen.has("sky")
    and [dusk.sun, dusk.far, dusk.near].all(color => seen.has(css_color(color)))
}

test "a challenge's telescope shows its maker's air and landmark, and only from a look" {
  set_time_limit(2m)
  tab = open_tab(dawn_link)
  tab.set_reduced_motion(true)
  tab.click("Send the pole")
  tab.type("Eye height", "13")
  expect color_seen(tab, "#telescope", -0.5) == "#000000"
  tab.click("Look from 13 m")
  expect_pole(tab, "#telescope", Sight { air: warm_dawn(), eye: 13, range: 4.0 })
  sight = Sight { air: warm_dawn(), eye: 13, range: 4.5 }
  expect expect_landmark(tab, "#telescope", sight, pagoda).size >= 10
}

// The model starts as still air. The lamp is 24 m up, which is 22 m above the first viewpoint.
test "the prediction follows the landmark's distance and the eye's height" {
  tab = open_tab("/")
  tab.click("Lighthouse on a mesa, 28 m tall")
  tab.type("How far", "8")
  expect color_seen(tab, "#prediction", 22.0 / 4.0) == Paint.gold.color
  tab.type("How far", "12")
  expect color_seen(tab, "#prediction", 22.0 / 6.0) == Paint.gold.color
  tab.type("Eye height", "14")
  expect color_seen(tab, "#prediction", 10.0 / 6.0) == Paint.gold.color
}

// The mesa reaches 8 m to the right at 7.3 m up, which is 2 milliradians at 4 km.
test "a landmark's width is drawn to scale" {
  tab = open_tab("/")
  tab.click("Lighthouse on a mesa, 28 m tall")
  tab.type("How far", "8")
  expect color_seen(tab, "#prediction", 5.3 / 4.0, across: 1.85) == Paint.clay.color
  expect color_seen(tab, "#prediction", 5.3 / 4.0, across: 2.15) != Paint.clay.color
}

test "the prediction shows the pole through the model, and through the true air afterward" {
  tab = open_tab("/?mirage=300")
  tab.type("Pole at", "9")
  tab.click("Send the pole")
  tab.type("Warmth of layer B", "5")
  tab.type("Height of layer B", "24")
  tab.type("Eye height", "9")
  expect_pole(tab, "#prediction", Sight { air: aloft(5), eye: 9, range: 4.5 })
  give_answer(tab, "Windmill on a fort, 29 m tall")
  expect_pole(tab, "#prediction", Sight { air: dawn_air(), eye: 9, range: 4.5 })
}

// How many of 20 rows have the same color on both poles, where they meet at the seam.
fn matching_pole_rows(tab: BrowserTab) -> Int {
  wait(50ms)
  box = tab.bounding_box(css("#telescope"))
  List.filled_by(20, i => box.height * (0.2 + 0.03 * F64(i))).count(y => {
    tab.color_at(css("#telescope"), box.width - 7.0, y) == tab.color_at(css("#prediction"), 7.0, y)
  })
}

test "the two poles line up stripe for stripe when the model is the true air" {
  tab = open_tab("/")
  expect tab.count(css("#prediction")) == 0
  tab.click("Lighthouse on a mesa, 28 m tall")
  expect matching_pole_rows(tab) == 0
  tab.click("Send the pole")
  expect matching_pole_rows(tab) < 10
  tab.type("Warmth of layer A", "20")
  tab.type("Depth of layer A", "11")
  expect matching_pole_rows(tab) == 20
}

test "the prediction is traced on the telescope, until that's turned off" {
  tab = open_tab("/")
  tab.click("Lighthouse on a mesa, 28 m tall")
  tab.type("How far", "8")
  expect color_seen(tab, "#tracing", -2.0 / 4.0) != "#000000"
  expect color_seen(tab, "#tracing", -1.0) == "#000000"
  tab.click("Trace on telescope")
  expect tab.count(css("#tracing")) == 0
}

test "the tracing stays off in other mirages and after the workshop, until a reload" {
  set_time_limit(2m)
  tab = open_tab("/?mirage=1")
  tab.click("Lighthouse on a mesa, 28 m tall")
  tab.click("Trace on telescope")
  tab.click("Dusk")
  tab.click("Windmill on a mesa, 28 m tall")
  expect tab.count(css("#tracing")) == 0
  tab.click("Workshop")
  tab.back()
  expect tab.is_visible("No. 2") and tab.count(css("#tracing")) == 0
  tab.reload()
  expect tab.count(css("#tracing")) == 1
}

// From 14 m, that same edge is 6.7 m below the eye and 8 m to the right.
test "the prediction and its outline shrink with distance, and follow the eye" {
  tab = open_tab("/")
  look_from(tab, 14)
  tab.click("Lighthouse on a mesa, 28 m tall")
  for (half_kilometers, range) in [(6, 3.0), (12, 6.0)] {
    tab.type("How far", "{half_kilometers}")
    (angle, edge) = (-6.7 / range, 8.0 / range)
    expect color_seen(tab, "#prediction", angle, across: edge - 0.15) == Paint.clay.color
    expect color_seen(tab, "#prediction", angle, across: edge + 0.15) != Paint.clay.color
    traced = [-0.2, 0.0, 0.2].map(off => color_seen(tab, "#tracing", angle, across: edge + off))
    expect traced.map(color => color != "#000000") == [false, true, false]
  }
}

// The rows of an eyepiece where the landmark's paint is just right of the middle.
fn landmark_rows(tab: BrowserTab, id: Str) -> List<Int> {
  wait(50ms)
  box = tab.bounding_box(css(id))
  paints = Paint.all.map(paint => "{paint.color}")
  List.filled_by(80, i => i).filter(i => {
    paints.has(color_on(tab, id, box.width / 2.0 + 3.0, box.height * F64(i) / 80.0))
  })
}

test "the workshop opens on a pagoda and its reflection, beside the whole of it" {
  set_time_limit(2m)
  tab = open_tab("/?workshop")
  tab.set_reduced_motion(true)
  bent = expect_landmark(tab, "#telescope", Sight { air: hot_sand(), eye: 2, range: 4.5 }, pagoda)
  fold = bent.min() else panic("some of it shows")
  expect fold >= 13.0 and bent[0] > fold + 3.0 and bent[bent.size - 1] > fold + 3.0
  whole = expect_landmark(tab, "#no-layers", Sight { air: still_air(), eye: 2, range: 4.5 }, pagoda)
  expect whole.any(height => height < 6.0) and whole.any(height => height > 16.0)
  expect landmark_rows(tab, "#telescope") != landmark_rows(tab, "#no-layers")
  tab.type("Warmth of layer A", "0")
  expect landmark_rows(tab, "#telescope") == landmark_rows(tab, "#no-layers")
  expect landmark_rows(tab, "#telescope").size >= 15
}

test "the workshop's pole and landmark follow its controls, through the same air" {
  set_time_limit(2m)
  tab = open_tab(
    "/?workshop=24_5_-3_7_0_14&tower=pagoda&footing=ship&height=20&km=3&eye=2&site=6&pole=out"
  )
  tab.set_reduced_motion(true)
  for (label, value) in [
    ("Warmth of layer C", "4"),
    ("Tower", "windmill"),
    ("How tall", "32"),
    ("How far", "11"),
    ("Pole at", "7"),
    ("Eye height", "13"),
  ] {
    tab.type(label, value)
  }

  windmill = Landmark { tower: :windmill, footing: :ship, height: 32 }
  for (id, air) in [("#telescope", dawn_air()), ("#no-layers", still_air())] {
    expect_pole(tab, id, Sight { air, eye: 13, range: 3.5 })
    expect expect_landmark(tab, id, Sight { air, eye: 13, range: 5.5 }, windmill).size >= 10
  }

  tab.click("Take the pole in")
  wait(50ms)
  box = tab.bounding_box(css("#telescope"))
  edge = List.filled_by(
    40,
    i => color_on(tab, "#telescope", box.width - 7.0, box.height * F64(i) / 40.0),
  )
  expect not edge.any(color => textbook.stripe_colors.has(color))
}
