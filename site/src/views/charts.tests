import test_tabs { BrowserTab, css, open_tab, wait }

with test_tabs

// Where a temperature and a height are on the chart, which spans 38 degrees and 38 meters.
fn on_profile(tab: BrowserTab, degrees: F64, meters: F64) -> (F64, F64) {
  wait(50ms)
  box = tab.bounding_box(css("#profile"))
  (box.width * (degrees + 9.0) / 38.0, (box.height - 22.0) * (1.0 - meters / 38.0))
}

fn point_on_profile(tab: BrowserTab, degrees: F64, meters: F64) {
  (x, y) = on_profile(tab, degrees, meters)
  tab.point_at(css("#profile"), x, y)
}

fn layer_figures(tab: BrowserTab) -> List<Text> { tab.texts(css(".layer .figure")) }

test "a layer follows its handle, stops at its limits, and stays when it's let go" {
  tab = open_tab("/")
  point_on_profile(tab, 0.0, 4.0)
  tab.pointer_down()
  point_on_profile(tab, 40.0, 30.0)
  expect layer_figures(tab) == ["+26°", "8.0 m"]
  point_on_profile(tab, 18.0, 5.5)
  tab.pointer_up()
  point_on_profile(tab, 10.0, 3.0)
  expect layer_figures(tab) == ["+18°", "5.5 m"]
}

test "a drag that starts away from the handles moves nothing" {
  tab = open_tab("/")
  point_on_profile(tab, 20.0, 25.0)
  tab.pointer_down()
  point_on_profile(tab, 0.0, 4.0)
  point_on_profile(tab, 10.0, 6.0)
  expect layer_figures(tab) == ["0°", "4.0 m"]
}

test "a second finger is ignored, and an interrupted touch lets go" {
  tab = open_tab("/")
  (start, middle, end) =
    (on_profile(tab, 0.0, 4.0), on_profile(tab, 12.0, 6.0), on_profile(tab, 24.0, 20.0))
  tab.finger_down(css("#profile"), start.0, start.1)
  tab.finger_move(css("#profile"), middle.0, middle.1)
  tab.finger_down(css("#profile"), middle.0, middle.1 - 5.0, finger: 2)
  tab.finger_move(css("#profile"), end.0, end.1, finger: 2)
  expect layer_figures(tab) == ["+12°", "6.0 m"]
  tab.cancel_touch()
  tab.finger_down(css("#profile"), middle.0, middle.1)
  tab.finger_move(css("#profile"), start.0, start.1)
  expect layer_figures(tab) == ["0°", "4.0 m"]
}

test "the sliders set a layer, and the chart draws its curve" {
  tab = open_tab("/")
  tab.type("Warmth of layer A", "24")
  tab.type("Depth of layer A", "16")
  expect layer_figures(tab) == ["+24°", "8.0 m"]

  // Halfway up the layer, an eighth of its warmth is left.
  (x, y) = on_profile(tab, 3.0, 4.0)
  expect tab.color_at(css("#profile"), x, y).b > 200
  expect tab.color_at(css("#profile"), x + 12.0, y).b < 100
}

// Where a range and a height are in the side view, whose mast is 40 pixels from the left.
fn on_side(tab: BrowserTab, range: F64, meters: F64) -> (F64, F64) {
  wait(50ms)
  box = tab.bounding_box(css("#side"))
  (40.0 + (box.width - 40.0) * range / 6.6, (box.height - 22.0) * (1.0 - meters / 38.0))
}

fn is_green_at(tab: BrowserTab, range: F64, meters: F64) -> Bool {
  (x, y) = on_side(tab, range, meters)
  color = tab.color_at(css("#side"), x, y)
  color.g > color.r + 40 and color.g > color.b + 40
}

test "the eye can be dragged up the mast, which costs no look" {
  tab = open_tab("/")
  (from, to) = (on_side(tab, 0.0, 2.0), on_side(tab, 0.0, 11.0))
  tab.point_at(css("#side"), from.0, from.1)
  tab.pointer_down()
  tab.point_at(css("#side"), to.0, to.1)
  tab.pointer_up()
  expect tab.value("Eye height") == "11" and tab.is_visible("3 looks left")
}

test "a green ray reaches the green stripe in the true air, and only from a look" {
  tab = open_tab("/")
  heights = List.filled_by(13, i => 11.6 + 0.2 * F64(i))
  tab.click("Send the pole")
  expect is_green_at(tab, 4.0, 12.3) or is_green_at(tab, 4.0, 13.7)
  expect not heights.any(height => is_green_at(tab, 3.88, height))
  tab.type("Warmth of layer A", "20")
  tab.type("Depth of layer A", "11")
  expect heights.any(height => is_green_at(tab, 3.88, height))
  tab.type("Eye height", "3")
  expect not heights.any(height => is_green_at(tab, 3.88, height))
}

test "after the answer the chart draws the true air, and its handle is gone" {
  tab = open_tab("/")

  // The true layer is 20 degrees warm and 5.5 m deep, so it's 2.5 degrees halfway up.
  (x, y) = on_profile(tab, 2.5, 2.75)
  expect tab.color_at(css("#profile"), x, y).b < 100
  tab.click("Lighthouse on a mesa, 28 m tall")
  tab.click(css(".answer"))
  (handle_x, handle_y) = on_profile(tab, -1.0, 4.0)
  expect tab.color_at(css("#profile"), x, y).b > 200
  expect tab.color_at(css("#profile"), handle_x, handle_y).r < 100
}

test "after the answer the chart still has the player's own curve" {
  tab = open_tab("/")
  tab.type("Warmth of layer A", "24")
  tab.type("Depth of layer A", "16")
  tab.click("Lighthouse on a mesa, 28 m tall")
  tab.click(css(".answer"))

  // It's dashed, so any one point may be in a gap.
  expect [2.0, 2.2, 2.4, 2.6].any(meters => {
    (x, y) = on_profile(tab, 24.0 * (1.0 - meters / 8.0).powi(3), meters)
    tab.color_at(css("#profile"), x, y).g > 140
  })
}

test "the side view stands the player's pick at the distance that they gave it" {
  tab = open_tab("/")
  tab.click("Lighthouse on a mesa, 28 m tall")
  tab.type("How far", "10")
  (x, y) = on_side(tab, 5.0, 24.0)
  lamp = tab.color_at(css("#side"), x, y)
  expect lamp.r > 240 and lamp.g > 190 and lamp.b < 120
}
