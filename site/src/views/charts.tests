import test_tabs { BrowserTab, css, open_tab, wait }

with test_tabs

// Where a temperature and a height are on the chart, which spans 38 degrees and 38 meters.
fn on_profile(tab: BrowserTab, degrees: F64, meters: F64) -> (F64, F64) {
  wait(50ms)
  box = tab.bounding_box(css("#profile"))
  (box.width * (degrees + 9.0) / 38.0, (box.height - 22.0) * (1.0 - meters / 38.0))
}

fn point_on_profile(tab: BrowserTab, degrees: F64, meters: F64) {
  (x, y) = on_profile(tab, degrees, meters)
  tab.point_at(css("#profile"), x, y)
}

fn layer_figures(tab: BrowserTab) -> List<Text> { tab.texts(css(".layer .figure")) }

test "a layer follows its handle, stops at its limits, and stays when it's let go" {
  tab = open_tab("/")
  point_on_profile(tab, 0.0, 4.0)
  tab.pointer_down()
  point_on_profile(tab, 40.0, 30.0)
  expect layer_figures(tab) == ["+26°", "8.0 m"]
  point_on_profile(tab, 18.0, 5.5)
  tab.pointer_up()
  point_on_profile(tab, 10.0, 3.0)
  expect layer_figures(tab) == ["+18°", "5.5 m"]
}

test "a drag that starts away from the handles moves nothing" {
  tab = open_tab("/")
  point_on_profile(tab, 20.0, 25.0)
  tab.pointer_down()
  point_on_profile(tab, 0.0, 4.0)
  point_on_profile(tab, 10.0, 6.0)
  expect layer_figures(tab) == ["0°", "4.0 m"]
}

test "a second finger is ignored, and an interrupted touch lets go" {
  tab = open_tab("/")
  (start, middle, end) =
    (on_profile(tab, 0.0, 4.0), on_profile(tab, 12.0, 6.0), on_profile(tab, 24.0, 20.0))
  tab.finger_down(css("#profile"), start.0, start.1)
  tab.finger_move(css("#profile"), middle.0, middle.1)
  tab.finger_down(css("#profile"), middle.0, middle.1 - 5.0, finger: 2)
  tab.finger_move(css("#profile"), end.0, end.1, finger: 2)
  expect layer_figures(tab) == ["+12°", "6.0 m"]
  tab.cancel_touch()
  tab.finger_down(css("#profile"), middle.0, middle.1)
  tab.finger_move(css("#profile"), start.0, start.1)
  expect layer_figures(tab) == ["0°", "4.0 m"]
}

test "the sliders set a layer, and the chart draws its curve" {
  tab = open_tab("/")
  tab.type("Warmth of layer A", "24")
  tab.type("Depth of layer A", "16")
  expect layer_figures(tab) == ["+24°", "8.0 m"]

  // Halfway up the layer, an eighth of its warmth is left.
  (x, y) = on_profile(tab, 3.0, 4.0)
  expect tab.color_at(css("#profile"), x, y).b > 200
  expect tab.color_at(css("#profile"), x + 12.0, y).b < 100
}
