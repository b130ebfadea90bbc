import test_tabs { BrowserTab, css, open_tab, wait }
import ../rules/shapes { Paint }

with test_tabs

// The color in an eyepiece, this many milliradians above and to the right of its middle. The
// reticle's lines are at the even angles, so keep off those.
fn color_seen(tab: BrowserTab, id: Str, angle: F64, across: F64 = 0.0) -> Text {
  wait(50ms)
  box = tab.bounding_box(css(id))
  x = box.width / 2.0 + box.height * across / 16.0
  color = tab.color_at(css(id), x, box.height * (0.5 - angle / 16.0))
  "#{color.r.hex(2)}{color.g.hex(2)}{color.b.hex(2)}"
}

test "moving the eye is free, and only three looks can be spent" {
  tab = open_tab("/")
  tab.type("Eye height", "5")
  expect tab.is_visible("3 looks left")
  for height in [12, 1, 7] {
    tab.type("Eye height", "{height}")
    tab.click("Look from {height} m")
  }

  expect tab.texts(css(".looks > *")) == ["1 m", "2 m", "7 m", "12 m", "0 looks left"]
  tab.type("Eye height", "9")
  expect tab.texts(css(".lens-cap")) == ["Your looks are spent, but you can return to any of them."]
  tab.click("Return to 12 m")
  expect tab.value("Eye height") == "12" and tab.count(css(".lens-cap")) == 0
}

test "the telescope's canvas is blank at a height that hasn't been paid for" {
  tab = open_tab("/")
  expect color_seen(tab, "#telescope", -0.5) == Paint.red.color
  tab.type("Eye height", "9")
  expect color_seen(tab, "#telescope", -0.5) == "#000000"
  tab.click("Look from 9 m")
  expect color_seen(tab, "#telescope", -0.5) != "#000000"
}

// The model starts as still air. The lamp is 24 m up, which is 22 m above the first viewpoint.
test "the prediction follows the landmark's distance and the eye's height" {
  tab = open_tab("/")
  tab.click("Lighthouse on a mesa, 28 m tall")
  tab.type("How far", "8")
  expect color_seen(tab, "#prediction", 22.0 / 4.0) == Paint.gold.color
  tab.type("How far", "12")
  expect color_seen(tab, "#prediction", 22.0 / 6.0) == Paint.gold.color
  tab.type("Eye height", "14")
  expect color_seen(tab, "#prediction", 10.0 / 6.0) == Paint.gold.color
}

test "the prediction is traced on the telescope, until that's turned off" {
  tab = open_tab("/")
  tab.click("Lighthouse on a mesa, 28 m tall")
  tab.type("How far", "8")
  expect color_seen(tab, "#tracing", -2.0 / 4.0) != "#000000"
  expect color_seen(tab, "#tracing", -1.0) == "#000000"
  tab.click("Trace on telescope")
  expect tab.count(css("#tracing")) == 0
}

// How many of 20 rows have the same color on both poles, where they meet at the seam.
fn matching_pole_rows(tab: BrowserTab) -> Int {
  wait(50ms)
  box = tab.bounding_box(css("#telescope"))
  List.filled_by(20, i => box.height * (0.2 + 0.03 * F64(i))).count(y => {
    tab.color_at(css("#telescope"), box.width - 7.0, y) == tab.color_at(css("#prediction"), 7.0, y)
  })
}

test "the two poles line up stripe for stripe when the model is the true air" {
  tab = open_tab("/")
  expect tab.count(css("#prediction")) == 0
  tab.click("Lighthouse on a mesa, 28 m tall")
  expect matching_pole_rows(tab) == 0
  tab.click("Send the pole")
  expect matching_pole_rows(tab) < 10
  tab.type("Warmth of layer A", "20")
  tab.type("Depth of layer A", "11")
  expect matching_pole_rows(tab) == 20
}

// The mesa reaches 8 m to the right at 7.3 m up, which is 2 milliradians at 4 km.
test "a landmark's width is drawn to scale" {
  tab = open_tab("/")
  tab.click("Lighthouse on a mesa, 28 m tall")
  tab.type("How far", "8")
  expect color_seen(tab, "#prediction", 5.3 / 4.0, across: 1.85) == Paint.clay.color
  expect color_seen(tab, "#prediction", 5.3 / 4.0, across: 2.15) != Paint.clay.color
}

// The true lamp is 24 m up and 5 km off, and the air above 5.5 m doesn't bend light.
test "going back and forth between two looks shows each one's own view" {
  tab = open_tab("/")
  tab.type("Eye height", "12")
  tab.click("Look from 12 m")
  expect color_seen(tab, "#telescope", 12.0 / 5.0) == Paint.gold.color
  tab.click("Return to 2 m")
  expect color_seen(tab, "#telescope", 12.0 / 5.0) != Paint.gold.color
  tab.click("Return to 12 m")
  expect color_seen(tab, "#telescope", 12.0 / 5.0) == Paint.gold.color
}
