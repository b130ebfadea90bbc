import test_tabs { BrowserTab, css, open_blank_tab }

with test_tabs

fn open_phone(address: Str) -> BrowserTab {
  tab = open_blank_tab()
  tab.add_touch_screen()
  tab.resize(360, 740)
  tab.set_reduced_motion(true)
  tab.visit(address)
  tab
}

// Puts a finger this share of the way along a slider, takes it through points that are measured
// from there, and lifts it. The result is how far the page scrolled.
fn touch(tab: BrowserTab, slider: Str, along: F64, path: [(F64, F64)]) -> F64 {
  box = tab.bounding_box(slider)
  (x, y) = (along * box.width, box.height / 2.0)
  tab.finger_down(slider, x, y)
  landed = tab.bounding_box(slider)
  for (right, down) in path {
    tab.finger_move(slider, x + right, y + down + landed.y - tab.bounding_box(slider).y)
  }

  tab.finger_up()
  landed.y - tab.bounding_box(slider).y
}

fn warmth_of_a(tab: BrowserTab) -> Text { tab.texts(css(".layer .figure"))[0] }

test "a swipe from a layer's slider only scrolls, and a tap or a sideways drag sets it" {
  set_time_limit(2m)
  tab = open_phone("/?mirage=6")
  slider = "Warmth of layer A"
  tab.type(slider, "23")
  expect touch(tab, slider, 0.25, [(0.0, -150.0)]) > 100.0
  expect warmth_of_a(tab) == "+23°" and tab.value(slider) == "23"
  tab.reload()
  expect warmth_of_a(tab) == "+23°"
  tab.tap(slider)
  expect warmth_of_a(tab) == "+13°" and tab.value(slider) == "13"
  _ = touch(tab, slider, 0.5, [(tab.bounding_box(slider).width / 2.0, 0.0)])
  expect warmth_of_a(tab) == "+26°" and tab.value(slider) == "26"
  tab.reload()
  expect warmth_of_a(tab) == "+26°"
}

test "a swipe leaves the distance alone even at the foot of the page, where nothing scrolls" {
  set_time_limit(2m)
  tab = open_phone("/?mirage=6")
  tab.type("How far", "11")
  tab.scroll_by("How far", 0.0, 2000.0)
  expect touch(tab, "How far", 1.0 / 3.0, [(0.0, -150.0)]) == 0.0
  expect tab.texts(css(".naming .figure")) == ["5.5 km"] and tab.value("How far") == "11"
}

test "a swipe down from the workshop's height leaves it alone, in the address too" {
  set_time_limit(2m)
  tab = open_phone("/?workshop")
  tab.type("How tall", "30")
  expect touch(tab, "How tall", 0.05, [(0.0, 100.0)]) < -50.0
  expect tab.texts(css(".naming .figure"))[0] == "30 m" and tab.value("How tall") == "30"
  expect tab.address().contains("&height=30&")
}
