import random
import test_tabs { BrowserTab, css, open_blank_tab, open_tab }
import ../rules/samples { dawn_link }
import ../steps { layer_figures, level_sliders, open_phone }

with test_tabs

// Puts a finger this share of the way along a slider, takes it through points that are measured
// from there, and lifts it. The result is how far the page scrolled.
fn touch(tab: BrowserTab, slider: Str, along: F64, path: [(F64, F64)]) -> F64 {
  box = tab.bounding_box(slider)
  (x, y) = (along * box.width, box.height / 2.0)
  tab.finger_down(slider, x, y)
  landed = tab.bounding_box(slider)
  for (right, down) in path {
    tab.finger_move(slider, x + right, y + down + landed.y - tab.bounding_box(slider).y)
  }

  tab.finger_up()
  landed.y - tab.bounding_box(slider).y
}

fn warmth_of_a(tab: BrowserTab) -> Text { layer_figures(tab)[0] }

test "a swipe from a layer's slider only scrolls, and a tap or a sideways drag sets it" {
  set_time_limit(2m)
  tab = open_phone("/?mirage=6")
  slider = "Warmth of layer A"
  tab.type(slider, "23")
  expect touch(tab, slider, 0.25, [(0.0, -150.0)]) > 100.0
  expect warmth_of_a(tab) == "+23°" and tab.value(slider) == "23"
  tab.reload()
  expect warmth_of_a(tab) == "+23°"
  tab.tap(slider)
  expect warmth_of_a(tab) == "+13°" and tab.value(slider) == "13"
  _ = touch(tab, slider, 0.5, [(tab.bounding_box(slider).width / 2.0, 0.0)])
  expect warmth_of_a(tab) == "+26°" and tab.value(slider) == "26"
  tab.reload()
  expect warmth_of_a(tab) == "+26°"
}

test "a swipe leaves the distance alone even at the foot of the page, where nothing scrolls" {
  set_time_limit(2m)
  tab = open_phone("/?mirage=6")
  tab.type("How far", "11")
  tab.scroll_by("How far", 0.0, 2000.0)
  expect touch(tab, "How far", 1.0 / 3.0, [(0.0, -150.0)]) == 0.0
  expect tab.texts(css(".naming .figure")) == ["5.5 km"] and tab.value("How far") == "11"
}

test "a swipe down from the workshop's height leaves it alone, in the address too" {
  set_time_limit(2m)
  tab = open_phone("/?workshop")
  tab.type("How tall", "30")
  expect touch(tab, "How tall", 0.05, [(0.0, 100.0)]) < -50.0
  expect tab.texts(css(".naming .figure"))[0] == "30 m" and tab.value("How tall") == "30"
  expect tab.address().contains("&height=30&")
}

// Everywhere that a setting is shown or kept.
fn settings_of(tab: BrowserTab) -> (Text, List<Text?>) {
  (tab.screen(), tab.stored_keys(:local).map(key => tab.stored(:local, key)))
}

const places: List<Text> = ["/?mirage=2", dawn_link, "/?workshop"]

// Each swipe wobbles as it starts, leans to one side, and then veers toward the screen's middle.
test "no swipe up or down from any slider changes what's shown, saved or in the address" {
  set_time_limit(5m)
  tab = open_phone(places[each(0..places.size)])
  tab.set_frame_rate(10)
  before = settings_of(tab)
  var rng = random.new(1)
  sliders = level_sliders(tab)
  expect sliders.size >= 4
  for slider in sliders {
    for down in [-1.0, 1.0] {
      box = tab.bounding_box(slider)
      (along, lean) = (0.05 + 0.9 * rng.float(), rng.float() - 0.5)
      veer = if box.x + along * box.width < 180.0 { 80.0 } else { -80.0 }
      path = [(16.0 * lean, 0.0), (40.0 * lean, 50.0 * down), (veer, 60.0 * down)]
      tab.scroll_by(slider, 0.0, box.y - 500.0)
      _ = touch(tab, slider, along, path)
      expect (slider, settings_of(tab)) == (slider, before)
    }
  }
}

test "every slider is set by a tap, follows a sideways drag, and then still takes keys" {
  set_time_limit(5m)
  tab = open_phone(places[each(0..places.size)])
  tab.set_frame_rate(10)
  sliders = level_sliders(tab)
  expect sliders.size >= 4
  for slider in sliders {
    (least, most) = (tab.attribute(slider, "min"), tab.attribute(slider, "max"))
    width = tab.bounding_box(slider).width
    _ = touch(tab, slider, 0.04, [])
    expect tab.value(slider) == least
    tapped = tab.attribute(slider, "aria-valuetext")

    // Once a drag has begun, it may stray up or down.
    expect touch(tab, slider, 0.5, [(30.0, 5.0), (0.5 * width, -40.0)]) == 0.0
    expect tab.value(slider) == most and tab.attribute(slider, "aria-valuetext") != tapped
    tab.press_in(slider, "home")
    expect tab.attribute(slider, "aria-valuetext") == tapped
  }
}

test "a slanting swipe either scrolls the page or sets the slider, and never both" {
  set_time_limit(2m)
  tab = open_phone("/?mirage=6")
  tab.type("Warmth of layer A", "23")
  before = settings_of(tab)
  right = each(120.0, 128.0, 136.0)
  scrolled = touch(tab, "Warmth of layer A", 0.25, [(right, -128.0)])
  expect (scrolled != 0.0) == (settings_of(tab) == before)
  expect if right < 128.0 { scrolled > 50.0 } else { right == 128.0 or scrolled == 0.0 }
}

test "a finger that rests on a slider sets nothing, and nor does one that's interrupted" {
  set_time_limit(2m)
  tab = open_phone("/?workshop")
  before = settings_of(tab)
  tab.finger_down("How tall", 20.0, 12.0)
  expect settings_of(tab) == before
  tab.cancel_touch()
  expect settings_of(tab) == before
  tab.press_in("How tall", "right")
  expect tab.address().contains("&height=26&")
}

test "a slider that has been swiped from still shows a change that's made elsewhere" {
  set_time_limit(2m)
  tab = open_phone("/?mirage=6")
  _ = touch(tab, "Warmth of layer A", 0.25, [(0.0, -150.0)])
  open_tab("/?mirage=6").type("Warmth of layer A", "17")
  expect warmth_of_a(tab) == "+17°" and tab.value("Warmth of layer A") == "17"
}
