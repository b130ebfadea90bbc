import test_tabs { BrowserTab, css, open_blank_tab, open_tab, wait }
import ./steps { layer_figures }

with test_tabs

// The weather, the layers, the pole, the landmark and the eye, as the controls show them.
fn settings_in(tab: BrowserTab) -> Text {
  kit = tab.texts(css(".kit [aria-pressed=true], .kit .figure"))
  landmark = [tab.value("Tower"), tab.value("Footing")] + tab.texts(css(".naming .figure"))
  pole = if tab.count("Take the pole in") == 1 { "out" } else { "in" }
  "{kit.join(" ")} {pole} | {landmark.join(" ")} | {tab.texts(css(".mast output"))[0]}"
}

const opening_settings = "Noon +20° 5.0 m 4.0 km in | pagoda elephant 25 m 4.5 km | 2 m"

test "looks are free, and the address holds what was set, with nothing saved" {
  set_time_limit(2m)
  tab = open_tab("/")
  tab.click("Workshop")
  expect settings_in(tab) == opening_settings
  for height in [1, 4, 7, 10, 13, 16] {
    tab.type("Eye height", "{height}")
    expect tab.is_visible("{height} m") and tab.count(css(".lens-cap")) == 0
  }

  tab.type("Warmth of layer A", "0")
  tab.type("Pole at", "9")
  tab.click("Send the pole")
  tab.type("Pole at", "6")
  tab.type("Eye height", "9")
  friend = open_tab(tab.address(), browser: "friend")
  expect settings_in(friend) == "Noon 0° 5.0 m 3.0 km out | pagoda elephant 25 m 4.5 km | 9 m"
  expect friend.screen() == tab.screen()
  expect tab.stored_keys(:local) == [] and friend.stored_keys(:local) == []
}

test "every control's setting outlasts a reload, and Back leaves in one step" {
  set_time_limit(2m)
  tab = open_tab("/?mirage=5")
  tab.click("Workshop")
  tab.click("Dawn")
  for (label, value) in [
    ("Depth of layer A", "7"),
    ("Warmth of layer B", "-6"),
    ("Height of layer C", "13"),
    ("Tower", "clock_tower"),
    ("Footing", "oasis"),
    ("How tall", "40"),
    ("How far", "7"),
    ("Pole at", "11"),
    ("Eye height", "16"),
  ] {
    tab.type(label, value)
  }

  tab.click("Send the pole")
  tab.click("Take the pole in")
  left_as = "Dawn +20° 3.5 m −6° 10.0 m 0° 6.5 m 5.5 km in | clock_tower oasis 40 m 3.5 km | 16 m"
  tab.reload()
  expect settings_in(tab) == left_as
  tab.back()
  expect tab.address() == "/?mirage=5" and tab.value("Eye height") == "2"
  tab.forward()
  expect settings_in(tab) == left_as
}

test "an answered mirage opens in the workshop, which leaves it as it was" {
  set_time_limit(2m)
  tab = open_tab("/?mirage=2")
  tab.click("Windmill on an elephant, 31 m tall")
  expect tab.count("Open in the workshop") == 0
  tab.click(css(".answer"))
  (answered, journal) = (tab.screen(), tab.stored(:local, "journal"))
  tab.click("Open in the workshop")
  expect settings_in(tab)
    == "Dusk +18° 4.0 m −3° 11.5 m 4.0 km in | windmill mesa 28 m 5.5 km | 2 m"
  tab.click("Dawn")
  expect layer_figures(tab) == ["+18°", "4.0 m", "−3°", "11.5 m", "0°", "16.0 m"]
  tab.click("Noon")
  tab.click("Dusk")
  expect layer_figures(tab) == ["+18°", "4.0 m", "0°", "10.0 m"]
  tab.back()
  expect tab.address() == "/?mirage=2" and tab.screen() == answered
  expect tab.stored(:local, "journal") == journal
}

test "the workshop and a round each have their own eye, and moving one doesn't count as playing" {
  set_time_limit(2m)
  tab = open_tab("/?mirage=5")
  tab.click(css(".suspect:first-child"))
  tab.visit("/?mirage=8")
  tab.type("Eye height", "9")
  tab.click("Workshop")
  tab.type("Eye height", "12")
  tab.click("Mirages")
  expect tab.address() == "/?mirage=5" and tab.value("Eye height") == "2"
  expect tab.is_visible("3 looks left") and tab.count(css(".marks .mark")) == 1
  tab.back()
  expect settings_in(tab) == opening_settings.replace("| 2 m", "| 12 m")
  expect tab.count(css(".marks .mark")) == 16
}

test "a ride starts from the address's height, moves it along, and ends on leaving" {
  set_time_limit(2m)
  tab = open_tab("/?mirage=1")
  tab.set_frame_rate(5)
  tab.click("Workshop")
  tab.type("Eye height", "9")
  tab.reload()
  tab.click("Ride the mast")
  wait(2s)
  height = tab.value("Eye height")
  expect height.to_int() is some(11..=13) and tab.address().contains("&eye={height}&")
  tab.back()
  wait(2s)
  expect tab.address() == "/?mirage=1" and tab.value("Eye height") == "2"
}

test "a bad address gives the opening scene and a notice, and a good one gives no notice" {
  good = "/?workshop=9_4&tower=turret&footing=fort&height=40&km=3&eye=5&site=6&pole=out"
  tab = open_tab(good)
  expect settings_in(tab) == "Noon +9° 4.0 m 6.0 km out | turret fort 40 m 3.0 km | 5 m"
  expect tab.count(css(".toast")) == 0
  tab.visit(good.replace("height=40", "height=41"))
  expect settings_in(tab) == opening_settings
  expect tab.has_text(css(".toast"), "That workshop address couldn't be read")
  tab.reload()
  expect settings_in(tab) == opening_settings and tab.count(css(".toast")) == 0
}

test "a notice of lost progress goes above one about a bad address" {
  tab = open_blank_tab()
  tab.store(:local, "journal", "[oops")
  tab.visit("/?workshop=1")
  expect tab.texts(css(".toast")).map(text => text.contains("workshop address")) == [false, true]
}
