import test_tabs { BrowserTab, TestColor, css, open_tab, open_blank_tab, wait }
import ./rules/samples { dawn_link }
import ./steps { give_answer, layer_figures, level_sliders, look_from }

with test_tabs

test "README.md's example plays as it's written" {
  set_time_limit(2m)
  tab = open_tab("/?mirage=7")
  expect tab.value("Pole at") == "8"
  tab.click("Send the pole")
  look_from(tab, 11)
  expect tab.is_visible("Striped pole at 4.0 km")
  expect tab.texts(css(".misses li")) == ["from 2 m 9.0 m", "from 11 m 2.5 m"]
  tab.type("Warmth of layer A", "24")
  expect layer_figures(tab) == ["+24°", "4.0 m"]
  expect tab.texts(css(".misses li")) == ["from 2 m 0.5 m", "from 11 m 0.3 m ✓"]
  give_answer(tab, "Windmill on a tortoise, 27 m tall", 9)
  expect tab.texts(css(".star")) == ["★", "★", "★"] and tab.is_visible("Your air misses by 0.2 m")
  expect tab.texts(css(".true-air li")) == ["Layer A was +25° and 4.0 m deep."]
}

test "a reload keeps the work, and gives no look back" {
  tab = open_tab("/?mirage=2")
  look_from(tab, 9)
  tab.click("Send the pole")
  tab.type("Warmth of layer B", "-3")
  tab.visit("/")
  expect tab.address() == "/?mirage=2"
  expect tab.texts(css(".looks > *")) == ["2 m", "9 m", "2 looks left"]
  expect tab.is_visible("Striped pole at 4.0 km")
  expect layer_figures(tab) == ["0°", "4.0 m", "−3°", "10.0 m"]
}

test "a reload keeps the landmark and the distance that the player has settled on" {
  tab = open_tab("/")
  tab.click("Lighthouse on an aqueduct, 28 m tall")
  tab.type("How far", "10")
  tab.reload()
  expect tab.texts(css(".answer")) == ["Answer: on an aqueduct, 28 m, at 5.0 km"]
}

type Interruption = reload | other_mirage | new_tab

test "whatever a player sets on a mirage is there when they come back to it" {
  set_time_limit(4m)
  (interruption, is_answered) =
    (each(Interruption.reload, :other_mirage, :new_tab), each(false, true))
  var tab = open_tab("/?mirage=3")
  if is_answered { give_answer(tab, "Domed turret in an oasis, 29 m tall") }

  // The eye is left out, since every visit opens on the first viewpoint.
  tab.click("Domed turret on a mesa, 29 m tall")
  for label in level_sliders(tab) {
    untouched = tab.value(label)
    tab.press_in(label, "end")
    tab.press_in(label, "left")
    expect tab.value(label) != untouched
  }

  left_as = tab.screen()
  match interruption {
    :reload => tab.reload()
    :other_mirage => {
      tab.click("Dusk")
      tab.click("Windmill on a mesa, 28 m tall")
      tab.type("How far", "7")
      tab.back()
    }
    :new_tab => {
      tab.close()
      tab = open_tab("/")
    }
  }

  expect tab.screen() == left_as
}

// The page runs as JavaScript, and the test of all 300 numbers doesn't.
test "a shared link opens the puzzle that's recorded for its number" {
  tab = open_tab("/?mirage=152")
  phrases: List<Text> = ["on a mesa", "in an oasis", "on a ship"]
  expect tab.texts(css(".suspect span")) == phrases + phrases
  give_answer(tab, "Domed turret on a mesa, 19 m tall")
  expect tab.texts(css(".stars strong"))[..2]
    == ["Domed turret on a ship, 21 m tall", "4.5 km away"]
  expect tab.texts(css(".true-air li"))
    == ["Layer A was +25° and 3.5 m deep.", "Layer B was −2° and 11.5 m up."]
}

// The first version of the page saved this, with one mirage begun and the last one answered.
const old_journal: Str = embed "old_journal.json"

test "a journal that was saved long ago means what it did then" {
  tab = open_blank_tab()
  tab.store(:local, "journal", old_journal)
  tab.visit("/")
  expect tab.address() == "/?mirage=300" and tab.is_visible("★ 1")
  expect tab.count(css(".toast")) == 0
  expect tab.name_of(css(".suspect:has(mark)")) == "Windmill on a ship, 32 m tall"
  expect tab.texts(css(".stars div")) == [
    "Windmill on a ship, 32 m tall You said on a mesa, 29 m tall.",
    "5.5 km away You said 5.5 km.",
    "Your air misses by 2.6 m That's over all eye heights, at 4.0 km. Up to 0.5 m earns the star.",
  ]

  tab.visit("/?mirage=2")
  expect tab.texts(css(".looks > *")) == ["2 m", "9 m", "2 looks left"]
  expect tab.is_visible("Striped pole at 4.0 km")
  expect layer_figures(tab) == ["0°", "4.0 m", "−3°", "10.0 m"]
}

test "the next mirage starts afresh, even in the middle of a ride, and stars add up" {
  tab = open_tab("/")
  give_answer(tab, "Lighthouse on an aqueduct, 28 m tall", 10)
  tab.type("Eye height", "9")
  tab.click("Ride the mast")
  tab.click("Next mirage")
  expect tab.is_visible("No. 2") and tab.is_visible("★ 2")
  expect tab.value("Eye height") == "2" and tab.is_disabled(css(".answer"))

  give_answer(tab, "Windmill on a mesa, 28 m tall")
  expect tab.is_visible("★ 3") and tab.is_visible("Ride the mast")
  tab.back()
  expect tab.is_visible("No. 1") and tab.texts(css(".star")) == ["★", "★", "☆"]
}

// A strip down each canvas, with the pole out and the eye at a height that hasn't been paid for.
fn drawn_with_no_look(number: Int, sand: Int) -> List<TestColor> {
  tab = open_tab("/?mirage={number}", browser: "{number} with {sand}")
  tab.click("Send the pole")
  tab.type("Warmth of layer A", "{sand}")
  tab.type("Eye height", "9")
  wait(50ms)
  strips = [("#telescope", 0.5), ("#prediction", 0.5), ("#side", 0.55), ("#profile", 0.26)]
  strips.flat_map(((id, across)) => {
    box = tab.bounding_box(css(id))
    List.filled_by(70, i => tab.color_at(css(id), across * box.width, box.height * F64(i) / 70.0))
  })
}

test "with no look, two mirages are drawn alike, so no canvas gives the true air away" {
  set_time_limit(2m)
  third = drawn_with_no_look(3, sand: 10)
  expect drawn_with_no_look(300, sand: 10) == third
  expect drawn_with_no_look(3, sand: 26) != third
}

test "nothing names the truth until this mirage's own answer is in" {
  tab = open_tab("/")
  spoilers = css("mark, .likeness, .true-air, .stars")
  tab.click("Lighthouse on an aqueduct, 28 m tall")
  expect tab.count(spoilers) == 0 and tab.value("How far") == "12"
  tab.click(css(".answer"))
  expect tab.count(spoilers) == 4
  tab.click("Next mirage")
  tab.click("Windmill on a mesa, 28 m tall")
  tab.type("Eye height", "9")
  expect tab.count(spoilers) == 0 and tab.count(css(".lens-cap")) == 1
}

test "each weather has its own number of layers" {
  tab = open_tab("/")
  for (weather, layers) in [("Dawn", 3), ("Dusk", 2), ("Noon", 1)] {
    tab.click(weather)
    expect tab.count(css(".layer")) == layers
  }
}

// The cool layer is the lower one in mirage 3, and the upper one in mirage 6.
test "dawn's forecast doesn't say which of its two layers is on top" {
  tab = open_tab("/?mirage={each(3, 6)}")
  expect tab.is_visible("Dawn. Warm sand, then a warm and a cool layer, in either order.")
}

test "a weather's link skips what's been answered, and carries no slider over" {
  tab = open_tab("/")
  tab.click("Lighthouse on a mesa, 28 m tall")
  tab.type("How far", "7")
  tab.type("Pole at", "11")
  tab.click(css(".answer"))
  tab.click("Dusk")
  tab.click("Noon")
  expect tab.address() == "/?mirage=4"
  expect tab.value("How far") == "12" and tab.value("Pole at") == "8"
}

test "two tabs on different mirages keep each other's work" {
  (one, other) = (open_tab("/?mirage=1"), open_tab("/?mirage=2"))
  one.type("Eye height", "5")
  other.type("Eye height", "8")
  one.click("Look from 5 m")
  other.click("Look from 8 m")
  one.click("Send the pole")
  other.reload()
  expect one.texts(css(".looks > *")) == ["2 m", "5 m", "2 looks left"]
  expect other.texts(css(".looks > *")) == ["2 m", "8 m", "2 looks left"]
  expect one.count("Send the pole") == 0 and other.count("Send the pole") == 1
}

test "two tabs share one allowance of looks, and one answer" {
  (one, other) = (open_tab("/"), open_tab("/"))
  for (tab, height) in [(one, 5), (other, 8), (one, 11)] { look_from(tab, height) }
  expect other.is_visible("0 looks left")
  other.click("Lighthouse on an aqueduct, 28 m tall")
  one.click("Lighthouse on a mesa, 28 m tall")
  one.click(css(".answer"))
  expect other.count(css(".answer")) == 0 and other.is_visible("You said on a mesa, 28 m tall.")
}

test "a bad address or a damaged journal leads to the first mirage" {
  tab = open_blank_tab()
  tab.store(:local, "journal", "[oops")
  tab.visit("/?mirage={each("0", "301", "camel")}")
  expect tab.address() == "/?mirage=1" and tab.is_visible("3 looks left")
}

test "the game goes on when nothing can be saved" {
  tab = open_tab("/")
  tab.set_storage_full(true)
  for height in [5, 8] { look_from(tab, height) }
  expect tab.is_visible("1 look left")
  give_answer(tab, "Lighthouse on an aqueduct, 28 m tall", 10)
  expect tab.texts(css(".star")) == ["★", "★", "☆"]
}

test "a newcomer is shown where to start, and can open and close the guide" {
  tab = open_tab("/")
  expect tab.count(css(".nudge")) == 1
  tab.click("How to play")
  expect tab.is_visible("How to read a mirage")
  expect tab.has_text(css("dialog"), "Ticks aren't a promise of the air's star, least of all from")
  tab.press("escape")
  expect tab.count(css("dialog")) == 0
  tab.press_in("Eye height", "up")
  expect tab.is_visible("Look from 3 m") and tab.count(css(".nudge")) == 0
}

test "a whole round fits a phone" {
  tab = open_tab("/?mirage=3")
  tab.resize(360, 740)
  for height in [10, 13, 16] { look_from(tab, height) }
  tab.click("Send the pole")
  tab.click("Domed turret on a mesa, 29 m tall")
  expect not tab.overflows_horizontally(css("html"))
  tab.click(css(".answer"))
  expect not tab.overflows_horizontally(css("html"))
  expect tab.bounding_box(css("#telescope")).y > 0.0
  expect not tab.bounding_box(css("#outcome")).overlaps(tab.bounding_box(css(".viewer")))
  tab.click("Next mirage")
  expect tab.bounding_box(css("h1")).y > 0.0
}

test "random play never breaks the page" {
  set_time_limit(3m)
  tab = open_tab("/?mirage=3")
  tab.set_frame_rate(4)
  tab.run_random_steps(80)
}

test "the guide explains the workshop and challenges" {
  tab = open_tab("/?workshop")
  tab.click("How to play")
  expect tab.has_text(css("dialog"), "The workshop lets you choose the weather")
  expect tab.has_text(css("dialog"), "A challenge is your scene as a puzzle")
}

test "random play never breaks the workshop or a challenge" {
  set_time_limit(4m)
  tab = open_tab(each("/?workshop", dawn_link))
  tab.set_frame_rate(4)
  tab.run_random_steps(60)
}
