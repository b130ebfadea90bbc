// Steps and questions that several files' page tests share.
import test_tabs { BrowserTab, css, open_blank_tab }

// A narrow touch screen, with the shimmer off.
pub fn open_phone(address: Str, journal: Str? = none) -> BrowserTab {
  tab = open_blank_tab()
  tab.add_touch_screen()
  tab.resize(360, 740)
  tab.set_reduced_motion(true)
  if journal is not none { tab.store(:local, "journal", journal) }
  tab.visit(address)
  tab
}

pub fn look_from(tab: BrowserTab, height: Int) {
  tab.type("Eye height", "{height}")
  tab.click("Look from {height} m")
}

// With no distance, "How far" is left where it is.
pub fn give_answer(tab: BrowserTab, pick: Str, half_kilometers: Int? = none) {
  tab.click(pick)
  if half_kilometers is some(distance) { tab.type("How far", "{distance}") }
  tab.click(css(".answer"))
}

// The label of every slider but the mast. They're read from the screen, so that one that's added
// later is tried too.
pub fn level_sliders(tab: BrowserTab) -> List<Text> {
  screen = tab.screen()
  fields = screen.split('<').list()[1..].map(field => "{field.cut(':').0}")
  sliders =
    fields.filter(label => label != "Eye height" and tab.attribute(label, "type") == "range")
  expect sliders.size == tab.count(css("[type=range]")) - 1
  sliders
}

// The warmth and then the level of each layer.
pub fn layer_figures(tab: BrowserTab) -> List<Text> { tab.texts(css(".layer .figure")) }

// The kind of mirage that the telescope names, or "" if there's no name.
pub fn kind_named(tab: BrowserTab) -> Text { tab.texts(css(".real .kind")).join(", ") }

// A pixel of a canvas, as in "#f0ae55".
pub fn color_on(tab: BrowserTab, id: Str, x: F64, y: F64) -> Text {
  color = tab.color_at(css(id), x, y)
  "#{color.r.hex(2)}{color.g.hex(2)}{color.b.hex(2)}"
}

pub fn saved_journal(tab: BrowserTab) -> Text {
  tab.stored(:local, "journal") else panic("it's saved")
}

pub fn saved_challenges(tab: BrowserTab) -> Text {
  tab.stored(:local, "challenges") else panic("it's saved")
}

pub fn notices(tab: BrowserTab) -> List<Text> {
  tab.texts(css(".toast")).map(text => "{text.replace("×", "").trim()}")
}
