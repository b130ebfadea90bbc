import test_tabs { BoundingBox, BrowserTab, css, open_blank_tab, open_tab }
import ../rules/samples { dawn_link, saved_survey, saved_text }
import ../steps { give_answer, open_phone }

with test_tabs

// The most parts of the masthead that are each wholly below the one before.
fn rows_in(tab: BrowserTab) -> Int {
  parts = tab.bounding_boxes(css(".masthead hgroup > *, .masthead nav > *"))
  var rows = 0, floor = -1000.0
  for part in parts.sorted_by(box => box.y + box.height) {
    expect parts.count(other => other.overlaps(part)) == 1
    if part.y >= floor {
      rows += 1
      floor = part.y + part.height
    }
  }

  expect not tab.overflows_horizontally(css("html"))
  expect tab.bounding_box(css("h1")).height < 45.0
  rows
}

test "on a phone, an answered mirage has three rows of masthead, and its name clear of the pole" {
  set_time_limit(2m)
  tab = open_tab("/?mirage=6")
  tab.resize(360, 740)
  tab.click("Send the pole")
  give_answer(tab, "Lighthouse on a ship, 30 m tall")
  expect rows_in(tab) == 3
  telescope = tab.bounding_box(css("#telescope"))
  pole = BoundingBox { ..telescope, x: telescope.x + telescope.width - 13.0, width: 13.0 }
  expect tab.texts(css(".kind")) == ["Inferior mirage"]
  expect not tab.bounding_box(css(".kind")).overlaps(pole)
  expect not tab.overflows_horizontally(css(".kind"))
}

test "the masthead keeps to three rows everywhere, with the longest number and tally" {
  set_time_limit(2m)
  tab = open_blank_tab()
  tab.store(:local, "journal", saved_text(List.filled_by(200, i => saved_survey(i + 1)), []))
  for address in ["/?mirage=300", "/?workshop", dawn_link] {
    tab.visit(address)
    expect tab.is_visible("★ 400")
    for width in [360, 390, 496, 497, 600] {
      tab.resize(width, 740)
      expect (address, width, rows_in(tab) <= 3) == (address, width, true)
    }
  }
}

// The first `answered` mirages have three stars each.
fn starry_journal(answered: Size) -> Text {
  surveys =
    List.filled_by(answered, i => saved_survey(i + 1).replace(`"air_miss":26`, `"air_miss":0`))
  saved_text(surveys, [])
}

test "on a touch screen, the masthead has three rows with nothing left out" {
  set_time_limit(2m)
  (number, answered) = each((35, 34), (102, 4), (300, 297))
  tab = open_phone("/?mirage={number}", journal: starry_journal(answered))
  expect rows_in(tab) == 3
  expect tab.texts(css(".masthead nav > *")).join(", ")
    == "No. {number}, Noon, Dusk, Dawn, Workshop, ★ {3 * answered}, How to play"
}

// All digits are equally wide, so these are the longest that each kind of masthead can be. With 297
// answered each weather still has a link, and with 300 the total is at its highest.
test "on any phone's touch screen, the longest mastheads fit in three rows" {
  set_time_limit(4m)
  answered = each(297, 300)
  tab = open_phone("/", journal: starry_journal(answered))
  for address in ["/?mirage=298", "/?mirage=300", "/?workshop", dawn_link] {
    tab.visit(address)
    expect tab.is_visible("★ {3 * answered}")
    for width in [360, 320, 344, 375, 390, 412, 430, 497, 560, 561, 600] {
      tab.resize(width, 740)
      expect (address, width, rows_in(tab) <= 3) == (address, width, true)
      expect not tab.overflows_horizontally(css(".masthead nav > *"))
    }
  }
}
