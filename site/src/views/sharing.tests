import test_tabs { BrowserTab, css, open_tab }
import ../rules/samples { dawn_link, noon_link }

with test_tabs

// This leaves out the site's own name.
fn link_in(tab: BrowserTab) -> Text {
  (site, some(query)) = tab.value("The challenge's link").cut('?') else panic("it has a query")
  expect site.starts_with("http") and site.ends_with("/")
  "/?{query}"
}

test "a scene's link can be copied, and doesn't depend on the eye or the pole" {
  set_time_limit(2m)
  tab = open_tab("/?workshop")
  tab.click("Set as a challenge")
  expect link_in(tab) == noon_link
  tab.click("Copy the link")
  expect tab.copied() == tab.value("The challenge's link") and tab.is_visible("Copied.")
  tab.click("Back to the workshop")
  tab.type("Eye height", "9")
  tab.click("Send the pole")
  tab.click("Set as a challenge")
  expect link_in(tab) == noon_link and tab.stored_keys(:local) == []
  tab.click("Try it")
  expect tab.address() == noon_link and tab.count(css("dialog")) == 0
  expect tab.value("Eye height") == "2" and tab.is_visible("3 looks left")
  expect tab.count("Send the pole") == 1
}

test "a dawn with no cool layer is accepted" {
  tab = open_tab("/?workshop")
  tab.click("Dawn")
  tab.type("Warmth of layer B", "2")
  tab.type("Warmth of layer C", "3")
  tab.click("Set as a challenge")
  expect link_in(tab) == dawn_link
}

test "a refused scene gets its reason and an offer, which one click takes" {
  set_time_limit(3m)
  (height, reason, offer, heights) = each(
    (10, "From 2 m, the landmark can't be seen", 17, ["15 m", "17 m"]),
    (40, "Its footing shows from 2 m", 31, ["27 m", "31 m"]),
    (21, "There's no fair lineup", 24, ["24 m", "27 m"]),
  )

  tab = open_tab("/?workshop")
  tab.type("How tall", "{height}")
  tab.click("Set as a challenge")
  expect tab.has_text(css(".reason"), reason) and tab.count("The challenge's link") == 0
  tab.click("Make it {offer} m tall")
  expect tab.address().contains("&height={offer}&") and tab.count(css(".reason")) == 0
  friend = open_tab(link_in(tab), browser: "friend")
  expect friend.texts(css(".suspect b"))[2..4] == heights.map(text => "{text}")
  tab.click("Back to the workshop")
  expect tab.value("How tall") == "{offer}"
}

test "if no height would do, the maker is told what else to change" {
  tab = open_tab("/?workshop")
  tab.type("Warmth of layer A", "0")
  tab.click("Set as a challenge")
  expect tab.has_text(css(".reason"), "Its footing shows from 2 m")
  expect tab.is_visible("No other height would do. Try changing the air or the distance.")
  expect tab.texts(css("dialog button")) == ["Back to the workshop"]
}

test "a challenge can be built and set with the keyboard alone" {
  set_time_limit(2m)
  tab = open_tab("/")
  tab.press_in("Workshop", "enter")
  for (label, key) in [
    ("Eye height", "up"),
    ("Dusk", "space"),
    ("Height of layer B", "right"),
    ("Send the pole", "enter"),
    ("Tower", "down"),
    ("Footing", "up"),
    ("How tall", "home"),
    ("Set as a challenge", "enter"),
  ] {
    for _ in 0..20 {
      if not tab.is_focused(label) { tab.press("tab") }
    }

    expect tab.is_focused(label)
    tab.press(key)
  }

  expect tab.address()
    == "/?workshop=20_5_0_10.5&tower=clock_tower&footing=oasis&height=10&km=4.5&eye=3&site=4&pole=out"
  expect tab.is_focused(css("dialog button.primary")) and tab.count(css(".reason")) == 1
  tab.press("enter")
  expect tab.is_focused("Copy the link")
  tab.press("enter")
  expect tab.copied() == tab.value("The challenge's link")
  tab.press("escape")
  expect tab.is_focused("Set as a challenge")
}

fn expect_fit(tab: BrowserTab) {
  expect not tab.overflows_horizontally(css("html"))
  if tab.count(css("dialog")) == 0 { return }
  for box in tab.bounding_boxes(css("dialog, dialog :is(input, button, a)")) {
    expect box.x >= 0.0 and box.x + box.width <= 320.0 and box.y + box.height <= 640.0
  }
}

test "the workshop, its dialog and a challenge fit a phone" {
  set_time_limit(2m)
  tab = open_tab("/")
  tab.resize(320, 640)
  for step in ["Workshop", "Dawn", "Send the pole"] {
    tab.tap(step)
    expect_fit(tab)
  }

  tab.type("How tall", "21")
  for step in ["Set as a challenge", "Make it 24 m tall", "Try it"] {
    tab.tap(step)
    expect_fit(tab)
  }

  expect tab.is_visible("A challenge") and tab.bounding_box(css("h1")).y > 0.0
}
