import test_tabs { BrowserTab, css, open_blank_tab, open_tab, wait }
import ./rules/samples {
  dawn_link, noon_link, saved_survey, saved_text, saved_trial, with_each_field_as,
}
import ./steps { give_answer, look_from, notices, saved_challenges, saved_journal }

with test_tabs

// This earns two stars.
fn open_with_first_answered() -> BrowserTab {
  tab = open_tab("/?mirage=1")
  give_answer(tab, "Lighthouse on an aqueduct, 28 m tall", 10)
  tab
}

// Changes the saved text behind the page's back, and returns it.
fn damage(tab: BrowserTab, from: Str, to: Str) -> Text {
  expect saved_journal(tab).contains(from)
  tab.store(:local, "journal", saved_journal(tab).replace(from, to), is_heard: false)
  saved_journal(tab)
}

const second_lost = "Your saved progress on mirage 2 couldn't be read, so it starts afresh."
const all_lost = "Your saved progress couldn't be read, so every mirage starts afresh."

test "a damaged survey costs only its own mirage, and the page says which" {
  set_time_limit(2m)
  tab = open_with_first_answered()
  tab.click("Next mirage")
  look_from(tab, 9)
  damaged = damage(tab, "[2,9]", "[2,99]")
  tab.visit("/?mirage=1")
  expect tab.is_visible("★ 2") and tab.count(css("#outcome")) == 1
  expect notices(tab) == [second_lost]

  tab.click("Next mirage")
  expect tab.is_visible("3 looks left") and tab.stored(:local, "journal.unread") is none
  look_from(tab, 5)
  expect notices(tab) == [second_lost] and tab.stored(:local, "journal.unread") == damaged
  tab.reload()
  expect notices(tab) == [] and tab.is_visible("2 looks left") and tab.is_visible("★ 2")
}

test "a damaged pole site costs no survey, and a journal that's all lost gets a notice" {
  set_time_limit(2m)
  tab = open_with_first_answered()
  _ = damage(tab, `"pole_site":8`, `"pole_site":80`)
  tab.reload()
  expect tab.is_visible("★ 2") and tab.count(css("#outcome")) == 1 and notices(tab) == []
  expect tab.value("How far") == "12" and tab.count(css(".suspect[aria-pressed=true]")) == 0

  tab.store(:local, "journal", "[oops", is_heard: false)
  tab.reload()
  tab.set_frame_rate(1)
  wait(1m)
  expect tab.is_visible("★ 0") and notices(tab) == [all_lost]
  tab.click("Dismiss")
  look_from(tab, 5)
  expect notices(tab) == [] and tab.stored(:local, "journal.unread") == "[oops"
}

test "a pick that's damaged into one that isn't in the lineup goes back to the defaults" {
  tab = open_tab("/")
  look_from(tab, 9)
  tab.click("Lighthouse on an aqueduct, 28 m tall")
  tab.type("How far", "10")
  tab.type("Pole at", "6")
  _ = damage(tab, `"height":28`, `"height":280`)
  tab.reload()
  expect tab.is_disabled(css(".answer")) and tab.is_visible("2 looks left") and notices(tab) == []
  expect tab.value("How far") == "12" and tab.value("Pole at") == "8"
}

// The page is open on another mirage, and may or may not hear of the damage before it next saves.
test "whichever field of a mirage is damaged, a save keeps all the rest, and a loss is told once" {
  set_time_limit(4m)
  (is_survey, is_heard) = (each(true, false), each(true, false))
  tab = open_tab("/?mirage=10")
  tab.set_frame_rate(4)
  (surveys, trials) = ([1, 2, 3].map(saved_survey), [1, 2, 3].map(saved_trial))
  expected = saved_text(
    if is_survey { [surveys[0], surveys[2]] } else { surveys },
    [trials[0], trials[2], `[10,{"distance":12,"pole_site":POLE}]`],
    latest: "10",
  )

  for i, entry in with_each_field_as(if is_survey { surveys[1] } else { trials[1] }, "true") {
    damaged = if is_survey {
      saved_text([surveys[0], entry, surveys[2]], trials)
    } else {
      saved_text(surveys, [trials[0], entry, trials[2]])
    }

    tab.store(:local, "journal", damaged, is_heard: is_heard)
    if is_heard {
      expect tab.is_visible(if is_survey { "★ 4" } else { "★ 6" })
    }

    pole = "{6 + i % 2}"
    tab.type("Pole at", pole)
    expect saved_journal(tab) == expected.replace("POLE", pole)
    expect tab.stored(:local, "journal.unread") == damaged
    expect notices(tab) == if is_survey { [second_lost] } else { [] }
    if is_survey { tab.click("Dismiss") }
    tab.store(:local, "journal.unread", none)
  }
}

test "two tabs are each told of a loss, and go on sharing what was salvaged" {
  set_time_limit(2m)
  (one, other) = (open_tab("/?mirage=2"), open_tab("/?mirage=2"))
  damaged = saved_text([saved_survey(1), saved_survey(2).replace("[2,9]", "[2,99]")], [])
  one.store(:local, "journal", damaged)
  look_from(one, 5)
  look_from(other, 8)
  for tab in [one, other] {
    expect notices(tab) == [second_lost] and tab.is_visible("★ 2")
    expect tab.texts(css(".looks > *")) == ["2 m", "5 m", "8 m", "1 look left"]
  }
}

test "with no room to save, play goes on from what was salvaged, and the damaged text is safe" {
  tab = open_tab("/?mirage=2")
  damaged = saved_text([saved_survey(1), "[2]"], [])
  tab.store(:local, "journal", damaged)
  tab.click("Dismiss")
  tab.set_storage_full(true)
  for height in [5, 8] { look_from(tab, height) }
  expect tab.is_visible("1 look left") and tab.is_visible("★ 2") and notices(tab) == []
  expect saved_journal(tab) == damaged
  tab.set_storage_full(false)
  look_from(tab, 11)
  tab.reload()
  expect tab.is_visible("0 looks left") and tab.is_visible("★ 2") and notices(tab) == []
  expect tab.stored(:local, "journal.unread") == damaged
}

test "a notice that names all 300 mirages fits a phone, and can be dismissed" {
  tab = open_tab("/")
  tab.resize(360, 640)
  tab.store(:local, "journal", saved_text(List.filled_by(300, i => "[{i + 1}]"), []))
  wait(1s)
  expect tab.has_text(css(".toast"), "298, 299 and 300 couldn't be read")
  for box in [css(".toast"), "Dismiss"].map(target => tab.bounding_box(target)) {
    expect box.y > 320.0 and box.y + box.height <= 640.0
  }

  tab.click("Dismiss")
  expect notices(tab) == []
}

test "a journal that's cleared starts everything afresh, with nothing to report" {
  tab = open_tab("/")
  tab.store(:local, "journal", saved_text([saved_survey(1)], []))
  tab.reload()
  expect tab.is_visible("★ 2")
  tab.store(:local, "journal", none)
  expect tab.is_visible("★ 0") and notices(tab) == []
}

test "a damaged journal still opens on the mirage that was played last" {
  tab = open_tab("/")
  tab.store(:local, "journal", saved_text(["[2]"], [], latest: "7"), is_heard: false)
  tab.visit("/")
  expect tab.address() == "/?mirage=7" and notices(tab) == [second_lost]
}

test "a challenge is saved as this text, and a pick that's not in its lineup costs only the trial" {
  set_time_limit(2m)
  tab = open_tab(noon_link)
  look_from(tab, 9)
  tab.click("Pagoda on a fort, 28 m tall")
  tab.type("How far", "10")
  tab.type("Pole at", "6")
  expect saved_challenges(tab)
    == `{"surveys":[[{"text":"qv4ymkvfo433xhh"},`
      + `{"looks":[2,9],"model":{"layers":[{"kind":"ground","level":8,"warmth":0}]}}]],`
      + `"trials":[[{"text":"qv4ymkvfo433xhh"},`
      + `{"pick":{"tower":"pagoda","footing":"fort","height":28},"distance":10,"pole_site":6}]]}`

  tab.store(:local, "challenges", saved_challenges(tab).replace("fort", "ship"), is_heard: false)
  tab.reload()
  expect tab.texts(css(".looks button")) == ["2 m", "9 m"] and notices(tab) == []
  expect tab.count(css(".suspect[aria-pressed=true]")) == 0
  expect tab.value("How far") == "12" and tab.value("Pole at") == "8"
}

const challenge_lost = "Your saved progress on a challenge couldn't be read, so it starts afresh."

const all_challenges_lost =
  "Your saved progress on challenges couldn't be read, so each starts afresh."

test "each key has its own notice, and its text is kept aside only when that key is next saved" {
  set_time_limit(2m)
  tab = open_blank_tab()
  tab.store(:local, "journal", "[oops")
  tab.store(:local, "challenges", "[oops too")
  tab.visit(noon_link)
  expect notices(tab) == [all_challenges_lost, all_lost]
  tab.click("Send the pole")
  expect tab.stored(:local, "challenges.unread") == "[oops too"
  expect saved_journal(tab) == "[oops" and tab.stored(:local, "journal.unread") is none
  tab.reload()
  expect notices(tab) == [all_lost]

  tab.store(:local, "challenges", "[again", is_heard: false)
  tab.reload()
  tab.click("Send the pole")
  expect tab.stored(:local, "challenges.unread.2") == "[again"
  expect tab.stored(:local, "challenges.unread") == "[oops too"
}

test "a damaged challenge costs only itself, and the page says so" {
  set_time_limit(2m)
  tab = open_with_first_answered()
  before = saved_journal(tab)
  for (link, height) in [(noon_link, 9), (dawn_link, 5)] {
    tab.visit(link)
    look_from(tab, height)
  }

  damaged = saved_challenges(tab).replace("[2,9]", "[2,99]")
  tab.store(:local, "challenges", damaged, is_heard: false)
  tab.reload()
  expect notices(tab) == [challenge_lost] and tab.is_visible("2 looks left")
  tab.visit(noon_link)
  expect notices(tab) == [challenge_lost] and tab.is_visible("3 looks left")
  look_from(tab, 7)
  expect tab.stored(:local, "challenges.unread") == damaged and saved_journal(tab) == before
  tab.visit(dawn_link)
  expect notices(tab) == [] and tab.is_visible("2 looks left") and tab.is_visible("★ 2")
}

test "a challenge that's damaged while the page is open is told of once, whether or not it hears" {
  set_time_limit(2m)
  tab = open_tab(noon_link)
  look_from(tab, 9)
  tab.visit(dawn_link)
  look_from(tab, 5)
  damaged = saved_challenges(tab).replace("[2,9]", "[2,99]")
  tab.store(:local, "challenges", damaged, is_heard: each(true, false))
  for height in [7, 8] { look_from(tab, height) }
  expect notices(tab) == [challenge_lost] and tab.is_visible("0 looks left")
}

test "tabs on challenges and on a mirage keep each other's work, and share a challenge's looks" {
  set_time_limit(2m)
  tabs = [noon_link, dawn_link, "/?mirage=2", noon_link].map(link => open_tab(link))
  for i, tab in tabs { tab.type("Eye height", "{5 + i}") }
  for i, tab in tabs { tab.click("Look from {5 + i} m") }
  tabs[1].click("Send the pole")
  expect tabs.map(tab => tab.texts(css(".looks button")).join(" "))
    == ["2 m 5 m 8 m", "2 m 6 m", "2 m 7 m", "2 m 5 m 8 m"]
  expect tabs.map(tab => tab.count("Send the pole")) == [1, 0, 1, 1]
  expect tabs[0].value("Eye height") == "5" and open_tab("/").address() == "/?mirage=2"
}
