import test_tabs { css, open_tab }
import ./rules/code { code_of }
import ./rules/samples { noon_link, pagoda_design }
import ./steps { look_from, notices, saved_challenges, saved_journal }

with test_tabs

test "of an address's parts, the workshop comes before a challenge, and that before a mirage" {
  set_time_limit(2m)
  tab = open_tab("/?mirage=5&challenge=qv4ymkvfo433xhh")
  look_from(tab, 9)
  expect tab.is_visible("A challenge") and tab.stored_keys(:local) == ["challenges"]
  tab.visit("/?mirage=5&challenge=zzz")
  expect tab.is_visible("This link doesn't lead to a challenge")
  tab.visit("/?mirage=5&challenge=qv4ymkvfo433xhh&workshop")
  opening = open_tab("/?workshop").texts(css("main"))
  expect tab.texts(css("main")) == opening and tab.is_visible("Shape the air")
  expect notices(tab) == []
}

test "a link that's cut short, changed or unfair shows a message and a way back, and saves nothing" {
  set_time_limit(3m)
  tab = open_tab("/?mirage=4")
  look_from(tab, 5)
  tab.visit(noon_link)
  look_from(tab, 9)
  before = (saved_journal(tab), saved_challenges(tab))
  cut = [noon_link.size - 1, 12, 11, 3].map(end => "{noon_link[..end]}")
  changed = [noon_link.replace("qv", "qw"), noon_link.replace("qv", "Qv")]
  unfair = [10, 40, 21].map(height => "/?challenge={code_of(pagoda_design(height: height)).text}")
  for link in cut + changed + unfair {
    tab.visit(link)
    expect tab.is_visible("This link doesn't lead to a challenge") and tab.address() == link
    expect tab.count(css("canvas, .suspect, input")) == 0
  }

  tab.click("Back to the mirages")
  expect tab.is_visible("No. 4") and (saved_journal(tab), saved_challenges(tab)) == before
}
