import test_tabs { css, open_tab }
import ./rules/samples { dawn_link, noon_link }
import ./steps { layer_figures, look_from, saved_challenges }

with test_tabs

test "a challenge is played as a mirage is, and its stars are its own" {
  set_time_limit(2m)
  tab = open_tab(noon_link)
  expect tab.texts(css(".suspect b")) == ["25 m", "25 m", "25 m", "28 m", "28 m", "28 m"]
  phrases: List<Text> = ["on an elephant", "on a fort", "on a mesa"]
  expect tab.texts(css(".suspect span")) == phrases + phrases
  expect tab.texts(css(".forecast")) == ["There is one layer."]
  look_from(tab, 11)
  tab.click("Send the pole")
  expect tab.texts(css(".misses li")) == ["from 2 m 9.1 m", "from 11 m 1.6 m"]
  tab.type("Warmth of layer A", "19")
  tab.type("Depth of layer A", "10")
  tab.click("Pagoda on an elephant, 25 m tall")
  tab.type("How far", "9")
  tab.reload()
  expect tab.texts(css(".misses li")) == ["from 2 m 0.5 m", "from 11 m 0.2 m ✓"]
  expect tab.is_visible("2 looks left") and tab.count("Open in the workshop") == 0
  tab.click("Answer: on an elephant, 25 m, at 4.5 km")
  expect tab.texts(css(".star")) == ["★", "★", "★"] and tab.is_visible("Your air misses by 0.2 m")
  expect tab.is_visible("★ 0") and tab.stored_keys(:local) == ["challenges"]
  tab.click("Open in the workshop")
  expect tab.address()
    .starts_with("/?workshop=20_5&tower=pagoda&footing=elephant&height=25&km=4.5&")
  tab.visit("/")
  expect tab.address() == "/?mirage=1" and tab.is_visible("★ 0") and tab.is_visible("3 looks left")
}

test "a challenge's forecast gives only the number of layers, and nothing names its truth" {
  tab = open_tab(dawn_link)
  expect tab.texts(css(".forecast")) == ["There are three layers."]
  expect tab.texts(css(".suspect b")) == ["22 m", "22 m", "22 m", "25 m", "25 m", "25 m"]
  expect layer_figures(tab) == ["0°", "4.0 m", "0°", "10.0 m", "0°", "16.0 m"]
  tab.click("Pagoda on a ship, 25 m tall")
  look_from(tab, 9)
  expect not tab.screen().contains("cool") and tab.value("How far") == "12"
  expect tab.count(css("mark, .likeness, .true-air, .stars, a[href*=elephant]")) == 0
  expect not saved_challenges(tab).contains("elephant")
  tab.click(css(".answer"))
  expect tab.count(css("mark, .likeness, .true-air, .stars, a[href*=elephant]")) == 5
  expect saved_challenges(tab).contains("elephant")
}
