// The looks, and when the telescope is capped.
import test_tabs { css, open_tab }
import ../rules/shapes { Paint }
import ../steps { look_from }
import ./pixels { color_seen }

with test_tabs

test "moving the eye is free, and only three looks can be spent" {
  tab = open_tab("/")
  tab.type("Eye height", "5")
  expect tab.is_visible("3 looks left")
  for height in [12, 1, 7] { look_from(tab, height) }
  expect tab.texts(css(".looks > *")) == ["1 m", "2 m", "7 m", "12 m", "0 looks left"]
  tab.type("Eye height", "9")
  expect tab.texts(css(".lens-cap")) == ["Your looks are spent, but you can return to any of them."]
  tab.click("Return to 12 m")
  expect tab.value("Eye height") == "12" and tab.count(css(".lens-cap")) == 0
}

test "the telescope's canvas is blank at a height that hasn't been paid for" {
  tab = open_tab("/")
  expect color_seen(tab, "#telescope", -0.5) == Paint.red.color
  tab.type("Eye height", "9")
  expect color_seen(tab, "#telescope", -0.5) == "#000000"
  tab.click("Look from 9 m")
  expect color_seen(tab, "#telescope", -0.5) != "#000000"
}

// The true lamp is 24 m up and 5 km off, and the air above 5.5 m doesn't bend light.
test "going back and forth between two looks shows each one's own view" {
  tab = open_tab("/")
  look_from(tab, 12)
  expect color_seen(tab, "#telescope", 12.0 / 5.0) == Paint.gold.color
  tab.click("Return to 2 m")
  expect color_seen(tab, "#telescope", 12.0 / 5.0) != Paint.gold.color
  tab.click("Return to 12 m")
  expect color_seen(tab, "#telescope", 12.0 / 5.0) == Paint.gold.color
}
