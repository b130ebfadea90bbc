import test_tabs { css, open_tab }

with test_tabs

test "moving the eye is free, and only three looks can be spent" {
  tab = open_tab("/")
  tab.type("Eye height", "5")
  expect tab.is_visible("3 looks left")
  for height in [12, 1, 7] {
    tab.type("Eye height", "{height}")
    tab.click("Look from {height} m")
  }

  expect tab.texts(css(".looks > *")) == ["1 m", "2 m", "7 m", "12 m", "0 looks left"]
  tab.type("Eye height", "9")
  expect tab.texts(css(".lens-cap")) == ["Your looks are spent, but you can return to any of them."]
  tab.click("Return to 12 m")
  expect tab.value("Eye height") == "12" and tab.count(css(".lens-cap")) == 0
}
