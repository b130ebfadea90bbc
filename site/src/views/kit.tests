import test_tabs { css, open_tab }

with test_tabs

test "the pole goes out once, to where it was sent" {
  tab = open_tab("/")
  tab.type("Pole at", "11")
  tab.click("Send the pole")
  expect tab.texts(css(".kit h3")) == ["Striped pole at 5.5 km"]
  expect tab.count("Send the pole") == 0 and tab.count("Pole at") == 0
}

// The first mirage's air is 20 degrees warm and 5.5 m deep. The misses of straight rays were worked
// out separately, by following the true rays in steps of half a meter.
test "each look has its own miss, which falls to nothing in the true air" {
  tab = open_tab("/")
  tab.click("Send the pole")
  tab.type("Eye height", "12")
  expect tab.count(css(".misses li")) == 1
  tab.click("Look from 12 m")
  expect tab.texts(css(".misses li")) == ["from 2 m 10.0 m", "from 12 m 1.0 m"]
  expect tab.count(css(".misses .good")) == 0

  tab.type("Warmth of layer A", "20")
  tab.type("Depth of layer A", "11")
  expect tab.texts(css(".misses .good")) == ["from 2 m 0.0 m ✓", "from 12 m 0.0 m ✓"]
}
