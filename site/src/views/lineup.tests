import test_tabs { css, open_tab }

test "the lineup has three footings in two sizes, all drawn to one scale" with test_tabs {
  tab = open_tab("/")
  expect tab.texts(css(".suspect b")) == ["28 m", "28 m", "28 m", "31 m", "31 m", "31 m"]
  phrases: List<Text> = ["in an oasis", "on an aqueduct", "on a mesa"]
  expect tab.texts(css(".suspect span")) == phrases + phrases
  shafts = tab.bounding_boxes(css(".suspect polygon:first-of-type"))
  expect (shafts[0].height / shafts[3].height - 28.0 / 31.0).abs() < 0.01
}
