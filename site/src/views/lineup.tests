import test_tabs { css, open_tab }
import ../rules/footings { Footing }
import ../rules/landmark { Landmark }

test "the lineup has three footings in two sizes, all drawn to one scale" with test_tabs {
  tab = open_tab("/")
  expect tab.texts(css(".suspect b")) == ["28 m", "28 m", "28 m", "31 m", "31 m", "31 m"]
  phrases: List<Text> = ["in an oasis", "on an aqueduct", "on a mesa"]
  expect tab.texts(css(".suspect span")) == phrases + phrases
  shafts = tab.bounding_boxes(css(".suspect polygon:first-of-type"))
  expect (shafts[0].height / shafts[3].height - 28.0 / 31.0).abs() < 0.01
}

test "each portrait shows the landmark that its button names" with test_tabs {
  tab = open_tab("/")
  footings: List<Footing> = [:oasis, :aqueduct, :mesa]
  for place in 0..6 {
    height = if place < 3 { 28 } else { 31 }
    shapes = Landmark { tower: :lighthouse, footing: footings[place % 3], height }.shapes()
    portrait = ".suspect:nth-child({place + 1})"
    expect tab.count(css("{portrait} polygon")) == shapes.size
    for i, shape in shapes {
      polygon = css("{portrait} polygon:nth-of-type({i + 1})")
      expect tab.attribute(polygon, "fill") == "{shape.paint.color}"
    }
  }
}
