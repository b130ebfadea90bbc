// What's written over the eyepieces keeps clear of what they show.
import test_tabs { BoundingBox, BrowserTab, css, open_tab }
import ../rules/samples { address_of, kind_samples }
import ../steps { kind_named }

with test_tabs

// The poles are drawn within 13 pixels of the seam, on each side of it.
fn poles_box(tab: BrowserTab) -> BoundingBox {
  left = tab.bounding_box(css("#telescope"))
  right = tab.bounding_box(css("#prediction"))
  x = left.x + left.width - 13.0
  BoundingBox { x, y: left.y, width: right.x + 13.0 - x, height: left.height }
}

// What's laid over the eyepieces and overlaps this box.
fn labels_over(tab: BrowserTab, box: BoundingBox) -> List<BoundingBox> {
  tab.bounding_boxes(css(".eyepiece > :not(canvas)")).filter(label => label.overlaps(box))
}

test "on a phone, the hint about the mast covers neither the pole nor the reflection" {
  tab = open_tab("/?mirage=3")
  tab.resize(360, 740)
  tab.click("Send the pole")
  box = tab.bounding_box(css("#telescope"))
  (x, y) = (box.x + box.width / 2.0, box.y + box.height / 2.0)
  expect labels_over(tab, poles_box(tab)) == []
  expect labels_over(tab, BoundingBox { x, y, width: 1.0, height: box.height / 2.0 }) == []
}

test "nothing is laid over the poles, at any width and any stage of a round" {
  set_time_limit(3m)
  tab = open_tab("/?mirage=3")
  for step in ["Send the pole", "Domed turret on a mesa, 29 m tall", css(".answer")] {
    tab.click(step)
    for width in [320, 340, 360, 390, 430, 600, 896, 900, 1280] {
      tab.resize(width, 800)
      expect (step, width, labels_over(tab, poles_box(tab))) == (step, width, [])
    }
  }
}

fn expect_name_in_the_clear(tab: BrowserTab) {
  for width in [320, 360, 430, 896, 900, 1280] {
    tab.resize(width, 800)
    (name, telescope) = (tab.bounding_box(css(".kind")), tab.bounding_box(css("#telescope")))
    expect (width, labels_over(tab, name)) == (width, [name])
    expect not tab.overflows_horizontally(css(".kind"))

    // The tower is in the middle of the telescope, and the pole is at its right.
    expect telescope.x < name.x and name.x + name.width < telescope.x + telescope.width / 2.0
    expect telescope.y < name.y and name.y + name.height < telescope.y + telescope.height
  }
}

test "each name is whole, and clear of the other labels, the tower and the pole, at any width" {
  set_time_limit(3m)
  tab = open_tab("/?mirage=6")
  expect tab.count(css(".nudge")) == 1
  expect_name_in_the_clear(tab)
  for sample in kind_samples {
    tab.visit(address_of(sample, eye: sample.eye, pole: "out"))
    expect kind_named(tab) == sample.title
    expect_name_in_the_clear(tab)
  }
}
