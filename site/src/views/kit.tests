import test_tabs { css, open_tab }
import ../rules/air { Air, Layer }
import ../rules/code { code_of }
import ../rules/design { Design }
import ../rules/landmark { Landmark, Placed }
import ../rules/textbook
import ../steps { look_from }

with test_tabs

test "the pole goes out once, to where it was sent" {
  tab = open_tab("/")
  tab.type("Pole at", "11")
  tab.click("Send the pole")
  expect tab.texts(css(".kit h3")) == ["Striped pole at 5.5 km"]
  expect tab.count("Send the pole") == 0 and tab.count("Pole at") == 0
}

// The first mirage's air is 20 degrees warm and 5.5 m deep. The misses of straight rays were worked
// out separately, by following the true rays in steps of half a meter.
test "each look has its own miss, which falls to nothing in the true air" {
  tab = open_tab("/")
  tab.click("Send the pole")
  tab.type("Eye height", "12")
  expect tab.count(css(".misses li")) == 1
  tab.click("Look from 12 m")
  expect tab.texts(css(".misses li")) == ["from 2 m 10.0 m", "from 12 m 1.0 m"]
  expect tab.count(css(".misses .good")) == 0

  tab.type("Warmth of layer A", "20")
  tab.type("Depth of layer A", "11")
  expect tab.texts(css(".misses .good")) == ["from 2 m 0.0 m ✓", "from 12 m 0.0 m ✓"]
}

// This looks from 2 m and 12 m, and gets mirage 300's air right but for the warmth of its sand.
fn misses_at(half_kilometers: Int, sand: Int) -> List<Text> {
  tab = open_tab("/?mirage=300")
  tab.type("Pole at", "{half_kilometers}")
  tab.click("Send the pole")
  look_from(tab, 12)
  tab.type("Depth of layer A", "10")
  tab.type("Height of layer B", "14")
  tab.type("Height of layer C", "28")
  for (letter, warmth) in [("A", sand), ("B", -3), ("C", 4)] {
    tab.type("Warmth of layer {letter}", "{warmth}")
  }

  misses = tab.texts(css(".misses li"))
  expect tab.texts(css(".misses .good")) == misses.filter(text => text.ends_with("✓"))
  misses
}

// The textbook gives 5.969 m and 0.466 m. At 4 km they'd be 9.741 m and 2.759 m.
test "the misses are for a pole that's near, where 0.5 m gets no tick" {
  expect misses_at(6, sand: 0) == ["from 2 m 6.0 m", "from 12 m 0.5 m"]
}

// The textbook gives 0.934 m and 0.596 m. At 4 km they'd be 0.456 m and 0.072 m.
test "the misses are for a pole that's far, and 0.6 m gets no tick" {
  expect misses_at(11, sand: 23) == ["from 2 m 0.9 m", "from 12 m 0.6 m"]
}

// The pole's distance is in half kilometers, and the layer's depth in half meters.
test "a look has a tick just when its miss is within the limit that's shown for its pole" {
  set_time_limit(2m)
  (pole, limit, within, beyond) = each(
    (7, "0.2 m", (21, 11, "0.2 m"), (20, 12, "0.3 m")),
    (8, "0.3 m", (21, 11, "0.3 m"), (21, 10, "0.4 m")),
    (9, "0.3 m", (21, 11, "0.3 m"), (21, 10, "0.4 m")),
    (10, "0.5 m", (21, 10, "0.5 m"), (20, 12, "0.6 m")),
  )

  tab = open_tab("/")
  tab.type("Pole at", "{pole}")
  expect tab.count(css(".tick-rule")) == 0
  tab.click("Send the pole")
  expect tab.texts(css(".tick-rule")) == ["Up to {limit} earns a tick."]
  for ((warmth, depth, miss), tick) in [(within, " ✓"), (beyond, "")] {
    tab.type("Warmth of layer A", "{warmth}")
    tab.type("Depth of layer A", "{depth}")
    expect tab.texts(css(".misses li")) == ["from 2 m {miss}{tick}"]
    expect tab.count(css(".misses .good")) == Int(tick != "")
  }
}

test "a look that shows none of the pole gets no miss and no tick" {
  air = Air {
    layers: [
      Layer { kind: :ground, level: 16, warmth: 26 },
      Layer { kind: :aloft, level: 24, warmth: -1 },
    ],
  }

  landmark = Landmark { tower: :pagoda, footing: :tortoise, height: 27 }
  design = Design { air, truth: Placed { landmark, distance: 10 } }
  expect textbook.bands(air, 1, 6.0) == [] and textbook.bands(air, 2, 6.0) != []
  tab = open_tab("/?challenge={code_of(design).text}")
  tab.type("Pole at", "12")
  tab.click("Send the pole")
  look_from(tab, 1)
  tab.type("Warmth of layer A", "26")
  tab.type("Depth of layer A", "16")
  tab.type("Warmth of layer B", "-1")
  tab.type("Height of layer B", "24")
  expect tab.texts(css(".misses li")) == ["from 1 m no stripes", "from 2 m 0.0 m ✓"]
  expect tab.count(css(".misses .good")) == 1
}
