import test_tabs { BrowserTab, css, open_tab, wait }
import ../rules/samples { address_of, dawn_link, kind_samples }
import ../steps { give_answer, kind_named }

with test_tabs

const first_suspect = css(".suspect:first-child")

fn mark_at(height: Int) -> Text { css(".marks [aria-label^='{height} m: ']") }

// What a screen reader says of each mark, with a run of one kind as "3 to 7 m: No mirage".
fn marks_read(tab: BrowserTab) -> List<Text> {
  var runs = List<(Int, Int, Text)>()
  for height in 1..=16 {
    if tab.count(mark_at(height)) == 0 { continue }
    kind = tab.name_of(mark_at(height)).replace("{height} m: ", "")
    if runs.last() is some((_, to, last_kind)) and to == height - 1 and last_kind == kind {
      runs[runs.size - 1].1 = height
    } else {
      runs.push((height, height, kind))
    }
  }

  expect tab.count(css(".marks .mark")) == runs.sum(((from, to, _)) => to - from + 1)
  runs.map(((from, to, kind)) => if from == to {
    "{to} m: {kind}"
  } else {
    "{from} to {to} m: {kind}"
  })
}

test "the telescope names the true mirage from each look, whatever the model and the pick are" {
  tab = open_tab("/?mirage=2")
  expect kind_named(tab) == "Inferior mirage"
  tab.type("Eye height", "11")
  expect kind_named(tab) == ""
  tab.click("Look from 11 m")
  expect kind_named(tab) == "Fata Morgana" and tab.is_visible("2 looks left")
  tab.type("Warmth of layer A", "26")
  tab.click("Windmill on an elephant, 31 m tall")
  tab.type("How far", "6")
  expect kind_named(tab) == "Fata Morgana"
  tab.click("Return to 2 m")
  expect kind_named(tab) == "Inferior mirage"
}

// A ride climbs 0.36 m in each of these frames, so it's seen on both sides of each whole meter.
test "during a ride, the name changes just as the mast's figure does" {
  set_time_limit(2m)
  tab = open_tab(
    each(
      "/?mirage=2",
      "/?workshop=18_4_-3_11.5&tower=windmill&footing=mesa&height=28&km=5.5&eye=2&site=4&pole=in",
    )
  )
  tab.set_frame_rate(5)
  if tab.count(css(".answer")) == 1 { give_answer(tab, "Windmill on an elephant, 31 m tall") }

  tab.type("Eye height", "7")
  tab.click("Ride the mast")
  var figures = Set<Text>()
  for _ in 0..26 {
    wait(200ms)
    figure = tab.texts(css(".mast output"))[0]
    is_fata = figure.strip_suffix(" m")?.to_int() is some(9..=14)
    expect (figure, kind_named(tab))
      == (figure, if is_fata { "Fata Morgana" } else { "Inferior mirage" })
    figures.add(figure)
  }

  expect [8, 9, 14, 15].all(height => figures.has("{height} m"))
}

test "in the workshop, the name and the marks follow the air and the landmark" {
  set_time_limit(2m)
  tab = open_tab("/?workshop")
  expect tab.texts(css(".kind")) == ["Inferior mirage"]
  expect marks_read(tab) == ["1 to 16 m: Inferior mirage"]
  tab.type("How tall", "10")
  expect tab.texts(css(".kind")) == ["Out of sight"]
  expect marks_read(tab) == ["1 to 2 m: Out of sight", "3 to 16 m: Inferior mirage"]
  tab.type("How tall", "25")
  tab.type("Warmth of layer A", "0")
  expect tab.texts(css(".kind")) == ["No mirage"]
  expect marks_read(tab) == ["1 to 16 m: No mirage"]
}

test "a layer aloft makes a superior mirage, and the pole changes no mark" {
  set_time_limit(2m)
  tab = open_tab("/?workshop")
  tab.click("Dusk")
  tab.type("Warmth of layer A", "0")
  tab.type("Warmth of layer B", "4")
  expect marks_read(tab) == [
    "1 to 2 m: No mirage",
    "3 to 7 m: Superior mirage",
    "8 to 12 m: No mirage",
    "13 to 16 m: Superior mirage",
  ]

  tab.type("Warmth of layer B", "-3")
  cool: List<Text> = ["1 to 7 m: No mirage", "8 to 12 m: Superior mirage", "13 to 16 m: No mirage"]
  expect marks_read(tab) == cool
  tab.click("Send the pole")
  expect marks_read(tab) == cool
}

test "only the looks are marked until the answer, and never by the model or the pick" {
  set_time_limit(3m)
  tab = open_tab("/?mirage=2")
  tab.type("Eye height", "11")
  expect marks_read(tab) == ["2 m: Inferior mirage"]
  tab.click("Look from 11 m")
  tab.type("Warmth of layer A", "26")
  tab.click("Windmill on an elephant, 31 m tall")
  tab.type("How far", "6")
  expect marks_read(tab) == ["2 m: Inferior mirage", "11 m: Fata Morgana"]

  tab.click(css(".answer"))
  whole_mast: List<Text> = [
    "1 to 8 m: Inferior mirage",
    "9 to 14 m: Fata Morgana",
    "15 to 16 m: Inferior mirage",
  ]

  expect marks_read(tab) == whole_mast
  tab.click("Windmill on a ziggurat, 28 m tall")
  tab.type("How far", "7")
  expect marks_read(tab) == whole_mast
  tab.click("Open in the workshop")
  expect marks_read(tab) == whole_mast
  tab.back()
  tab.click("Next mirage")
  expect marks_read(tab) == ["2 m: Inferior mirage"]
}

test "a single pair of rows is an inverted image, and a hairline is out of sight" {
  set_time_limit(2m)
  tab = open_tab("/?mirage=3")
  give_answer(tab, first_suspect)
  expect marks_read(tab)
    == ["1 to 5 m: Inferior mirage", "6 to 13 m: Fata Morgana", "14 to 16 m: Inferior mirage"]
  tab.visit("/?mirage=71")
  give_answer(tab, first_suspect)
  expect marks_read(tab) == [
    "1 m: Out of sight",
    "2 to 7 m: Inferior mirage",
    "8 to 10 m: Fata Morgana",
    "11 to 16 m: Inferior mirage",
  ]
}

test "a challenge keeps its link, and is marked as a mirage is" {
  set_time_limit(2m)
  tab = open_tab("/?workshop")
  tab.click("Dawn")
  tab.type("Warmth of layer B", "2")
  tab.type("Warmth of layer C", "3")
  tab.click("Set as a challenge")
  tab.click("Try it")
  expect tab.address() == dawn_link
  expect tab.texts(css(".kind")) == ["Inferior mirage"]
  expect marks_read(tab) == ["2 m: Inferior mirage"]
  give_answer(tab, first_suspect)
  expect marks_read(tab) == [
    "1 to 5 m: Inferior mirage",
    "6 m: Fata Morgana",
    "7 to 10 m: Inferior mirage",
    "11 to 14 m: Fata Morgana",
    "15 to 16 m: Inferior mirage",
  ]
}

// The handle has no box to measure, but a press on the mast sends it to the nearest height. So a
// mark is level with it if presses well above and below the mark both give the mark's height.
test "each mark is level with the mast's handle at its height, and the mast drags past them" {
  set_time_limit(4m)
  tab = open_tab("/?mirage=6")
  tab.set_reduced_motion(true)
  tab.resize(each(360, 1280), 740)
  tab.click("Send the pole")
  give_answer(tab, first_suspect)
  expect not tab.overflows_horizontally(css("html"))
  tab.focus("Eye height")
  (mast, marks) = (tab.bounding_box(css("#mast")), tab.bounding_boxes(css(".marks .mark")))
  expect marks.size == 16
  expect marks.all(mark => not mark.overlaps(mast) and mark.height >= 10.0)
  expect marks.all(mark => not mark.overlaps(tab.bounding_box(css("#telescope"))))
  levels = marks.map(mark => mark.y + mark.height / 2.0 - mast.y)
  meter = (levels[0] - levels[15]) / 15.0
  expect meter >= marks[0].height

  // Taking hold of the handle off its middle would shift the whole drag.
  tab.point_at(css("#mast"), mast.width / 2.0, levels[8])
  tab.pointer_down()
  for i, level in levels {
    for off in [0.35, -0.35] {
      tab.point_at(css("#mast"), mast.width / 2.0, level + off * meter)
      expect tab.value("Eye height") == "{i + 1}"
    }
  }

  tab.pointer_up()
}

// The outline of each icon that matches, which is all that's left of it without color.
fn outlines(tab: BrowserTab, selector: Str) -> List<Text> {
  List.filled_by(tab.count(css("{selector} .mark > *")), i => {
    tab.attribute(css("{selector} .mark > :nth-child({i + 1})"), "d") else panic("it's a path")
  })
}

test "the guide's key has each kind, with a shape of its own that's the same as on the mast" {
  set_time_limit(2m)
  tab = open_tab("/?workshop")
  tab.click("How to play")
  expect tab.texts(css(".key dt")) == kind_samples.map(sample => sample.title)
  sentences = tab.texts(css(".key dd"))
  for i, words in [
    "hairline",
    "none of it is upside down",
    "reflection",
    "hangs above",
    "two or more",
  ] {
    expect sentences[i].contains(words)
  }

  shapes = List.filled_by(5, i => outlines(tab, ".key dt:nth-of-type({i + 1})"))
  expect Set.of(shapes).size == 5
  for i, sample in kind_samples {
    tab.visit(address_of(sample, eye: 2, pole: "in"))
    expect outlines(tab, ".marks [aria-label='{sample.eye} m: {sample.title}']") == shapes[i]
  }
}
