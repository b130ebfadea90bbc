// Nothing that's painted in an eyepiece covers its pole.
import test_tabs { BrowserTab, css, open_tab, wait }
import ../rules/bench { Bench }
import ../rules/footings { Footing }
import ../rules/samples { drawn_design, still_air }
import ../rules/textbook
import ../steps { color_on, look_from }
import ./pixels { Sight, pole_columns, rows_of }

with test_tabs

// The colored stripes that show in an eyepiece, and that are the pole's full width wherever they
// do.
fn whole_stripes(tab: BrowserTab, id: Str) -> List<Text> {
  wait(50ms)
  (columns, height) = (pole_columns(tab, id), tab.bounding_box(css(id)).height)
  var seen = Set<Text>(), cut = Set<Text>()
  for row in 0..height.to_int_clamped() {
    colors = [columns[0], columns[9]].map(x => color_on(tab, id, x, F64(row) + 0.5))
    for color in colors {
      if colors[0] == colors[1] { seen.add(color) } else { cut.add(color) }
    }
  }

  textbook.stripe_colors.filter(color => seen.has(color) and not cut.has(color))
}

test "on a phone, an aqueduct hides no stripe, whether it's behind the pole or in front" {
  set_time_limit(3m)
  tab = open_tab(
    "/?workshop=20_5&tower=pagoda&footing=aqueduct&height=40&km=3.5&eye=14&site=3&pole=out"
  )
  tab.set_reduced_motion(true)
  tab.resize(360, 740)
  expect whole_stripes(tab, "#telescope") == textbook.stripe_colors
  expect whole_stripes(tab, "#no-layers") == textbook.stripe_colors
  tab.type("Pole at", "12")
  expect whole_stripes(tab, "#telescope") == textbook.stripe_colors[1..]
  expect whole_stripes(tab, "#no-layers") == textbook.stripe_colors
}

test "on a phone, a challenge's landmark hides no stripe, and its misses are as they were" {
  set_time_limit(2m)
  tab = open_tab("/?challenge=2njjdrpcigfebyo")
  tab.set_reduced_motion(true)
  tab.resize(360, 740)
  tab.type("Pole at", "6")
  tab.click("Send the pole")
  look_from(tab, 16)
  expect tab.texts(css(".misses li")) == ["from 2 m 9.7 m", "from 16 m 0.3 m"]
  expect whole_stripes(tab, "#telescope") == textbook.stripe_colors
}

// The landmarks are as large and as near as they come, so that they reach the poles.
test "in narrow eyepieces, both edges of the pole are as the textbook has them, for any footing" {
  set_time_limit(5m)
  tab = open_tab("/?workshop")
  tab.set_reduced_motion(true)
  for i, footing in Footing.all {
    design = drawn_design(i).with_footing(footing).with_height(40).with_distance(6 + i % 2)
    bench = Bench { design, eye: 16 - i, pole_site: 6 + i % 7, is_pole_out: true }
    tab.resize([320, 360, 280][i % 3], 740)
    tab.visit("/{bench.address()}")
    for (id, air) in [("#telescope", design.air), ("#no-layers", still_air())] {
      sight = Sight { air, eye: bench.eye, range: 0.5 * F64(bench.pole_site) }
      rows = rows_of(tab, id, sight, height => textbook.pole_color(height))
      columns = pole_columns(tab, id)
      for (y, expected) in rows {
        color = expected else continue
        edges = [columns[0], columns[9]].map(x => color_on(tab, id, x, y))
        expect (footing, id, y, edges) == (footing, id, y, [color, color])
      }

      expect rows.count(((_, color)) => color is not none) >= 10
    }
  }
}

// How many rows of the tracing have any ink at `x`.
fn traced_rows(tab: BrowserTab, x: F64) -> Int {
  wait(50ms)
  rows = tab.bounding_box(css("#tracing")).height.to_int_clamped(0, 999)
  List.filled_by(rows / 2, i => 2.0 * F64(i)).count(y => tab.color_at(css("#tracing"), x, y).a > 0)
}

// The shimmer can sway the pole two pixels to the left.
test "no pick's outline is traced over the pole, though it's whole until the pole goes out" {
  set_time_limit(5m)
  tab = open_tab("/?challenge=2njjdrpcigfebyo")
  tab.set_reduced_motion(true)
  tab.resize(320, 740)
  look_from(tab, 16)
  tab.type("How far", "6")
  picks = List.filled_by(6, i => css(".suspect:nth-child({i + 1})"))
  expect picks.any(pick => {
    tab.click(pick)
    traced_rows(tab, pole_columns(tab, "#telescope")[5]) > 0
  })

  tab.click("Send the pole")
  columns = pole_columns(tab, "#telescope")
  for pick in picks {
    tab.click(pick)
    expect traced_rows(tab, tab.bounding_box(css("#tracing")).width / 2.0) > 0
    expect [columns[0] - 2.0, columns[9]].map(x => traced_rows(tab, x)) == [0, 0]
  }
}
