import ./air { Layer }
import ./light { every_eye }
import ./samples { aloft, dawn_air, hot_sand, sand_at, still_air }
import ./textbook

test "the true air misses by nothing" {
  expect average_miss(hot_sand(), hot_sand(), [2, 9], each(6, 12)) == 0
}

test "the miss shrinks as the model nears the truth" {
  misses = [0, 5, 10, 15, 20].map(warmth => average_miss(hot_sand(), sand_at(warmth), [2, 9], 8))
  for i in 1..misses.size { expect misses[i] < misses[i - 1] }
}

test "a miss is the gap between where a ray lands and what was seen along it" {
  expect miss(still_air(), 2, 8, Reading { angle: 2.5, height: 17.0, stripe: :cyan }) == 5.0
  expect miss(still_air(), 2, 8, Reading { angle: 2.5, height: 9.0, stripe: :yellow }) == 3.0
  expect miss(still_air(), 2, 8, Reading { angle: -3.0, height: 13.0, stripe: :green }) == 13.0
}

// Rounding can leave a gap of 5 cm. The rest is for a ray that lands within a centimeter of a
// stripe's edge, which one of the two may count and the other not.
test "the average miss is the textbook's, wherever the pole is" {
  set_time_limit(2m)
  (model, distance) = (each(still_air(), hot_sand(), aloft(-4)), each(6..=12))
  expected = textbook.miss(dawn_air(), model, every_eye, 0.5 * F64(distance))
  expect (F64(average_miss(dawn_air(), model, every_eye, distance)) / 10.0 - expected).abs() < 0.1
}

test "a layer aloft shows up best from its own height" {
  air = Air { layers: hot_sand().layers + aloft(-3).layers }
  expect average_miss(air, hot_sand(), [12], 8) > 2 * average_miss(air, hot_sand(), [2], 8)
}

test "each band of color gets one ray, even if its stripe shows twice" {
  stripes = band_middles(readings(hot_sand(), 2.0, 8)).map(reading => reading.stripe)
  expect stripes == [:pink, :violet, :blue, :cyan, :green, :green, :cyan]
}
