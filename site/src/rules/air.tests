import ./samples { aloft, hot_sand }

test "the ground's heat fades out at the top of its layer" {
  expect [0.0, 2.5, 5.0, 9.0].map(height => hot_sand().warmth_at(height)) == [20.0, 2.5, 0.0, 0.0]
}

test "a layer aloft is strongest in its middle" {
  warmths = [7.0, 10.0, 12.0, 14.0, 16.0].map(height => aloft(4).warmth_at(height))
  expect warmths == [0.0, 2.25, 4.0, 2.25, 0.0]
}

test "the gradient that bends light is the slope of the warmth that's drawn" {
  air = Air { layers: hot_sand().layers + aloft(each(-6, 3)).layers }
  height = F64(each(0..80)) / 4.0
  slope = (air.warmth_at(height + 0.0001) - air.warmth_at(height - 0.0001)) / 0.0002
  expect (air.gradient_at(height) - slope).abs() < 0.001
}

test "a layer moves in steps, and stops at its limits" {
  layer = Layer { kind: :aloft, level: 20, warmth: 0 }
  expect layer.moved_to(8.4, -2.6) == Layer { kind: :aloft, level: 17, warmth: -3 }
  expect layer.moved_to(-5.0, 99.0) == Layer { kind: :aloft, level: 12, warmth: 6 }
}
