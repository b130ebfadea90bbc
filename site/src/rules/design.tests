import ./samples { dawn_air, pagoda_design }

fn settings(design: Design) -> List<(Int, Int)> {
  design.air.layers.map(layer => (layer.warmth, layer.level))
}

test "a change of weather keeps the layers that remain, and adds untouched ones" {
  dawn = pagoda_design(air: dawn_air())
  expect dawn.weather() == :dawn and dawn.with_weather(:dawn) == dawn
  expect settings(dawn.with_weather(:dusk)) == [(24, 10), (-3, 14)]
  expect settings(dawn.with_weather(:dusk).with_weather(:dawn)) == [(24, 10), (-3, 14), (0, 32)]
  expect settings(dawn.with_weather(:noon).with_weather(:dawn)) == [(24, 10), (0, 20), (0, 32)]
}

test "a layer moves alone, and stops at its limits" {
  dawn = pagoda_design(air: dawn_air())
  expect settings(dawn.with_layer_moved(1, 99.0, -99.0)) == [(24, 10), (-6, 36), (4, 28)]
  expect dawn.with_layer_moved(3, 9.0, 1.0) == dawn
}
