// The air and the landmark that a player makes in the workshop, which may become a challenge.
import ./air { Air }
import ./footings { Footing }
import ./landmark { Landmark, Placed }
import ./light { Distance }
import ./towers { Tower }
import ./weather { Weather }

pub const shortest = 10
pub const tallest = 40
pub type Height = Int where shortest <= it <= tallest
pub const every_height: List<Height> = List.filled_by(tallest - shortest + 1, i => shortest + i)

pub data Design { air: Air, truth: Placed }
  where has_a_weather(air) and shortest <= truth.landmark.height <= tallest

// There's a layer on the ground, and then up to two aloft.
fn has_a_weather(air: Air) -> Bool {
  match air.layers {
    [a] => a.kind == :ground
    [a, b] => a.kind == :ground and b.kind == :aloft
    [a, b, c] => a.kind == :ground and b.kind == :aloft and c.kind == :aloft
    else => false
  }
}

// This is none if the workshop couldn't have made it.
pub fn Design.checked(air: Air, truth: Placed) -> Design? {
  claim if result is some(design) { design.air == air and design.truth == truth }

  if not has_a_weather(air) or Height.of(truth.landmark.height) is none { return none }
  Design { air, truth }
}

pub fn Design.weather(self) -> Weather { Weather.all[@air.layers.size - 1] }

pub fn Design.with_weather(self, weather: Weather) -> Design {
  // The layers that remain keep their settings, and added ones start as in an untouched model.
  claim result.truth == @truth and result.air.layers.size == 1 + weather.layers_aloft
  claim every i, layer in result.air.layers {
    layer == if i < @air.layers.size { @air.layers[i] } else { weather.blank_air().layers[i] }
  }

  var layers = weather.blank_air().layers
  for i in 0..min(layers.size, @air.layers.size) { layers[i] = @air.layers[i] }
  Design { ..self, air: Air { layers } }
}

pub fn Design.with_layer_moved(self, index: Int, meters: F64, degrees: F64) -> Design {
  layer = @air.layers.get(index) else return self
  var layers = @air.layers
  layers[index] = layer.moved_to(meters, degrees)
  Design { ..self, air: Air { layers } }
}

pub fn Design.with_tower(self, tower: Tower) -> Design {
  Design { ..self, truth: Placed { ..@truth, landmark: Landmark { ..@truth.landmark, tower } } }
}

pub fn Design.with_footing(self, footing: Footing) -> Design {
  Design { ..self, truth: @truth.on(footing) }
}

pub fn Design.with_distance(self, distance: Distance) -> Design {
  Design { ..self, truth: Placed { ..@truth, distance } }
}

pub fn Design.with_height(self, height: Height) -> Design {
  Design { ..self, truth: @truth.resized(height, @truth.distance) }
}

// The whole design in ten numbers from 0 to 31. Links and lineups are made from these, so they
// must never change. A layer that's missing is two zeros.
pub fn Design.digits(self) -> List<Int> {
  claim result.size == 10 and every digit in result { 0 <= digit < 32 }

  landmark = @truth.landmark
  (a, b, c) = (@layer_digits(0), @layer_digits(1), @layer_digits(2))
  [
    Int(landmark.tower), Int(landmark.footing), landmark.height - shortest, @truth.distance,
    a.0, a.1, b.0, b.1, c.0, c.1,
  ]
}

fn Design.layer_digits(self, index: Int) -> (Int, Int) {
  layer = @air.layers.get(index) else return (0, 0)
  (1 + layer.level - layer.kind.lowest, layer.warmth - layer.kind.coolest)
}

// No two designs have the same seed.
pub fn Design.seed(self) -> Int {
  var seed = 0
  for digit in @digits() { seed = 32 * seed + digit }
  seed
}
