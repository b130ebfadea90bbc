// Mirages are numbered, and a number settles everything about one, starting with its weather.
import ./air { Air, Layer }

pub const last_mirage = 300
pub type MirageNumber = Int where 1 <= it <= last_mirage

pub table Weather | title: Str | layers_aloft: Int | forecast: Str {
  noon            | "Noon"     | 0                 | "One hot layer lies on the sand."
  dusk            | "Dusk"     | 1                 | "Hot sand, and one warm or cool layer above it."
  dawn            | "Dawn"     | 2                 | "Warm sand, then a warm and a cool layer, in either order."
}

// A challenge's layers may be of any warmth, so its forecast only counts them.
pub table challenge_forecast(weather: Weather) -> Str {
  :noon => "There is one layer."
  :dusk => "There are two layers."
  :dawn => "There are three layers."
}

pub fn weather_of(number: MirageNumber) -> Weather { Weather.all[(number - 1) % Weather.all.size] }

// The right number of layers, but with no warmth in them. The player's model starts like this.
pub fn Weather.blank_air(self) -> Air {
  var layers: List<Layer> = [Layer { kind: :ground, level: 8, warmth: 0 }]
  for i in 0..@layers_aloft {
    layers.push(Layer { kind: :aloft, level: 20 + 12 * i, warmth: 0 })
  }

  Air { layers }
}
