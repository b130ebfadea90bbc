// Air, landmarks and saved text that several files' tests share.
import random
import ./air { Air, Layer }
import ./design { Design, Height }
import ./footings { Footing }
import ./landmark { Landmark, Placed }
import ./light { Distance, km }
import ./puzzle { Puzzle }
import ./towers { Tower }

pub fn still_air() -> Air { Air { layers: [] } }

// The sand is this many degrees warmer than the air from 5 m up. Any layer aloft is 10 m up.
pub fn sand_at(warmth: Int, warmth_aloft: Int? = none) -> Air {
  var layers: List<Layer> = [Layer { kind: :ground, level: 10, warmth }]
  if warmth_aloft is some(degrees) {
    layers.push(Layer { kind: :aloft, level: 20, warmth: degrees })
  }

  Air { layers }
}

pub fn hot_sand() -> Air { sand_at(20) }

// One layer, from 8 m to 16 m.
pub fn aloft(warmth: Int) -> Air { Air { layers: [Layer { kind: :aloft, level: 24, warmth }] } }

// The air of mirage 300, whose truth is a 32 m windmill on a ship, 5.5 km away.
pub fn dawn_air() -> Air {
  Air {
    layers: [
      Layer { kind: :ground, level: 10, warmth: 24 },
      Layer { kind: :aloft, level: 14, warmth: -3 },
      Layer { kind: :aloft, level: 28, warmth: 4 },
    ],
  }
}

pub fn lighthouse(footing: Footing, height: Int = 24, distance: Distance = 9) -> Placed {
  Placed { landmark: Landmark { tower: :lighthouse, footing, height }, distance }
}

// With the defaults, this is the workshop's opening scene.
pub fn pagoda_design(height: Height = 25, air: Air = hot_sand()) -> Design {
  landmark = Landmark { tower: :pagoda, footing: :elephant, height }
  Design { air, truth: Placed { landmark, distance: 9 } }
}

// No numbered dawn is like this one, since it has no cool layer.
pub fn warm_dawn() -> Air {
  Air {
    layers: hot_sand().layers + [
      Layer { kind: :aloft, level: 20, warmth: 2 },
      Layer { kind: :aloft, level: 32, warmth: 3 },
    ],
  }
}

// These are the links of the opening scene, and of the same in that dawn.
pub const noon_link = "/?challenge=qv4ymkvfo433xhh"
pub const dawn_link = "/?challenge=wpddy2fp3isgozt"

// A pagoda of this height in this air shows the kind of mirage in `title`, from `eye`.
pub data KindSample { title: Text, air: Text, height: Int, eye: Int }

pub const kind_samples: List<KindSample> = [
  KindSample { title: "Out of sight", air: "20_5", height: 10, eye: 1 },
  KindSample { title: "No mirage", air: "0_5", height: 25, eye: 2 },
  KindSample { title: "Inferior mirage", air: "20_5", height: 25, eye: 2 },
  KindSample { title: "Superior mirage", air: "0_5_4_10", height: 25, eye: 5 },
  KindSample { title: "Fata Morgana", air: "20_5_2_10_3_16", height: 25, eye: 6 },
]

pub fn address_of(sample: KindSample, eye: Int, pole: Str) -> Text {
  landmark = "tower=pagoda&footing=elephant&height={sample.height}&km=4.5"
  "/?workshop={sample.air}&{landmark}&eye={eye}&site=4&pole={pole}"
}

// Every setting is drawn evenly from all that the workshop allows.
pub fn drawn_design(seed: Int) -> Design {
  var rng = random.new(seed)
  var layers: List<Layer> = [
    Layer { kind: :ground, level: 4 + rng.below(13), warmth: rng.below(27) },
  ]
  for _ in 0..rng.below(3) {
    layers.push(Layer { kind: :aloft, level: 12 + rng.below(25), warmth: rng.below(13) - 6 })
  }

  (tower, footing) = (Tower.all[rng.below(6)], Footing.all[rng.below(8)])
  landmark = Landmark { tower, footing, height: 10 + rng.below(31) }
  Design { air: Air { layers }, truth: Placed { landmark, distance: 6 + rng.below(7) } }
}

// A puzzle as mirages.txt and challenges.txt record it, after its name. That's its layers from the
// ground up, its tower, and its lineup in order. A star marks the truth.
pub fn recorded_line(name: Str, puzzle: Puzzle) -> Text {
  layers = puzzle.air.layers.map(layer => "{layer.kind.name} {layer.warmth}° {layer.meters()}m")
  towers = Tower.all.filter(tower => puzzle.lineup.any(entry => entry.landmark.tower == tower))
  lineup = puzzle.lineup.map(entry => {
    star = if entry == puzzle.truth { "*" } else { "" }
    "{star}{entry.landmark.footing.name} {entry.landmark.height}m {km(entry.distance)}km"
  })

  tower_names = towers.map(tower => tower.name)
  "{name} | {layers.join(", ")} | {tower_names.join(", ")} | {lineup.join(", ")}"
}

// The journal's entry for a mirage that has been answered, with every field filled in.
pub fn saved_survey(number: Int) -> Text {
  aloft_layers = `,{"kind":"aloft","level":20,"warmth":-3}`.repeat((number - 1) % 3)
  layers = `[{"kind":"ground","level":8,"warmth":21}` + aloft_layers + "]"
  placed = `{"landmark":{"tower":"windmill","footing":"mesa","height":28},"distance":11}`
  `[NUMBER,{"looks":[2,9],"pole":8,"model":{"layers":LAYERS},"verdict":VERDICT}]`
    .replace("VERDICT", `{"guess":PLACED,"truth":PLACED,"air_miss":26}`)
    .replace("PLACED", placed)
    .replace("LAYERS", layers)
    .replace("NUMBER", "{number}")
}

pub fn saved_trial(number: Int) -> Text {
  pick = `{"tower":"windmill","footing":"mesa","height":28}`
  `[NUMBER,{"pick":PICK,"distance":7,"pole_site":9}]`
    .replace("PICK", pick)
    .replace("NUMBER", "{number}")
}

pub fn saved_text(surveys: [Text], trials: [Text], latest: Str = "1") -> Text {
  `{"surveys":[SURVEYS],"trials":[TRIALS],"latest":LATEST}`
    .replace("SURVEYS", surveys.join(","))
    .replace("TRIALS", trials.join(","))
    .replace("LATEST", latest)
}

// A copy of the entry for each field in it, at any depth, with `junk` as that field's value.
pub fn with_each_field_as(entry: Str, junk: Str) -> List<Text> {
  var copies = List<Text>()
  for colon in 0..entry.size {
    if entry[colon] != ':' { continue }
    var end = colon + 1, depth = 0
    while depth > 0 or entry[end] is not (',' | '}') {
      if entry[end] is '[' | '{' { depth += 1 }
      if entry[end] is ']' | '}' { depth -= 1 }
      end += 1
    }

    copies.push("{entry[..colon + 1]}{junk}{entry[end..]}")
  }

  copies
}
