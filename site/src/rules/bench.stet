// All that's set in the workshop, and the address that holds it.
import ./air { Air, LayerKind, Layer }
import ./design { Design, Height }
import ./footings { Footing }
import ./landmark { Landmark, Placed }
import ./light { Distance, Eye, first_eye, km }
import ./pole { first_pole_site }
import ./scene { Scene }
import ./towers { Tower }

// `pole_site` is where the pole stands, or where it would if it were out.
pub data Bench {
  design: Design,
  eye: Eye = first_eye,
  pole_site: Distance = first_pole_site,
  is_pole_out: Bool = false,
}

pub const opening = Bench {
  design: Design {
    air: Air { layers: [Layer { kind: :ground, level: 10, warmth: 20 }] },
    truth: Placed {
      landmark: Landmark { tower: :pagoda, footing: :elephant, height: 25 },
      distance: 9,
    },
  },
}

pub fn Bench.scene(self) -> Scene {
  // A scene has one air, so the pole and the landmark are both seen through the design's.
  claim result.air == @design.air and result.subject == @design.truth
  claim if @is_pole_out { result.pole == @pole_site } else { result.pole is none }

  pole: Distance? = if @is_pole_out { @pole_site } else { none }
  Scene { air: @design.air, subject: @design.truth, pole }
}

pub fn Bench.scene_without_layers(self) -> Scene {
  claim result.air.layers.is_empty()
  claim result.subject == @design.truth and result.pole == @scene().pole

  Scene { ..@scene(), air: Air { layers: [] } }
}

// Levels are in meters here, and distances in kilometers, as they are on the page.
pub fn Bench.address(self) -> Href {
  (layers, landmark) = (@design.air.layers, @design.truth.landmark)
  air = layers.map(layer => "{layer.warmth}_{layer.meters()}").join("_")
  pole = if @is_pole_out { "out" } else { "in" }
  "?workshop={air}&tower={landmark.tower.name}&footing={landmark.footing.name}&height={landmark.height}&km={km(@design.truth.distance)}&eye={@eye}&site={km(@pole_site)}&pole={pole}"
}

const other_settings: List<Text> = ["tower", "footing", "height", "km", "eye", "site", "pole"]

// This undoes `address`, and is none if a setting is missing or out of range. An address with no
// settings at all is the opening scene's.
pub fn bench_at(query: fn(Str) -> Text?) -> Bench? {
  if query("workshop") == "" and other_settings.all(name => query(name) is none) { return opening }
  landmark = Landmark {
    tower: try Tower.from_name(try query("tower")),
    footing: try Footing.from_name(try query("footing")),
    height: try query("height")?.to_int(),
  }

  truth = Placed { landmark, distance: try Distance.of(try in_halves(try query("km"))) }
  pole = try query("pole")
  if pole is not ("in" | "out") { return none }
  Bench {
    design: try Design.checked(try air_in(try query("workshop")), truth),
    eye: try Eye.of(try query("eye")?.to_int()),
    pole_site: try Distance.of(try in_halves(try query("site"))),
    is_pole_out: pole == "out",
  }
}

fn air_in(text: Str) -> Air? {
  var layers = List<Layer>()
  for pair in text.split('_').list().chunks(2) {
    [warmth, meters] = pair else return none
    kind = if layers.is_empty() { LayerKind.ground } else { :aloft }
    layers.push(try Layer.checked(kind, try in_halves(meters), try warmth.to_int()))
  }

  Air { layers }
}

// This is none unless the number is a whole one, or ends in a half.
fn in_halves(text: Str) -> Int? {
  doubled = 2.0 * (try text.to_float())
  if doubled == doubled.round() { doubled.to_int() } else { none }
}
