// Names the kind of mirage that's seen from a height, by the rows on which landmarks are compared.
import ./air { Air }
import ./landmark { Placed }
import ./light { Eye, every_eye, highest_eye, lowest_eye }
import ./likeness { Viewpoint }
import ./scene { Scene }

pub table MirageKind | title: Str {
  out_of_sight       | "Out of sight"
  no_mirage          | "No mirage"
  inferior           | "Inferior mirage"
  superior           | "Superior mirage"
  fata_morgana       | "Fata Morgana"
}

// Which way up the landmark is in two neighboring rows, unless either row's ray misses it.
type Pair = upright | inverted | missed

// This takes what the telescope is given at each height, so one that's capped has no mark.
pub fn marks_for(scenes: [Scene?]) -> List<MirageKind?> {
  require scenes.size == highest_eye

  every_eye.map(eye => {
    shown = try scenes[eye - lowest_eye]
    kind_seen(shown.air, eye, try shown.subject)
  })
}

fn kind_seen(air: Air, eye: Eye, placed: Placed) -> MirageKind {
  viewpoint = Viewpoint(air, eye)
  if viewpoint.picture(placed).is_blank() { return :out_of_sight }
  landings = viewpoint.rays.map(ray => ray.height_at(placed.distance))
  kind_of(pairs_of(landings, F64(placed.landmark.height)))
}

// The rows and their pairs both run from the top of the picture down.
fn pairs_of(landings: [F64?], top: F64) -> List<Pair> {
  var pairs = List<Pair>()
  for row in 1..landings.size {
    pairs.push(match (landings[row - 1], landings[row]) {
      (some(upper), some(lower)) if upper <= top and lower <= top => {
        if upper < lower { :inverted } else { :upright }
      }
      else => :missed
    })
  }

  pairs
}

fn kind_of(pairs: [Pair]) -> MirageKind {
  first = pairs.find(:inverted) else return :no_mirage
  length = pairs[first..].find_where(pair => pair != :inverted) else return :inferior
  below = pairs[first + length..]
  if below.has(:inverted) { return :fata_morgana }
  if below.has(:upright) { :superior } else { :inferior }
}
