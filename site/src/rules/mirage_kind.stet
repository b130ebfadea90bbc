// Names the kind of mirage that's seen from a height, by the rows on which landmarks are compared.
import ./air { Air }
import ./landmark { Placed }
import ./light { Eye, every_eye, highest_eye, lowest_eye }
import ./likeness { Viewpoint, cells_covered }
import ./scene { Scene }

pub table MirageKind | title: Str {
  out_of_sight       | "Out of sight"
  no_mirage          | "No mirage"
  inferior           | "Inferior mirage"
  superior           | "Superior mirage"
  fata_morgana       | "Fata Morgana"
}

// Which way up the landmark is in two neighboring rows, unless either row's ray misses it.
type Pair = upright | inverted | missed

// This takes what the telescope is given at each height, so one that's capped has no mark.
pub fn marks_for(scenes: [Scene?]) -> List<MirageKind?> {
  require scenes.size == highest_eye
  claim result.size == 16

  // No mark tells of a height that the telescope won't show, and every other height has one.
  claim every eye: Eye {
    (result[eye - 1] is none) == (scenes[eye - 1]?.subject is none)
  }

  // A mark is the kind for that height, in the air and of the landmark that are shown there.
  claim every eye: Eye {
    if scenes[eye - 1] is some(shown) and shown.subject is some(placed) {
      result[eye - 1] == kind_seen(shown.air, eye, placed)
    }
  }

  every_eye.map(eye => {
    shown = try scenes[eye - lowest_eye]
    kind_seen(shown.air, eye, try shown.subject)
  })
}

fn kind_seen(air: Air, eye: Eye, placed: Placed) -> MirageKind {
  spec seen = Viewpoint(air, eye).picture(placed)
  claim (result == :out_of_sight) == (cells_covered(seen, seen) == 0)

  // Any other kind goes by where that picture's own rays land, at the landmark's distance.
  spec heights = Viewpoint(air, eye).rays.map(ray => ray.height_at(placed.distance))
  claim result == :out_of_sight or result == kind_of(pairs_of(heights, F64(placed.landmark.height)))

  viewpoint = Viewpoint(air, eye)
  if viewpoint.picture(placed).is_blank() { return :out_of_sight }
  landings = viewpoint.rays.map(ray => ray.height_at(placed.distance))
  kind_of(pairs_of(landings, F64(placed.landmark.height)))
}

// The rows and their pairs both run from the top of the picture down.
fn pairs_of(landings: [F64?], top: F64) -> List<Pair> {
  claim result.size == max(landings.size - 1, 0)
  claim every row, pair in result {
    if landings[row] is some(upper) and landings[row + 1] is some(lower) {
      counts = upper <= top and lower <= top
      (pair == :inverted) == (counts and upper < lower) and (pair == :missed) == not counts
    } else {
      pair == :missed
    }
  }

  var pairs = List<Pair>()
  for row in 1..landings.size {
    pairs.push(match (landings[row - 1], landings[row]) {
      (some(upper), some(lower)) if upper <= top and lower <= top => {
        if upper < lower { :inverted } else { :upright }
      }
      else => :missed
    })
  }

  pairs
}

// Each inverted image has just one pair at its top.
spec fn starts_image(pairs: [Pair], at: Int) -> Bool {
  pairs[at] == :inverted and (at == 0 or pairs[at - 1] != :inverted)
}

fn kind_of(pairs: [Pair]) -> MirageKind {
  spec has_two_images = any lower in 0..pairs.size {
    any upper in 0..lower { starts_image(pairs, upper) and starts_image(pairs, lower) }
  }

  spec has_upright_below = any lower in 0..pairs.size {
    any upper in 0..lower { pairs[upper] == :inverted and pairs[lower] == :upright }
  }

  claim result != :out_of_sight
  claim (result == :no_mirage) == not pairs.has(:inverted)
  claim (result == :fata_morgana) == has_two_images
  claim (result == :superior) == (has_upright_below and not has_two_images)

  first = pairs.find(:inverted) else return :no_mirage
  length = pairs[first..].find_where(pair => pair != :inverted) else return :inferior
  below = pairs[first + length..]
  if below.find(:inverted) is some(gap) {
    prove starts_image(pairs, first) and starts_image(pairs, first + length + gap)
    return :fata_morgana
  }

  if below.has(:upright) { :superior } else { :inferior }
}
