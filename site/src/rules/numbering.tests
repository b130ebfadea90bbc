// Saved surveys and shared links have only a mirage's number, so each number has to go on meaning
// the same puzzle. If a test here fails, undo the change that caused it, and leave the record
// alone.
import codec
import sha256 { sha256 }
import ./footings { Footing }
import ./samples { recorded_line }
import ./setter { set_puzzle }
import ./shapes { Shape }
import ./towers { Tower }
import ./weather { MirageNumber, last_mirage, weather_of }

const record: Str = embed "mirages.txt"

test "each of the 300 numbers means the puzzle that it always has" {
  set_time_limit(5m)
  lines = record.lines()
  expect lines.size == 300 and last_mirage == 300
  for number in 1..=last_mirage {
    name = "{number} {weather_of(number).name}"
    expect recorded_line(name, set_puzzle(number)) == lines[number - 1]
  }
}

// Corners are rounded, since the last digits of a sine can differ from one machine to another.
fn fingerprint(shapes: [Shape]) -> Text {
  outlines = shapes.map(shape => {
    corners = shape.corners.map(((x, y)) => "{hundredths(x)},{hundredths(y)}")
    "{shape.paint.color} {corners.join(" ")}"
  })

  codec.hex(sha256(outlines.join("\n"))[..4])
}

fn hundredths(x: F64) -> Int { (100.0 * x).round().to_int_clamped() }

// The record only has their names, and a redrawn landmark would make a different puzzle.
test "each tower and footing looks as it always has" {
  expect Tower.all.map(tower => "{tower.title} {fingerprint(tower.shapes())}") == [
    "Watchtower a6cde248",
    "Lighthouse 4f472931",
    "Windmill 3927e6e8",
    "Domed turret c09811ee",
    "Pagoda 2bf07b58",
    "Clock tower af5be3f9",
  ]
  expect Footing.all.map(footing => "{footing.phrase} {fingerprint(footing.shapes())}") == [
    "on a mesa 3f4169a2",
    "on a ship 0c807427",
    "on a fort 3ce2d97e",
    "on a ziggurat 47268f2b",
    "on an aqueduct 49a6b3ab",
    "in an oasis ff520568",
    "on an elephant 82491f71",
    "on a tortoise ff39630c",
  ]
}
