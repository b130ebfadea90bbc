// A challenge's link and its saved progress have only its code, so each design has to keep its code
// and its lineup. If this test fails, undo the change that caused it, and leave the record alone.
import ./challenge { set_challenge }
import ./code { Code, code_of }
import ./design { Design }
import ./light { km }

// Each line has a code, its layers from the ground up, its tower, and its lineup in order. A star
// marks the truth.
const record: Str = embed "challenges.txt"

fn line_for(made: Design) -> Text? {
  mirage = set_challenge(made) catch _ { return none }
  layers = mirage.air.layers.map(layer => "{layer.kind.name} {layer.warmth}° {layer.meters()}m")
  lineup = mirage.lineup.map(entry => {
    star = if entry == mirage.truth { "*" } else { "" }
    "{star}{entry.landmark.footing.name} {entry.landmark.height}m {km(entry.distance)}km"
  })

  tower = mirage.truth.landmark.tower.name
  "{code_of(made).text} | {layers.join(", ")} | {tower} | {lineup.join(", ")}"
}

test "each recorded code means the challenge that it always has" {
  set_time_limit(3m)
  lines = record.lines()
  expect lines.size == 100
  for line in lines {
    made = Code { text: line.cut(' ').0 }.design() else panic("it's no longer a code")
    expect line_for(made) == line
  }
}
