import ./fit { readings }
import ./light { Eye, every_eye }
import ./likeness { difference }
import ./verdict { judge }
import ./weather { last_mirage }

const spread_looks: List<Eye> = [16, 11, 6]

test "every mirage can be set, and no place in the lineup is a good bet" {
  set_time_limit(5m)
  var wins = List.filled(6, 0), distances = Set<Int>()
  for number in 1..=last_mirage {
    puzzle = set_puzzle(number)
    expect Set.of(puzzle.lineup.map(entry => entry.landmark)).size == 6

    // The player's model has the same layers to fit, so it can be made exactly right.
    blank = weather_of(number).blank_air()
    expect puzzle.air.layers.map(layer => layer.kind) == blank.layers.map(layer => layer.kind)
    expect stands_on_its_reflection(puzzle.air, puzzle.truth)

    // The star for the air can be earned, and isn't given for leaving the model alone.
    expect judge(puzzle, puzzle.air, puzzle.truth).fits_air()
    expect not judge(puzzle, blank, puzzle.truth).fits_air()

    // With none of the pole in sight, any model would seem to miss by nothing.
    for eye in every_eye {
      expect not readings(puzzle.air, F64(eye), farthest).is_empty()
    }

    // Three looks that are spread out are enough to tell every decoy from the truth.
    for decoy in puzzle.lineup.filter(entry => entry != puzzle.truth) {
      expect spread_looks.any(eye => difference(puzzle.air, eye, puzzle.truth, decoy) >= 45)
    }

    wins[puzzle.lineup.find(puzzle.truth) else panic("the truth is there")] += 1
    distances.add(puzzle.truth.distance)
  }

  expect wins.all(count => 30 <= count <= 70)
  expect distances.size == farthest - nearest + 1
}
