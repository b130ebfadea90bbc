// Sets the puzzles. This file only proposes them, and `Puzzle.checked` decides.
//
// It draws only by `below`, `float` and `sample`, which Stet keeps the same in every release.
import random { Rng }
import ./air { Air, Layer }
import ./footings { Footing }
import ./landmark { Landmark, Placed }
import ./light { Distance, Eye, farthest, first_eye, follow, km, nearest }
import ./likeness { Viewpoint, difference }
import ./puzzle { Puzzle, least_for_unlike, most_for_alike }
import ./scene { row_angles }
import ./towers { Tower }
import ./weather { MirageNumber, Weather, weather_of }

// The lineup has three footings in each of two sizes. So seeing the footing isn't enough to win,
// and nothing about the lineup itself points to the truth.
pub fn set_puzzle(number: MirageNumber) -> Puzzle {
  var rng = random.new(number)
  tower = Tower.all[(number + number / Tower.all.size) % Tower.all.size]
  footings = rng.sample(Footing.all, 3)
  loop {
    air = random_air(edit rng, weather_of(number))
    one = random_size(edit rng, tower, footings[0])
    if not stands_on_its_reflection(air, one) { continue }
    others = lookalikes(air, one)
    if others.is_empty() { continue }
    other = others[rng.below(others.size)]
    lineup = [one, other].sorted_by(size => size.landmark.height).flat_map(size => {
      footings.map(footing => Placed { ..size, landmark: Landmark { ..size.landmark, footing } })
    })

    puzzle = Puzzle.checked(air, lineup, lineup[rng.below(lineup.size)]) else continue
    if is_every_decoy_given_away(puzzle) { return puzzle }
  }
}

// With only three looks to spend, a decoy that few heights give away would come down to luck.
fn is_every_decoy_given_away(puzzle: Puzzle) -> Bool {
  spread: List<Eye> = [16, 11, 6]
  puzzle.lineup.filter(entry => entry != puzzle.truth).all(decoy => {
    spread.any(eye => difference(puzzle.air, eye, puzzle.truth, decoy) >= least_for_unlike)
  })
}

fn between(edit rng: Rng, low: Int, high: Int) -> Int { low + rng.below(high - low + 1) }

fn random_air(edit rng: Rng, weather: Weather) -> Air {
  ground = Layer {
    kind: :ground,
    level: between(edit rng, 7, 13),
    warmth: between(edit rng, 15, 25),
  }

  sign = if rng.float() < 0.5 { 1 } else { -1 }
  above: List<Layer> = match weather {
    :noon => []
    :dusk => [random_aloft(edit rng, 16, 28, sign)]
    :dawn => [random_aloft(edit rng, 14, 20, sign), random_aloft(edit rng, 28, 34, -sign)]
  }

  Air { layers: [ground] + above }
}

fn random_aloft(edit rng: Rng, lowest: Int, highest: Int, sign: Int) -> Layer {
  Layer {
    kind: :aloft,
    level: between(edit rng, lowest, highest),
    warmth: sign * between(edit rng, 2, 4),
  }
}

// A landmark that fills about a third of the telescope's height.
fn random_size(edit rng: Rng, tower: Tower, footing: Footing) -> Placed {
  distance: Distance = between(edit rng, nearest, farthest)
  height = (km(distance) * (4.2 + 1.8 * rng.float())).round().to_int_clamped()
  Placed { landmark: Landmark { tower, footing, height }, distance }
}

// Whether the first look shows none of the footing, and most of the tower a second time below.
fn stands_on_its_reflection(air: Air, placed: Placed) -> Bool {
  shares = row_angles(80).filter_map(angle => {
    height = try follow(air, F64(first_eye), angle).height_at(placed.distance)
    some(height / F64(placed.landmark.height))
  })

  (some(fold), some(tip)) = (shares.min(), shares.last()) else return false
  0.43 <= fold <= 0.56 and tip >= 0.8
}

// The same landmark at other heights and distances, where it looks alike at first.
fn lookalikes(air: Air, placed: Placed) -> List<Placed> {
  viewpoint = Viewpoint(air, first_eye)
  original = viewpoint.picture(placed)
  var found = List<Placed>()
  for distance in nearest..=farthest {
    in_proportion = placed.landmark.height * distance / placed.distance
    for height in in_proportion..=in_proportion + 2 {
      if distance == placed.distance or height == placed.landmark.height { continue }
      other = Placed { landmark: Landmark { ..placed.landmark, height }, distance }
      if original.difference(viewpoint.picture(other)) <= most_for_alike { found.push(other) }
    }
  }

  found.filter(other => stands_on_its_reflection(air, other))
}
