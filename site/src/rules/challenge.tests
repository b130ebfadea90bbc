import ./landmark { Landmark }
import ./light { Distance, Eye }
import ./likeness { difference }
import ./samples { drawn_design, pagoda_design, sand_at, warm_dawn }
import ./setter { set_puzzle }

fn heights_of(puzzle: Puzzle) -> List<Int> { puzzle.lineup.map(entry => entry.landmark.height) }

test "the opening scene is accepted, and so are two that are like it" {
  expect heights_of(set_challenge(pagoda_design())) == [25, 25, 25, 28, 28, 28]
  expect heights_of(set_challenge(pagoda_design(height: 24))) == [24, 24, 24, 27, 27, 27]
  expect heights_of(set_challenge(pagoda_design(air: warm_dawn()))) == [22, 22, 22, 25, 25, 25]
}

// A landmark that can't be seen has no fair lineup either, and nor has one whose footing shows.
test "a scene is refused for the first reason that applies" {
  expect set_challenge(pagoda_design(height: 10)) fails :out_of_sight
  expect set_challenge(pagoda_design(height: 40)) fails :footing_shows
  expect set_challenge(pagoda_design(height: 21)) fails :no_fair_lineup
  expect set_challenge(pagoda_design(air: sand_at(0))) fails :footing_shows
}

// This is README.md's rule for a lineup, apart from what `Puzzle.checked` sees to.
fn expect_fair(design: Design, puzzle: Puzzle) {
  expect puzzle.air == design.air and puzzle.truth == design.truth and puzzle.lineup.size == 6
  (short, tall) = (puzzle.lineup[0], puzzle.lineup[3])
  expect 10 <= short.landmark.height < tall.landmark.height <= 40
    and short.distance != tall.distance
  footings = puzzle.lineup[..3].map(entry => entry.landmark.footing)
  expect Set.of(footings).size == 3
  for i, entry in puzzle.lineup {
    size = if i < 3 { short } else { tall }
    landmark = Landmark {
      ..design.truth.landmark,
      footing: footings[i % 3],
      height: size.landmark.height,
    }

    expect entry == Placed { landmark, distance: size.distance }
    expect entry == design.truth or shows_from_spread(design, entry)
  }
}

fn shows_from_spread(design: Design, decoy: Placed) -> Bool {
  eyes: List<Eye> = [6, 11, 16]
  eyes.any(eye => difference(design.air, eye, design.truth, decoy) >= 45)
}

test "each of the 300 mirages is accepted, and nothing in the lineup is a good bet" {
  set_time_limit(5m)
  var by_place = List.filled(6, 0), by_footing = List.filled(3, 0)
  for number in 1..=300 {
    numbered = set_puzzle(number)
    design = Design { air: numbered.air, truth: numbered.truth }
    puzzle = set_challenge(design)
    expect_fair(design, puzzle)
    by_place[puzzle.lineup.find(design.truth) else panic("the truth is there")] += 1

    // Nor is the truth given away by being the first or the last of the footings on their list.
    rank = puzzle.lineup[..3].count(entry => {
      Int(entry.landmark.footing) < Int(design.truth.landmark.footing)
    })

    by_footing[rank] += 1
  }

  expect by_place.all(count => 30 <= count <= 70) and by_footing.all(count => 70 <= count <= 130)
}

fn variant_of(design: Design, footing: Footing, height: Int, distance: Distance) -> Placed {
  Placed { landmark: Landmark { tower: design.truth.landmark.tower, footing, height }, distance }
}

// A slow, plain search, which hands whole lineups to the numbered mirages' own check.
fn plain_refusal(design: Design) -> Refusal? {
  (air, truth) = (design.air, design.truth)
  (own, own_height) = (truth.landmark.footing, truth.landmark.height)

  // Only a blank picture is no different from that of a landmark with no height.
  if difference(air, 2, truth, variant_of(design, own, 0, 6)) == 0 { return :out_of_sight }
  alike = Footing.all.filter(footing => {
    difference(air, 2, truth, variant_of(design, footing, own_height, truth.distance)) <= 20
  })

  if alike.size < 3 { return :footing_shows }
  for height in 10..=40 {
    for distance in 6..=12 {
      if height == own_height or distance == truth.distance { continue }
      if difference(air, 2, truth, variant_of(design, own, height, distance)) > 20 { continue }
      for i, one in alike {
        for another in alike[..i] {
          if one == own or another == own { continue }
          lineup = [own, one, another].flat_map(footing => [
            variant_of(design, footing, own_height, truth.distance),
            variant_of(design, footing, height, distance),
          ])

          if not lineup[1..].all(decoy => shows_from_spread(design, decoy)) { continue }
          if Puzzle.checked(air, lineup, truth) is not none { return none }
        }
      }
    }
  }

  :no_fair_lineup
}

pub fn outcome_of(design: Design) -> Refusal? {
  puzzle = set_challenge(design) catch why { return why }
  expect_fair(design, puzzle)
  none
}

test "a scene is accepted just when a plain search finds it a lineup" {
  set_time_limit(5m)
  var outcomes = Map<Refusal?, Int>()
  for seed in 0..300 {
    design = drawn_design(seed)
    outcome = outcome_of(design)
    expect (seed, outcome) == (seed, plain_refusal(design))
    outcomes.get_or_insert(outcome, 0) += 1
  }

  expect outcomes.size == 4 and outcomes.all((_, count) => count >= 10)
}
