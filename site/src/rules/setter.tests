import ./weather { last_mirage }

test "every mirage can be set, and no place in the lineup is a good bet" {
  set_time_limit(5m)
  var wins = List.filled(6, 0), distances = Set<Int>()
  for number in 1..=last_mirage {
    mirage = set_puzzle(number)
    expect Set.of(mirage.lineup.map(entry => entry.landmark)).size == 6

    // The player's model has the same layers to fit, so it can be made exactly right.
    blank = weather_of(number).blank_air()
    expect mirage.air.layers.map(layer => layer.kind) == blank.layers.map(layer => layer.kind)
    wins[mirage.lineup.find(mirage.truth) else panic("the truth is there")] += 1
    distances.add(mirage.truth.distance)
  }

  expect wins.all(count => 30 <= count <= 70)
  expect distances.size == farthest - nearest + 1
}

test "a number always gives the same puzzle" { expect set_puzzle(7) == set_puzzle(7) }
