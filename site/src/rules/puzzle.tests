import ./air { Layer }
import ./samples { hot_sand, lighthouse, still_air }

test "a decoy whose footing is hidden at first makes a fair puzzle" {
  ship = lighthouse(:ship)
  expect Puzzle.checked(hot_sand(), [lighthouse(:elephant), ship], ship)?.truth == ship
}

test "the truth has to be in the lineup, once" {
  ship = lighthouse(:ship)
  expect Puzzle.checked(hot_sand(), [], ship) is none
  expect Puzzle.checked(hot_sand(), [lighthouse(:elephant)], ship) is none
  expect Puzzle.checked(hot_sand(), [ship, ship], ship) is none
}

test "a decoy that's plain to see at first is refused" {
  ship = lighthouse(:ship)
  expect Puzzle.checked(still_air(), [ship, lighthouse(:elephant)], ship) is none
}

test "a decoy that no height gives away is refused" {
  // These are so short that a deep layer hides them from every height.
  air = Air { layers: [Layer { kind: :ground, level: 16, warmth: 26 }] }
  ship = lighthouse(:ship, height: 2)
  expect Puzzle.checked(air, [ship, lighthouse(:fort, height: 2)], ship) is none
}
