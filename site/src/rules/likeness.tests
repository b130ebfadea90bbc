import ./samples { hot_sand, lighthouse, still_air }

test "a landmark doesn't differ from itself" {
  expect difference(hot_sand(), each(1, 9), lighthouse(:ship), lighthouse(:ship)) == 0
}

test "two footings look the same while the mirage hides them, and not from above it" {
  (ship, elephant) = (lighthouse(:ship), lighthouse(:elephant))
  expect difference(hot_sand(), 2, ship, elephant) == 0
  expect difference(hot_sand(), 14, ship, elephant) > 60
  expect difference(still_air(), 2, ship, elephant) > 60
}

test "a taller landmark that's farther off passes for a nearer one, until the eye rises" {
  (near, far) = (lighthouse(:ship), lighthouse(:ship, height: 27, distance: 10))
  expect difference(hot_sand(), 2, near, far) < 20
  expect difference(hot_sand(), 16, near, far) > 50
}

test "the empty sky round two landmarks doesn't make them more alike" {
  one = Picture { cells: [none, none, :red, :red, :red, none] }
  other = Picture { cells: [none, none, :red, :ink, none, :red] }
  expect one.difference(other) == 75 and other.difference(one) == 75
}
