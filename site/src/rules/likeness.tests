import ./samples { hot_sand, lighthouse, still_air }
import ./setter { set_puzzle }
import ./textbook

test "a landmark doesn't differ from itself" {
  expect difference(hot_sand(), each(1, 9), lighthouse(:ship), lighthouse(:ship)) == 0
}

test "two footings look the same while the mirage hides them, and not from above it" {
  (ship, elephant) = (lighthouse(:ship), lighthouse(:elephant))
  expect difference(hot_sand(), 2, ship, elephant) == 0
  expect difference(hot_sand(), 14, ship, elephant) > 60
  expect difference(still_air(), 2, ship, elephant) > 60
}

test "a taller landmark that's farther off passes for a nearer one, until the eye rises" {
  (near, far) = (lighthouse(:ship), lighthouse(:ship, height: 27, distance: 10))
  expect difference(hot_sand(), 2, near, far) < 20
  expect difference(hot_sand(), 16, near, far) > 50
}

test "the empty sky round two landmarks doesn't make them more alike" {
  one = Picture { cells: [none, none, :red, :red, :red, none] }
  other = Picture { cells: [none, none, :red, :ink, none, :red] }
  expect one.difference(other) == 75 and other.difference(one) == 75
}

test "a picture is 80 rows of 48 cells, each a fifth of a milliradian across" {
  placed = lighthouse(:elephant, height: 23, distance: 7)
  cells = Viewpoint(still_air(), 5).picture(placed).cells
  expect cells.size == 80 * 48
  for row in 0..80 {
    height = textbook.ray_height(still_air(), 5, 7.9 - 0.2 * F64(row), 3.5) else -1.0
    spans = slice(placed.landmark.shapes(), height)
    expected = List.filled_by(48, column => paint_at(spans, 3.5 * (0.2 * F64(column) - 4.7)))
    expect cells[48 * row..48 * (row + 1)] == expected
  }
}

test "the percentage is rounded down, so mirage 9 has a decoy with 20.8% of its cells different" {
  ninth = set_puzzle(9)
  viewpoint = Viewpoint(ninth.air, 2)
  truth = viewpoint.picture(ninth.truth)
  counts = ninth.lineup.map(entry => {
    decoy = viewpoint.picture(entry)
    pairs = List.filled_by(80 * 48, i => (truth.cells[i], decoy.cells[i]))
    changed = pairs.count(((one, other)) => one != other)
    (changed, pairs.count(pair => pair != (none, none)), truth.difference(decoy))
  })

  expect counts.has((49, 236, 20))
}
