import ./samples { aloft, dawn_air, hot_sand, still_air }
import ./textbook

test "light goes straight through still air" {
  height = follow(still_air(), 2.0, 3.0).height_at(8) else panic("it climbs")
  expect (height - 14.0).abs() < 0.000001
}

test "a ray ends where it meets the sand" {
  ray = follow(still_air(), 2.0, -1.01)
  expect ray.heights.size == 2 * steps_per_km
  expect ray.height_at(nearest) is none
}

// By Snell's law, 20 degrees can turn a ray of up to sqrt(2 * 0.9 * 20) = 6 milliradians.
test "hot sand is a mirror, up to the critical angle" {
  expect follow(hot_sand(), 8.0, -5.9).height_at_hills() is not none
  expect follow(hot_sand(), 8.0, -6.1).height_at_hills() is none
}

test "a ray turns where Snell's law says that it should" {
  angle = each(2.0, 3.0, 4.0, 5.0)
  lowest = follow(hot_sand(), 8.0, -angle).heights.min() else panic("it has a start")
  expect ((1.8 * hot_sand().warmth_at(lowest)).sqrt() - angle).abs() < 0.02
}

test "a warm layer turns a shallow ray back down" {
  ray = follow(aloft(5), 6.0, 2.0)
  expect ray.heights.all(height => height < 12.0)
  expect ray.height_at(farthest) is some(height) and height < 6.0
}

test "a cool layer traps the light inside it" {
  expect follow(aloft(-5), 12.0, each(-2.0, 2.0)).heights.all(height => 8.0 < height < 16.0)
}

test "rays land within 5 cm of the textbook's, from every height and at every distance" {
  (air, distance) = (each(hot_sand(), aloft(-6), dawn_air()), each(nearest..=farthest))
  for eye in every_eye {
    for row in 0..32 {
      angle = 7.75 - 0.5 * F64(row)
      height = follow(air, F64(eye), angle).height_at(distance)
      expected = textbook.ray_height(air, eye, angle, 0.5 * F64(distance))
      expect ((height else 0.0) - (expected else 0.0)).abs() < 0.05
    }
  }
}
