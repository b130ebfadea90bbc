import ./landmark { Landmark }
import ./pole { Stripe, stripe_at }
import ./samples { hot_sand, still_air }

// The stripes that show from the top of the picture down.
fn stripes_seen(air: Air, eye_height: F64) -> List<Stripe> {
  var seen = List<Stripe>()
  for angle in row_angles(400) {
    height = Scene { air, pole: 8 }.sightline(eye_height, angle).at_pole else continue
    if stripe_at(height) is some(stripe) and seen.last() != stripe { seen.push(stripe) }
  }

  seen
}

expect row_angles(4) == [6.0, 2.0, -2.0, -6.0]

test "in still air the whole pole shows, once" {
  expect stripes_seen(still_air(), 2.0) == Stripe.all.reversed()
}

// The steepest ray that the sand turns is 18 m up at 4 km, so the reflection ends at cyan.
test "hot sand hides the foot of the pole, and hangs the rest upside down below it" {
  upright: List<Stripe> = [:pink, :violet, :blue, :cyan, :green]
  expect stripes_seen(hot_sand(), 2.0) == upright + [:cyan]
}

test "a higher eye sees farther down the pole" {
  expect stripes_seen(hot_sand(), 12.0).has(:orange)
}

test "the pole and the landmark are each met at their own distance" {
  landmark = Landmark { tower: :pagoda, footing: :ship, height: 20 }
  scene = Scene { air: still_air(), subject: Placed { landmark, distance: 10 }, pole: 6 }
  line = scene.sightline(2.0, 2.5)
  expect line.at_subject == 14.5 and line.at_pole == 9.5
}
