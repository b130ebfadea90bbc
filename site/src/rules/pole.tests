import ./textbook

test "each stripe starts and ends where the textbook's does" {
  for quarters in 0..120 {
    height = F64(quarters) / 4.0
    expect textbook.pole_color(height) == "{stripe_at(height)?.color else textbook.white}"
  }

  expect stripe_at(-0.01) is none and stripe_at(30.0) is none
}
