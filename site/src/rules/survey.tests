import ./samples { hot_sand, lighthouse }
import ./weather { Weather }

fn ship_puzzle() -> Puzzle {
  ship = lighthouse(:ship)
  Puzzle.checked(hot_sand(), [ship, lighthouse(:elephant)], ship) else panic("it's fair")
}

test "there are three looks to spend, and a repeated one is free" {
  var notes = Survey(Weather.noon.blank_air())
  for eye in [2, 5, 5, 9, 16, 12] { notes.look(eye) }
  expect notes.looks == [2, 5, 9, 16]
  expect notes.telescope(ship_puzzle(), 9) is not none
  expect notes.telescope(ship_puzzle(), 12) is none
}

test "each star is earned by itself" {
  (is_ship, is_there, is_fitted) = (each(true, false), each(true, false), each(true, false))
  var notes = Survey(Weather.noon.blank_air())
  if is_fitted { notes.move_layer(0, 5.0, 19.0) }
  guess =
    lighthouse(if is_ship { :ship } else { :elephant }, distance: if is_there { 9 } else { 10 })
  notes.answer(ship_puzzle(), guess)
  outcome = notes.verdict else panic("it was answered")
  expect outcome.names_landmark() == is_ship and outcome.names_distance() == is_there
  expect outcome.fits_air() == is_fitted
  expect outcome.stars() == Int(is_ship) + Int(is_there) + Int(is_fitted)
}

test "nothing can be changed after the answer" {
  var notes = Survey(Weather.noon.blank_air())
  notes.answer(ship_puzzle(), lighthouse(:elephant))
  answered = copy notes
  notes.look(9)
  notes.send_pole(8)
  notes.move_layer(0, 5.0, 20.0)
  notes.answer(ship_puzzle(), lighthouse(:ship))
  expect notes == answered
}
