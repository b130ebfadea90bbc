import ./samples { hot_sand, lighthouse }
import ./weather { Weather }

fn ship_puzzle() -> Puzzle {
  ship = lighthouse(:ship)
  Puzzle.checked(hot_sand(), [ship, lighthouse(:elephant)], ship) else panic("it's fair")
}

test "there are three looks to spend, and a repeated one is free" {
  var survey = Survey(Weather.noon.blank_air())
  for eye in [2, 5, 5, 9, 16, 12] { survey.look(eye) }
  expect survey.looks == [2, 5, 9, 16]
  expect survey.telescope(ship_puzzle(), 9) is not none
  expect survey.telescope(ship_puzzle(), 12) is none
}

test "each star is earned by itself" {
  (is_ship, is_there, is_fitted) = (each(true, false), each(true, false), each(true, false))
  var survey = Survey(Weather.noon.blank_air())
  if is_fitted { survey.move_layer(0, 5.0, 19.0) }
  guess =
    lighthouse(if is_ship { :ship } else { :elephant }, distance: if is_there { 9 } else { 10 })
  survey.answer(ship_puzzle(), guess)
  verdict = survey.verdict else panic("it was answered")
  expect verdict.names_landmark() == is_ship and verdict.names_distance() == is_there
  expect verdict.fits_air() == is_fitted
  expect verdict.stars() == Int(is_ship) + Int(is_there) + Int(is_fitted)
}

test "nothing can be changed after the answer" {
  var survey = Survey(Weather.noon.blank_air())
  survey.answer(ship_puzzle(), lighthouse(:elephant))
  answered = copy survey
  survey.look(9)
  survey.send_pole(8)
  survey.move_layer(0, 5.0, 20.0)
  survey.answer(ship_puzzle(), lighthouse(:ship))
  expect survey == answered
}
