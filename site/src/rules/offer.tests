import ./challenge { outcome_of }
import ./samples { drawn_design, pagoda_design, sand_at }

test "the nearest height that would do is offered, and the taller on a tie" {
  set_time_limit(2m)
  offers = [10, 40, 21, 20].map(height => objection_to(pagoda_design(height: height))?.offer)
  expect offers == [17, 31, 24, 18]
  expect objection_to(pagoda_design(height: 18)) is none
  expect objection_to(pagoda_design(air: sand_at(0)))
    == Objection { why: :footing_shows, offer: none }
}

test "the offer is what trying each height in turn would give" {
  set_time_limit(3m)
  design = drawn_design(each(0..12))
  own = design.truth.landmark.height
  var best: Int? = none
  for height in 10..=40 {
    if outcome_of(design.with_height(height)) is not none { continue }
    if best is some(rival) and (rival - own).abs() < (height - own).abs() { continue }
    best = height
  }

  expect objection_to(design) == outcome_of(design).map(why => Objection { why, offer: best })
}
