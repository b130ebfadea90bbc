// Tells the maker of a refused design why, and which height would be accepted in its place.
import ./challenge { Refusal, lineup_for }
import ./design { Design, Height, shortest, tallest }
import ./fairness { is_better, reason_against, would_do }
import ./light { first_eye }
import ./likeness { Album }
import ./search { every_size }

// `offer` is the nearest height that would be accepted, and the taller of two that are as near.
pub data Objection { why: Refusal, offer: Height? }

// This is none if the design would be accepted.
pub fn objection_to(design: Design) -> Objection? {
  claim result?.why == reason_against(design)
  claim if result?.offer is some(height) { would_do(design, height) }
  claim if result is some(found) {
    every rival: Height {
      not would_do(design, rival)
        or found.offer is some(height) and not is_better(design, rival, height)
    }
  }

  // Every height is compared with the same sizes, so each of those is only drawn once.
  var album = Album(design.air)
  for size in every_size(design.truth) { album.keep(first_eye, size) }
  why = try reason_against_in(edit album, design)
  own = design.truth.landmark.height
  for gap in 0..=tallest - shortest {
    invariant every tried: Height { (tried - own).abs() >= gap or not would_do(design, tried) }

    if height_that_would_do(edit album, design, own + gap) is some(height) {
      return Objection { why, offer: height }
    }

    if height_that_would_do(edit album, design, own - gap) is some(height) {
      return Objection { why, offer: height }
    }
  }

  Objection { why, offer: none }
}

fn height_that_would_do(edit album: Album, design: Design, meters: Int) -> Height? {
  proved require album.air == design.air
  claim album.air == design.air
  claim if result is some(height) { height == meters and would_do(design, height) }
  claim if result is none and 10 <= meters <= 40 { not would_do(design, meters) }

  height = try Height.of(meters)
  if reason_against_in(edit album, design.with_height(height)) is none { height } else { none }
}

fn reason_against_in(edit album: Album, design: Design) -> Refusal? {
  proved require album.air == design.air
  claim album.air == design.air and result == reason_against(design)

  _ = lineup_for(edit album, design) catch why { return why }
  none
}
