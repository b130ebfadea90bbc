// Sets a player's design as a puzzle, or says why it can't be one.
//
// A link has only the design, so the lineup that's chosen for one must never change. This draws
// only by `shuffle`, which Stet keeps the same in every release.
import random
import ./design { Design, Height, every_height }
import ./footings { Footing }
import ./landmark { Placed }
import ./light { Eye, every_distance, every_eye, first_eye }
import ./likeness { Album }
import ./puzzle { Puzzle, least_for_unlike, most_for_alike }

pub type Refusal = out_of_sight | footing_shows | no_fair_lineup

// The highest look is the likeliest to settle it, so these go downward.
const spread_eyes: List<Eye> = [16, 11, 6]
const other_eyes: List<Eye> = every_eye.reversed().filter(eye => eye != first_eye)

pub fn set_challenge(made: Design) -> Puzzle {
  var album = Album(made.air)
  lineup = lineup_for(edit album, made)
  Puzzle.checked(made.air, lineup, made.truth) else panic("each entry was found to be fair")
}

// `offer` is the nearest height that would be accepted, and the taller of two that are as near.
pub data Objection { why: Refusal, offer: Height? }

// This is none if the design would be accepted.
pub fn objection_to(made: Design) -> Objection? {
  // Every height is compared with the same sizes, so each of those is only drawn once.
  var album = Album(made.air)
  for size in every_size(made.truth) { album.keep(first_eye, size) }
  why = try refusal_of(edit album, made)
  own = made.truth.landmark.height
  for height in every_height.sorted_by(height => ((height - own).abs(), -height)) {
    if refusal_of(edit album, made.with_height(height)) is none {
      return Objection { why, offer: height }
    }
  }

  Objection { why, offer: none }
}

fn refusal_of(edit album: Album, made: Design) -> Refusal? {
  _ = lineup_for(edit album, made) catch why { return why }
  none
}

fn lineup_for(edit album: Album, made: Design) -> List<Placed> {
  truth = made.truth
  album.keep(first_eye, truth)
  if album.picture(first_eye, truth).is_blank() { fail Refusal.out_of_sight }
  var footings = Footing.all.filter(footing => {
    footing != truth.landmark.footing and resembles(album, truth, truth.on(footing))
  })

  if footings.size < 2 { fail Refusal.footing_shows }
  var sizes = every_size(truth).filter(size => {
    size.landmark.height != truth.landmark.height
      and size.distance != truth.distance
      and resembles(album, truth, size)
  })

  // The choice is left to chance, so that nothing about the lineup itself points to the truth.
  var rng = random.new(made.seed())
  rng.shuffle(edit sizes)
  rng.shuffle(edit footings)
  if sizes.is_empty() { fail Refusal.no_fair_lineup }
  for eye in every_eye { album.keep(eye, truth) }
  (other, one, another) = first_fair(album, truth, sizes, footings) else fail Refusal.no_fair_lineup
  var row: List<Footing> = [truth.landmark.footing, one, another]
  rng.shuffle(edit row)
  (short, tall) = if truth.landmark.height < other.landmark.height {
    (truth, other)
  } else {
    (other, truth)
  }

  row.map(footing => short.on(footing)) + row.map(footing => tall.on(footing))
}

// The same landmark at each height and distance.
fn every_size(placed: Placed) -> List<Placed> {
  every_height.flat_map(height => every_distance.map(distance => placed.resized(height, distance)))
}

// The first of these sizes that makes a fair lineup, and the first two footings that it takes.
fn first_fair(
  album: Album,
  truth: Placed,
  sizes: [Placed],
  footings: [Footing],
) -> (Placed, Footing, Footing)? {
  if not is_fair_elsewhere(album, truth, truth) { return none }
  for size in sizes {
    if not is_fair_decoy(album, truth, size) { continue }
    var first: Footing? = none
    for footing in footings {
      if not is_fair_decoy(album, truth, size.on(footing)) { continue }
      if not is_fair_decoy(album, truth, truth.on(footing)) { continue }
      if first is some(one) { return (size, one, footing) }
      first = footing
    }
  }

  none
}

fn is_fair_decoy(album: Album, truth: Placed, decoy: Placed) -> Bool {
  resembles(album, truth, decoy)
    and differs_from_any(album, truth, decoy, spread_eyes)
    and is_fair_elsewhere(album, truth, decoy)
}

// Whether some look would rule this entry out at each of the distances that aren't its own.
fn is_fair_elsewhere(album: Album, truth: Placed, entry: Placed) -> Bool {
  every_distance.all(distance => {
    distance == entry.distance
      or differs_from_any(album, truth, Placed { ..entry, distance }, other_eyes)
  })
}

fn resembles(album: Album, truth: Placed, other: Placed) -> Bool {
  album.difference(first_eye, truth, other) <= most_for_alike
}

fn differs_from_any(album: Album, truth: Placed, other: Placed, eyes: [Eye]) -> Bool {
  eyes.any(eye => album.difference(eye, truth, other) >= least_for_unlike)
}
