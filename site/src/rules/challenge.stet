// Sets a player's design as a puzzle, or says why it can't be one.
//
// A link has only the design, so the lineup that's chosen for one must never change. This draws
// only by `shuffle`, which Stet keeps the same in every release.
import random { Rng }
import ./design { Design, Height, every_height, shortest, tallest }
import ./fairness {
  can_be_decoy, can_be_placed, has_fair_lineup, is_alike, is_another_size, is_better,
  is_fair_choice, is_given_away, is_out_of_sight, reason_against, shows_its_footing, suits_both,
  would_do,
}
import ./footings { Footing }
import ./landmark { Placed }
import ./light {
  Distance, Eye, every_distance, every_eye, farthest, first_eye, highest_eye, lowest_eye, nearest,
}
import ./likeness { Album }
import ./puzzle { Puzzle, differs_somewhere, least_for_unlike, most_for_alike }

pub type Refusal = out_of_sight | footing_shows | no_fair_lineup

pub fn set_challenge(design: Design) -> Puzzle {
  claim if succeeds { result.air == design.air and result.truth == design.truth }
  claim if succeeds {
    every entry in result.lineup {
      entry == design.truth or is_given_away(design.air, design.truth, entry)
    }
  }

  claim if fails why { reason_against(design) == why } else { reason_against(design) is none }

  var album = Album(design.air)
  lineup = lineup_for(edit album, design)
  Puzzle.checked(design.air, lineup, design.truth) else panic("each entry was found to be fair")
}

// `offer` is the nearest height that would be accepted, and the taller of two that are as near.
pub data Objection { why: Refusal, offer: Height? }

// This is none if the design would be accepted.
pub fn objection_to(design: Design) -> Objection? {
  claim result?.why == reason_against(design)
  claim if result?.offer is some(height) { would_do(design, height) }
  claim if result is some(found) {
    every rival: Height {
      not would_do(design, rival)
        or found.offer is some(height) and not is_better(design, rival, height)
    }
  }

  // Every height is compared with the same sizes, so each of those is only drawn once.
  var album = Album(design.air)
  for size in every_size(design.truth) { album.keep(first_eye, size) }
  why = try refusal_of(edit album, design)
  own = design.truth.landmark.height
  for gap in 0..=tallest - shortest {
    invariant every tried: Height { (tried - own).abs() >= gap or not would_do(design, tried) }

    if accepted_at(edit album, design, own + gap) is some(height) {
      return Objection { why, offer: height }
    }

    if accepted_at(edit album, design, own - gap) is some(height) {
      return Objection { why, offer: height }
    }
  }

  Objection { why, offer: none }
}

fn accepted_at(edit album: Album, design: Design, meters: Int) -> Height? {
  proved require album.air == design.air
  claim album.air == design.air
  claim if result is some(height) { height == meters and would_do(design, height) }
  claim if result is none and 10 <= meters <= 40 { not would_do(design, meters) }

  height = try Height.of(meters)
  if refusal_of(edit album, design.with_height(height)) is none { height } else { none }
}

fn refusal_of(edit album: Album, design: Design) -> Refusal? {
  proved require album.air == design.air
  claim album.air == design.air and result == reason_against(design)

  _ = lineup_for(edit album, design) catch why { return why }
  none
}

fn lineup_for(edit album: Album, design: Design) -> List<Placed> {
  proved require album.air == design.air
  claim album.air == design.air
  claim if succeeds {
    every entry in result {
      entry == design.truth or is_given_away(design.air, design.truth, entry)
    }
  }

  claim if fails why { reason_against(design) == why } else { reason_against(design) is none }

  truth = design.truth
  album.keep(first_eye, truth)
  if is_blank_at_first(album, design) { fail Refusal.out_of_sight }
  var footings = footings_alike(album, design)
  if footings.size < 2 { fail Refusal.footing_shows }
  var sizes = sizes_alike(album, truth)

  // The choice is left to chance, so that nothing about the lineup itself points to the truth.
  var rng = random.new(design.seed())
  rng.shuffle(edit sizes)
  rng.shuffle(edit footings)
  if sizes.is_empty() { fail Refusal.no_fair_lineup }
  for eye in every_eye { album.keep(eye, truth) }
  (other, one, another) = first_fair(album, truth, sizes, footings) else fail Refusal.no_fair_lineup
  lay_out(edit rng, truth, other, one, another)
}

fn is_blank_at_first(album: Album, design: Design) -> Bool {
  proved require album.air == design.air
  claim result == is_out_of_sight(design)

  album.picture(first_eye, design.truth).is_blank()
}

// The other footings that pass for the true one at first.
fn footings_alike(album: Album, design: Design) -> List<Footing> {
  proved require album.air == design.air
  claim (result.size < 2) == shows_its_footing(design)
  claim every footing: Footing {
    result.has(footing)
      or footing == design.truth.landmark.footing
      or not is_alike(design.air, design.truth, design.truth.on(footing))
  }

  Footing.all.filter(footing => {
    footing != design.truth.landmark.footing
      and resembles(album, design.truth, design.truth.on(footing))
  })
}

// The same landmark at other heights and distances, where it passes for the truth at first.
fn sizes_alike(album: Album, truth: Placed) -> List<Placed> {
  claim every size in result { is_another_size(truth, size) }
  claim every size: Placed {
    result.has(size) or not is_another_size(truth, size) or not is_alike(album.air, truth, size)
  }

  every_size(truth).filter(size => {
    size.landmark.height != truth.landmark.height
      and size.distance != truth.distance
      and resembles(album, truth, size)
  })
}

// The shorter size comes first, and the footings are in no particular order.
fn lay_out(
  edit rng: Rng,
  truth: Placed,
  other: Placed,
  one: Footing,
  another: Footing,
) -> List<Placed> {
  spec own = truth.landmark.footing
  claim every entry in result {
    entry == truth.on(own)
      or entry == truth.on(one)
      or entry == truth.on(another)
      or entry == other.on(own)
      or entry == other.on(one)
      or entry == other.on(another)
  }

  var row: List<Footing> = [truth.landmark.footing, one, another]
  rng.shuffle(edit row)
  (short, tall) = if truth.landmark.height < other.landmark.height {
    (truth, other)
  } else {
    (other, truth)
  }

  row.map(footing => short.on(footing)) + row.map(footing => tall.on(footing))
}

// The same landmark at each height and distance.
fn every_size(placed: Placed) -> List<Placed> {
  claim every height: Height {
    every distance: Distance { result.has(placed.resized(height, distance)) }
  }

  claim every size in result {
    10 <= size.landmark.height <= 40 and size == placed.resized(size.landmark.height, size.distance)
  }

  every_height.flat_map(height => every_distance.map(distance => placed.resized(height, distance)))
}

// The first of these sizes that makes a fair lineup, and the first two footings that it takes.
fn first_fair(
  album: Album,
  truth: Placed,
  sizes: [Placed],
  footings: [Footing],
) -> (Placed, Footing, Footing)? {
  claim if result is some((size, one, another)) {
    sizes.has(size) and is_fair_choice(album.air, truth, size, one, another)
  }

  claim if result is none {
    every size in sizes {
      every one in footings {
        every another in footings { not is_fair_choice(album.air, truth, size, one, another) }
      }
    }
  }

  if not is_fair_elsewhere(album, truth, truth) { return none }
  for size in sizes {
    if not is_fair_decoy(album, truth, size) { continue }
    if first_two(album, truth, size, footings) is some((one, another)) {
      return (size, one, another)
    }
  }

  none
}

// The first two footings that make fair decoys in both the true size and this one.
fn first_two(
  album: Album,
  truth: Placed,
  size: Placed,
  footings: [Footing],
) -> (Footing, Footing)? {
  claim if result is some((one, another)) {
    one != another
      and suits_both(album.air, truth, size, one)
      and suits_both(album.air, truth, size, another)
  }

  claim if result is none {
    every one in footings {
      every another in footings {
        one == another
          or not suits_both(album.air, truth, size, one)
          or not suits_both(album.air, truth, size, another)
      }
    }
  }

  var first: Footing? = none
  for at, footing in footings {
    invariant if first is some(one) { suits_both(album.air, truth, size, one) }
    invariant every tried in footings[..at] {
      first == tried or not suits_both(album.air, truth, size, tried)
    }

    if footing == truth.landmark.footing { continue }
    if not is_fair_decoy(album, truth, size.on(footing)) { continue }
    if not is_fair_decoy(album, truth, truth.on(footing)) { continue }
    if first is some(one) and one != footing { return (one, footing) }
    first = footing
  }

  none
}

fn is_fair_decoy(album: Album, truth: Placed, decoy: Placed) -> Bool {
  claim result == can_be_decoy(album.air, truth, decoy)

  resembles(album, truth, decoy)
    and needs_no_luck(album, truth, decoy)
    and is_fair_elsewhere(album, truth, decoy)
}

fn is_fair_elsewhere(album: Album, truth: Placed, entry: Placed) -> Bool {
  claim result == can_be_placed(album.air, truth, entry)

  for distance in nearest..=farthest {
    if distance == entry.distance { continue }
    if not can_tell_apart(album, truth, Placed { ..entry, distance }) { return false }
  }

  true
}

fn resembles(album: Album, truth: Placed, other: Placed) -> Bool {
  claim result == is_alike(album.air, truth, other)

  album.difference(first_eye, truth, other) <= most_for_alike
}

// With only three looks to spend, a decoy that few heights give away would come down to luck.
fn needs_no_luck(album: Album, truth: Placed, decoy: Placed) -> Bool {
  claim result == is_given_away(album.air, truth, decoy)

  album.difference(16, truth, decoy) >= least_for_unlike
    or album.difference(11, truth, decoy) >= least_for_unlike
    or album.difference(6, truth, decoy) >= least_for_unlike
}

fn can_tell_apart(album: Album, truth: Placed, other: Placed) -> Bool {
  claim result == differs_somewhere(album.air, truth, other)

  // The highest look is the likeliest to settle it.
  for eye in reverse lowest_eye..=highest_eye {
    if eye != first_eye and album.difference(eye, truth, other) >= least_for_unlike { return true }
  }

  false
}
