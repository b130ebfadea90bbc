// Searches for a challenge's decoys. A function whose name ends in `_in` works out a rule in an
// album, and is proved to agree with the spec function that has the rest of its name.
import ./design { Design, Height, every_height }
import ./fairness {
  can_be_decoy, can_be_placed, is_alike, is_another_size, is_fair_choice, is_given_away,
  is_out_of_sight, shows_its_footing, suits_both,
}
import ./footings { Footing }
import ./landmark { Placed }
import ./light { Distance, every_distance, farthest, first_eye, highest_eye, lowest_eye, nearest }
import ./likeness { Album }
import ./puzzle { differs_somewhere, least_for_unlike, most_for_alike }

pub fn is_out_of_sight_in(album: Album, design: Design) -> Bool {
  proved require album.air == design.air
  claim result == is_out_of_sight(design)

  album.picture(first_eye, design.truth).is_blank()
}

// The other footings that pass for the true one at first.
pub fn footings_alike(album: Album, design: Design) -> List<Footing> {
  proved require album.air == design.air
  claim (result.size < 2) == shows_its_footing(design)
  claim every footing: Footing {
    result.has(footing)
      or footing == design.truth.landmark.footing
      or not is_alike(design.air, design.truth, design.truth.on(footing))
  }

  Footing.all.filter(footing => {
    footing != design.truth.landmark.footing
      and is_alike_in(album, design.truth, design.truth.on(footing))
  })
}

// The same landmark at other heights and distances, where it passes for the truth at first.
pub fn sizes_alike(album: Album, truth: Placed) -> List<Placed> {
  claim every size in result { is_another_size(truth, size) }
  claim every size: Placed {
    result.has(size) or not is_another_size(truth, size) or not is_alike(album.air, truth, size)
  }

  every_size(truth).filter(size => {
    size.landmark.height != truth.landmark.height
      and size.distance != truth.distance
      and is_alike_in(album, truth, size)
  })
}

// The same landmark at each height and distance.
pub fn every_size(placed: Placed) -> List<Placed> {
  claim every height: Height {
    every distance: Distance { result.has(placed.resized(height, distance)) }
  }

  claim every size in result {
    10 <= size.landmark.height <= 40 and size == placed.resized(size.landmark.height, size.distance)
  }

  every_height.flat_map(height => every_distance.map(distance => placed.resized(height, distance)))
}

// The first of these sizes that makes a fair lineup, and the first two footings that it takes.
pub fn first_fair_choice(
  album: Album,
  truth: Placed,
  sizes: [Placed],
  footings: [Footing],
) -> (Placed, Footing, Footing)? {
  claim if result is some((size, one, another)) {
    sizes.has(size) and is_fair_choice(album.air, truth, size, one, another)
  }

  claim if result is none {
    every size in sizes {
      every one in footings {
        every another in footings { not is_fair_choice(album.air, truth, size, one, another) }
      }
    }
  }

  if not can_be_placed_in(album, truth, truth) { return none }
  for size in sizes {
    if not can_be_decoy_in(album, truth, size) { continue }
    if two_that_suit_both(album, truth, size, footings) is some((one, another)) {
      return (size, one, another)
    }
  }

  none
}

// The first two footings that make fair decoys in both the true size and this one.
fn two_that_suit_both(
  album: Album,
  truth: Placed,
  size: Placed,
  footings: [Footing],
) -> (Footing, Footing)? {
  claim if result is some((one, another)) {
    one != another
      and suits_both(album.air, truth, size, one)
      and suits_both(album.air, truth, size, another)
  }

  claim if result is none {
    every one in footings {
      every another in footings {
        one == another
          or not suits_both(album.air, truth, size, one)
          or not suits_both(album.air, truth, size, another)
      }
    }
  }

  var first: Footing? = none
  for at, footing in footings {
    invariant if first is some(one) { suits_both(album.air, truth, size, one) }
    invariant every tried in footings[..at] {
      first == tried or not suits_both(album.air, truth, size, tried)
    }

    if footing == truth.landmark.footing { continue }
    if not can_be_decoy_in(album, truth, size.on(footing)) { continue }
    if not can_be_decoy_in(album, truth, truth.on(footing)) { continue }
    if first is some(one) and one != footing { return (one, footing) }
    first = footing
  }

  none
}

fn can_be_decoy_in(album: Album, truth: Placed, decoy: Placed) -> Bool {
  claim result == can_be_decoy(album.air, truth, decoy)

  is_alike_in(album, truth, decoy)
    and is_given_away_in(album, truth, decoy)
    and can_be_placed_in(album, truth, decoy)
}

fn is_alike_in(album: Album, truth: Placed, other: Placed) -> Bool {
  claim result == is_alike(album.air, truth, other)

  album.difference(first_eye, truth, other) <= most_for_alike
}

// With only three looks to spend, a decoy that few heights give away would come down to luck.
fn is_given_away_in(album: Album, truth: Placed, decoy: Placed) -> Bool {
  claim result == is_given_away(album.air, truth, decoy)

  album.difference(16, truth, decoy) >= least_for_unlike
    or album.difference(11, truth, decoy) >= least_for_unlike
    or album.difference(6, truth, decoy) >= least_for_unlike
}

fn can_be_placed_in(album: Album, truth: Placed, entry: Placed) -> Bool {
  claim result == can_be_placed(album.air, truth, entry)

  for distance in nearest..=farthest {
    if distance == entry.distance { continue }
    if not differs_somewhere_in(album, truth, Placed { ..entry, distance }) { return false }
  }

  true
}

fn differs_somewhere_in(album: Album, truth: Placed, other: Placed) -> Bool {
  claim result == differs_somewhere(album.air, truth, other)

  // The highest look is the likeliest to settle it.
  for eye in reverse lowest_eye..=highest_eye {
    if eye != first_eye and album.difference(eye, truth, other) >= least_for_unlike { return true }
  }

  false
}
