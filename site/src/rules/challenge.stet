// Sets a player's design as a puzzle, or says why it can't be one. search.stet finds the decoys,
// and this file settles the order in which they're tried and shown.
//
// A link has only the design, so the lineup that's chosen for one must never change. This draws
// only by `shuffle`, which Stet keeps the same in every release.
import random { Rng }
import ./design { Design }
import ./fairness { is_given_away, reason_against }
import ./footings { Footing }
import ./landmark { Placed }
import ./light { every_eye, first_eye }
import ./likeness { Album }
import ./puzzle { Puzzle }
import ./search { first_fair_choice, footings_alike, is_out_of_sight_in, sizes_alike }

pub type Refusal = out_of_sight | footing_shows | no_fair_lineup

pub fn set_challenge(design: Design) -> Puzzle {
  claim if succeeds { result.air == design.air and result.truth == design.truth }
  claim if succeeds {
    every entry in result.lineup {
      entry == design.truth or is_given_away(design.air, design.truth, entry)
    }
  }

  claim if fails why { reason_against(design) == why } else { reason_against(design) is none }

  var album = Album(design.air)
  lineup = lineup_for(edit album, design)
  Puzzle.checked(design.air, lineup, design.truth) else panic("each entry was found to be fair")
}

pub fn lineup_for(edit album: Album, design: Design) -> List<Placed> {
  proved require album.air == design.air
  claim album.air == design.air
  claim if succeeds {
    every entry in result {
      entry == design.truth or is_given_away(design.air, design.truth, entry)
    }
  }

  claim if fails why { reason_against(design) == why } else { reason_against(design) is none }

  truth = design.truth
  album.keep(first_eye, truth)
  if is_out_of_sight_in(album, design) { fail Refusal.out_of_sight }
  var footings = footings_alike(album, design)
  if footings.size < 2 { fail Refusal.footing_shows }
  var sizes = sizes_alike(album, truth)

  // The choice is left to chance, so that nothing about the lineup itself points to the truth.
  var rng = random.new(design.seed())
  rng.shuffle(edit sizes)
  rng.shuffle(edit footings)
  if sizes.is_empty() { fail Refusal.no_fair_lineup }
  for eye in every_eye { album.keep(eye, truth) }
  (other, one, another) =
    first_fair_choice(album, truth, sizes, footings) else fail Refusal.no_fair_lineup
  lay_out(edit rng, truth, other, one, another)
}

// The shorter size comes first, and the footings are in no particular order.
fn lay_out(
  edit rng: Rng,
  truth: Placed,
  other: Placed,
  one: Footing,
  another: Footing,
) -> List<Placed> {
  spec own = truth.landmark.footing
  claim every entry in result {
    entry == truth.on(own)
      or entry == truth.on(one)
      or entry == truth.on(another)
      or entry == other.on(own)
      or entry == other.on(one)
      or entry == other.on(another)
  }

  var row: List<Footing> = [truth.landmark.footing, one, another]
  rng.shuffle(edit row)
  (short, tall) = if truth.landmark.height < other.landmark.height {
    (truth, other)
  } else {
    (other, truth)
  }

  row.map(footing => short.on(footing)) + row.map(footing => tall.on(footing))
}
