// What makes a challenge fair, with README.md's numbers. None of this is run: it's what
// challenge.stet, search.stet and offer.stet are proved against.
import ./air { Air }
import ./challenge { Refusal }
import ./design { Design, Height }
import ./footings { Footing }
import ./landmark { Placed }
import ./light { Distance, Eye }
import ./likeness { Viewpoint, cells_covered, difference, measured }
import ./puzzle { differs_somewhere }

pub spec fn is_out_of_sight(design: Design) -> Bool {
  opaque
  seen = Viewpoint(design.air, 2).picture(design.truth)
  cells_covered(seen, seen) == 0
}

pub spec fn is_alike(air: Air, truth: Placed, other: Placed) -> Bool {
  opaque
  measured(air, 2, truth, other) is some(percent) and percent <= 20
}

pub spec fn shows_its_footing(design: Design) -> Bool {
  opaque
  Footing.all.count(footing => {
    footing != design.truth.landmark.footing
      and is_alike(design.air, design.truth, design.truth.on(footing))
  }) < 2
}

pub spec fn is_given_away(air: Air, truth: Placed, decoy: Placed) -> Bool {
  opaque
  any eye: Eye {
    (eye == 6 or eye == 11 or eye == 16) and difference(air, eye, truth, decoy) >= 45
  }
}

// Whether some look would rule this entry out at each of the distances that aren't its own.
pub spec fn can_be_placed(air: Air, truth: Placed, entry: Placed) -> Bool {
  opaque
  every distance: Distance {
    distance == entry.distance or differs_somewhere(air, truth, Placed { ..entry, distance })
  }
}

pub spec fn can_be_decoy(air: Air, truth: Placed, decoy: Placed) -> Bool {
  is_alike(air, truth, decoy)
    and is_given_away(air, truth, decoy)
    and can_be_placed(air, truth, decoy)
}

// Whether the truth and `other`, on its own footing and these two, make a fair lineup.
pub spec fn is_fair_choice(
  air: Air,
  truth: Placed,
  other: Placed,
  one: Footing,
  another: Footing,
) -> Bool {
  one != another
    and can_be_placed(air, truth, truth)
    and can_be_decoy(air, truth, other)
    and suits_both(air, truth, other, one)
    and suits_both(air, truth, other, another)
}

pub spec fn suits_both(air: Air, truth: Placed, other: Placed, footing: Footing) -> Bool {
  footing != truth.landmark.footing
    and can_be_decoy(air, truth, other.on(footing))
    and can_be_decoy(air, truth, truth.on(footing))
}

pub spec fn is_another_size(truth: Placed, other: Placed) -> Bool {
  other == truth.resized(other.landmark.height, other.distance)
    and 10 <= other.landmark.height <= 40
    and other.landmark.height != truth.landmark.height
    and other.distance != truth.distance
}

pub spec fn has_fair_lineup(design: Design) -> Bool {
  any other: Placed {
    any one: Footing {
      any another: Footing {
        is_another_size(design.truth, other)
          and is_fair_choice(design.air, design.truth, other, one, another)
      }
    }
  }
}

pub spec fn reason_against(design: Design) -> Refusal? {
  opaque
  if is_out_of_sight(design) { return :out_of_sight }
  if shows_its_footing(design) { return :footing_shows }
  if has_fair_lineup(design) { none } else { :no_fair_lineup }
}

// Whether the design would be accepted at this height.
pub spec fn would_do(design: Design, height: Height) -> Bool {
  opaque
  reason_against(Design { ..design, truth: design.truth.resized(height, design.truth.distance) })
    is none
}

pub spec fn is_better(design: Design, rival: Height, offer: Height) -> Bool {
  own = design.truth.landmark.height
  (rival - own).abs() < (offer - own).abs()
    or ((rival - own).abs() == (offer - own).abs() and rival > offer)
}
