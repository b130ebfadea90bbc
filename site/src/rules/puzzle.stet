// A puzzle, and what makes one fair. There's no way to build a Puzzle that isn't.
import ./air { Air }
import ./landmark { Placed }
import ./light { Distance, Eye, farthest, first_eye, highest_eye, lowest_eye, nearest }
import ./likeness { Viewpoint, cells_changed, cells_covered, difference }

// Two pictures resemble each other if they differ by at most this percentage. It's rounded down,
// so 20.9% counts. Some of the numbered puzzles depend on that.
pub const most_for_alike = 20

// They differ visibly if they differ by at least this one.
pub const least_for_unlike = 45

// Each decoy in the lineup is placed at the distance where it passes for the truth.
pub type Puzzle {
  pub readonly air: Air,
  pub readonly lineup: List<Placed>,
  pub readonly truth: Placed,
}
  // Exactly one landmark in the lineup is the true one.
  claim @lineup.has(@truth) and @lineup.count(entry => entry.landmark == @truth.landmark) == 1
  // Every decoy resembles it from the first viewpoint.
  claim every entry in @lineup { difference(@air, first_eye, @truth, entry) <= most_for_alike }
  // Every decoy differs visibly from another allowed height.
  claim every entry in @lineup { entry == @truth or differs_somewhere(@air, @truth, entry) }
  // Nobody is marked wrong for an answer that no look could have ruled out.
  claim every entry in @lineup {
    every distance: Distance {
      answer = Placed { ..entry, distance }
      answer == @truth or differs_somewhere(@air, @truth, answer)
    }
  }

pub spec fn differs_somewhere(air: Air, truth: Placed, other: Placed) -> Bool {
  any eye: Eye {
    eye != first_eye and difference(air, eye, truth, other) >= least_for_unlike
  }
}

// What those two limits come to in cells, with README.md's numbers and no rounding.
pub proof fn limits_in_cells(air: Air, eye: Eye, truth: Placed, other: Placed) {
  spec viewpoint = Viewpoint(air, eye)
  spec covered = cells_covered(viewpoint.picture(truth), viewpoint.picture(other))
  spec changed = cells_changed(viewpoint.picture(truth), viewpoint.picture(other))
  spec percent = difference(air, eye, truth, other)
  claim (percent <= most_for_alike) == (covered == 0 or 100 * changed < 21 * covered)
  claim (percent >= least_for_unlike) == (covered > 0 and 100 * changed >= 45 * covered)
}

// This is none if the puzzle wouldn't be fair.
pub fn Puzzle.checked(air: Air, lineup: [Placed], truth: Placed) -> Puzzle? {
  claim if result is some(puzzle) {
    puzzle.air == air and puzzle.lineup == lineup and puzzle.truth == truth
  }

  if not lineup.has(truth) { return none }
  if lineup.count(entry => entry.landmark == truth.landmark) != 1 { return none }
  if lineup.any(entry => difference(air, first_eye, truth, entry) > most_for_alike) { return none }
  for entry in lineup {
    for distance in nearest..=farthest {
      // A decoy's own distance is among those that are tried.
      invariant distance <= entry.distance or entry == truth or differs_somewhere(air, truth, entry)

      answer = Placed { ..entry, distance }
      if answer != truth and not differs_somewhere_afresh(air, truth, answer) { return none }
    }
  }

  Puzzle { air, lineup, truth }
}

// This traces every ray again, and shares no album with the search that it checks.
fn differs_somewhere_afresh(air: Air, truth: Placed, other: Placed) -> Bool {
  claim result == differs_somewhere(air, truth, other)

  // The highest look is the likeliest to settle it.
  for eye in reverse lowest_eye..=highest_eye {
    if eye != first_eye and difference(air, eye, truth, other) >= least_for_unlike { return true }
  }

  false
}
